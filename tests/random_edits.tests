// Makes random edits on a coarse grid, where lines often meet at corners or run along borders, and
// compares the results with the model.

import random { Rng }
import ../zones { Handover, Move, Receiver, ZoneMap, areas_add_up }
import ../src/city { City }
import ../src/fraction { Fraction }
import ../src/handover { Piece }
import ../src/layout { Outline }
import ../src/position { Corner, Point }
import ../src/refusal { RestaurantId, ZoneId }
import ./helpers { point, points, ratio, restaurants }
import ./model { Model, Shape, divided, length_of, shapes, side_of }
import ./model_edits { is_sound_loop, wanted_drag, wanted_merge, wanted_split }
import ./model_handover { WantedZone, wanted_handover }

// The first two are convex.
const cities: List<List<(i32, i32)>> = [
  [(0, 0), (8, 0), (8, 8), (0, 8)],
  [(0, 1), (7, 0), (8, 5), (3, 8)],
  [(0, 0), (8, 0), (8, 8), (5, 8), (5, 3), (3, 3), (3, 8), (0, 8)],
  [(0, 0), (4, 2), (8, 0), (6, 4), (7, 8), (4, 8), (2, 8), (1, 3)],
]

// With a step this large, the grid spans nearly every coordinate.
const huge_step = 429_496_727

// A city with a restaurant at each of its grid points.
type Trial {
  map: ZoneMap,
  city: List<Point>,
  locations: List<Point>,
  step: Int,
  rng: Rng,
  newest_zone: Int = 1,
  // The edits that an undo should be able to take back, oldest first.
  edits: List<PastEdit> = [],
}

// What a caller could see just before an edit, and the moves that it returned.
data PastEdit {
  zones: List<ZoneView>,
  locations: List<Point>,
  owners: List<ZoneId?>,
  moves: List<Move>,
}

data ZoneView { id: ZoneId, outline: Outline, area: Fraction, neighbors: List<ZoneId> }

fn Trial.new(seed: u64, city_count: Size, small_step: Int = 1) -> Trial {
  var rng = random.new(seed)
  step = if rng.below(4) == 0 { huge_step } else { small_step }
  city = cities[rng.below(city_count)].map(((x, y)) => grid_point(x, y, step))
  Trial.in_city(city, step, rng)
}

// The city has up to eight corners, anywhere on the grid, so it often has spikes and narrow bays.
fn Trial.in_any_city(seed: u64) -> Trial {
  var rng = random.new(seed)
  step = if rng.below(4) == 0 { huge_step } else { 1 }
  count = 3 + rng.below(6)
  loop {
    outline = List.filled_by(count, _ => grid_point(rng.below(9), rng.below(9), step))
    city = City(outline) catch _ { continue }
    return Trial.in_city(city.corners, step, rng)
  }
}

fn Trial.in_city(take city: List<Point>, step: Int, take rng: Rng) -> Trial {
  empty = Model.of(city, [])
  locations = grid(step).filter(each => empty.city.locate(empty.place(each)) != :outside)
  Trial { map: ZoneMap(city, restaurants(locations)), city, locations, step, rng }
}

fn grid_point(x: Int, y: Int, step: Int) -> Point {
  point(i32((x - 4) * step), i32((y - 4) * step))
}

fn grid(step: Int) -> List<Point> {
  List.filled_by(121, at => grid_point(at % 11 - 1, at / 11 - 1, step))
}

fn Trial.any_point(edit self) -> Point { grid_point(@rng.below(11) - 1, @rng.below(11) - 1, @step) }

fn Trial.any_zone(edit self) -> ZoneId { @rng.choice(@map.zones()) else panic("there's a zone") }

fn Trial.any_corner(edit self) -> Corner {
  outline = @map.outline(@any_zone())
  @rng.choice(outline.outer + outline.holes.join([])) else panic("a zone has corners")
}

// Returns a place where a border ends on the outline, if there is one.
fn Trial.any_end(edit self) -> Corner {
  model = Model.of(@city, outlines(@map))
  ends = model.zones.flat_map(zone => zone.sides).filter(side => {
    model.city.locate(side.0) == :on_border and not model.is_along_outline(side)
  })

  if @rng.choice(ends) is some(side) { model.corner(side.0) } else { @any_corner() }
}

// Returns a line whose ends are outside the city, on opposite sides of it.
fn Trial.line_across(edit self) -> List<Point> {
  (a, b) = (@rng.below(11) - 1, @rng.below(11) - 1)
  ends = if @rng.below(2) == 0 { [(-1, a), (9, b)] } else { [(a, 9), (b, -1)] }
  ends.map(((x, y)) => grid_point(x, y, @step))
}

fn Trial.any_line(edit self) -> List<Point> {
  across = @line_across()
  (a, b, c) = (@any_point(), @any_point(), @any_point())
  lines: List<List<Point>> = [across, [across[0], a, across[1]], [a, b], [a, b, c], [a, b, c, a]]
  lines[@rng.below(lines.size)]
}

// Returns a line that works its way across the city in dozens of short legs. Now and then it
// wanders, and may run into itself.
fn Trial.street(edit self) -> List<Point> {
  (block, is_turned, is_wandering) = (@step / 5, @rng.below(2) == 0, @rng.below(4) == 0)
  var line = List<Point>(), along = -22, across = @rng.below(31) - 15
  while along <= 22 {
    (x, y) = if is_turned { (across, -along) } else { (along, across) }
    line.push(point(i32(x * block), i32(y * block)))
    along += if is_wandering and along > -22 and @rng.below(12) == 0 { -1 } else { 1 }
    across = (across + @rng.below(3) - 1).clamp(-22, 22)
  }

  line
}

// Returns a line of up to nine legs between grid points, which may end where it began.
fn Trial.scribble(edit self) -> List<Point> {
  var line = List<Point>(), x = @rng.below(9), y = @rng.below(9)
  for _ in 0..2 + @rng.below(8) {
    line.push(grid_point(x, y, @step))
    x = (x + @rng.below(7) - 3).clamp(-1, 9)
    y = (y + @rng.below(7) - 3).clamp(-1, 9)
  }

  if @rng.below(3) == 0 { line + [line[0]] } else { line }
}

// Returns a box or a ring that ends where it began, and runs either way. It may cross itself.
fn Trial.closed_line(edit self) -> List<Point> {
  (a, b) = (@any_point(), @any_point())
  rest: List<Point> = if @rng.below(3) == 0 {
    [point(b.x, a.y), b, point(a.x, b.y)]
  } else {
    List.filled_by(2 + @rng.below(3), _ => @any_point())
  }

  [a] + rest + [a]
}

// Returns a shape around all that's on one side of a street.
fn Trial.beside_street(edit self) -> List<Corner> {
  line = @street()
  (first, last) = (line[0], line[line.size - 1])
  far = grid_point(9, 9, @step)
  closing = if first.x < 0 and first.x == -last.x {
    [point(last.x, far.y), point(first.x, far.y)]
  } else {
    [point(far.x, last.y), point(far.x, first.y)]
  }

  (line + closing).map(each => Corner.at(each))
}

// Returns a box, a ring of points and the map's corners, or a zone's outline with a corner moved.
// Now and then it has a corner with fractions that probably isn't the map's.
fn Trial.any_shape(edit self) -> List<Corner> {
  (a, b) = (@any_point(), @any_point())
  var ring: List<Corner> = match @rng.below(6) {
    0 | 1 => [a, point(b.x, a.y), b, point(a.x, b.y)].map(each => Corner.at(each))
    2 => @scribble().map(each => Corner.at(each))
    3 => @map.outline(@any_zone()).outer
    else => List.filled_by(3 + @rng.below(3), _ => @any_corner())
  }

  at = @rng.below(ring.size)
  if @rng.below(3) == 0 { ring[at] = Corner.at(a) }
  if @rng.below(40) == 0 { ring[at].x = ring[at].x.plus(ratio(1, 2)) }
  ring
}

fn outlines(map: ZoneMap) -> List<Outline> { map.zones().map(zone => map.outline(zone)) }

fn views(map: ZoneMap) -> List<ZoneView> {
  map.zones().map(id => ZoneView {
    id,
    outline: map.outline(id),
    area: map.area(id),
    neighbors: map.neighbors(id),
  })
}

fn position_of(zone: ZoneId, map: ZoneMap) -> Int {
  map.zones().find(zone) else panic("it's on the map")
}

// Expects the library to refuse an edit as the model did, and returns that refusal.
fn same_refusal<Reason: Equal + Shown + Owned, Answer>(
  wanted: Reason,
  name: Str,
  make_edit: fn() -> Answer fails Reason,
) -> Reason {
  _ = make_edit() catch refusal {
    expect refusal == wanted
    return refusal
  }

  panic("{name} was allowed, though {wanted}")
}

// A split has to leave the shapes that the model does, or be refused for the same reason.
fn Trial.split(edit self, zone: ZoneId, line: [Point]) -> List<Move> {
  before = copy @map
  at = position_of(zone, before)
  wanted = wanted_split(@city, outlines(before), at, line) catch refusal {
    fail same_refusal(refusal, "a split", () => @map.split(zone, line))
  }

  split = @map.split(zone, line) catch refusal { panic("a sound split was refused: {refusal}") }
  var found = shapes(outlines(@map))
  new_shape = found.pop() else panic("there's a new zone")
  (from, to) = wanted.first_cut
  expect found[at].has((from, to)) and new_shape.has((to, from))
  found[at].add_all(new_shape)
  expect found == wanted.shapes

  @newest_zone += 1
  expect split.new_zone == ZoneId(@newest_zone)
  expect @map.zones() == before.zones() + [split.new_zone]
  expect @map.area(zone).plus(@map.area(split.new_zone)) == before.area(zone)
  expect split.moves.all(move => move.from == zone and move.to == split.new_zone)
  split.moves
}

fn Trial.merge(edit self) -> List<Move> {
  (kept, absorbed) = (@any_zone(), @any_zone())
  before = copy @map
  moves = @map.merge(kept, absorbed) catch refusal {
    expect refusal == :not_neighbors and not before.neighbors(kept).has(absorbed)
    fail refusal
  }

  expect before.neighbors(kept).has(absorbed)
  expect shapes(outlines(@map)) == wanted_merge(
    @city,
    outlines(before),
    position_of(kept, before),
    position_of(absorbed, before),
  )
  expect @map.zones() == before.zones().filter(zone => zone != absorbed)
  expect @map.area(kept) == before.area(kept).plus(before.area(absorbed))
  expect moves.map(move => move.restaurant) == before.restaurants_in(absorbed)
  moves
}

// A drag has to end where the model's does and leave its shapes, or be refused for the same reason.
fn Trial.drag(edit self, corner: Corner, to: Point) -> List<Move> {
  zones = @map.zones()
  wanted = wanted_drag(@city, outlines(@map), corner, to) catch refusal {
    fail same_refusal(refusal, "a drag", () => @map.drag(corner, to))
  }

  drag = @map.drag(corner, to) catch refusal { panic("a sound drag was refused: {refusal}") }
  expect drag.corner == wanted.corner
  expect @map.zones() == zones and shapes(outlines(@map)) == wanted.shapes
  drag.moves
}

// A handover has to leave the shapes that the model does, or be refused for the same reason.
fn Trial.hand_over(edit self, ring: [Corner]) -> List<Move> {
  before = copy @map
  zones = before.zones() + [ZoneId(@newest_zone + 1)]
  at = if @rng.below(3) == 0 { zones.size - 1 } else { @rng.below(zones.size - 1) }
  receiver: Receiver = if at < zones.size - 1 { :existing(zones[at]) } else { :new_zone }
  listed = if @rng.below(2) == 0 { none } else { List.filled_by(@rng.below(5), _ => @any_zone()) }
  givers = listed else before.zones()

  may_give = zones.map(zone => givers.has(zone))
  old_outlines = outlines(before)
  wanted = wanted_handover(@city, old_outlines, at, ring, may_give) catch refusal {
    fail same_refusal(refusal, "a handover", () => @map.hand_over(receiver, ring, listed))
  }

  broken = wanted.find_where(zone => zone.piece_count > 1)
  handover = @map.hand_over(receiver, ring, listed) catch refusal {
    oldest = broken else panic("a sound handover was refused: {refusal}")
    match refusal {
      :zone_in_pieces(zone, pieces) if zone == zones[oldest] and before.zones().has(zone) => {
        @check_pieces(pieces, wanted[oldest])
      }
      :new_zone_in_pieces(pieces) if oldest == zones.size - 1 =>
        @check_pieces(pieces, wanted[oldest])
      else => panic("a zone in pieces was refused as: {refusal}")
    }

    fail refusal
  }

  expect broken is none and handover.receiver == zones[at]
  if receiver is :new_zone { @newest_zone += 1 }

  all = List.filled_by(zones.size, each => each)
  left = all.filter(each => wanted[each].piece_count == 1)
  expect @map.zones() == left.map(each => zones[each])
  expect shapes(outlines(@map)) == left.map(each => wanted[each].shape)
  expect handover.gifts.map(gift => (gift.zone, gift.is_removed))
    == all.filter(each => wanted[each].gives).map(each => (zones[each], not left.has(each)))

  @check_points(before, ring, givers, handover.receiver)
  @check_gifts(before, handover)
  handover.moves
}

fn Trial.check_pieces(self, pieces: [Piece], wanted: WantedZone) {
  found = pieces.map(piece => piece.outline)
  model = Model.of(@city, found)
  expect pieces.size == wanted.piece_count
  expect Set.of(shapes(found).flat_map(shape => shape.keys())) == wanted.shape
  for at, piece in pieces {
    expect model.zones[at].is_one_piece() and model.has_area(model.zones[at], piece.area)
  }
}

// Only the points inside the shape change zones, and only if theirs may give.
fn Trial.check_points(self, before: ZoneMap, ring: [Corner], givers: [ZoneId], receiver: ZoneId) {
  model = Model.of(@city, [], ring)
  shape = model.polygon(ring)
  for location in @locations {
    was = before.zone_at(location) else panic("it's in the city")
    if_inside = if givers.has(was) { receiver } else { was }
    match shape.locate(model.place(location)) {
      :inside => expect @map.zone_at(location) == if_inside
      :outside => expect @map.zone_at(location) == was
      :on_border => expect @map.zone_at(location) == was or @map.zone_at(location) == if_inside
    }
  }
}

// Each zone's area has changed by just what it's said to have given or received.
fn Trial.check_gifts(self, before: ZoneMap, handover: Handover) {
  var received = area_or_zero(before, handover.receiver)
  for gift in handover.gifts { received = received.plus(gift.area) }
  expect @map.area(handover.receiver) == received

  for zone in before.zones().filter(zone => zone != handover.receiver) {
    given = handover.gifts.first_where(gift => gift.zone == zone)?.area else Fraction.whole(0)
    expect area_or_zero(@map, zone).plus(given) == before.area(zone)
  }
}

fn area_or_zero(map: ZoneMap, zone: ZoneId) -> Fraction {
  map.area(zone) catch :no_such_zone(_) { Fraction.whole(0) }
}

// Carries on with a map that has been saved and loaded.
fn Trial.reload(edit self) -> List<Move> {
  loaded = ZoneMap.load(@map.save(), restaurants(@locations))
  expect loaded.zones() == @map.zones() and outlines(loaded) == outlines(@map)
  @map = loaded
  @edits.clear()
  []
}

fn Trial.remember(edit self, before: ZoneMap, moves: [Move]) {
  owners = grid(@step).map(each => before.zone_at(each))
  @edits.push(PastEdit { zones: views(before), locations: @locations, owners, moves })
  if @edits.size > 20 { _ = @edits.remove(0) }
}

// An undo has to bring back all that could be seen before the edit, or be refused if there's none.
fn Trial.undo(edit self) -> List<Move> {
  moves = @map.undo() catch refusal {
    expect @edits.is_empty()
    fail refusal
  }

  past = @edits.pop() else panic("an undo was allowed, with no edit left")
  expect views(@map) == past.zones
  expect grid(@step).map(each => @map.zone_at(each)) == past.owners
  if @locations == past.locations {
    expect moves == past.moves.map(move => Move { ..move, from: move.to, to: move.from })
  }

  moves
}

// Has the restaurants trade places.
fn Trial.shuffle_restaurants(edit self) -> List<Move> {
  @rng.shuffle(edit @locations)
  @map.set_restaurants(restaurants(@locations))
  []
}

fn Trial.check_shapes(self) {
  zones = @map.zones()
  model = Model.of(@city, outlines(@map))
  expect model.is_sound()

  var total = Fraction.whole(0)
  for at, zone in zones {
    expect model.has_area(model.zones[at], @map.area(zone))
    total = total.plus(@map.area(zone))
    for other, neighbor in zones {
      expect @map.neighbors(zone).has(neighbor) == model.zones[at].touches(model.zones[other])
    }
  }

  expect total == @map.city_area() and model.has_area(model.city, total)

  for each in grid(@step) {
    owner = @map.zone_at(each)
    expect (owner is none) == not @locations.has(each)
    owners = model.owners(model.place(each)).map(at => zones[at])
    expect owners.size <= 1 and owners.first() == owner
  }
}

fn Trial.check_moves(self, before: ZoneMap, moves: [Move]) {
  var expected = List<Move>()
  for at, location in @locations {
    from = before.zone_at(location) else panic("it's in the city")
    to = @map.zone_at(location) else panic("it's in the city")
    if from != to {
      expected.push(Move { restaurant: RestaurantId(at), from, to })
    }

    expect @map.restaurants_in(to).has(RestaurantId(at))
  }

  expect moves == expected
}

type Edit =
  | split
  | split_along_scribble
  | split_along_street
  | split_along_closed_line
  | merge
  | drag
  | slide
  | hand_over
  | hand_over_to_street
  | reload
  | undo
  | shuffle_restaurants

fn Trial.make(edit self, kind: Edit) -> List<Move> {
  match kind {
    :split => @split(@any_zone(), @any_line())
    :split_along_scribble => @split(@any_zone(), @scribble())
    :split_along_street => @split(@any_zone(), @street())
    :split_along_closed_line => @split(@any_zone(), @closed_line())
    :merge => @merge()
    :reload => @reload()
    :undo => @undo()
    :shuffle_restaurants => @shuffle_restaurants()
    :drag => @drag(@any_corner(), @any_point())
    :slide => @drag(@any_end(), @any_point())
    :hand_over => @hand_over(@any_shape())
    :hand_over_to_street => @hand_over(@beside_street())
  }
}

// Tries an edit, and checks the whole map.
fn Trial.attempt(edit self, kind: Edit) {
  before = copy @map
  moves = @make(kind) catch _ {
    expect outlines(@map) == outlines(before)
    @check_moves(before, [])
    return
  }

  if kind is not (:reload | :undo | :shuffle_restaurants) { @remember(before, moves) }
  @check_moves(before, moves)
  @check_shapes()
}

// Makes edits of these kinds, and checks the whole map after each.
fn Trial.run(edit self, count: Size, kinds: [Edit]) {
  for _ in 0..count { @attempt(kinds[@rng.below(kinds.size)]) }

  // The proof covers the calls that return, and this shows that they do.
  expect areas_add_up(@map)

  unsaved = copy @map
  @check_moves(unsaved, @reload())
}

test "random edits keep every rule" (seed: u64) {
  set_time_limit(120s)
  var trial = Trial(seed, cities.size)
  trial.run(30, [:split, :split, :merge, :drag, :drag])
}

test "random edits keep every rule in a city of any shape" (seed: u64) {
  set_time_limit(120s)
  var trial = Trial.in_any_city(seed)
  trial.run(30, [:split, :split, :split_along_scribble, :merge, :drag, :slide, :reload])
}

test "lines with many bends split a zone just when they should" (seed: u64) {
  set_time_limit(120s)
  var trial = Trial(seed, cities.size)
  trial.run(30, [:split_along_scribble, :split_along_scribble, :split_along_scribble, :merge])
}

test "closed lines split a zone just when they should, and make the proper piece new" (seed: u64) {
  set_time_limit(120s)
  var trial = Trial(seed, cities.size)
  trial.run(20, [:split_along_closed_line, :split_along_closed_line, :merge])
}

test "a border's end slides to the nearest place, just when it should" (seed: u64) {
  set_time_limit(120s)
  var trial = Trial(seed, cities.size)
  trial.run(30, [:split, :split_along_scribble, :merge, :slide, :slide, :slide, :slide])
}

test "merges leave no stray corners, and no id is used again even after a save" (seed: u64) {
  set_time_limit(120s)
  var trial = Trial(seed, cities.size)
  trial.run(40, [:split, :split, :split, :merge, :merge, :reload])
}

test "borders that follow streets keep every rule" (seed: u64) {
  set_time_limit(120s)
  var trial = Trial(seed, cities.size, small_step: 5)
  trial.run(8, [:split_along_street, :split_along_street, :split_along_street, :merge, :drag])
}

test "a handover takes just the ground that it should, or is refused for the right reason" (
  seed: u64,
) {
  set_time_limit(120s)
  var trial = Trial(seed, cities.size)
  trial.run(4, [:split])
  trial.run(25, [:hand_over])
}

test "handovers and the other edits work on each other's maps, in a city of any shape" (seed: u64) {
  set_time_limit(120s)
  var trial = Trial.in_any_city(seed)
  trial.run(30, [:hand_over, :hand_over, :hand_over, :split, :merge, :drag, :slide, :reload])
}

test "shapes that follow streets keep every rule" (seed: u64) {
  set_time_limit(120s)
  var trial = Trial(seed, cities.size, small_step: 5)
  trial.run(6, [:split_along_street, :hand_over_to_street, :hand_over])
}

test "undos take back edits of every kind, whatever calls come between" (seed: u64) {
  set_time_limit(120s)
  var trial = Trial.in_any_city(seed)
  edits: List<Edit> = [:split, :split, :merge, :drag, :slide, :hand_over]
  trial.run(40, edits + edits + [:undo, :undo, :undo, :undo, :shuffle_restaurants, :reload])
}

test "undos go back through 20 edits of every kind, and no further" (seed: u64) {
  set_time_limit(120s)
  var trial = Trial(seed, cities.size)
  edits: List<Edit> = [:split, :merge, :drag, :slide, :hand_over]
  while trial.edits.size < 20 { trial.attempt(edits[trial.rng.below(edits.size)]) }
  for kind in edits { trial.attempt(kind) }
  trial.run(21, [:undo])
}

test "a straight line splits a convex zone whenever it has corners on both sides" (seed: u64) {
  var trial = Trial(seed, 2)
  for _ in 0..12 {
    (zone, line) = (trial.any_zone(), trial.line_across())
    model = Model.of(trial.city, [trial.map.outline(zone)])
    ends = (model.place(line[0]), model.place(line[1]))
    sides = model.zones[0].rings[0].map(corner => side_of(ends, corner))
    if not (sides.has(1) and sides.has(-1)) {
      expect trial.map.split(zone, line) fails :line_does_not_divide
      continue
    }

    split = trial.map.split(zone, line)
    pieces = Model.of(trial.city, [trial.map.outline(zone), trial.map.outline(split.new_zone)])
    cut = (pieces.place(line[0]), pieces.place(line[1]))
    expect pieces.zones[0].rings[0].all(corner => side_of(cut, corner) >= 0)
    expect pieces.zones[1].rings[0].all(corner => side_of(cut, corner) <= 0)
  }
}

// Returns true if no more than half of the city's outline is in a different zone.
fn keeps_half_the_outline(city: [Point], before: [Outline], after: [Outline]) -> Bool {
  model = Model.of(city, before + after)
  stops = model.zones.flat_map(zone => zone.rings.join([]))
  stretches = model.zones.map(zone => {
    zone.sides.filter(side => model.is_along_outline(side)).flat_map(side => divided(side, stops))
  })

  lost = List.filled_by(before.size, at => {
    stretches[at].filter(side => not stretches[before.size + at].has(side))
  })

  length_of(lost.join([])).mul_int(2).compare(length_of(model.city.sides)) <= 0
}

test "no slide hands over more than half of the city's outline" (seed: u64) {
  set_time_limit(120s)
  var trial = Trial.in_any_city(seed)
  for _ in 0..4 {
    trial.attempt(:split)
    for _ in 0..10 {
      before = outlines(trial.map)
      _ = trial.map.drag(trial.any_end(), trial.any_point()) catch _ { continue }
      expect keeps_half_the_outline(trial.city, before, outlines(trial.map))
    }
  }
}

test "a split along a sound closed line moves no point that's outside it" (seed: u64) {
  set_time_limit(120s)
  var trial = Trial.in_any_city(seed)
  model = Model.of(trial.city, [])
  for _ in 0..20 {
    (zone, line, before) = (trial.any_zone(), trial.closed_line(), copy trial.map)
    _ = trial.map.split(zone, line) catch _ { continue }
    if not is_sound_loop(model, line) { continue }

    circled = model.polygon(line.map(each => Corner.at(each)))
    outside = trial.locations.filter(each => circled.locate(model.place(each)) == :outside)
    expect outside.all(each => trial.map.zone_at(each) == before.zone_at(each))
  }
}
