// Makes random edits on a coarse grid, where lines often meet at corners or run along borders, and
// compares the results with the model.

import random { Rng }
import ../zones { Move, ZoneMap, areas_add_up }
import ../src/fraction { Fraction }
import ../src/layout { Outline }
import ../src/position { Corner, Point }
import ../src/refusal { RestaurantId, ZoneId }
import ./helpers { point, points, restaurants }
import ./model { Model, side_of }

// The first two are convex.
const cities: List<List<(i32, i32)>> = [
  [(0, 0), (8, 0), (8, 8), (0, 8)],
  [(0, 1), (7, 0), (8, 5), (3, 8)],
  [(0, 0), (8, 0), (8, 8), (5, 8), (5, 3), (3, 3), (3, 8), (0, 8)],
  [(0, 0), (4, 2), (8, 0), (6, 4), (7, 8), (4, 8), (2, 8), (1, 3)],
]

// With a step this large, the grid spans nearly every coordinate.
const huge_step = 429_496_727

// A city with a restaurant at each of its grid points.
type Trial { map: ZoneMap, city: List<Point>, locations: List<Point>, step: Int, rng: Rng }

fn Trial.new(seed: u64, city_count: Size) -> Trial {
  var rng = random.new(seed)
  step = if rng.below(4) == 0 { huge_step } else { 1 }
  city = cities[rng.below(city_count)].map(((x, y)) => grid_point(x, y, step))
  empty = Model.of(city, [])
  locations = grid(step).filter(each => empty.city.locate(empty.place(each)) != :outside)
  Trial { map: ZoneMap(city, restaurants(locations)), city, locations, step, rng }
}

fn grid_point(x: Int, y: Int, step: Int) -> Point {
  point(i32((x - 4) * step), i32((y - 4) * step))
}

fn grid(step: Int) -> List<Point> {
  List.filled_by(121, at => grid_point(at % 11 - 1, at / 11 - 1, step))
}

fn Trial.any_point(edit self) -> Point { grid_point(@rng.below(11) - 1, @rng.below(11) - 1, @step) }

fn Trial.any_zone(edit self) -> ZoneId { @rng.choice(@map.zones()) else panic("there's a zone") }

// Returns a line whose ends are outside the city, on opposite sides of it.
fn Trial.line_across(edit self) -> List<Point> {
  (a, b) = (@rng.below(11) - 1, @rng.below(11) - 1)
  ends = if @rng.below(2) == 0 { [(-1, a), (9, b)] } else { [(a, 9), (b, -1)] }
  ends.map(((x, y)) => grid_point(x, y, @step))
}

fn Trial.any_line(edit self) -> List<Point> {
  across = @line_across()
  (a, b, c) = (@any_point(), @any_point(), @any_point())
  lines: List<List<Point>> = [across, [across[0], a, across[1]], [a, b], [a, b, c], [a, b, c, a]]
  lines[@rng.below(lines.size)]
}

fn outlines(map: ZoneMap) -> List<Outline> { map.zones().map(zone => map.outline(zone)) }

fn Trial.split(edit self) -> List<Move> {
  (zone, line) = (@any_zone(), @any_line())
  before = copy @map
  split = @map.split(zone, line)
  expect @map.zones() == before.zones() + [split.new_zone]
  expect @map.area(zone).plus(@map.area(split.new_zone)) == before.area(zone)
  expect split.moves.all(move => move.from == zone and move.to == split.new_zone)
  split.moves
}

fn Trial.merge(edit self) -> List<Move> {
  (kept, absorbed) = (@any_zone(), @any_zone())
  before = copy @map
  moves = @map.merge(kept, absorbed) catch refusal {
    expect refusal == :not_neighbors and not before.neighbors(kept).has(absorbed)
    fail refusal
  }

  expect @map.zones() == before.zones().filter(zone => zone != absorbed)
  expect @map.area(kept) == before.area(kept).plus(before.area(absorbed))
  expect moves.map(move => move.restaurant) == before.restaurants_in(absorbed)
  moves
}

// A drag of a corner inside the city has to be allowed exactly when the model finds it sound.
fn Trial.drag(edit self) -> List<Move> {
  (zone, to) = (@any_zone(), @any_point())
  before = outlines(@map)
  corners = before.flat_map(outline => outline.outer + outline.holes.join([]))
  corner = @rng.choice(@map.outline(zone).outer) else panic("a zone has corners")

  target = Corner.at(to)
  wanted = before.map(outline => Outline {
    outer: replaced(outline.outer, corner, target),
    holes: outline.holes.map(hole => replaced(hole, corner, target)),
  })

  probe = Model.of(@city, [Outline { outer: [corner], holes: [] }])
  is_inside = probe.city.locate(probe.zones[0].rings[0][0]) == :inside
  is_allowed = (target == corner or not corners.has(target)) and Model.of(@city, wanted).is_sound()

  drag = @map.drag(corner, to) catch refusal {
    expect not (is_inside and is_allowed)
    fail refusal
  }

  if is_inside {
    expect is_allowed and drag.corner == target
    expect corner_sets(outlines(@map)) == corner_sets(wanted)
  }

  drag.moves
}

fn replaced(ring: [Corner], from: Corner, to: Corner) -> List<Corner> {
  ring.map(corner => if corner == from { to } else { corner })
}

fn corner_sets(zones: [Outline]) -> List<Set<Corner>> {
  zones.map(outline => Set.of(outline.outer + outline.holes.join([])))
}

fn Trial.check_shapes(self) {
  zones = @map.zones()
  model = Model.of(@city, outlines(@map))
  expect model.is_sound()

  var total = Fraction.whole(0)
  for at, zone in zones {
    expect model.has_area(model.zones[at], @map.area(zone))
    total = total.plus(@map.area(zone))
    for other, neighbor in zones {
      expect @map.neighbors(zone).has(neighbor) == model.zones[at].touches(model.zones[other])
    }
  }

  expect total == @map.city_area() and model.has_area(model.city, total)

  for each in grid(@step) {
    owner = @map.zone_at(each)
    expect (owner is none) == not @locations.has(each)
    owners = model.owners(model.place(each)).map(at => zones[at])
    expect owners.size <= 1 and owners.first() == owner
  }
}

fn Trial.check_moves(self, before: ZoneMap, moves: [Move]) {
  var expected = List<Move>()
  for at, location in @locations {
    from = before.zone_at(location) else panic("it's in the city")
    to = @map.zone_at(location) else panic("it's in the city")
    if from != to {
      expected.push(Move { restaurant: RestaurantId(at), from, to })
    }

    expect @map.restaurants_in(to).has(RestaurantId(at))
  }

  expect moves == expected
}

fn Trial.any_edit(edit self) -> List<Move> {
  match @rng.below(5) {
    0 | 1 => @split()
    2 => @merge()
    else => @drag()
  }
}

test "random edits keep every rule" (seed: u64) {
  set_time_limit(120s)
  var trial = Trial(seed, cities.size)
  for _ in 0..30 {
    before = copy trial.map
    moves = trial.any_edit() catch _ {
      expect outlines(trial.map) == outlines(before)
      trial.check_moves(before, [])
      continue
    }

    trial.check_moves(before, moves)
    trial.check_shapes()
  }

  // The proof covers the calls that return, and this shows that they do.
  expect areas_add_up(trial.map)

  loaded = ZoneMap.load(trial.map.save(), restaurants(trial.locations))
  expect loaded.zones() == trial.map.zones() and outlines(loaded) == outlines(trial.map)
  trial.check_moves(loaded, [])
}

test "a straight line splits a convex zone whenever it has corners on both sides" (seed: u64) {
  var trial = Trial(seed, 2)
  for _ in 0..12 {
    (zone, line) = (trial.any_zone(), trial.line_across())
    model = Model.of(trial.city, [trial.map.outline(zone)])
    ends = (model.place(line[0]), model.place(line[1]))
    sides = model.zones[0].rings[0].map(corner => side_of(ends, corner))
    if not (sides.has(1) and sides.has(-1)) {
      expect trial.map.split(zone, line) fails :line_does_not_divide
      continue
    }

    split = trial.map.split(zone, line)
    pieces = Model.of(trial.city, [trial.map.outline(zone), trial.map.outline(split.new_zone)])
    cut = (pieces.place(line[0]), pieces.place(line[1]))
    expect pieces.zones[0].rings[0].all(corner => side_of(cut, corner) >= 0)
    expect pieces.zones[1].rings[0].all(corner => side_of(cut, corner) <= 0)
  }
}
