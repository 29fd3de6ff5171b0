// What each edit should do to the model's polygons, worked out from README.md and NOTES.md. Zones
// are named by their positions in the list of outlines.

import ../src/ratio { Ratio }
import ../src/layout { Outline }
import ../src/position { Corner, Point }
import ../src/refusal { Refusal }
import ./model {
  Model, Place, Shape, Side, divided, dot, is_on, length_of, middle, reversed, runs_into, shapes,
  twice_area,
}

pub data WantedSplit {
  // The zone that was split has the sides of both of its pieces.
  shapes: List<Shape>,
  // The first part of the line that's inside that zone, turned to have the new zone on its right.
  first_cut: (Corner, Corner),
}

pub fn wanted_split(city: [Point], outlines: [Outline], zone: Int, line: [Point]) -> WantedSplit
    fails Refusal {
  crossings = crossings_of(Model.of(city, outlines), zone, line)
  model = Model.of(city, outlines, crossings)
  polygon = model.zones[zone]
  stops = polygon.rings.join([]) + crossings.map(corner => model.place_of(corner))
  cuts = legs(model, line)
    .flat_map(leg => divided(leg, stops))
    .filter(part => polygon.locate(middle(part)) == :inside)

  both_ways = cuts + cuts.map(reversed)
  if Set.of(both_ways).size < both_ways.size
      or both_ways.any(cut => cuts.any(other => runs_into(cut, other))) {
    fail :borders_cross
  }

  // By Euler's formula, each loop that the cuts close makes one more piece. A cut that's in no loop
  // separates nothing.
  ends = cuts.flat_map(cut => [cut.0, cut.1])
  var sides = model.zones.map(each => each.sides.flat_map(side => divided(side, ends)))
  loops = loops_closed(sides[zone], cuts)
  if loops == 0 or cuts.any(cut => {
    loops_closed(sides[zone], cuts.filter(other => other != cut)) == loops
  }) {
    fail :line_does_not_divide
  }

  if loops > 1 { fail :zone_in_pieces }

  sides[zone].extend(both_ways)
  is_on_left = is_sound_loop(model, line) and twice_area(legs(model, line)).sign() > 0
  (from, to) = if is_on_left { reversed(cuts[0]) } else { cuts[0] }
  WantedSplit {
    shapes: sides.map(each => model.shape(each)),
    first_cut: (model.corner(from), model.corner(to)),
  }
}

// Returns true if the line ends where it began, and would be sound as a city's outline.
pub fn is_sound_loop(model: Model, line: [Point]) -> Bool {
  sides = legs(model, line)
  line.first() == line.last()
    and sides.size >= 3
    and Set.of(sides.map(side => side.0)).size == sides.size
    and not sides.any(side => sides.any(other => runs_into(side, other)))
}

// Returns the shapes of the zones that are left.
pub fn wanted_merge(city: [Point], outlines: [Outline], kept: Int, absorbed: Int) -> List<Shape> {
  model = Model.of(city, outlines)
  var sides = model.zones.map(zone => zone.sides)
  both = sides[kept] + sides[absorbed]
  sides[kept] = both.filter(side => not both.has(reversed(side)))
  _ = sides.remove(absorbed)

  for (end, _) in both.filter(side => both.has(reversed(side))) {
    remove_if_straight(model, edit sides, end)
  }

  sides.map(each => model.shape(each))
}

// Takes a corner out of the zones' sides, if all that meets there is one straight line.
pub fn remove_if_straight(model: Model, edit sides: List<List<Side>>, end: Place) {
  either_way = sides.join([]).flat_map(side => [side, reversed(side)])
  [a, b] = Set.of(either_way.filter(side => side.0 == end).map(side => side.1)).keys() else return
  if model.city.rings[0].has(end) or not is_on((a, b), end) { return }
  sides = sides.map(each => each.filter(side => side.0 != end).map(side => {
    if side.1 != end { side } else if side.0 == a { (a, b) } else { (b, a) }
  }))
}

pub data WantedDrag { shapes: List<Shape>, corner: Corner }

pub fn wanted_drag(city: [Point], outlines: [Outline], corner: Corner, to: Point) -> WantedDrag
    fails Refusal {
  nearest = nearest_on_outline(city, to)
  model = Model.of(city, outlines, [corner, nearest])
  borders =
    model.zones.flat_map(zone => zone.sides).filter(side => not model.is_along_outline(side))
  ends = borders.map(side => side.0)
  from = model.place_of(corner)
  if not ends.has(from) {
    fail if model.city.rings[0].has(from) { :outline_is_fixed } else { :no_such_corner }
  }

  slides = model.city.locate(from) == :on_border
  target = if slides { model.place_of(nearest) } else { model.place(to) }
  if target != from and ends.has(target) { fail :borders_cross }
  if not slides and model.city.locate(target) != :inside { fail :borders_cross }
  if slides and target != from and not can_slide(model, ends, from, target) { fail :borders_cross }

  dragged = model.zones.map(zone => {
    rings = zone.rings.map(ring => {
      dragged_ring(model, ring, ends, from, target).map(place => model.corner(place))
    })

    Outline { outer: rings[0], holes: copy rings[1..] }
  })

  if not Model.of(city, dragged).is_sound() { fail :borders_cross }
  WantedDrag { shapes: shapes(dragged), corner: model.corner(target) }
}

// An end goes the shorter way, or either way in a tie, and can't pass a border's end.
fn can_slide(model: Model, ends: [Place], from: Place, to: Place) -> Bool {
  ways = [(from, to), (to, from)].map(((start, stop)) => {
    places = [start] + corners_between(model, start, stop) + [stop]
    List.filled_by(places.size - 1, at => (places[at], places[at + 1]))
  })

  ways
    .filter(way => ways.all(other => length_of(way).compare(length_of(other)) <= 0))
    .any(way => ends.all(end => end == from or not way.any(side => is_on(side, end))))
}

// Moves one of the borders' ends. Where the ring followed the outline from one end to another, it
// still does, past whichever of the city's corners are now between them.
fn dragged_ring(model: Model, ring: [Place], ends: [Place], from: Place, to: Place) -> List<Place> {
  if not ring.any(place => ends.has(place)) { return copy ring }

  var dragged = List<Place>()
  for at, place in ring {
    if not ends.has(place) { continue }
    ahead = ring[at + 1..] + ring[..at + 1]
    next = ahead.first_where(each => ends.has(each)) else panic("the ring comes back")
    (start, stop) = (if place == from { to } else { place }, if next == from { to } else { next })
    dragged.push(start)
    if model.is_along_outline((place, ahead[0])) {
      dragged.extend(corners_between(model, start, stop))
    }
  }

  dragged
}

// Returns the city's corners that are passed in going counterclockwise from one place on the
// outline to another, or all the way around to the same one.
fn corners_between(model: Model, start: Place, stop: Place) -> List<Place> {
  around = model.city.sides.flat_map(side => divided(side, [start, stop])).map(side => side.0)
  at = around.find(start) else panic("it's on the outline")
  ahead = around[at + 1..] + around[..at + 1]
  copy ahead[..ahead.find(stop) else panic("it's on the outline")]
}

// Tries each corner, and each place where a side is at right angles to the way to the point.
pub fn nearest_on_outline(city: [Point], to: Point) -> Corner {
  model = Model.of(city, [])
  var choices = List<Corner>()
  for side in model.city.sides {
    choices.push(model.corner(side.0))
    (part, whole) = (dot(side, model.place(to)), dot(side, side.1))
    if part.sign() > 0 and part.compare(whole) < 0 {
      choices.push(model.corner_along(side, part, whole))
    }
  }

  choices.sort_with((a, b) => squared_distance(a, to).compare(squared_distance(b, to)) < 0)
  choices[0]
}

fn squared_distance(corner: Corner, to: Point) -> Ratio {
  (x, y) = (corner.x.ratio(), corner.y.ratio())
  squared(x.minus(Ratio.whole(to.x))).plus(squared(y.minus(Ratio.whole(to.y))))
}

fn squared(number: Ratio) -> Ratio {
  Ratio { numerator: number.numerator.pow(2), denominator: number.denominator.pow(2) }
}

fn legs(model: Model, line: [Point]) -> List<Side> {
  var places = line.map(each => model.place(each))
  places.dedup()
  List.filled_by(max(places.size - 1, 0), at => (places[at], places[at + 1]))
}

fn crossings_of(model: Model, zone: Int, line: [Point]) -> List<Corner> {
  legs(model, line).flat_map(leg => model.crossings(leg, model.zones[zone].sides))
}

// Counts the cuts whose ends are already joined, by the sides and the cuts before them.
fn loops_closed(sides: [Side], cuts: [Side]) -> Int {
  var joined_to = Map<Place, Place>(), loops = 0
  for at, (from, to) in sides + cuts {
    (first, second) = (leader(joined_to, from), leader(joined_to, to))
    if first != second { joined_to[first] = second } else if at >= sides.size { loops += 1 }
  }

  loops
}

// Returns the one place that stands for all of those that are joined to this one.
fn leader(joined_to: Map<Place, Place>, place: Place) -> Place {
  if joined_to.get(place) is some(next) { leader(joined_to, next) } else { place }
}
