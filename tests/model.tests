// A plain model of a map, as separate polygons. It reads only the outlines that a caller gets, and
// shares no geometry with the library.

import big { Integer }
import ../src/fraction { Fraction }
import ../src/layout { Outline }
import ../src/position { Corner, Point }

// A place with both coordinates multiplied by the model's scale, which makes them whole.
pub data Place { x: Integer, y: Integer }

pub type Side = (Place, Place)

// A zone's sides, in a form that doesn't depend on a model's scale or on where a ring starts.
pub type Shape = Set<(Corner, Corner)>

// The sides of a zone or a city, each with the inside on its left.
pub data Polygon { rings: List<List<Place>>, sides: List<Side> }

pub data Model { scale: Integer, city: Polygon, zones: List<Polygon> }

pub type Location = inside | on_border | outside

// The city's corners have to run counterclockwise. The scale also suits any other corners that are
// given, and the places halfway between corners.
pub fn Model.of(city: [Point], outlines: [Outline], others: [Corner] = []) -> Model {
  rings = outlines.map(outline => [outline.outer] + outline.holes)
  var scale = Integer.from_int(1)
  for corner in rings.join([]).join([]) + others {
    for Fraction { denominator, .. } in [corner.x, corner.y] {
      if quotient(scale, denominator).mul(denominator) != scale { scale = scale.mul(denominator) }
    }
  }

  scale = scale.mul_int(2)
  Model {
    scale,
    city: Polygon.of([city.map(point => Corner.at(point))], scale),
    zones: rings.map(corners => Polygon.of(corners, scale)),
  }
}

pub fn Model.place(self, point: Point) -> Place {
  Place { x: @scale.mul_int(point.x), y: @scale.mul_int(point.y) }
}

pub fn Model.place_of(self, corner: Corner) -> Place { scaled(corner, @scale) }

pub fn Model.corner(self, place: Place) -> Corner {
  Corner { x: Fraction(place.x, @scale), y: Fraction(place.y, @scale) }
}

// Returns the corner that's `part / whole` of the way along the side.
pub fn Model.corner_along(self, side: Side, part: Integer, whole: Integer) -> Corner {
  (from, to) = side
  x = from.x.mul(whole).add(to.x.sub(from.x).mul(part))
  y = from.y.mul(whole).add(to.y.sub(from.y).mul(part))
  Corner { x: Fraction(x, whole.mul(@scale)), y: Fraction(y, whole.mul(@scale)) }
}

// Returns the corners where the leg crosses any of the sides.
pub fn Model.crossings(self, leg: Side, sides: [Side]) -> List<Corner> {
  sides.filter(side => crosses(leg, side)).map(side => {
    (before, after) = (cross(side, leg.0).abs(), cross(side, leg.1).abs())
    @corner_along(leg, before, before.add(after))
  })
}

pub fn Model.polygon(self, ring: [Corner]) -> Polygon { Polygon.of([copy ring], @scale) }

pub fn Model.shape(self, sides: [Side]) -> Shape {
  Set.of(sides.map(((from, to)) => (@corner(from), @corner(to))))
}

pub fn shapes(outlines: [Outline]) -> List<Shape> {
  outlines.map(
    outline => Set.of(([outline.outer] + outline.holes).flat_map(ring => sides_of(ring)))
  )
}

pub fn Model.has_area(self, polygon: Polygon, area: Fraction) -> Bool {
  twice_area(polygon.sides).mul(area.denominator) == area.numerator.mul(@scale.pow(2)).mul_int(2)
}

// Returns true if the zones fit together to make the city, and each is in one piece.
pub fn Model.is_sound(self) -> Bool {
  sides = @zones.flat_map(zone => zone.sides)
  listed = Set.of(sides)
  unshared = sides.filter(((from, to)) => not listed.has((to, from)))

  listed.size == sides.size
    and sides.all(side => side.0 != side.1 and sides.all(other => not runs_into(side, other)))
    and unshared.all(side => @is_along_outline(side))
    and twice_area(sides) == twice_area(@city.sides)
    and @zones.all(zone => zone.is_one_piece())
}

pub fn Polygon.touches(self, other: Polygon) -> Bool {
  @sides.any(((from, to)) => other.sides.has((to, from)))
}

pub fn Polygon.locate(self, place: Place) -> Location {
  if @sides.any(side => is_on(side, place)) { return :on_border }
  if surrounds(@sides, place) { :inside } else { :outside }
}

// Returns the position of each zone that has the place, by the rule in README.md.
pub fn Model.owners(self, place: Place) -> List<Int> {
  is_on_outline = @city.locate(place) == :on_border
  var owners = List<Int>()
  for at, zone in @zones {
    is_owner = match zone.locate(place) {
      :inside => true
      :outside => false
      :on_border if is_on_outline => zone.sides.any(side => {
        is_on(side, place) and side.1 != place and @is_along_outline(side)
      })
      :on_border => @has_just_east(zone, place)
    }

    if is_owner { owners.push(at) }
  }

  owners
}

pub fn Model.is_along_outline(self, side: Side) -> Bool {
  @city.sides.any(outer => is_on(outer, side.0) and is_on(outer, side.1))
}

// Magnifies the zone so much that a step to the east can't cross any side that the place isn't on,
// and a far smaller step to the north only gets off a side that runs due east.
fn Model.has_just_east(self, zone: Polygon, place: Place) -> Bool {
  step = @scale.shl(40)
  zoom = step.mul(step)
  sides = zone.sides.map(((from, to)) => (from.times(zoom), to.times(zoom)))
  surrounds(sides, Place { x: place.x.mul(zoom).add(step), y: place.y.mul(zoom).add_int(1) })
}

fn Place.times(self, factor: Integer) -> Place { Place { x: @x.mul(factor), y: @y.mul(factor) } }

// Returns 1, 0 or -1, as the place is to the left of the line, on it or to its right.
pub fn side_of(line: Side, place: Place) -> Int { cross(line, place).sign() }

// This is in proportion to how far the place is to the left of the line.
pub fn cross(line: Side, place: Place) -> Integer {
  (from, to) = line
  to.x.sub(from.x).mul(place.y.sub(from.y)).sub(to.y.sub(from.y).mul(place.x.sub(from.x)))
}

// This is in proportion to how far along the line the place is.
pub fn dot(line: Side, place: Place) -> Integer {
  (from, to) = line
  to.x.sub(from.x).mul(place.x.sub(from.x)).add(to.y.sub(from.y).mul(place.y.sub(from.y)))
}

pub fn middle(side: Side) -> Place {
  Place { x: side.0.x.add(side.1.x).shr(1), y: side.0.y.add(side.1.y).shr(1) }
}

// Returns the pieces that the places on the side divide it into, in order.
pub fn divided(side: Side, places: [Place]) -> List<Side> {
  var stops = places.filter(place => is_on(side, place)) + [side.0, side.1]
  stops.sort_with((a, b) => dot(side, a).compare(dot(side, b)) < 0)
  stops.dedup()
  List.filled_by(stops.size - 1, at => (stops[at], stops[at + 1]))
}

pub fn reversed(side: Side) -> Side { (side.1, side.0) }

fn scaled(corner: Corner, scale: Integer) -> Place {
  Place {
    x: quotient(corner.x.numerator.mul(scale), corner.x.denominator),
    y: quotient(corner.y.numerator.mul(scale), corner.y.denominator),
  }
}

fn Polygon.of(corners: [List<Corner>], scale: Integer) -> Polygon {
  rings = corners.map(ring => ring.map(corner => scaled(corner, scale)))
  Polygon { rings, sides: rings.flat_map(ring => sides_of(ring)) }
}

// One loop has to run counterclockwise, with each of the others inside it and outside the rest.
pub fn Polygon.is_one_piece(self) -> Bool {
  loops = @rings.flat_map(ring => loops_of(ring))
  [shell] = loops.filter(sides => twice_area(sides).sign() >= 0) else return false
  loops.filter(sides => sides != shell).all(hole => loops.all(other => {
    corners = hole.map(side => side.0).filter(corner => not other.any(side => side.0 == corner))
    corners.all(corner => surrounds(other, corner) == (other == shell))
  }))
}

// Takes a ring apart wherever it returns to a corner.
fn loops_of(ring: [Place]) -> List<List<Side>> {
  var loops = List<List<Side>>(), path = List<Place>()
  for place in ring {
    if path.find(place) is some(at) { loops.push(sides_of(path.split_off(at))) }
    path.push(place)
  }

  loops + [sides_of(path)]
}

fn sides_of<T: Copy>(ring: [T]) -> List<(T, T)> {
  List.filled_by(ring.size, at => (ring[at], ring[(at + 1) % ring.size]))
}

// Counts the sides that are due south of the place. The library looks east.
fn surrounds(sides: [Side], place: Place) -> Bool {
  below = sides.count(((from, to)) => {
    (from.x.compare(place.x) > 0) != (to.x.compare(place.x) > 0)
      and side_of((from, to), place) == to.x.compare(from.x)
  })

  below % 2 == 1
}

pub fn is_on(side: Side, place: Place) -> Bool {
  (from, to) = side
  from.x.compare(place.x) * to.x.compare(place.x) <= 0
    and from.y.compare(place.y) * to.y.compare(place.y) <= 0
    and side_of(side, place) == 0
}

// Returns true if the side crosses the other, or starts partway along it.
pub fn runs_into(side: Side, other: Side) -> Bool {
  if side.0 == other.0 or side.0 == other.1 { return false }
  is_on(other, side.0) or crosses(side, other)
}

pub fn crosses(side: Side, other: Side) -> Bool {
  straddles(side, other) and straddles(other, side)
}

fn straddles(side: Side, line: Side) -> Bool { side_of(line, side.0) * side_of(line, side.1) < 0 }

pub fn twice_area(sides: [Side]) -> Integer {
  var total = Integer.from_int(0)
  for (from, to) in sides { total = total.add(from.x.sub(to.x).mul(from.y.add(to.y))) }
  total
}

// Adds up the distances that the sides go east or west, and north or south.
pub fn length_of(sides: [Side]) -> Integer {
  var total = Integer.from_int(0)
  for (from, to) in sides {
    total = total.add(from.x.sub(to.x).abs()).add(from.y.sub(to.y).abs())
  }

  total
}

fn quotient(a: Integer, b: Integer) -> Integer { a.div_rem_floor(b)?.quotient else panic("b is 0") }
