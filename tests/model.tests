// A plain model of a map, as separate polygons. It reads only the outlines that a caller gets, and
// shares no geometry with the library.

import big { Integer }
import ../src/fraction { Fraction }
import ../src/layout { Outline }
import ../src/position { Corner, Point }

// A place with both coordinates multiplied by the model's scale, which makes them whole.
pub data Place { x: Integer, y: Integer }

// The sides of a zone or a city, each with the inside on its left.
pub data Polygon { rings: List<List<Place>>, sides: List<(Place, Place)> }

pub data Model { scale: Integer, city: Polygon, zones: List<Polygon> }

pub type Location = inside | on_border | outside

// The city's corners have to run counterclockwise.
pub fn Model.of(city: [Point], outlines: [Outline]) -> Model {
  rings = outlines.map(outline => [outline.outer] + outline.holes)
  var scale = Integer.from_int(1)
  for corner in rings.join([]).join([]) {
    for Fraction { denominator, .. } in [corner.x, corner.y] {
      if quotient(scale, denominator).mul(denominator) != scale { scale = scale.mul(denominator) }
    }
  }

  Model {
    scale,
    city: Polygon.of([city.map(point => Corner.at(point))], scale),
    zones: rings.map(corners => Polygon.of(corners, scale)),
  }
}

pub fn Model.place(self, point: Point) -> Place {
  Place { x: @scale.mul_int(point.x), y: @scale.mul_int(point.y) }
}

pub fn Model.has_area(self, polygon: Polygon, area: Fraction) -> Bool {
  twice_area(polygon.sides).mul(area.denominator) == area.numerator.mul(@scale.pow(2)).mul_int(2)
}

// Returns true if the zones fit together to make the city, and each is in one piece.
pub fn Model.is_sound(self) -> Bool {
  sides = @zones.flat_map(zone => zone.sides)
  listed = Set.of(sides)
  unshared = sides.filter(((from, to)) => not listed.has((to, from)))

  listed.size == sides.size
    and sides.all(side => side.0 != side.1 and sides.all(other => not runs_into(side, other)))
    and unshared.all(side => @is_along_outline(side))
    and twice_area(sides) == twice_area(@city.sides)
    and @zones.all(zone => zone.is_one_piece())
}

pub fn Polygon.touches(self, other: Polygon) -> Bool {
  @sides.any(((from, to)) => other.sides.has((to, from)))
}

pub fn Polygon.locate(self, place: Place) -> Location {
  if @sides.any(side => is_on(side, place)) { return :on_border }
  if surrounds(@sides, place) { :inside } else { :outside }
}

// Returns the position of each zone that has the place, by the rule in README.md.
pub fn Model.owners(self, place: Place) -> List<Int> {
  is_on_outline = @city.locate(place) == :on_border
  var owners = List<Int>()
  for at, zone in @zones {
    is_owner = match zone.locate(place) {
      :inside => true
      :outside => false
      :on_border if is_on_outline => zone.sides.any(side => {
        is_on(side, place) and side.1 != place and @is_along_outline(side)
      })
      :on_border => @has_just_east(zone, place)
    }

    if is_owner { owners.push(at) }
  }

  owners
}

pub fn Model.is_along_outline(self, side: (Place, Place)) -> Bool {
  @city.sides.any(outer => is_on(outer, side.0) and is_on(outer, side.1))
}

// Magnifies the zone so much that a step to the east can't cross any side that the place isn't on,
// and a far smaller step to the north only gets off a side that runs due east.
fn Model.has_just_east(self, zone: Polygon, place: Place) -> Bool {
  step = @scale.shl(40)
  zoom = step.mul(step)
  sides = zone.sides.map(((from, to)) => (from.times(zoom), to.times(zoom)))
  surrounds(sides, Place { x: place.x.mul(zoom).add(step), y: place.y.mul(zoom).add_int(1) })
}

fn Place.times(self, factor: Integer) -> Place { Place { x: @x.mul(factor), y: @y.mul(factor) } }

// Returns 1, 0 or -1, as the place is to the left of the line, on it or to its right.
pub fn side_of(line: (Place, Place), place: Place) -> Int {
  (from, to) = line
  to.x.sub(from.x).mul(place.y.sub(from.y)).compare(to.y.sub(from.y).mul(place.x.sub(from.x)))
}

fn Polygon.of(corners: [List<Corner>], scale: Integer) -> Polygon {
  rings = corners.map(ring => ring.map(corner => Place {
    x: quotient(corner.x.numerator.mul(scale), corner.x.denominator),
    y: quotient(corner.y.numerator.mul(scale), corner.y.denominator),
  }))

  Polygon { rings, sides: rings.flat_map(ring => sides_of(ring)) }
}

// One loop has to run counterclockwise, with each of the others inside it and outside the rest.
fn Polygon.is_one_piece(self) -> Bool {
  loops = @rings.flat_map(ring => loops_of(ring))
  [shell] = loops.filter(sides => twice_area(sides).sign() >= 0) else return false
  loops.filter(sides => sides != shell).all(hole => loops.all(other => {
    corners = hole.map(side => side.0).filter(corner => not other.any(side => side.0 == corner))
    corners.all(corner => surrounds(other, corner) == (other == shell))
  }))
}

// Takes a ring apart wherever it returns to a corner.
fn loops_of(ring: [Place]) -> List<List<(Place, Place)>> {
  var loops = List<List<(Place, Place)>>(), path = List<Place>()
  for place in ring {
    if path.find(place) is some(at) { loops.push(sides_of(path.split_off(at))) }
    path.push(place)
  }

  loops + [sides_of(path)]
}

fn sides_of(ring: [Place]) -> List<(Place, Place)> {
  List.filled_by(ring.size, at => (ring[at], ring[(at + 1) % ring.size]))
}

// Counts the sides that are due south of the place. The library looks east.
fn surrounds(sides: [(Place, Place)], place: Place) -> Bool {
  below = sides.count(((from, to)) => {
    (from.x.compare(place.x) > 0) != (to.x.compare(place.x) > 0)
      and side_of((from, to), place) == to.x.compare(from.x)
  })

  below % 2 == 1
}

fn is_on(side: (Place, Place), place: Place) -> Bool {
  (from, to) = side
  from.x.compare(place.x) * to.x.compare(place.x) <= 0
    and from.y.compare(place.y) * to.y.compare(place.y) <= 0
    and side_of(side, place) == 0
}

// Returns true if the side crosses the other, or starts partway along it.
fn runs_into(side: (Place, Place), other: (Place, Place)) -> Bool {
  if side.0 == other.0 or side.0 == other.1 { return false }
  is_on(other, side.0) or (straddles(side, other) and straddles(other, side))
}

fn straddles(side: (Place, Place), line: (Place, Place)) -> Bool {
  side_of(line, side.0) * side_of(line, side.1) < 0
}

fn twice_area(sides: [(Place, Place)]) -> Integer {
  var total = Integer.from_int(0)
  for (from, to) in sides { total = total.add(from.x.sub(to.x).mul(from.y.add(to.y))) }
  total
}

fn quotient(a: Integer, b: Integer) -> Integer { a.div_rem_floor(b)?.quotient else panic("b is 0") }
