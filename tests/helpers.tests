// Short ways to write maps and read their answers.

import big { Integer }
import ../zones { Move, Restaurant, ZoneMap }
import ../src/fraction { Fraction }
import ../src/layout { Outline }
import ../src/position { Corner, Point }
import ../src/refusal { RestaurantId, ZoneId }

pub fn point(x: i32, y: i32) -> Point { Point { x, y } }

pub fn points(pairs: [(i32, i32)]) -> List<Point> { pairs.map(((x, y)) => point(x, y)) }

pub fn corners(pairs: [(i32, i32)]) -> List<Corner> { points(pairs).map(each => Corner.at(each)) }

pub fn box(west: i32, south: i32, east: i32, north: i32) -> List<Corner> {
  corners([(west, south), (east, south), (east, north), (west, north)])
}

pub fn fraction_of(numerator: Int, denominator: Int) -> Fraction {
  Fraction(Integer.from_int(numerator), Integer.from_int(denominator))
}

// Numbers the restaurants in order.
pub fn restaurants(locations: [Point], first_id: Int = 0) -> List<Restaurant> {
  List.filled_by(locations.size, at => Restaurant {
    id: RestaurantId(first_id + at),
    location: locations[at],
  })
}

// A city from (0, 0) to (12, 12).
pub fn square_city(locations: [(i32, i32)] = []) -> ZoneMap {
  ZoneMap(points([(0, 0), (12, 0), (12, 12), (0, 12)]), restaurants(points(locations)))
}

// A city from (0, 0) to (100, 100).
pub fn large_square() -> ZoneMap {
  ZoneMap(points([(0, 0), (100, 0), (100, 100), (0, 100)]), large_square_restaurants())
}

pub fn large_square_restaurants() -> List<Restaurant> {
  restaurants(points([(10, 90), (45, 3), (53, 40)]), first_id: 1)
}

// The bay is in the south side, with its tip at (6, 4).
pub fn city_with_bay() -> ZoneMap {
  ZoneMap(points([(0, 0), (4, 0), (6, 4), (8, 0), (12, 0), (12, 9), (0, 9)]), [])
}

// Its two arms point north.
pub fn u_shaped_city() -> ZoneMap {
  ZoneMap(points([(0, 0), (9, 0), (9, 9), (6, 9), (6, 3), (3, 3), (3, 9), (0, 9)]), [])
}

// Splits a zone, and returns the moves.
pub fn cut(edit map: ZoneMap, zone: Int, line: [(i32, i32)]) -> List<Move> {
  map.split(ZoneId(zone), points(line)).moves
}

// Drags a corner, and returns the moves.
pub fn pull(edit map: ZoneMap, from: (i32, i32), to: (i32, i32)) -> List<Move> {
  map.drag(Corner.at(point(from.0, from.1)), point(to.0, to.1)).moves
}

// Zone 1 is the west half, 2 the southeast quarter and 3 the northeast.
pub fn three_zones() -> ZoneMap {
  var map = square_city()
  locations = points([(5, 5), (7, 7), (7, 5), (8, 5), (4, 7), (10, 10)])
  map.set_restaurants(restaurants(locations, first_id: 1))
  _ = cut(edit map, 1, [(6, 0), (6, 12)])
  _ = cut(edit map, 2, [(12, 6), (6, 6)])
  map
}

// Zone 1 is in the northwest, 2 in the southwest, 3 in the northeast and 4 in the southeast.
pub fn quartered_city(locations: [(i32, i32)] = []) -> ZoneMap {
  var map = square_city(locations)
  _ = cut(edit map, 1, [(0, 6), (12, 6)])
  _ = cut(edit map, 1, [(6, 0), (6, 12)])
  _ = cut(edit map, 2, [(6, 0), (6, 12)])
  map
}

pub fn ids(zones: [Int]) -> List<ZoneId> { zones.map(id => ZoneId(id)) }

pub fn move(restaurant: Int, from: Int, to: Int) -> Move {
  Move { restaurant: RestaurantId(restaurant), from: ZoneId(from), to: ZoneId(to) }
}

pub fn areas(map: ZoneMap) -> Text { map.zones().map(each => map.area(each).text()).join(" ") }

pub fn shape(map: ZoneMap, zone: Int) -> Text { outline_text(map.outline(ZoneId(zone))) }

// Writes each ring from its westmost corner, as in "0,0 4,0 0,10/3", with " | " before a hole.
pub fn outline_text(outline: Outline) -> Text {
  ([ring_text(outline.outer)] + outline.holes.map(ring_text).sorted()).join(" | ")
}

fn ring_text(ring: [Corner]) -> Text {
  first = ring.find_min_by(corner => (corner.x.to_float(), corner.y.to_float())) else panic("empty")
  (ring[first..] + ring[..first]).map(corner => "{corner.x.text()},{corner.y.text()}").join(" ")
}
