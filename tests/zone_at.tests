import ../zones { ZoneMap }
import ./helpers { cut, point, quartered_city, square_city }

// Returns 0 for a point outside the city.
fn zones_at(map: ZoneMap, places: [(i32, i32)]) -> List<Int> {
  places.map(((x, y)) => map.zone_at(point(x, y)).map(zone => Int(zone)) else 0)
}

test "a point on a border goes east, or north if the border runs due east" {
  expect zones_at(quartered_city(), [(6, 3), (6, 9), (3, 6), (9, 6), (6, 6)]) == [4, 3, 1, 3, 3]
}

test "a point on the outline goes with the outline just counterclockwise of it" {
  map = quartered_city()
  expect zones_at(map, [(6, 0), (12, 6), (6, 12), (0, 6)]) == [4, 3, 1, 2]
  expect zones_at(map, [(0, 0), (12, 0), (12, 12), (0, 12), (13, 6)]) == [2, 4, 3, 1, 0]
}

test "an island has the corners that it lies just east of" {
  var map = square_city()
  _ = cut(edit map, 1, [(3, 6), (6, 9), (9, 6), (6, 3), (3, 6)])
  expect zones_at(map, [(3, 6), (6, 9), (9, 6), (6, 3)]) == [2, 1, 1, 1]

  map = square_city()
  _ = cut(edit map, 1, [(3, 3), (3, 9), (9, 9), (9, 3), (3, 3)])
  expect zones_at(map, [(3, 3), (3, 9), (9, 9), (9, 3), (6, 3), (6, 9)]) == [2, 1, 1, 1, 2, 1]
}
