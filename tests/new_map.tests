import ../zones { ZoneMap }
import ../src/refusal { RestaurantId, ZoneId }
import ./helpers { point, points, restaurants, shape, square_city }

test "a new map has one zone, which is the whole city" {
  map = ZoneMap(points([(0, 0), (0, 3), (5, 0)]), restaurants(points([(1, 1), (5, 0)])))
  expect map.zones() == [ZoneId(1)]
  expect shape(map, 1) == "0,0 5,0 0,3"
  expect map.area(ZoneId(1)).text() == "15/2" and map.area(ZoneId(1)) == map.city_area()
  expect map.restaurants_in(ZoneId(1)) == [RestaurantId(0), RestaurantId(1)]
}

test "the city includes all of its outline, and nothing beyond it" {
  map = square_city()
  for x in -1..=13 {
    for y in -1..=13 {
      expect (map.zone_at(point(i32(x), i32(y))) == ZoneId(1)) == (0 <= x <= 12 and 0 <= y <= 12)
    }
  }
}

test "a zone that doesn't exist is refused" {
  map = square_city()
  expect map.outline(ZoneId(0)) fails :no_such_zone(ZoneId(0))
  expect map.area(ZoneId(2)) fails :no_such_zone(ZoneId(2))
  expect map.restaurants_in(ZoneId(2)) fails :no_such_zone(ZoneId(2))
}

test "a bad list of restaurants is refused, and the old one is kept" {
  var map = square_city([(1, 1)])
  twice = restaurants(points([(1, 1)])) + restaurants(points([(2, 2)]))
  expect map.set_restaurants(twice) fails :restaurant_listed_twice(RestaurantId(0))

  stray = restaurants(points([(1, 1), (13, 1)]))
  expect map.set_restaurants(stray) fails :restaurant_outside_city(RestaurantId(1))
  expect map.restaurants_in(ZoneId(1)) == [RestaurantId(0)]

  map.set_restaurants([])
  expect map.restaurants_in(ZoneId(1)).is_empty()
}
