import ../zones { Split, ZoneMap }
import ../src/refusal { RestaurantId, ZoneId }
import ./helpers {
  cut, large_square, large_square_restaurants, move, points, restaurants, shape, square_city,
}

test "a map comes back with its fractions, its islands and its used ids" {
  var map = square_city()
  _ = cut(edit map, 1, [(0, 0), (12, 5)])
  _ = cut(edit map, 1, [(7, -1), (7, 13)])
  _ = cut(edit map, 1, [(2, 5), (2, 7), (4, 6), (2, 5)])
  _ = cut(edit map, 2, [(9, 0), (9, 9)])
  _ = map.merge(ZoneId(2), ZoneId(5))

  var loaded = ZoneMap.load(map.save(), restaurants(points([(3, 6)])))
  expect loaded.zones() == map.zones()
  for zone in 1..=4 { expect shape(loaded, zone) == shape(map, zone) }
  expect loaded.restaurants_in(ZoneId(4)) == [RestaurantId(0)]
  expect loaded.split(ZoneId(2), points([(9, 0), (9, 9)])).new_zone == ZoneId(6)
}

test "a map of one zone keeps that zone's id" {
  var map = square_city()
  _ = cut(edit map, 1, [(0, 0), (12, 12)])
  _ = map.merge(ZoneId(2), ZoneId(1))
  expect ZoneMap.load(map.save(), []).zones() == [ZoneId(2)]
}

test "going back to an older save gives out the later ids again" {
  var map = large_square()
  older = map.save()
  expect map.split(ZoneId(1), points([(50, 0), (50, 100)])).new_zone == ZoneId(2)

  map = ZoneMap.load(older, large_square_restaurants())
  expect map.split(ZoneId(1), points([(0, 50), (100, 50)]))
    == Split { new_zone: ZoneId(2), moves: [move(2, 1, 2), move(3, 1, 2)] }
}

test "a save that's cut short is refused" {
  var map = square_city()
  _ = cut(edit map, 1, [(0, 0), (12, 5)])
  saved = map.save()
  for size in 0..saved.size { expect ZoneMap.load(saved[..size], []) fails :damaged_save }
}
