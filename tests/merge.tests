import ../zones { ZoneMap }
import ../src/refusal { Refusal, ZoneId }
import ./helpers {
  box, city_with_bay, corners, cut, ids, large_square, move, points, quartered_city, shape,
  square_city,
}

test "a merge moves the absorbed zone's restaurants, and no others" {
  var map = quartered_city([(1, 1), (9, 9), (9, 1), (6, 3), (9, 6)])
  expect map.merge(ZoneId(2), ZoneId(4)) == [move(2, 4, 2), move(3, 4, 2)]
  expect map.zones() == [ZoneId(1), ZoneId(2), ZoneId(3)]
  expect shape(map, 2) == "0,0 12,0 12,6 6,6 0,6"
  expect map.neighbors(ZoneId(2)) == [ZoneId(1), ZoneId(3)]
}

test "zones that only meet at a corner aren't neighbors" {
  var map = quartered_city()
  expect map.neighbors(ZoneId(1)) == [ZoneId(2), ZoneId(3)]
  expect map.merge(ZoneId(1), ZoneId(4)) fails :not_neighbors
  expect map.merge(ZoneId(1), ZoneId(1)) fails :not_neighbors
  expect map.merge(ZoneId(1), ZoneId(5)) fails :no_such_zone(ZoneId(5))
  expect map.merge(ZoneId(5), ZoneId(1)) fails :no_such_zone(ZoneId(5))
}

test "a shared border makes neighbors, however short it is" {
  var map = ZoneMap(points([(0, 0), (12000, 0), (12000, 12000), (0, 12000)]), [])
  _ = cut(edit map, 1, [(0, 6000), (12000, 6001)])
  _ = cut(edit map, 1, [(6000, 6000), (6001, 12000)])
  _ = cut(edit map, 2, [(6000, 0), (6000, 6001)])
  expect map.neighbors(ZoneId(1)) == ids([2, 3, 4]) and map.neighbors(ZoneId(2)) == ids([1, 4])

  expect map.merge(ZoneId(2), ZoneId(3)) fails :not_neighbors
  expect "{Refusal.not_neighbors}" == "the zones aren't neighbors"
  expect map.merge(ZoneId(1), ZoneId(4)) succeeds
}

test "merging back leaves no stray corners, and the old id isn't used again" {
  var map = square_city()
  _ = cut(edit map, 1, [(0, 0), (12, 5)])
  _ = cut(edit map, 1, [(7, -1), (7, 13)])
  _ = map.merge(ZoneId(1), ZoneId(3))
  expect shape(map, 1) == "0,0 12,5 12,12 0,12" and shape(map, 2) == "0,0 12,0 12,5"

  _ = map.merge(ZoneId(2), ZoneId(1))
  expect shape(map, 2) == "0,0 12,0 12,12 0,12"
  expect map.split(ZoneId(2), points([(0, 0), (12, 12)])).new_zone == ZoneId(4)
}

test "a merge and a handover both remove two junctions, and keep the bend between them" {
  var map = large_square()
  _ = cut(edit map, 1, [(0, 50), (50, 50), (100, 50)])
  _ = cut(edit map, 1, [(30, 50), (40, 70), (60, 70), (70, 50)])
  expect map.area(ZoneId(3)).text() == "600"

  south = corners([(50, 50), (0, 50), (0, 0), (100, 0), (100, 50)])
  _ = map.merge(ZoneId(1), ZoneId(3))
  expect map.outline(ZoneId(2)).outer == south

  _ = map.undo()
  _ = map.hand_over(:existing(ZoneId(1)), box(0, 50, 100, 100), none)
  expect map.zones() == ids([1, 2]) and map.outline(ZoneId(2)).outer == south
}

test "a merge can close a ring around another zone" {
  var map = square_city()
  _ = cut(edit map, 1, [(4, 4), (4, 8), (8, 8), (8, 4), (4, 4)])
  _ = cut(edit map, 1, [(6, 0), (6, 12)])
  _ = map.merge(ZoneId(3), ZoneId(1))
  expect shape(map, 3) == "0,0 12,0 12,12 0,12 | 4,4 4,8 8,8 8,4"
  expect map.neighbors(ZoneId(2)) == [ZoneId(3)]
}

test "a zone may wrap around another that touches the outline at one place" {
  var map = square_city()
  _ = cut(edit map, 1, [(6, 0), (4, 4), (8, 4), (6, 0)])
  expect shape(map, 1) == "0,0 6,0 4,4 8,4 6,0 12,0 12,12 0,12"
  expect map.area(ZoneId(1)).text() == "136"
}

test "a straight border keeps its corner where it touches the outline" {
  var map = city_with_bay()
  _ = cut(edit map, 1, [(0, 4), (6, 4)])
  _ = cut(edit map, 1, [(6, 4), (12, 4)])
  _ = cut(edit map, 1, [(6, 4), (6, 9)])
  _ = map.merge(ZoneId(1), ZoneId(4))
  expect shape(map, 1) == "0,4 6,4 12,4 12,9 0,9"
}
