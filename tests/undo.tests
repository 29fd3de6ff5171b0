import ../zones { Restaurant, ZoneMap }
import ../src/fraction { Fraction }
import ../src/position { Corner }
import ../src/refusal { RestaurantId, UndoRefusal, ZoneId }
import ./helpers {
  areas, corners, cut, fraction_of, ids, move, point, points, pull, shape, square_city, three_zones,
}

fn restaurant(id: Int, x: i32, y: i32) -> Restaurant {
  Restaurant { id: RestaurantId(id), location: point(x, y) }
}

test "each undo goes further back, until there's nothing to undo" {
  var map = three_zones()
  expect map.undo() == [move(2, 3, 2), move(6, 3, 2)]
  expect map.zones() == ids([1, 2]) and areas(map) == "72 72"
  expect shape(map, 1) == "0,0 6,0 6,12 0,12" and shape(map, 2) == "6,0 12,0 12,12 6,12"

  expect map.undo() == [move(2, 2, 1), move(3, 2, 1), move(4, 2, 1), move(6, 2, 1)]
  expect map.undo() fails :nothing_to_undo
  expect map.zones() == ids([1]) and shape(map, 1) == "0,0 12,0 12,12 0,12"
}

test "a new map has nothing to undo, and says so" {
  var map = square_city()
  expect map.undo() fails :nothing_to_undo
  expect "{UndoRefusal.nothing_to_undo}" == "there's nothing to undo"
}

test "undoing a merge brings back the zone and its corner" {
  var map = three_zones()
  _ = map.merge(ZoneId(2), ZoneId(3))
  expect map.undo() == [move(2, 2, 3), move(6, 2, 3)]
  expect map.zones() == ids([1, 2, 3]) and areas(map) == "72 36 36"
  expect map.neighbors(ZoneId(1)) == ids([2, 3]) and shape(map, 1) == "0,0 6,0 6,6 6,12 0,12"
}

test "a handover that removed a zone is undone, even after an edit was refused" {
  var map = three_zones()
  _ = map.hand_over(:existing(ZoneId(2)), corners([(3, 6), (20, 6), (20, 20), (3, 20)]), none)
  expect map.zones() == ids([1, 2])
  expect map.merge(ZoneId(1), ZoneId(9)) fails :no_such_zone(ZoneId(9))

  expect map.undo() == [move(2, 2, 3), move(5, 2, 1), move(6, 2, 3)]
  expect map.zones() == ids([1, 2, 3]) and areas(map) == "72 36 36"
}

test "a corner with fractions goes back to exactly where it was" {
  var map = ZoneMap(points([(0, 0), (10, 0), (10, 10), (0, 7)]), [restaurant(1, 6, 8)])
  _ = cut(edit map, 1, [(5, 0), (5, 10)])
  drag = map.drag(Corner { x: Fraction.whole(5), y: fraction_of(17, 2) }, point(8, 10))
  expect drag.corner == Corner { x: fraction_of(890, 109), y: fraction_of(1030, 109) }

  expect map.undo() == [move(1, 1, 2)]
  expect shape(map, 1) == "0,0 5,0 5,17/2 0,7" and areas(map) == "155/4 185/4"
}

test "a drag is an edit, even if it moves nothing" {
  var map = three_zones()
  _ = pull(edit map, (6, 6), (9, 6))
  expect map.undo() == [move(2, 1, 3), move(3, 1, 2), move(4, 1, 2)]

  _ = pull(edit map, (6, 6), (6, 6))
  expect map.undo().is_empty()
  expect map.zones() == ids([1, 2, 3])
  expect map.undo() == [move(2, 3, 2), move(6, 3, 2)]
}

test "a map remembers its last 20 edits, and a refused one doesn't push any out" {
  var map = three_zones()
  for done in 0..21 {
    (from, to): (i32, i32) = if done % 2 == 0 { (6, 7) } else { (7, 6) }
    _ = pull(edit map, (from, 6), (to, 6))
  }

  if each(false, true) { expect pull(edit map, (7, 6), (20, 6)) fails :borders_cross }
  for _ in 0..20 { expect map.undo() succeeds }
  expect map.undo() fails :nothing_to_undo
  expect shape(map, 1) == "0,0 6,0 7,6 6,12 0,12" and areas(map) == "78 33 33"
}

test "a save neither includes the edits nor loses them" {
  var map = three_zones()
  var loaded = ZoneMap.load(map.save(), [])
  expect loaded.undo() fails :nothing_to_undo
  expect map.undo() == [move(2, 3, 2), move(6, 3, 2)]
  expect loaded.zones() == ids([1, 2, 3])
}

test "the id of a zone that was undone isn't used again, even after a save" {
  var map = three_zones()
  _ = map.undo()
  if each(false, true) { map = ZoneMap.load(map.save(), []) }
  expect map.hand_over(:new_zone, corners([(1, 1), (3, 1), (1, 3)]), none).receiver == ZoneId(4)
  _ = map.undo()
  expect map.split(ZoneId(2), points([(12, 6), (6, 6)])).new_zone == ZoneId(5)
}

test "an undo keeps a newer list of restaurants, and reports those on it that change zones" {
  var map = three_zones()

  // The last split moved 2, which has now closed, and 6, which has gone west. 3 has gone north, and
  // 9 has opened there.
  map.set_restaurants([restaurant(9, 11, 11), restaurant(6, 1, 1), restaurant(3, 7, 8)])
  expect map.undo() == [move(9, 3, 2), move(3, 3, 2)]
  expect map.restaurants_in(ZoneId(1)) == [RestaurantId(6)]
  expect map.restaurants_in(ZoneId(2)) == [RestaurantId(9), RestaurantId(3)]
}
