import ../zones { Handover, Receiver, ZoneMap }
import ../src/handover { Piece }
import ../src/position { Corner }
import ../src/refusal { RestaurantId, ZoneId }
import ./helpers {
  areas, box, city_with_bay, corners, cut, fraction_of, ids, move, outline_text, points,
  restaurants, shape, square_city, three_zones, u_shaped_city,
}

fn zone(id: Int) -> Receiver { :existing(ZoneId(id)) }

fn gifts(handover: Handover) -> List<Text> {
  handover.gifts.map(gift => {
    "{Int(gift.zone)} gives {gift.area.text()}"
      + if gift.is_removed { " and is removed" } else { "" }
  })
}

// Returns the zone that would be in pieces, or none for a new one, and each piece's area and
// corners.
fn in_pieces(map: ZoneMap, receiver: Receiver, ring: [Corner]) -> (ZoneId?, List<Text>) {
  var draft = copy map
  _ = draft.hand_over(receiver, ring, none) catch refusal {
    match refusal {
      :zone_in_pieces(broken, pieces) => return (broken, described(pieces))
      :new_zone_in_pieces(pieces) => return (none, described(pieces))
      else => panic("{refusal}")
    }
  }

  panic("it was allowed")
}

fn described(pieces: [Piece]) -> List<Text> {
  pieces.map(piece => "{piece.area.text()}: {outline_text(piece.outline)}").sorted()
}

test "a zone takes ground from two others, whichever way the shape runs" {
  var map = three_zones()
  ring = if each(false, true) { box(4, 4, 8, 8).reversed() } else { box(4, 4, 8, 8) }
  handover = map.hand_over(zone(1), ring, none)
  expect handover.receiver == ZoneId(1) and areas(map) == "80 32 32"
  expect gifts(handover) == ["2 gives 4", "3 gives 4"]
  expect handover.moves == [move(2, 3, 1), move(3, 2, 1)]
  expect map.restaurants_in(ZoneId(2)) == [RestaurantId(4)]
  expect shape(map, 1) == "0,0 6,0 6,4 8,4 8,6 8,8 6,8 6,12 0,12"
}

test "handing ground back leaves just the corners that there were" {
  var map = three_zones()
  _ = map.hand_over(zone(1), box(4, 4, 8, 8), none)
  _ = map.hand_over(zone(2), box(6, 4, 8, 6), none)
  _ = map.hand_over(zone(3), box(6, 6, 8, 8), none)
  for id in 1..=3 { expect shape(map, id) == shape(three_zones(), id) }
}

test "no corner is added to a straight border, by the shape's own or where it crosses one" {
  var map = three_zones()
  _ = cut(edit map, 3, [(9, 12), (9, 6)])
  before = copy map
  ring = corners([(4, 4), (5, 4), (8, 4), (11, 7), (11, 9), (9, 9), (4, 9), (4, 8), (4, 7)])
  _ = map.hand_over(:new_zone, ring, ids([1]))
  expect shape(map, 5) == "4,4 6,4 6,6 6,9 4,9"
  expect shape(map, 4) == "6,6 9,6 9,12 6,12 6,9"
  expect map.outline(ZoneId(3)) == before.outline(ZoneId(3))
}

test "a corner that was already in the middle of a straight border stays" {
  var map = square_city()
  _ = cut(edit map, 1, [(6, 0), (6, 3), (6, 6), (6, 9), (6, 12)])
  _ = map.hand_over(:new_zone, corners([(4, 2), (8, 2), (8, 9), (4, 9)]), ids([2]))
  expect shape(map, 1) == "0,0 6,0 6,2 6,3 6,6 6,9 6,12 0,12"

  // A border that ends at (6, 9) goes, and so does that corner, as in a merge.
  _ = map.hand_over(zone(2), box(0, 0, 12, 12), ids([3]))
  expect shape(map, 1) == "0,0 6,0 6,3 6,6 6,12 0,12"
}

test "a straight border has a corner where it touches the outline" {
  var map = city_with_bay()
  _ = cut(edit map, 1, [(0, 6), (12, 6)])
  _ = cut(edit map, 2, [(6, 4), (6, 6)])
  _ = map.hand_over(zone(1), box(-1, 4, 13, 10), none)
  expect shape(map, 1) == "0,4 6,4 12,4 12,9 0,9"
}

test "a new zone takes ground only from the zones that are listed" {
  var map = three_zones()
  handover = map.hand_over(:new_zone, box(4, 4, 8, 8), ids(each([1, 3], [3, 1, 3])))
  expect handover.receiver == ZoneId(4) and areas(map) == "64 36 32 12"
  expect gifts(handover) == ["1 gives 8", "3 gives 4"]
  expect handover.moves == [move(1, 1, 4), move(2, 3, 4), move(5, 1, 4)]
  expect map.neighbors(ZoneId(2)) == ids([1, 3, 4])
}

test "the receiver gives nothing, even if it's listed, and nor does a zone that's only touched" {
  var map = three_zones()
  expect gifts(map.hand_over(zone(1), box(4, 4, 8, 6), ids([3, 2, 1, 2]))) == ["2 gives 4"]
}

test "a zone that gives all that it has is removed, and its id isn't used again" {
  var map = three_zones()
  handover = map.hand_over(zone(2), box(3, 6, 20, 20), none)
  expect handover.moves == [move(2, 3, 2), move(5, 1, 2), move(6, 3, 2)]
  expect map.zones() == ids([1, 2]) and areas(map) == "54 90"
  expect gifts(handover) == ["1 gives 18", "3 gives 36 and is removed"]
  expect shape(map, 2) == "3,6 6,6 6,0 12,0 12,12 3,12"

  var loaded = ZoneMap.load(map.save(), [])
  expect loaded.split(ZoneId(1), points([(0, 3), (6, 3)])).new_zone == ZoneId(4)
}

test "a refused handover changes nothing, and uses no id" {
  var map = three_zones()
  bow_tie = corners([(4, 4), (8, 8), (8, 4), (4, 8)])
  expect map.hand_over(zone(2), box(-1, 5, 7, 7), none) fails :zone_in_pieces(_, _)
  expect map.hand_over(zone(2), box(4, 6, 6, 8), none) fails :zone_in_pieces(_, _)
  expect map.hand_over(:new_zone, bow_tie, none) fails :shape_crosses_itself
  expect map.hand_over(:new_zone, box(12, 0, 15, 5), none) fails :no_ground_to_take
  expect map.hand_over(zone(1), box(1, 1, 3, 3), none) fails :no_ground_to_take
  expect map.hand_over(zone(1), box(4, 4, 8, 8), ids([2, 9])) fails :no_such_zone(ZoneId(9))
  expect map.save() == three_zones().save()
  expect map.hand_over(:new_zone, box(1, 1, 3, 3), none).receiver == ZoneId(4)
}

test "a refusal gives the first reason that applies" {
  var map = three_zones()
  stray = [Corner { x: fraction_of(1, 2), y: fraction_of(1, 2) }]
  expect map.hand_over(zone(8), stray, ids([9])) fails :no_such_zone(ZoneId(8))
  expect map.hand_over(:new_zone, stray, ids([1, 4, 0])) fails :no_such_zone(ZoneId(4))
  expect map.hand_over(zone(1), stray, ids([])) fails :no_such_corner
  expect map.hand_over(zone(1), [], ids([])) fails :too_few_corners
  expect map.hand_over(zone(2), box(-1, 5, 7, 7), ids([])) fails :no_ground_to_take
  expect map.hand_over(zone(2), box(-1, 5, 7, 7), ids([2])) fails :no_ground_to_take
}

test "a refusal shows the pieces of a giver, or of the receiver" {
  expect in_pieces(three_zones(), zone(2), box(-1, 5, 7, 7))
    == (ZoneId(1), ["30: 0,0 6,0 6,5 0,5", "30: 0,7 6,7 6,12 0,12"])
  expect in_pieces(three_zones(), zone(2), box(4, 6, 6, 8))
    == (ZoneId(2), ["36: 6,0 12,0 12,6 6,6", "4: 4,6 6,6 6,8 4,8"])
}

test "of several zones in pieces, the oldest is named" {
  expect in_pieces(three_zones(), :new_zone, box(8, -1, 9, 13)).0 == ZoneId(2)
  expect in_pieces(three_zones(), zone(1), box(8, -1, 9, 13)).0 == ZoneId(1)
  expect in_pieces(three_zones(), zone(3), box(-1, 2, 13, 3)).0 == ZoneId(1)
}

test "a handover can make a hole, fill it, and take the whole city" {
  var map = three_zones()
  expect map.hand_over(:new_zone, box(1, 1, 3, 3), none).receiver == ZoneId(4)
  expect areas(map) == "68 36 36 4"
  expect shape(map, 1) == "0,0 6,0 6,6 6,12 0,12 | 1,1 1,3 3,3 3,1"

  expect gifts(map.hand_over(zone(1), box(-5, -5, 20, 20), ids([4])))
    == ["4 gives 4 and is removed"]
  expect map.zones() == ids([1, 2, 3]) and shape(map, 1) == "0,0 6,0 6,6 6,12 0,12"

  handover = map.hand_over(:new_zone, box(-5, -5, 20, 20), none)
  expect map.zones() == ids([5]) and shape(map, 5) == "0,0 12,0 12,12 0,12"
  expect gifts(handover)
    == ["1 gives 72 and is removed", "2 gives 36 and is removed", "3 gives 36 and is removed"]
  expect handover.moves
    == [move(1, 1, 5), move(2, 3, 5), move(3, 2, 5), move(4, 2, 5), move(5, 1, 5), move(6, 3, 5)]

  // A zone with no borders can be taken too.
  expect map.hand_over(:new_zone, box(0, 0, 12, 12), none).moves.size == 6
  expect map.zones() == ids([6])
}

test "taking the whole city moves a restaurant at the city's own corner" {
  var map = three_zones()
  map.set_restaurants(restaurants(points([(0, 0)])))
  expect map.hand_over(:new_zone, box(-5, -5, 20, 20), none).moves == [move(0, 1, 4)]
  expect map.hand_over(:new_zone, box(0, 0, 12, 12), none).moves == [move(0, 4, 5)]
}

test "a shape can be drawn from a corner with fractions" {
  var map = ZoneMap(points([(0, 0), (10, 0), (10, 10), (0, 7)]), [])
  _ = cut(edit map, 1, [(5, 0), (5, 10)])
  base = corners([(5, 0), (10, 0)])
  expect map.hand_over(
    zone(1),
    [Corner { x: fraction_of(5, 1), y: fraction_of(15, 2) }] + base,
    none,
  ) fails :no_such_corner

  handover =
    map.hand_over(zone(1), [Corner { x: fraction_of(5, 1), y: fraction_of(17, 2) }] + base, none)
  expect gifts(handover) == ["2 gives 85/4"] and areas(map) == "60 25"
}

test "a new zone has to be in one piece" {
  var map = u_shaped_city()
  expect in_pieces(map, :new_zone, box(-1, 6, 10, 10))
    == (none, ["9: 0,6 3,6 3,9 0,9", "9: 6,6 9,6 9,9 6,9"])
  expect in_pieces(map, :new_zone, box(-1, 6, 10, 7)).0 == ZoneId(1)

  expect map.hand_over(:new_zone, box(-1, 2, 10, 10), none).receiver == ZoneId(2)
  expect areas(map) == "18 45"
}
