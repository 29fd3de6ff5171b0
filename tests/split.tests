import ../zones { ZoneMap }
import ../src/refusal { Refusal, ZoneId }
import ./helpers {
  areas, box, corners, cut, large_square, move, point, points, shape, square_city, u_shaped_city,
}

test "the piece on the right is the new zone, and its restaurants are reported" {
  var map = square_city([(1, 1), (9, 9), (4, 5), (4, 0), (4, 12), (12, 12)])
  moves = cut(edit map, 1, [(4, -5), (4, 12)])
  expect moves == [move(1, 1, 2), move(2, 1, 2), move(3, 1, 2), move(5, 1, 2)]
  expect shape(map, 1) == "0,0 4,0 4,12 0,12" and shape(map, 2) == "4,0 12,0 12,12 4,12"
}

test "a cut that ends between whole numbers gives the neighbor the same corner" {
  var map = square_city()
  _ = cut(edit map, 1, [(0, 0), (12, 5)])
  _ = cut(edit map, 1, [(7, -1), (7, 13)])
  expect shape(map, 1) == "0,0 7,35/12 7,12 0,12"
  expect shape(map, 2) == "0,0 12,0 12,5 7,35/12"
  expect shape(map, 3) == "7,35/12 12,5 12,12 7,12"

  // The same line through the neighbor meets that corner exactly.
  _ = cut(edit map, 2, [(7, -1), (7, 13)])
  expect shape(map, 2) == "0,0 7,0 7,35/12"
  expect map.zone_at(point(7, 2)) == ZoneId(4) and map.zone_at(point(7, 3)) == ZoneId(3)
}

test "a line may bend, repeat a point and run along the border for a while" {
  var map = square_city()
  _ = cut(edit map, 1, [(0, 0), (4, 0), (4, 4), (4, 4), (20, 4)])
  expect shape(map, 2) == "4,0 12,0 12,4 4,4"
}

test "a cut follows every one of a thousand bends" {
  var map = ZoneMap(points([(0, 0), (501, 0), (501, 501), (0, 501)]), [])
  stairs = List.filled_by(1002, at => point(i32((at + 1) / 2), i32(at / 2 + 1)))

  // This stops two legs short of the outline.
  expect map.split(ZoneId(1), stairs[..999]) fails :line_does_not_divide
  _ = map.split(ZoneId(1), stairs)
  corners = stairs[..1001].map(each => "{each.x.text()},{each.y.text()}")
  expect shape(map, 1) == (corners + ["0,501"]).join(" ")
  expect shape(map, 2) == (["0,0 501,0 501,501"] + corners.reversed()).join(" ")
}

test "a closed line cuts out an island, and a line across it cuts the zone around it" {
  var map = square_city([(5, 5)])
  expect cut(edit map, 1, [(4, 4), (4, 8), (8, 8), (8, 4), (4, 4)]) == [move(0, 1, 2)]
  expect shape(map, 1) == "0,0 12,0 12,12 0,12 | 4,4 4,8 8,8 8,4"
  expect map.area(ZoneId(1)).text() == "128"

  expect cut(edit map, 1, [(6, 0), (6, 6)]) fails :line_does_not_divide
  expect cut(edit map, 1, [(6, 0), (6, 12)]).is_empty()
  expect shape(map, 3) == "6,0 12,0 12,12 6,12 6,8 8,8 8,4 6,4"
}

test "a block that's circled is the new zone, whichever way the line runs" {
  block: List<(i32, i32)> = [(40, 30), (60, 30), (60, 50), (40, 50), (40, 30)]
  var map = large_square(), other = large_square()
  expect cut(edit map, 1, block) == [move(3, 1, 2)] and areas(map) == "9600 400"
  expect cut(edit other, 1, block.reversed()) == [move(3, 1, 2)] and other.save() == map.save()
}

test "the piece inside a closed line is the new zone, even if the line reaches beyond the zone" {
  block: List<(i32, i32)> = [(30, -10), (60, -10), (60, 10), (30, 10), (30, -10)]
  var map = large_square()
  expect cut(edit map, 1, each(block, block.reversed())) == [move(2, 1, 2)]
  expect areas(map) == "9700 300"
}

test "the new zone is on the right of a line that's open, or that crosses itself beyond the zone" {
  open: List<(i32, i32)> = [(60, -10), (60, 10), (30, 10), (30, -10)]
  var map = large_square()
  line = each(open, open + [(70, -20), (20, -20), (60, -10)])
  expect cut(edit map, 1, line) == [move(1, 1, 2), move(3, 1, 2)] and areas(map) == "300 9700"
}

test "a closed line may repeat points and circle an island, but not the whole zone" {
  var map = large_square()
  _ = cut(edit map, 1, [(40, 30), (60, 30), (60, 50), (40, 50), (40, 30)])
  around: List<(i32, i32)> = [
    (30, 20),
    (30, 20),
    (70, 20),
    (70, 60),
    (70, 60),
    (30, 60),
    (30, 20),
    (30, 20),
  ]
  expect cut(edit map, 1, around).is_empty() and areas(map) == "8400 400 1200"
  expect shape(map, 3) == "30,20 70,20 70,60 30,60 | 40,30 40,50 60,50 60,30"

  wider: List<(i32, i32)> = [(20, 10), (80, 10), (80, 70), (20, 70), (20, 10)]
  expect cut(edit map, 3, wider) fails :line_does_not_divide
}

test "a ring that touches itself is no outline or shape, and splits as an open line does" {
  ring: List<(i32, i32)> = [
    (30, -10),
    (60, -10),
    (60, 10),
    (30, 10),
    (30, -10),
    (20, -20),
    (10, -10),
    (30, -10),
  ]
  var map = large_square(), other = large_square()
  expect ZoneMap(points(ring), []) fails :outline_crosses_itself
  expect map.hand_over(:new_zone, corners(ring), none) fails :shape_crosses_itself

  expect cut(edit map, 1, ring) == [move(1, 1, 2), move(3, 1, 2)] and areas(map) == "300 9700"
  expect cut(edit other, 1, ring.reversed()) == [move(2, 1, 2)] and areas(other) == "9700 300"
}

test "an island goes with the piece that it's in" {
  var map = square_city()
  _ = cut(edit map, 1, [(8, 4), (8, 8), (10, 6), (8, 4)])
  _ = cut(edit map, 1, [(6, 0), (6, 12)])
  expect shape(map, 1) == "0,0 6,0 6,12 0,12"
  expect shape(map, 3) == "6,0 12,0 12,12 6,12 | 8,4 8,8 10,6"
}

test "a line through both arms is refused, and one through a single arm isn't" {
  var map = u_shaped_city()
  expect cut(edit map, 1, [(-1, 6), (10, 6)]) fails :zone_in_pieces
  expect cut(edit map, 1, [(-1, 3), (10, 3)]) fails :zone_in_pieces
  _ = cut(edit map, 1, [(4, 6), (-1, 6)])
  expect shape(map, 2) == "0,6 3,6 3,9 0,9"
}

test "a line that cuts off one arm is refused if it ends in an island in the other" {
  outline =
    points([(0, 0), (100, 0), (100, 100), (60, 100), (60, 30), (40, 30), (40, 100), (0, 100)])
  var map = ZoneMap(outline, [])
  _ = map.hand_over(:new_zone, box(70, 50, 90, 70), none)
  expect cut(edit map, 1, [(-10, 60), (80, 60)]) fails :line_does_not_divide
  expect "{Refusal.line_does_not_divide}" == "the line doesn't go right across the zone"

  _ = cut(edit map, 1, [(-10, 60), (50, 60)])
  expect areas(map) == "1600 400 6600"
}

test "a line that doesn't go right across is refused" {
  var map = square_city()
  expect cut(edit map, 1, []) fails :line_does_not_divide
  expect cut(edit map, 1, [(3, 3), (3, 3)]) fails :line_does_not_divide
  expect cut(edit map, 1, [(0, 0), (12, 0)]) fails :line_does_not_divide
  expect cut(edit map, 1, [(-1, 1), (1, -1)]) fails :line_does_not_divide
  expect cut(edit map, 1, [(3, 0), (3, 11)]) fails :line_does_not_divide
  expect cut(edit map, 1, [(3, 0), (3, 13), (5, 13), (5, 9)]) fails :line_does_not_divide
  expect cut(edit map, 2, [(3, 0), (3, 12)]) fails :no_such_zone(ZoneId(2))

  // The refusals used up no ids.
  expect map.split(ZoneId(1), points([(3, 0), (3, 12)])).new_zone == ZoneId(2)
}

test "a line may not cross itself, or touch the border on its way" {
  var map = square_city()
  expect cut(edit map, 1, [(0, 2), (8, 8), (8, 2), (0, 8)]) fails :borders_cross
  expect cut(edit map, 1, [(0, 2), (12, 2), (0, 2)]) fails :borders_cross
  expect cut(edit map, 1, [(0, 6), (6, 0), (12, 6)]) fails :zone_in_pieces
}
