import ../zones { Drag, ZoneMap }
import ../src/fraction { Fraction }
import ../src/position { Corner }
import ../src/refusal { Refusal, ZoneId }
import ./helpers {
  areas, city_with_bay, cut, large_square, move, point, points, pull, quartered_city, shape,
  square_city,
}

// Zone 2 is a small notch in the south side.
fn notched_square() -> ZoneMap {
  var map = large_square()
  _ = cut(edit map, 1, [(40, 0), (45, 10), (50, 0)])
  map
}

test "a drag reshapes every zone at the corner, and reports each restaurant that it moves" {
  var map = quartered_city([(1, 1), (7, 7), (7, 5), (5, 7), (11, 11), (9, 9)])
  expect pull(edit map, (6, 6), (9, 9)) == [move(1, 3, 2), move(2, 4, 2), move(3, 1, 2)]
  expect shape(map, 1) == "0,6 9,9 6,12 0,12" and shape(map, 2) == "0,0 6,0 9,9 0,6"
  expect shape(map, 3) == "6,12 9,9 12,6 12,12" and shape(map, 4) == "6,0 12,0 12,6 9,9"
  expect pull(edit map, (9, 9), (9, 9)).is_empty()
}

test "a border's end slides along the outline, onto the city's corners and past them" {
  var map = square_city([(11, 1)])
  _ = cut(edit map, 1, [(6, 0), (6, 12)])
  expect pull(edit map, (6, 0), (20, -20)) == [move(0, 2, 1)]
  expect shape(map, 2) == "6,12 12,0 12,12"

  expect map.drag(Corner.at(point(12, 0)), point(11, 5)).corner == Corner.at(point(12, 5))
  expect shape(map, 1) == "0,0 12,0 12,5 6,12 0,12"
}

test "a border's end slides to any side, and to the earliest in a tie" {
  var map = square_city()
  _ = cut(edit map, 1, [(6, 0), (6, 6), (12, 6)])
  expect map.drag(Corner.at(point(6, 0)), point(1, 3)).corner == Corner.at(point(0, 3))
  expect map.drag(Corner.at(point(0, 3)), point(2, 2)).corner == Corner.at(point(2, 0))
}

test "a border's end slides from one place with fractions to another" {
  var map = ZoneMap(points([(0, 0), (12, 0), (0, 9)]), [])
  _ = cut(edit map, 1, [(2, 0), (2, 9)])
  corners = map.outline(ZoneId(2)).outer
  end = corners.first_where(each => each.y.text() == "15/2") else panic("the cut ends there")
  _ = map.drag(end, point(6, 6))
  expect shape(map, 2) == "2,0 12,0 132/25,126/25"
}

test "a corner between whole numbers can be dragged" {
  var map = square_city()
  _ = cut(edit map, 1, [(0, 0), (12, 5)])
  _ = cut(edit map, 1, [(7, -1), (7, 13)])
  corners = map.outline(ZoneId(3)).outer
  corner = corners.first_where(each => each.y.text() == "35/12") else panic("the cut ends there")
  _ = map.drag(corner, point(6, 6))
  expect shape(map, 2) == "0,0 12,0 12,5 6,6"
}

test "a drag can't make borders cross or touch, or leave the city" {
  var map = square_city()
  _ = cut(edit map, 1, [(3, 0), (3, 6), (3, 12)])
  _ = cut(edit map, 2, [(8, 0), (8, 8), (8, 12)])
  for to in [(9, 6), (8, 6), (8, 8), (3, 0), (0, 6), (-1, 6), (3, 13)] {
    expect pull(edit map, (3, 6), (i32(to.0), i32(to.1))) fails :borders_cross
  }

  expect pull(edit map, (3, 0), (8, 0)) fails :borders_cross
  expect pull(edit map, (8, 0), (3, 0)) fails :borders_cross
  expect pull(edit map, (3, 0), (10, 0)) fails :borders_cross
  expect shape(map, 2) == "3,0 8,0 8,8 8,12 3,12 3,6"
}

test "a border can't jump over an island, and an island can't be turned inside out" {
  var map = square_city()
  _ = cut(edit map, 1, [(2, 0), (2, 6), (2, 12)])
  _ = cut(edit map, 2, [(4, 5), (4, 7), (6, 6), (4, 5)])
  expect pull(edit map, (2, 6), (11, 6)) fails :borders_cross
  expect pull(edit map, (6, 6), (3, 6)) fails :borders_cross
}

test "a lone island can't change places with the zone around it" {
  var map = square_city()
  _ = cut(edit map, 1, [(4, 5), (4, 7), (6, 6), (4, 5)])
  expect pull(edit map, (6, 6), (3, 6)) fails :borders_cross

  // This one touches the outline.
  map = square_city()
  _ = cut(edit map, 1, [(6, 0), (4, 4), (8, 4), (6, 0)])
  expect pull(edit map, (4, 4), (11, 4)) fails :borders_cross
  expect pull(edit map, (6, 0), (6, 12)) fails :borders_cross
  expect pull(edit map, (6, 0), (12, 1)).is_empty()
}

test "an island that touches the outline can't slide past another border's end" {
  var map = square_city()
  _ = cut(edit map, 1, [(5, 0), (6, 1), (7, 0)])
  _ = cut(edit map, 1, [(2, 0), (4, 8), (8, 8), (2, 0)])
  expect pull(edit map, (2, 0), (10, 0)) fails :borders_cross

  _ = cut(edit map, 1, [(12, 10), (0, 10)])
  expect pull(edit map, (2, 0), (10, 0)) fails :borders_cross
  expect pull(edit map, (2, 0), (4, 0)).is_empty()
}

test "a border's end can't slide past its other end" {
  var map = notched_square()
  expect pull(edit map, (40, 0), (51, 0)) fails :borders_cross
  expect pull(edit map, (40, 0), (100, 50)) fails :borders_cross
  expect areas(map) == "9950 50"
  expect pull(edit map, (40, 0), (49, 0)) == [move(2, 2, 1)] and areas(map) == "9995 5"
}

test "a slide that stays where it is counts as an edit, and a drag onto the outline doesn't" {
  var map = notched_square()
  end = Corner.at(point(40, 0))
  expect map.drag(end, point(40, -7)) == Drag { corner: end, moves: [] }
  expect pull(edit map, (45, 10), (45, 0)) fails :borders_cross
  expect "{Refusal.borders_cross}" == "borders would cross or touch"

  expect map.undo().is_empty() and areas(map) == "9950 50"
  expect map.undo() == [move(2, 2, 1)]
}

test "an island's tip can't slide past both ends of a border" {
  var map = notched_square()
  _ = cut(edit map, 1, [(20, 0), (30, 60), (70, 60), (20, 0)])
  expect pull(edit map, (20, 0), (80, 0)) fails :borders_cross
}

test "an end slides halfway around the city, and no farther in one drag" {
  var map = notched_square()
  expect pull(edit map, (40, 0), (61, 100)) fails :borders_cross
  expect pull(edit map, (40, 0), (60, 100)) == [move(1, 1, 2)] and areas(map) == "4800 5200"

  map = notched_square()
  _ = pull(edit map, (40, 0), (0, 50))
  _ = pull(edit map, (0, 50), (61, 100))
  expect areas(map) == "4755 5245"

  // The other end goes the other way around.
  map = notched_square()
  expect pull(edit map, (50, 0), (49, 100)) fails :borders_cross
  expect pull(edit map, (50, 0), (50, 100)) == [move(3, 1, 2)]
}

test "a slanting stretch measures its east-west distance plus its north-south distance" {
  var map = ZoneMap(points([(0, 0), (100, 0), (100, 100)]), [])
  _ = cut(edit map, 1, [(10, 0), (15, 5), (20, 0)])
  expect pull(edit map, (10, 0), (99, 99)) fails :borders_cross
  _ = pull(edit map, (10, 0), (90, 90))
  expect areas(map) == "4500 500"
}

test "a border can't be laid along the outline or across a bay" {
  var map = city_with_bay()
  _ = cut(edit map, 1, [(4, 0), (4, 9)])
  expect pull(edit map, (4, 9), (1, 0)) fails :borders_cross
  expect pull(edit map, (4, 9), (8, 0)) fails :borders_cross
  expect pull(edit map, (4, 9), (12, 2)) fails :borders_cross
}

test "only the corners of borders between zones can be dragged" {
  var map = quartered_city()
  expect pull(edit map, (0, 0), (1, 1)) fails :outline_is_fixed
  expect pull(edit map, (6, 3), (7, 3)) fails :no_such_corner

  far_away = Corner { x: Fraction.whole(1 << 40), y: Fraction.whole(0) }
  expect map.drag(far_away, point(1, 1)) fails :no_such_corner
}
