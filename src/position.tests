type Scale = i8 where it != 0

fn position(x: Int, y: Int, scale: Int) -> Position? {
  Position.of_ratios(Integer.from_int(x), Integer.from_int(y), Integer.from_int(scale))
}

expect position(6, -4, -2) == Position.at(Point { x: -3, y: 2 })
expect position(1 << 31, 0, 1) is none
expect position(0, -(1 << 32) - 1, 2) is none

test "positions compare as their fractions do" (a: i8, a_scale: Scale, b: i8, b_scale: Scale) {
  expected = ((Int(a) * b_scale - Int(b) * a_scale) * a_scale * b_scale).sign()
  first = position(a, a, a_scale) else panic("in range")
  second = position(b, b, b_scale) else panic("in range")
  expect first.compare_x(second) == expected and first.compare_y(second) == expected
  expect (first == second) == (expected == 0)
}

test "a position's corner names that position" (x: i16, y: i16, scale: Scale) {
  place = position(x, y, scale) else panic("in range")
  expect Position.of_corner(place.corner()) == place
}

test "halfway between the farthest points" {
  south_west = Position.at(Point { x: i32.min_value(), y: i32.min_value() })
  north_east = Position.at(Point { x: i32.max_value(), y: i32.max_value() })
  expect south_west.halfway_to(north_east) == position(-1, -1, 2)
}
