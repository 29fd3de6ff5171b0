import ./fraction { Fraction }
import ./segment { at }
import ../tests/helpers { points }

test "an outline may run either way, and repeat a corner in a row" {
  city = City(points([(0, 0), (0, 3), (0, 3), (5, 0), (0, 0)]))
  expect city.corners == points([(0, 0), (5, 0), (0, 3)])
  expect Fraction.of_ratio(city.area()).text() == "15/2"
}

test "an outline needs three corners" {
  expect City([]) fails :too_few_corners
  expect City(points([(1, 1), (1, 1), (1, 1)])) fails :too_few_corners
  expect City(points([(0, 0), (4, 4), (0, 0)])) fails :too_few_corners
}

test "an outline may not cross or touch itself" {
  bow_tie = points([(0, 0), (4, 4), (4, 0), (0, 4)])
  flat = points([(0, 0), (2, 2), (4, 4)])
  spike = points([(0, 0), (6, 0), (4, 0), (4, 4)])
  corner_on_side = points([(0, 0), (4, 0), (4, 4), (2, 0), (0, 4)])
  corner_on_corner = points([(0, 0), (2, 2), (4, 0), (4, 4), (2, 2), (0, 4)])
  for outline in [bow_tie, flat, spike, corner_on_side, corner_on_corner] {
    expect City(outline) fails :outline_crosses_itself
  }
}

test "the largest city's area is exact" {
  low = i32.min_value()
  high = i32.max_value()
  city = City(points([(low, low), (high, low), (high, high), (low, high)]))
  expect Fraction.of_ratio(city.area()).text() == "18446744065119617025"
}

test "the outline is as long as its sides are" (corners: [Point; 3]) {
  city = City(corners) catch _ { return }
  var total = Ratio.whole(0)
  for side in city.sides { total = total.plus(side.grid_length()) }
  expect total.compare(Ratio.whole(city.grid_length())) == 0
}

test "the outline is divided only at places that are on it" {
  city = City(points([(0, 0), (6, 0), (0, 6)]))
  pieces = city.sides_divided_at([at(2, 4), at(1, 1), at(6, 0), at(4, 2), at(9, 9), at(2, 4)])
  expect pieces.map(piece => piece.from) == [at(0, 0), at(6, 0), at(4, 2), at(2, 4), at(0, 6)]
  expect city.is_on_outline(at(6, 0)) and not city.is_on_outline(at(1, 1))
}

test "the nearest place on the outline may be a corner, or between whole numbers" {
  city = City(points([(0, 0), (6, 0), (0, 6)]))
  expect city.nearest_on_outline(Point { x: 9, y: -4 }) == at(6, 0)
  expect city.nearest_on_outline(Point { x: 1, y: 1 }) == at(1, 0)
  expect city.nearest_on_outline(Point { x: 4, y: 3 }) == at(3, 3).halfway_to(at(4, 2))
}

test "the nearest place is on the outline, however large the city" (
  corners: [Point; 3],
  to: Point,
) {
  city = City(corners) catch _ { return }
  expect city.is_on_outline(city.nearest_on_outline(to))
}
