import big { Integer }
import ./drawing { outside }
import ./fraction { Fraction }
import ./segment { Segment, at }
import ../tests/helpers { corners, fraction_of }

// A triangle with a corner at (1/2, 1/2).
fn triangle() -> Drawing {
  places = [at(0, 0).halfway_to(at(1, 1)), at(9, 0), at(5, 5)]
  sides = List.filled_by(3, next => Frozen.of(Segment(places[next], places[(next + 1) % 3])))
  Drawing.of(sides) else panic("its sides don't clash")
}

fn drawn(ring: [Corner]) -> Drawing { draw_shape(ring, triangle()) }

test "a shape may run either way, and repeat a corner in a row or at both ends" {
  ring = corners([(0, 0), (0, 3), (0, 3), (5, 0), (0, 0)])
  drawing = drawn(if each(false, true) { ring.reversed() } else { ring })
  expect drawing.edges.size == 3
  expect drawing.face_at(at(1, 1)) != outside and drawing.face_at(at(4, 2)) == outside
}

test "a shape needs three corners" {
  expect drawn([]) fails :too_few_corners
  expect drawn(corners([(1, 1), (1, 1), (1, 1)])) fails :too_few_corners
  expect drawn(corners([(0, 0), (4, 4), (0, 0)])) fails :too_few_corners
}

test "a shape may not cross or touch itself" {
  bow_tie = corners([(0, 0), (4, 4), (4, 0), (0, 4)])
  flat = corners([(0, 0), (2, 2), (4, 4)])
  spike = corners([(0, 0), (6, 0), (4, 0), (4, 4)])
  corner_on_side = corners([(0, 0), (4, 0), (4, 4), (2, 0), (0, 4)])
  corner_on_corner = corners([(0, 0), (2, 2), (4, 0), (4, 4), (2, 2), (0, 4)])
  for ring in [bow_tie, flat, spike, corner_on_side, corner_on_corner] {
    expect drawn(ring) fails :shape_crosses_itself
  }
}

test "a corner with fractions has to be one of the map's, and not just on a border" {
  others = corners([(4, 0), (0, 4)])
  expect drawn(others + [Corner { x: fraction_of(1, 2), y: fraction_of(1, 2) }]) succeeds

  for (x, y) in [(3, 3), (1, 2), (2, 1)] {
    corner = Corner { x: fraction_of(x, 2), y: fraction_of(y, 2) }
    expect drawn(others + [corner]) fails :no_such_corner
    expect drawn([corner]) fails :no_such_corner
  }
}

test "a whole number needn't be in lowest terms, but has to be in a point's range" {
  others = corners([(4, 0), (0, 4)])
  six = Fraction { sort_key: [], numerator: Integer.from_int(12), denominator: Integer.from_int(2) }
  expect drawn(others + [Corner { x: six, y: six }]) succeeds

  far = Corner { x: Fraction.whole(1 << 31), y: six }
  expect drawn(others + [far]) fails :no_such_corner
}
