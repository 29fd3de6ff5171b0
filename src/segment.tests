import ./position { Point }

pub fn at(x: i32, y: i32) -> Position { Position.at(Point { x, y }) }

fn segment(x: i32, y: i32, to_x: i32, to_y: i32) -> Segment { Segment(at(x, y), at(to_x, to_y)) }

test "a point just beside the longest segment isn't on it" {
  low = i32.min_value()
  high = i32.max_value()
  longest = segment(low, low, high, high - 1)
  expect longest.side_of(at(high - 1, high - 2)) == -1
  expect longest.side_of(at(low + 1, low + 1)) == 1
  expect longest.side_of(at(high, high - 1)) == 0
}

test "segments can cross between whole numbers" {
  place = segment(0, 0, 10, 3).crossing(segment(0, 1, 10, 1)) else panic("they cross")
  expect "{place.corner().x.text()} {place.corner().y.text()}" == "10/3 1"
  expect segment(0, 0, 10, 3).passes_through(place)
  expect segment(0, 0, 10, 3).crossing(segment(0, 3, 9, 3)) is none
}

test "a segment is divided in order, only where it passes" {
  places = [at(2, 2), at(6, 6), at(4, 4), at(3, 1), at(4, 4), at(7, 7)]
  pieces = [segment(6, 6, 4, 4), segment(4, 4, 2, 2), segment(2, 2, 0, 0)]
  expect segment(6, 6, 0, 0).divided_at(places) == pieces.map(piece => Frozen.of(piece))
}

// Segments on a grid of three by three points can only meet at multiples of 1/60.
fn sixtieths(ends: (Int, Int)) -> List<(Int, Int)> {
  (from, to) = ends
  List.filled_by(
    61,
    step => (from % 3 * (60 - step) + to % 3 * step, from / 3 * (60 - step) + to / 3 * step),
  )
}

fn on_grid(ends: (Int, Int)) -> Frozen<Segment> {
  (from, to) = ends
  Frozen.of(segment(i32(from % 3), i32(from / 3), i32(to % 3), i32(to / 3)))
}

test "segments clash exactly when they share a place that isn't an end of both" {
  var all = List<(Int, Int)>()
  for from in 0..9 {
    for to in 0..9 {
      if from != to { all.push((from, to)) }
    }
  }

  for first in all {
    places = sixtieths(first)
    inner = Set.of(places[1..60])
    for second in all {
      others = sixtieths(second)
      expected = others.any(place => inner.has(place))
        or others[1..60].any(place => place == places[0] or place == places[60])
      expect any_clash([on_grid(first), on_grid(second)]) == expected
    }
  }
}
