import ./position { Point, Position }

type Ends = List<(Point, Point)> where it.size > 0

test "a row lists each segment that reaches it, once" (ends: Ends, y: Rank) {
  segments = ends.map(((from, to)) => Frozen.of(Segment(Position.at(from), Position.at(to))))
  rows = Rows.of(segments)
  for at, segment in segments {
    for height in [y, segment.bounds.south, segment.bounds.north] {
      if segment.bounds.south <= height <= segment.bounds.north {
        expect rows.near(height).count(entry => entry.at == at) == 1
      }
    }
  }

  expect rows.rows.sum(row => row.size) <= 3 * segments.size
}

test "the index finds the overlapping segments that trying them all would" (
  ends: Ends,
  other: (Point, Point),
) {
  segments = ends.map(((from, to)) => Frozen.of(Segment(Position.at(from), Position.at(to))))
  rows = Rows.of(segments)
  for (from, to) in ends + [other] {
    bounds = Segment(Position.at(from), Position.at(to)).bounds
    expect rows.overlapping(segments, bounds)
      == segments.filter(segment => segment.bounds.overlaps(bounds))
  }
}
