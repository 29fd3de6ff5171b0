// Why unbroken rows mean that each place is in exactly one face.

part of sweep

import ../drawing { is_in_one_face, ray_total, winding }
import ../position { Position }
import ../segment { passage_at_whole_height }

spec fn Span.has_its_heights(self) -> Bool {
  @first == (@segment.bounds.south + 1).floor_div(2)
    and @end == (@segment.bounds.north + 1).floor_div(2)
}

spec fn Span.is_of(self, edge: Edge) -> Bool {
  heads_north = edge.segment.from.y_rank < edge.segment.to.y_rank
  @segment == edge.segment
    and @has_its_heights()
    and @west == (if heads_north { edge.left } else { edge.right })
    and @east == (if heads_north { edge.right } else { edge.left })
}

spec fn Span.is_from(self, edges: [Edge]) -> Bool { @edge < edges.size and @is_of(edges[@edge]) }

spec fn are_in_order(neighbors: [Size?], edges: [Edge]) -> Bool {
  neighbors.size == edges.size and every at, neighbor in neighbors {
    if neighbor is some(next) {
      next < edges.size and is_west_of(edges[at].segment, edges[next].segment)
    }
  }
}

spec fn are_linked(span: Span, next: Span) -> Bool {
  span.east == next.west and is_west_of(span.segment, next.segment)
}

spec fn is_chain(row: [Span]) -> Bool {
  (row.is_empty() or row[row.size - 1].east == outside)
    and every at in 1..row.size { are_linked(row[at - 1], row[at]) }
}

spec fn fits_below(edges: [Edge], y: Int) -> Bool {
  every place: Position {
    if place.y_rank % 2 == 0 and place.y_rank < 2 * y { is_in_one_face(edges, place) }
  }
}

spec fn Span.change(self, place: Position) -> Int {
  if @segment.passage(place) != 0 { @west - @east } else { 0 }
}

spec fn Span.exits(self, face: Face, place: Position) -> Int {
  if @segment.passage(place) != 0 { Int(@west == face) - Int(@east == face) } else { 0 }
}

spec fn total_change(spans: [Span], place: Position) -> Int {
  spans.sum(span => span.change(place))
}

spec fn total_exits(spans: [Span], face: Face, place: Position) -> Int {
  spans.sum(span => span.exits(face, place))
}

spec fn stand_for(spans: [Span], edges: [Edge]) -> Bool {
  opaque
  every place: Position {
    if place.y_rank % 2 == 0 {
      total_change(spans, place) == ray_total(edges, place) and every face: Face {
        total_exits(spans, face, place) == winding(edges, face, place)
      }
    }
  }
}

proof fn same_totals(spans: [Span], edges: [Edge], face: Face, place: Position) {
  require spans.size == edges.size, every at, span in spans { span.is_of(edges[at]) }
  require place.y_rank % 2 == 0

  claim total_change(spans, place) == ray_total(edges, place)
  claim total_exits(spans, face, place) == winding(edges, face, place)

  if not spans.is_empty() {
    last = spans.size - 1
    passage_at_whole_height(edges[last].segment, place)
    same_totals(spans[..last], edges[..last], face, place)
  }
}

proof fn spans_stand_for_edges(spans: [Span], unsorted: [Span], edges: [Edge]) {
  require is_permutation(spans, unsorted), unsorted.size == edges.size
  require every at, span in unsorted { span.edge == at and span.is_of(edges[at]) }

  claim stand_for(spans, edges) and every span in spans { span.is_from(edges) }

  prove every place: Position {
    if place.y_rank % 2 == 0 {
      total_change(spans, place) == ray_total(edges, place) and every face: Face {
        total_exits(spans, face, place) == winding(edges, face, place)
      }
    }
  } by {
    same_totals(unsorted, edges, outside, place)
    prove every face: Face {
      total_exits(spans, face, place) == winding(edges, face, place)
    } by {
      same_totals(unsorted, edges, face, place)
    }
  }
}

// The ray meets every edge from some point in the row onward, and each face that it enters on the
// way it leaves again. That leaves only the face where it starts, and `outside`.
proof fn chain_cancels(row: [Span], face: Face, place: Position) {
  require is_chain(row), place.y_rank % 2 == 0
  require every span in row { span.segment.spans(place.y_rank) }

  spec start = total_change(row, place)

  claim Int.min_value() <= start <= Int.max_value()
  claim total_exits(row, face, place) == Int(face == start) - Int(face == outside)
  claim if not row.is_empty() and row[0].segment.passage(place) != 0 { start == row[0].west }

  if not row.is_empty() { chain_cancels(row[1..], face, place) }
}

// The ray meets no edge that has ended or is yet to start.
proof fn only_the_row_counts(spans: [Span], next: Int, y: Int, face: Face, place: Position) {
  require 0 <= next <= spans.size, place.y_rank % 2 == 0, 2 * y <= place.y_rank
  require every span in spans { span.has_its_heights() }
  require every span in spans[next..] { place.y_rank < 2 * span.first }

  spec row = spans[..next].filter(span => span.end > y)

  claim total_change(spans, place) == total_change(row, place)
  claim total_exits(spans, face, place) == total_exits(row, face, place)

  prove every at, span in spans {
    if at >= next or span.end <= y { span.segment.passage(place) == 0 }
  } by {
    passage_at_whole_height(span.segment, place)
  }

  prove total_change(spans[next..], place) == 0 and total_exits(spans[next..], face, place) == 0
}

proof fn row_fits(row: [Span], spans: [Span], next: Int, edges: [Edge], y: Int, until: Int) {
  require 0 <= next <= spans.size, stand_for(spans, edges), fits_below(edges, y), is_chain(row)
  require is_permutation(row, spans[..next].filter(span => span.end > y))
  require every span in spans { span.has_its_heights() }
  require every span in row {
    span.has_its_heights() and span.first <= y and until <= span.end
  }

  require every span in spans[next..] { until <= span.first }

  claim fits_below(edges, until)

  prove every place: Position {
    if place.y_rank % 2 == 0 and 2 * y <= place.y_rank < 2 * until { is_in_one_face(edges, place) }
  } by {
    only_the_row_counts(spans, next, y, outside, place)
    chain_cancels(row, outside, place)
    prove every face: Face {
      winding(edges, face, place) == Int(face == ray_total(edges, place)) - Int(face == outside)
    } by {
      only_the_row_counts(spans, next, y, face, place)
      chain_cancels(row, face, place)
    }
  }
}

proof fn dropping_the_ended(row: [Span], started: [Span], y: Int, until: Int) {
  require y <= until, is_permutation(row, started.filter(span => span.end > y))

  claim is_permutation(
    row.filter(span => span.end > until),
    started.filter(span => span.end > until),
  )
}
