// Checks that a drawing's faces fit together, with no gap and no overlap. Finding the faces is too
// intricate to prove, so this proved check has the last word. It sweeps from south to north, and
// keeps a row of the edges at the current height.

part proofs/sweep_rows

import ./drawing { Edge, Face, has_one_face_everywhere, outside }
import ./segment { Segment, is_west_of, west_throughout }

// An edge, as it's met by a line that runs a hair north of each whole height in `first..end`.
data Span { edge: Size, segment: Frozen<Segment>, first: Int, end: Int, west: Face, east: Face }

// Returns true if, at every whole height, each edge's east side is the face that the next edge has
// on its west side, and `outside` is at both ends.
pub fn faces_fit(edges: [Edge]) -> Bool {
  claim if result { has_one_face_everywhere(edges) }

  var spans = List.filled_by(edges.size, at => Span.of(edges[at], at))
  spec unsorted = spans
  spans.sort_by_int(span => span.first)
  proof spans_stand_for_edges(spans, unsorted, edges)

  var row = List<Span>(), next = 0, y = Int(i32.min_value())
  var known_neighbors = List<Size?>.filled(edges.size, none)
  while y <= i32.max_value() {
    invariant 0 <= next <= spans.size and every span in spans[..next] { span.first <= y }
    invariant is_permutation(row, spans[..next].filter(span => span.end > y))
    invariant are_in_order(known_neighbors, edges)
    invariant fits_below(edges, y)

    while next < spans.size and spans[next].first <= y {
      invariant 0 <= next <= spans.size and every span in spans[..next] { span.first <= y }
      invariant is_permutation(row, spans[..next].filter(span => span.end > y))

      span = spans[next]
      if span.end > y {
        row.insert(row.partition_point(other => other.is_before(span, y)), span)
      }

      next += 1
    }

    prove every span in row { spans.has(span) and span.end > y }
    if not is_unbroken(row, edit known_neighbors, edges) { return false }

    // The row stays as it is until an edge starts or ends.
    var until = spans.get(next)?.first else Int(i32.max_value()) + 1
    for done, span in row {
      invariant y < until and every each in row[..done] { until <= each.end }
      invariant every each in spans[next..] { until <= each.first }

      until = min(until, span.end)
    }

    proof row_fits(row, spans, next, edges, y, until)
    proof dropping_the_ended(row, spans[..next], y, until)
    y = until
    row.retain(span => span.end > y)
  }

  true
}

// Two edges stay neighbors for many rows, so each edge remembers the last one that it was found to
// be west of.
fn is_unbroken(row: [Span], edit known_neighbors: List<Size?>, edges: [Edge]) -> Bool {
  proved require are_in_order(known_neighbors, edges) and every span in row { span.is_from(edges) }

  claim are_in_order(known_neighbors, edges)
  claim if result { is_chain(row) }

  for at in 1..row.size {
    invariant are_in_order(known_neighbors, edges)
    invariant every i in 1..min(at, row.size) { are_linked(row[i - 1], row[i]) }

    span = row[at - 1]
    next = row[at]
    if span.east != next.west { return false }
    if known_neighbors[span.edge] == next.edge { continue }
    if not span.stays_west_of(next) { return false }
    known_neighbors[span.edge] = next.edge
  }

  row.is_empty() or (row[0].west == outside and row[row.size - 1].east == outside)
}

fn Span.of(edge: Edge, at: Size) -> Span {
  claim result.edge == at and result.is_of(edge)

  Edge { segment, left, right } = edge
  heads_north = segment.from.y_rank < segment.to.y_rank
  Span {
    edge: at,
    segment,
    first: (segment.bounds.south + 1).floor_div(2),
    end: (segment.bounds.north + 1).floor_div(2),
    west: if heads_north { left } else { right },
    east: if heads_north { right } else { left },
  }
}

fn Span.stays_west_of(self, other: Span) -> Bool {
  proved require @has_its_heights() and other.has_its_heights()

  claim if result { is_west_of(@segment, other.segment) }

  (low, high) = (max(@first, other.first), min(@end, other.end) - 1)
  proof west_throughout(@segment, other.segment, low, high)
  @segment.bounds.east < other.segment.bounds.west
    or (@segment.compare_at(other.segment, low) <= 0
      and @segment.compare_at(other.segment, high) <= 0)
}

// Orders two edges from west to east, a hair north of the height. This only proposes a row's order.
fn Span.is_before(self, other: Span, y: Int) -> Bool {
  if @segment.bounds.east < other.segment.bounds.west { return true }
  if other.segment.bounds.east < @segment.bounds.west { return false }
  order = @segment.compare_at(other.segment, y)
  if order != 0 { return order < 0 }

  // They start from one corner.
  @segment.compare_at(other.segment, y + 1) < 0
}
