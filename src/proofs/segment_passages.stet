// How segments pass the ray that runs east from a place.

part of segment

// A segment's bounds can settle whether it passes a place.
pub proof fn passage_by_bounds(segment: Segment, place: Position) {
  spec bounds = segment.bounds
  spec heading = Int(y_gap(segment.to, place) > 0) - Int(y_gap(segment.from, place) > 0)

  claim if bounds.east < place.x_rank or not bounds.south <= place.y_rank <= bounds.north {
    segment.passage(place) == 0
  }

  claim if bounds.west > place.x_rank { segment.passage(place) == heading }
  claim segment.passage(place)
    == if side(segment.from, segment.to, place) == heading { heading } else { 0 }

  (from, to) = (segment.from, segment.to)
  ranks_follow_gaps(from, place)
  ranks_follow_gaps(to, place)
  turning(
    x_gap(from, place),
    y_gap(from, place),
    x_gap(to, place),
    y_gap(to, place),
    leftness(from, to, place),
    place.scale.value(),
  )
}

proof fn turning(x1: Int, y1: Int, x2: Int, y2: Int, turn: Int, scale: Int) {
  require scale > 0, turn * scale == x1 * y2 - y1 * x2

  spec heading = Int(y2 > 0) - Int(y1 > 0)

  claim if heading != 0 and x1 > 0 and x2 > 0 { sign_of(turn) == heading }
  claim if heading != 0 and x1 < 0 and x2 < 0 { sign_of(turn) == -heading }
}

// The segment passes the line that runs a hair north of this rank, if the rank is even.
pub spec fn Segment.spans(self, y_rank: Int) -> Bool { @bounds.south <= y_rank < @bounds.north }

// A ray at a whole height that meets the first segment goes on to meet the second, if that's there.
pub spec fn is_west_of(first: Segment, second: Segment) -> Bool {
  opaque
  every place: Position {
    if place.y_rank % 2 == 0 and first.passage(place) != 0 and second.spans(place.y_rank) {
      second.passage(place) != 0
    }
  }
}

// At a height y, a segment is where x is -(b y + c) / a.
pub spec fn order_at(first: Segment, second: Segment, y: Int) -> Int {
  sign_of(gap_at(first, second, y)) * sign_of(first.a.value()) * sign_of(second.a.value())
}

spec fn gap_at(first: Segment, second: Segment, y: Int) -> Int {
  opaque
  (second.b.value() * y + second.c.value()) * first.a.value()
    - (first.b.value() * y + first.c.value()) * second.a.value()
}

spec fn heading_of(segment: Segment) -> Int { sign_of(segment.to.y_rank - segment.from.y_rank) }

pub proof fn passage_at_whole_height(segment: Segment, place: Position) {
  require place.y_rank % 2 == 0

  claim segment.passage(place)
    == if segment.spans(place.y_rank)
        and side(segment.from, segment.to, place) == heading_of(segment) {
          heading_of(segment)
        } else {
          0
        }

  claim if segment.spans(place.y_rank) { sign_of(segment.a.value()) == -heading_of(segment) }

  ranks_follow_gaps(segment.from, place)
  ranks_follow_gaps(segment.to, place)
  ranks_follow_gaps(segment.from, segment.to)
}

// Two straight lines that are in order at two heights are in order between them.
proof fn in_order_between(first: Segment, second: Segment, low: Int, y: Int, high: Int) {
  require low <= y <= high, order_at(first, second, low) <= 0, order_at(first, second, high) <= 0

  claim order_at(first, second, y) <= 0

  if low < y < high {
    (bottom, top) = (gap_at(first, second, low), gap_at(first, second, high))
    weighted_sum(high - y, bottom, y - low, top, high - low, gap_at(first, second, y))
  }
}

proof fn meets_in_order(first: Segment, second: Segment, place: Position) {
  require place.y_rank % 2 == 0, first.passage(place) != 0, second.spans(place.y_rank)
  require first.bounds.east < second.bounds.west or order_at(first, second, place.y_rank / 2) <= 0

  claim second.passage(place) != 0

  passage_at_whole_height(first, place)
  passage_at_whole_height(second, place)
  if first.bounds.east < second.bounds.west {
    passage_by_bounds(first, place)
    passage_by_bounds(second, place)
    ranks_follow_gaps(second.from, place)
    ranks_follow_gaps(second.to, place)
    return
  }

  y = place.y_rank / 2
  (ours, theirs) = (leftness(first.from, first.to, place), leftness(second.from, second.to, place))
  line_at_height(first, place, y)
  line_at_height(second, place, y)
  prove theirs * first.a.value() - ours * second.a.value()
    == gap_at(first, second, y) * place.scale.value()
  west_of_both(
    first.a.value(),
    ours,
    second.a.value(),
    theirs,
    gap_at(first, second, y),
    place.scale.value(),
  )
}

proof fn line_at_height(segment: Segment, place: Position, y: Int) {
  require place.y_rank == 2 * y

  claim leftness(segment.from, segment.to, place)
    == segment.a.value() * place.x.value()
      + (segment.b.value() * y + segment.c.value()) * place.scale.value()
}

proof fn west_of_both(a1: Int, left1: Int, a2: Int, left2: Int, gap: Int, scale: Int) {
  require a1 != 0, a2 != 0, scale > 0, left2 * a1 - left1 * a2 == gap * scale
  require sign_of(left1) == -sign_of(a1), sign_of(gap) * sign_of(a1) * sign_of(a2) <= 0

  claim sign_of(left2) == -sign_of(a2)
}

// The whole heights that both span are all from `low` to `high`.
pub proof fn west_throughout(first: Segment, second: Segment, low: Int, high: Int) {
  require max(first.bounds.south, second.bounds.south) > 2 * (low - 1)
  require min(first.bounds.north, second.bounds.north) <= 2 * (high + 1)

  claim if first.bounds.east < second.bounds.west
      or (order_at(first, second, low) <= 0 and order_at(first, second, high) <= 0) {
    is_west_of(first, second)
  }

  is_clear = first.bounds.east < second.bounds.west
  if not is_clear and (order_at(first, second, low) > 0 or order_at(first, second, high) > 0) {
    return
  }

  prove every place: Position {
    if place.y_rank % 2 == 0 and first.passage(place) != 0 and second.spans(place.y_rank) {
      second.passage(place) != 0
    }
  } by {
    passage_at_whole_height(first, place)
    if not is_clear { in_order_between(first, second, low, place.y_rank / 2, high) }
    meets_in_order(first, second, place)
  }
}

// A stop in a segment changes neither which side of it a place is on, nor which places it has.
pub proof fn stopping_on_the_way(whole: Segment, first: Segment, second: Segment, place: Position) {
  require is_between(whole.from, whole.to, first.to)
  require first.from == whole.from, first.to == second.from, second.to == whole.to

  claim first.passage(place) + second.passage(place) == whole.passage(place)
  claim Int(first.leads_from(place)) + Int(second.leads_from(place)) == Int(whole.leads_from(place))

  (from, stop, to) = (whole.from, first.to, whole.to)
  pieces_have_same_sides(from, stop, to, place)
  same_heading(from, to, stop)
  gaps_add(from, stop, place)
  gaps_add(stop, to, place)

  // A ray that meets the whole segment meets just one of its two pieces.
  prove first.passage(place) + second.passage(place) == whole.passage(place)

  ends_are_in_line(first, place)
  ends_are_in_line(second, place)
  orders_add(from, stop, place)
  all_orders(stop, to, place)
}

proof fn pieces_have_same_sides(from: Position, stop: Position, to: Position, place: Position) {
  require is_between(from, to, stop)

  claim side(from, stop, place) == side(from, to, place)
  claim side(stop, to, place) == side(from, to, place)

  sides_mix(from, to, stop, place, from)
  sides_mix(from, to, stop, to, place)
}

proof fn retracing_the_last(
  pieces: [Frozen<Segment>],
  last: Frozen<Segment>,
  piece: Frozen<Segment>,
  after: Frozen<Segment>,
  whole: [Frozen<Segment>],
) {
  require retrace(pieces + [last], whole), is_between(last.from, last.to, piece.to)
  require piece.from == last.from, piece.to == after.from, after.to == last.to

  claim retrace(pieces + [piece] + [after], whole)

  prove every place: Position {
    piece.passage(place) + after.passage(place) == last.passage(place)
      and Int(piece.leads_from(place)) + Int(after.leads_from(place)) == Int(last.leads_from(place))
  } by {
    stopping_on_the_way(last, piece, after, place)
  }
}

pub proof fn retracing_in_turn(
  pieces: [Frozen<Segment>],
  segments: [Frozen<Segment>],
  more: [Frozen<Segment>],
  next: Frozen<Segment>,
) {
  require retrace(pieces, segments), retrace(more, [next])

  claim retrace(pieces + more, segments + [next])
}

// Each segment ends where the next one starts, and the last where the first does. They meet nowhere
// else.
pub spec fn is_simple_ring(segments: [Frozen<Segment>]) -> Bool {
  segments.size >= 3 and are_all_apart(segments) and every at, segment in segments {
    segment.to == segments[if at + 1 < segments.size { at + 1 } else { 0 }].from
      and every other in 0..segments.size {
        other == at or order_of(segment.from, segments[other].from) != 0
      }
  }
}

// There's exactly one way on from each place that a ring has.
pub proof fn ring_leads_on(ring: [Frozen<Segment>], place: Position) {
  require is_simple_ring(ring)

  claim ways_on(ring, place) == Int(any segment in ring { segment.holds(place) })

  at = ring.find_where(segment => segment.holds(place)) else return
  next = if at + 1 < ring.size { at + 1 } else { 0 }
  all_orders(ring[next].from, ring[next].to, place)
  only = if ring[at].leads_from(place) { at } else { next }
  prove ring[only].leads_from(place)
  prove every other in 0..ring.size { other == only or not ring[other].leads_from(place) } by {
    all_orders(ring[only].from, ring[other].from, place)
  }
}

pub proof fn passing_backward(segment: Segment, reversed: Segment, place: Position) {
  require reversed.from == segment.to, reversed.to == segment.from

  claim reversed.passage(place) == -segment.passage(place)
}
