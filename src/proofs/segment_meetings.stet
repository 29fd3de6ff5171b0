// Why the tests of how two segments meet miss nothing.

part of segment

import ../position {
  gaps_add, gaps_reverse, orders_add, ranks_follow_gaps, signs_add_to, weighted_sum, x_gap, y_gap,
}

spec fn side(from: Position, to: Position, place: Position) -> Int {
  sign_of(leftness(from, to, place))
}

// The ends of `other` are on opposite sides of the segment's line.
spec fn straddles(segment: Segment, other: Segment) -> Bool {
  first = side(segment.from, segment.to, other.from)
  first != 0 and side(segment.from, segment.to, other.to) == -first
}

proof fn corners_turn(a: Position, b: Position, c: Position) {
  claim leftness(a, b, c) == leftness(b, c, a) and leftness(a, b, c) == leftness(c, a, b)
  claim leftness(a, b, c) == -leftness(b, a, c)
  claim leftness(a, b, a) == 0 and leftness(a, b, b) == 0
}

proof fn same_place_same_side(from: Position, to: Position, a: Position, b: Position) {
  require order_of(a, b) == 0

  claim side(from, to, a) == side(from, to, b)

  prove leftness(from, to, a) * b.scale.value() - leftness(from, to, b) * a.scale.value()
    == y_gap(from, to) * x_gap(a, b) - x_gap(from, to) * y_gap(a, b)
}

proof fn ends_are_in_line(segment: Segment, place: Position) {
  claim if segment.is_end(place) { leftness(segment.from, segment.to, place) == 0 }

  (from, to) = (segment.from, segment.to)
  if order_of(from, place) == 0 { same_place_same_side(from, to, from, place) }
  if order_of(to, place) == 0 { same_place_same_side(from, to, to, place) }
}

// Going on from a place that's between two others keeps the same heading.
proof fn same_heading(from: Position, to: Position, place: Position) {
  require is_between(from, to, place)

  claim sign_of(x_gap(from, place)) == sign_of(x_gap(place, to))
  claim sign_of(y_gap(from, place)) == sign_of(y_gap(place, to))

  corners_turn(to, from, place)
  parallel(x_gap(from, place), y_gap(from, place), x_gap(place, to), y_gap(place, to))
}

proof fn parallel(x1: Int, y1: Int, x2: Int, y2: Int) {
  require x1 * y2 == y1 * x2

  claim if x1 == 0 and y1 != 0 { x2 == 0 }
  claim if x2 == 0 and y2 != 0 { x1 == 0 }
  claim if x1 != 0 and sign_of(x1) == sign_of(x2) { sign_of(y1) == sign_of(y2) }
}

pub proof fn within_bounds(segment: Segment, place: Position) {
  claim if segment.holds(place) { segment.bounds.has(place) }

  ranks_follow_gaps(segment.from, place)
  ranks_follow_gaps(place, segment.to)
  if is_between(segment.from, segment.to, place) { same_heading(segment.from, segment.to, place) }
}

// A place in line with two others is a weighted sum of them, and so is its leftness of any line.
proof fn leftness_mixes(from: Position, to: Position, place: Position, c: Position, d: Position) {
  require leftness(from, to, place) == 0

  spec (first, second, sum) = (leftness(c, d, from), leftness(c, d, to), leftness(c, d, place))

  claim x_gap(place, to) * first + x_gap(from, place) * second == x_gap(from, to) * sum
  claim y_gap(place, to) * first + y_gap(from, place) * second == y_gap(from, to) * sum
}

// A place between two others can only be on a side of the line through c and d that they allow.
proof fn sides_mix(from: Position, to: Position, place: Position, c: Position, d: Position) {
  require is_between(from, to, place)

  claim signs_add_to(side(c, d, from), side(c, d, to), side(c, d, place))

  same_heading(from, to, place)
  gaps_add(from, place, to)
  leftness_mixes(from, to, place, c, d)
  (first, second, sum) = (leftness(c, d, from), leftness(c, d, to), leftness(c, d, place))
  if x_gap(from, place) != 0 {
    weighted_sum(x_gap(place, to), first, x_gap(from, place), second, x_gap(from, to), sum)
  } else {
    weighted_sum(y_gap(place, to), first, y_gap(from, place), second, y_gap(from, to), sum)
  }
}

// If a and b are both on the line through c and d, then c is on theirs.
proof fn one_line(a: Position, b: Position, c: Position, d: Position) {
  require order_of(c, d) != 0, leftness(c, d, a) == 0, leftness(c, d, b) == 0

  claim leftness(a, b, c) == 0

  leftness_mixes(c, d, a, b, c)
  corners_turn(a, b, c)
  corners_turn(b, c, d)
}

proof fn same_place_is_between(from: Position, to: Position, place: Position, other: Position) {
  require is_between(from, to, place), order_of(other, place) == 0

  claim is_between(from, to, other)

  same_place_same_side(from, to, other, place)
  orders_add(from, place, other)
  orders_add(other, place, to)
}

// What `clashes_with` looks for.
spec fn clash(a: Segment, b: Segment) -> Bool {
  (a.bounds.overlaps(b.bounds) and straddles(a, b) and straddles(b, a))
    or is_between(a.from, a.to, b.from)
    or is_between(a.from, a.to, b.to)
    or is_between(b.from, b.to, a.from)
    or is_between(b.from, b.to, a.to)
    or (a.is_end(b.from) and a.is_end(b.to))
}

// Two segments that both pass through a place either cross there, or overlap along one line.
proof fn passing_through_both(first: Segment, second: Segment, place: Position) {
  require is_between(first.from, first.to, place), is_between(second.from, second.to, place)

  claim clash(first, second)

  (a, b, c, d) = (first.from, first.to, second.from, second.to)
  within_bounds(first, place)
  within_bounds(second, place)
  sides_mix(a, b, place, c, d)
  sides_mix(c, d, place, a, b)
  orders_add(a, place, b)
  orders_add(c, place, d)
  if side(c, d, a) == 0 { one_line(a, b, c, d) }
  if side(a, b, c) == 0 {
    one_line(c, d, a, b)
    overlapping(a, b, c, d, place)
  }
}

spec fn is_in_order(a: Position, b: Position, c: Position) -> Bool {
  order_of(a, b) != 0 and order_of(a, b) == order_of(b, c)
}

proof fn overlapping(a: Position, b: Position, c: Position, d: Position, place: Position) {
  require is_in_order(a, place, b), is_in_order(c, place, d)

  claim is_in_order(a, c, b)
    or is_in_order(a, d, b)
    or is_in_order(c, a, d)
    or is_in_order(c, b, d)
    or (order_of(a, c) == 0 and order_of(b, d) == 0)
    or (order_of(a, d) == 0 and order_of(b, c) == 0)

  all_orders(a, c, place)
  all_orders(a, d, place)
  all_orders(b, c, place)
  all_orders(b, d, place)
}

proof fn all_orders(a: Position, b: Position, place: Position) {
  claim order_of(a, b) == -order_of(b, a)
  claim order_of(a, place) == -order_of(place, a) and order_of(b, place) == -order_of(place, b)
  claim signs_add_to(order_of(a, place), order_of(place, b), order_of(a, b))

  orders_add(a, place, b)
}

proof fn sharing_a_place(a: Segment, b: Segment, place: Position) {
  require a.holds(place), b.holds(place), not (a.is_end(place) and b.is_end(place))

  claim clash(a, b)

  // If the place is an end of either one, then the other passes through that end.
  if order_of(a.from, place) == 0 {
    same_place_is_between(b.from, b.to, place, a.from)
  } else if order_of(a.to, place) == 0 {
    same_place_is_between(b.from, b.to, place, a.to)
  } else if order_of(b.from, place) == 0 {
    same_place_is_between(a.from, a.to, place, b.from)
  } else if order_of(b.to, place) == 0 {
    same_place_is_between(a.from, a.to, place, b.to)
  } else {
    passing_through_both(a, b, place)
  }
}

proof fn clashes_are_found(a: Segment, b: Segment) {
  claim clash(a, b) or are_apart(a, b)

  prove every place: Position {
    if a.holds(place) and b.holds(place) and not (a.is_end(place) and b.is_end(place)) {
      clash(a, b)
    }
  } by {
    sharing_a_place(a, b, place)
  }
}

proof fn apart_by_bounds(a: Segment, b: Segment) {
  claim a.bounds.overlaps(b.bounds) or are_apart(a, b)
  claim are_apart(a, b) == are_apart(b, a)

  prove every place: Position {
    if a.holds(place) and b.holds(place) { a.bounds.overlaps(b.bounds) }
  } by {
    within_bounds(a, place)
    within_bounds(b, place)
  }
}

proof fn bounds_separate(segments: [Frozen<Segment>]) {
  claim every a in segments {
    every b in segments {
      (a.bounds.overlaps(b.bounds) or are_apart(a, b)) and are_apart(a, b) == are_apart(b, a)
    }
  }

  prove every a in segments {
    every b in segments {
      (a.bounds.overlaps(b.bounds) or are_apart(a, b)) and are_apart(a, b) == are_apart(b, a)
    }
  } by {
    apart_by_bounds(a, b)
  }
}
