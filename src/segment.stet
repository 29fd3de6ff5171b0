// Straight segments between positions, and exact tests of how they meet.

part proofs/segment_areas, proofs/segment_meetings, proofs/segment_passages

import big { Integer }
import ./ratio { Ratio }
import ./position { Position, Rank, order_of, sign_of, y_gap }

// The smallest upright rectangle of ranks that holds a segment.
pub data Bounds { west: Rank, east: Rank, south: Rank, north: Rank }

pub fn Bounds.has(self, place: Position) -> Bool {
  @west <= place.x_rank <= @east and @south <= place.y_rank <= @north
}

pub fn Bounds.overlaps(self, other: Bounds) -> Bool {
  @west <= other.east and other.west <= @east and @south <= other.north and other.south <= @north
}

// A segment has a direction, and so a left and a right. It keeps the equation of its line,
// a x + b y + c = 0, where that sum is positive on the left. It heads along (b, -a).
pub type Segment {
  pub readonly from: Position,
  pub readonly to: Position,
  pub readonly bounds: Bounds,
  a: Integer,
  b: Integer,
  c: Integer,
}
  claim @a.value() == @from.y.value() * @to.scale.value() - @to.y.value() * @from.scale.value()
  claim @b.value() == @to.x.value() * @from.scale.value() - @from.x.value() * @to.scale.value()
  claim @c.value() == @from.x.value() * @to.y.value() - @to.x.value() * @from.y.value()
  claim @bounds.west == min(@from.x_rank, @to.x_rank)
    and @bounds.east == max(@from.x_rank, @to.x_rank)
    and @bounds.south == min(@from.y_rank, @to.y_rank)
    and @bounds.north == max(@from.y_rank, @to.y_rank)

pub fn Segment.new(take from: Position, take to: Position) -> Segment {
  bounds = Bounds {
    west: min(from.x_rank, to.x_rank),
    east: max(from.x_rank, to.x_rank),
    south: min(from.y_rank, to.y_rank),
    north: max(from.y_rank, to.y_rank),
  }

  a = from.y.mul(to.scale).sub(to.y.mul(from.scale))
  b = to.x.mul(from.scale).sub(from.x.mul(to.scale))
  c = from.x.mul(to.y).sub(to.x.mul(from.y))
  Segment { from, to, bounds, a, b, c }
}

// Returns 1 for a place to the left of the segment's line, -1 for one to its right, and
// otherwise 0.
pub fn Segment.side_of(self, place: Position) -> Int {
  claim result == sign_of(leftness(@from, @to, place))

  @a.mul(place.x).add(@b.mul(place.y)).add(@c.mul(place.scale)).sign()
}

// Returns 1 if the other heads to the left of this one, -1 if to the right, and 0 if it's parallel.
pub fn Segment.turn_to(self, other: Segment) -> Int { @a.mul(other.b).compare(@b.mul(other.a)) }

// Due north counts as east, and due south doesn't.
pub fn Segment.heads_east(self) -> Bool { @from.compare(@to) < 0 }

// Returns the east-west distance between the ends, plus the north-south distance.
// `City.grid_length` measures a whole outline in the same way, but more quickly.
pub fn Segment.grid_length(self) -> Ratio {
  Ratio { numerator: @b.abs().add(@a.abs()), denominator: @from.scale.mul(@to.scale) }
}

pub fn Segment.ends_at(self, place: Position) -> Bool {
  claim result == @is_end(place)

  @from.is_same_as(place) or @to.is_same_as(place)
}

// Returns true if the place is on the segment, and isn't one of its ends.
pub fn Segment.passes_through(self, place: Position) -> Bool {
  claim result == is_between(@from, @to, place)

  proof within_bounds(self, place)
  @bounds.has(place) and @from.compare(place) * place.compare(@to) > 0 and @side_of(place) == 0
}

pub fn Segment.has(self, place: Position) -> Bool {
  claim result == @holds(place)

  proof within_bounds(self, place)
  @bounds.has(place) and (@ends_at(place) or @passes_through(place))
}

// Returns true if each has an end on either side of the other.
pub fn Segment.crosses(self, other: Segment) -> Bool {
  claim result
    == (@bounds.overlaps(other.bounds) and straddles(self, other) and straddles(other, self))

  // Segments that share an end can't straddle each other, so those two tests only save time.
  proof ends_are_in_line(self, other.from)
  proof ends_are_in_line(self, other.to)
  @bounds.overlaps(other.bounds)
    and not @ends_at(other.from)
    and not @ends_at(other.to)
    and @side_of(other.from) * @side_of(other.to) < 0
    and other.side_of(@from) * other.side_of(@to) < 0
}

// Returns true if the two meet anywhere other than at one end of each.
pub fn Segment.clashes_with(self, other: Segment) -> Bool {
  claim if not result { are_apart(self, other) }

  proof clashes_are_found(self, other)
  @crosses(other)
    or @passes_through(other.from)
    or @passes_through(other.to)
    or other.passes_through(@from)
    or other.passes_through(@to)
    or (@ends_at(other.from) and @ends_at(other.to))
}

// Returns the place where the two cross, if they do.
pub fn Segment.crossing(self, other: Segment) -> Position? {
  claim if result is some(place) {
    leftness(@from, @to, place) == 0 and leftness(other.from, other.to, place) == 0
  }

  if not @crosses(other) { return none }

  x = @b.mul(other.c).sub(@c.mul(other.b))
  y = @c.mul(other.a).sub(@a.mul(other.c))
  scale = @a.mul(other.b).sub(@b.mul(other.a))
  place = Position.of_ratios(x, y, scale) else panic("a place on a segment is in range")
  proof still_in_line(self, x.value(), y.value(), scale.value(), place)
  proof still_in_line(other, x.value(), y.value(), scale.value(), place)
  place
}

// Returns the places between this one's ends where the others cross it or end.
pub fn Segment.meeting_places(self, others: [Frozen<Segment>]) -> List<Position> {
  var places = List<Position>()
  for other in others {
    if @crossing(other) is some(place) { places.push(place) }
    if @passes_through(other.from) { places.push(other.from) }
    if @passes_through(other.to) { places.push(other.to) }
  }

  places
}

// Returns -1, 0 or 1, as this is west of the other at this height, meets it there or
// is east of it. Neither may run due east or west.
pub fn Segment.compare_at(self, other: Segment, y: Int) -> Int {
  claim result == order_at(self, other, y)

  ours = @b.mul_int(y).add(@c).mul(other.a)
  theirs = other.b.mul_int(y).add(other.c).mul(@a)
  prove gap_at(self, other, y) == theirs.value() - ours.value()
  theirs.compare(ours) * @a.sign() * other.a.sign()
}

// Divides the segment at those of the places that it passes through, and returns the pieces in
// order.
pub fn Segment.divided_at(self, places: [Position]) -> List<Frozen<Segment>> {
  claim not result.is_empty()
  claim divide(result, [Frozen.of(copy self)]) and retrace(result, [Frozen.of(copy self)])

  direction = @from.compare(@to)
  var stops = places.filter(place => @passes_through(place))
  stops.sort_with((first, second) => first.compare(second) == direction)

  var pieces = List<Frozen<Segment>>(), rest = Frozen.of(copy self)
  for stop in stops {
    // The pieces so far, and the rest, make up the whole segment.
    invariant divide(pieces + [rest], [Frozen.of(copy self)])
    invariant retrace(pieces + [rest], [Frozen.of(copy self)])

    if not rest.passes_through(stop) { continue }  // It was listed twice.
    piece = Frozen.of(Segment(copy rest.from, stop))
    after = Frozen.of(Segment(stop, copy rest.to))
    proof dividing_the_last(pieces, rest, piece, after, [Frozen.of(copy self)])
    proof retracing_the_last(pieces, rest, piece, after, [Frozen.of(copy self)])
    pieces.push(piece)
    rest = after
  }

  pieces.push(rest)
  pieces
}

// Adds up the triangles that the segments make with the origin, each of which is negative if the
// origin is on its right. For a counterclockwise ring, that's the area inside it.
pub fn swept_area(segments: [Frozen<Segment>]) -> Ratio {
  claim is_swept_area(result, segments)

  var area = Ratio.whole(0)
  for at, segment in segments {
    denominator = segment.from.scale.mul(segment.to.scale).mul_int(2)
    triangle = Ratio { numerator: segment.c, denominator }
    sum = area.plus(triangle)
    proof adding_a_triangle(sum, area, segments[..at], triangle, segment)
    area = sum
  }

  area
}

// Returns true if any two of the segments clash.
pub fn any_clash(segments: [Frozen<Segment>]) -> Bool {
  claim if not result { are_all_apart(segments) }

  // In this order, each segment need only be tried against those that start before it ends.
  var order = List.filled_by(segments.size, at => (segments[at].bounds, at))
  order.sort_by_int(((bounds, _)) => bounds.west)

  proof bounds_separate(segments)

  for done, (bounds, at) in order {
    invariant every i in 0..done {
      every j in i + 1..order.size { are_apart(segments[order[i].1], segments[order[j].1]) }
    }

    for tried, (other_bounds, other) in order[done + 1..] {
      invariant every j in done + 1..done + 1 + tried {
        are_apart(segments[at], segments[order[j].1])
      }

      if other_bounds.west > bounds.east { break }
      if bounds.overlaps(other_bounds) and segments[at].clashes_with(segments[other]) {
        return true
      }
    }
  }

  false
}

// The place is in line with the other two, and strictly between them.
pub spec fn is_between(from: Position, to: Position, place: Position) -> Bool {
  leftness(from, to, place) == 0
    and order_of(from, place) != 0
    and order_of(from, place) == order_of(place, to)
}

pub spec fn Segment.is_end(self, place: Position) -> Bool {
  order_of(@from, place) == 0 or order_of(@to, place) == 0
}

pub spec fn Segment.holds(self, place: Position) -> Bool {
  @is_end(place) or is_between(@from, @to, place)
}

// The segment has the place, and goes on from it.
pub spec fn Segment.leads_from(self, place: Position) -> Bool {
  opaque
  @holds(place) and order_of(@to, place) != 0
}

// This is 1 if the segment passes east of the place heading north, -1 if it does so heading south,
// and otherwise 0. An end that's level with the place counts as south of it, and a segment that
// holds the place isn't east of it. Added up around a ring, it says whether the ring surrounds a
// spot a hair east of the place, and a far finer hair north.
pub spec fn Segment.passage(self, place: Position) -> Int {
  opaque
  passage_between(@from, @to, place)
}

pub spec fn passage_between(from: Position, to: Position, place: Position) -> Int {
  heading = Int(y_gap(to, place) > 0) - Int(y_gap(from, place) > 0)
  if sign_of(leftness(from, to, place)) == heading { heading } else { 0 }
}

pub spec fn total_passage(segments: [Frozen<Segment>], place: Position) -> Int {
  segments.sum(segment => segment.passage(place))
}

pub spec fn ways_on(segments: [Frozen<Segment>], place: Position) -> Int {
  segments.count(segment => segment.leads_from(place))
}

// The pieces run through the same places as the segments, and wind around the same places.
pub spec fn retrace(pieces: [Frozen<Segment>], segments: [Frozen<Segment>]) -> Bool {
  every place: Position {
    total_passage(pieces, place) == total_passage(segments, place)
      and ways_on(pieces, place) == ways_on(segments, place)
  }
}

// Any place that the two share, with fractions or without, is an end of both.
pub spec fn are_apart(a: Segment, b: Segment) -> Bool {
  opaque
  every place: Position {
    if a.holds(place) and b.holds(place) { a.is_end(place) and b.is_end(place) }
  }
}

pub spec fn are_all_apart(segments: [Frozen<Segment>]) -> Bool {
  every i, a in segments {
    every j, b in segments { i == j or are_apart(a, b) }
  }
}

// The cross product of `to - from` and `place - from`, times the positive number that clears their
// denominators. It's 0 exactly when the three are in line.
spec fn leftness(from: Position, to: Position, place: Position) -> Int {
  opaque
  (x1, y1, w1) = (from.x.value(), from.y.value(), from.scale.value())
  (x2, y2, w2) = (to.x.value(), to.y.value(), to.scale.value())
  (x3, y3, w3) = (place.x.value(), place.y.value(), place.scale.value())
  (x1 * y2 - x2 * y1) * w3 + (x2 * y3 - x3 * y2) * w1 + (x3 * y1 - x1 * y3) * w2
}

// A solution of the line's equation is still one in its lowest terms.
proof fn still_in_line(segment: Segment, x: Int, y: Int, scale: Int, place: Position) {
  require scale != 0
  require segment.a.value() * x + segment.b.value() * y + segment.c.value() * scale == 0
  require place.x.value() * scale == x * place.scale.value()
  require place.y.value() * scale == y * place.scale.value()

  claim leftness(segment.from, segment.to, place) == 0

  (a, b, c) = (segment.a.value(), segment.b.value(), segment.c.value())
  (px, py, pw) = (place.x.value(), place.y.value(), place.scale.value())
  big.multiply_both_sides(a, px * scale, x * pw)
  big.multiply_both_sides(b, py * scale, y * pw)
  big.multiply_both_sides(pw, a * x + b * y + c * scale, 0)
  prove a * px + b * py + c * pw == 0
}
