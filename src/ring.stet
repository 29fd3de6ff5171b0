// The rule for a sound ring, which a city's outline, a handover's shape and a closed line share.

import ./position { Point, Position }
import ./segment { Segment, any_clash, are_all_apart, passage_between, total_passage }

pub type RingFault = too_few_corners | crosses_itself

// What a ring can be drawn through. One that's all Points keeps them as they are, since they're
// much quicker to copy and hash than Positions.
pub trait Placed: Key + Copy + Owned { position(self) -> Position }

pub Point is Placed {
  fn position(self) -> Position { Position.at(self) }
}

pub Position is Placed {
  fn position(self) -> Position {
    claim result == self

    copy self
  }
}

// It has three or more corners and a side from each to the next, and doesn't cross or touch itself.
pub data SoundRing<Place: Placed> { corners: List<Place>, sides: List<Frozen<Segment>> }

// The places may run in either direction, and one may be repeated in a row or at both ends.
pub fn SoundRing.through(places: [Place]) -> SoundRing<Place> fails RingFault {
  claim if succeeds { result.corners.size >= 3 and are_all_apart(result.sides) }
  claim if succeeds {
    every i, a in result.corners {
      every j, b in result.corners { i == j or a != b }
    }
  }

  claim if succeeds { join(result.sides, result.corners, result.corners[0]) }
  claim if succeeds {
    every place: Position {
      total_passage(result.sides, place) == winding_around(places, place)
    }
  }

  var corners = List<Place>(), sides = List<Frozen<Segment>>()
  for at, from in places {
    // The sides so far lead from the first place to this one.
    invariant if not places.is_empty() {
      here = places[if at < places.size { at } else { 0 }]
      join(sides, corners, here) and (corners.first() else here) == places[0]
    }

    invariant sides.size == corners.size and corners.size <= at
    invariant every place: Position {
      total_passage(sides, place)
        == range_list(0, at).sum(each => passage_from(places, each, place))
    }

    to = places[if at + 1 < places.size { at + 1 } else { 0 }]
    if from == to { continue }
    corners.push(from)
    sides.push(Frozen.of(Segment(from.position(), to.position())))
  }

  if corners.size < 3 { fail :too_few_corners }
  if Set.of(corners).size < corners.size or any_clash(sides) { fail :crosses_itself }
  SoundRing { corners, sides }
}

// Returns the same ring from the same first corner, turned around if it runs clockwise.
pub fn counterclockwise(ring: [Point]) -> List<Point> {
  var turned = copy ring
  if twice_signed_area(ring) < 0 { turned[1..].reverse() }
  turned
}

// Returns true if the line ends where it began, runs counterclockwise and is a sound ring.
pub fn is_counterclockwise_loop(line: [Point]) -> Bool {
  if line.first() != line.last() or twice_signed_area(line) <= 0 { return false }
  _ = SoundRing.through(line) catch _ { return false }
  true
}

// This is positive if the corners run counterclockwise.
fn twice_signed_area(corners: [Point]) -> i128 {
  var total = i128(0)
  for at, from in corners {
    to = corners[(at + 1) % corners.size]
    total += i128(from.x) * to.y - i128(to.x) * from.y
  }

  total
}

// How many times a ring through the corners winds around the place, counting counterclockwise.
pub spec fn winding_around<Place: Placed>(corners: [Place], place: Position) -> Int {
  range_list(0, corners.size).sum(at => passage_from(corners, at, place))
}

spec fn passage_from<Place: Placed>(corners: [Place], at: Int, place: Position) -> Int {
  if not 0 <= at < corners.size { return 0 }
  next = if at + 1 < corners.size { at + 1 } else { 0 }
  passage_between(corners[at].position(), corners[next].position(), place)
}

// There's a side from each corner to the next, and from the last to the end.
pub spec fn join<Place: Placed>(sides: [Frozen<Segment>], corners: [Place], end: Place) -> Bool {
  sides.size == corners.size and every at, side in sides {
    side.from == corners[at].position()
      and side.to == (if at + 1 < corners.size { corners[at + 1] } else { end }).position()
  }
}
