// Removes the corners that a merge or a handover leaves in the middle of a straight border.
// Otherwise daily edits would leave ever more of them.
//
// `straight_corners` picks them for both edits, but each has its own way to join the borders. A
// merge's is proved to leave every zone's ground alone, which a handover checks afterward instead.
// It's also too slow for the thousands of corners that a handover can leave. And the two leave the
// borders in different orders, which shows in a save and in the corner that an outline starts from.

import ./city { City }
import ./layout { Border, is_beside, joining, zone_is_alike }
import ./position { Position }
import ./refusal { ZoneId }
import ./segment { Segment }

// Returns the corners to remove, out of those that may go, each with the two that it's between.
// Just two borders meet at such a corner, in a straight line, and it isn't on the city's outline.
fn straight_corners(
  borders: [Border],
  city: City,
  may_go: fn(Position) -> Bool,
) -> Map<Position, List<Position>> {
  var next_to = Map<Position, List<Position>>()
  for Border { segment, .. } in borders {
    if may_go(segment.from) { next_to.get_or_insert(segment.from, []).push(segment.to) }
    if may_go(segment.to) { next_to.get_or_insert(segment.to, []).push(segment.from) }
  }

  next_to.retain((corner, ends) => {
    ends is [a, b]
      and Segment(copy a, copy b).passes_through(corner)
      and not city.is_on_outline(corner)
  })

  next_to
}

// A merge's way, which only removes the ends of the border that's gone. It searches the borders for
// each corner, and puts the joined one last.
pub fn straighten_in_turn(edit borders: List<Border>, loose_ends: Set<Position>, city: City) {
  claim every zone: ZoneId { zone_is_alike(zone, borders, old borders) }

  for corner, _ in straight_corners(borders, city, corner => loose_ends.has(corner)) {
    invariant every zone: ZoneId { zone_is_alike(zone, borders, old borders) }

    join_at(edit borders, corner)
  }
}

fn join_at(edit borders: List<Border>, corner: Position) {
  claim every zone: ZoneId { zone_is_alike(zone, borders, old borders) }

  [first, second] = borders.filter(border => border.segment.ends_at(corner))
    else panic("two borders meet at a straight corner")
  arriving = if first.segment.to == corner { first } else { first.reversed() }
  leaving = if second.segment.from == corner { second } else { second.reversed() }
  whole = Frozen.of(Segment(copy arriving.segment.from, copy leaving.segment.to))
  if not whole.passes_through(arriving.segment.to) or not leaving.continues(arriving) {
    panic("the borders at a straight corner are in line, and between the same two zones")
  }

  joined = Border { ..arriving, segment: whole }
  proof joining(borders, corner, first, second, arriving, leaving, joined)
  borders.retain(border => not border.segment.ends_at(corner))
  borders.push(joined)
}

// A handover's way, which removes any corner but those that are to be kept. It makes one pass, and
// the borders stay in order, so the zones that aren't affected list their corners as they did.
pub fn straighten_at_once(borders: [Border], kept: Set<Position>, city: City) -> List<Border> {
  claim every zone: ZoneId {
    if is_beside(zone, result) { is_beside(zone, borders) }
  }

  stops = straight_corners(borders, city, corner => not kept.has(corner))
  var joined = List<Border>(), passed = Set<Position>()
  for border in borders {
    (from, to) = (border.segment.from, border.segment.to)
    if not stops.has(from) and not stops.has(to) {
      joined.push(border)
    } else if not passed.has(from) and not passed.has(to) {
      whole = Segment(far_end(to, from, stops, edit passed), far_end(from, to, stops, edit passed))
      joined.push(Border { ..border, segment: Frozen.of(whole) })
    }
  }

  joined
}

// Carries on from one corner to the next, and then for as long as the border is straight.
fn far_end(
  from: Position,
  to: Position,
  stops: Map<Position, List<Position>>,
  edit passed: Set<Position>,
) -> Position {
  var behind = copy from, corner = copy to
  while stops.get(corner) is some(ends) {
    passed.add(corner)
    ahead = if ends[0] == behind { ends[1] } else { ends[0] }
    behind = replace(edit corner, ahead)
  }

  corner
}
