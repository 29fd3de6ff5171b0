// Removes corners from the middle of straight borders. A handover can leave thousands of them, as
// when its shape weaves over a border that stays, so this removes them all in one pass.

import ./city { City }
import ./layout { Border, is_beside }
import ./position { Position }
import ./refusal { ZoneId }
import ./segment { Segment }

// Joins the borders that meet in a straight line, except at the corners that are to be kept. The
// borders stay in order, so the zones that aren't affected list their corners as they did.
pub fn straighten(borders: [Border], kept: Set<Position>, city: City) -> List<Border> {
  claim every zone: ZoneId {
    if is_beside(zone, result) { is_beside(zone, borders) }
  }

  stops = straight_corners(borders, kept, city)
  var joined = List<Border>(), passed = Set<Position>()
  for border in borders {
    (from, to) = (border.segment.from, border.segment.to)
    if not stops.has(from) and not stops.has(to) {
      joined.push(border)
    } else if not passed.has(from) and not passed.has(to) {
      whole = Segment(far_end(to, from, stops, edit passed), far_end(from, to, stops, edit passed))
      joined.push(Border { ..border, segment: Frozen.of(whole) })
    }
  }

  joined
}

// Returns the corners to remove, each with the two that it's between. A border keeps its corner
// where it touches the outline.
fn straight_corners(
  borders: [Border],
  kept: Set<Position>,
  city: City,
) -> Map<Position, List<Position>> {
  var next_to = Map<Position, List<Position>>()
  for Border { segment, .. } in borders {
    if not kept.has(segment.from) { next_to.get_or_insert(segment.from, []).push(segment.to) }
    if not kept.has(segment.to) { next_to.get_or_insert(segment.to, []).push(segment.from) }
  }

  next_to.retain((corner, ends) => {
    ends is [a, b]
      and Segment(copy a, copy b).passes_through(corner)
      and not city.is_on_outline(corner)
  })

  next_to
}

// Carries on from one corner to the next, and then for as long as the border is straight.
fn far_end(
  from: Position,
  to: Position,
  stops: Map<Position, List<Position>>,
  edit passed: Set<Position>,
) -> Position {
  var behind = copy from, corner = copy to
  while stops.get(corner) is some(ends) {
    passed.add(corner)
    ahead = if ends[0] == behind { ends[1] } else { ends[0] }
    behind = replace(edit corner, ahead)
  }

  corner
}
