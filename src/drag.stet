// Drags a corner, along with the borders that end there.

import ./drawing { outside }
import ./layout { Border, Layout }
import ./position { Point, Position, order_of }
import ./refusal { Refusal, ZoneId }

// Returns the new layout, and the place where the corner ends up.
pub fn drag(layout: Layout, corner: Position, to: Point) -> (Layout, Position) fails Refusal {
  claim if succeeds { identical(result.0.city, layout.city) }
  claim if succeeds {
    are_dragged(result.0.all_borders(), layout.all_borders(), corner, result.1)
  }

  claim if succeeds {
    every each: ZoneId { result.0.zones.has(each) == layout.zones.has(each) }
  }

  city = layout.city

  var borders = layout.borders()
  if not borders.any(border => border.segment.ends_at(corner)) {
    if city.sides.any(side => side.from == corner) { fail :outline_is_fixed }
    fail :no_such_corner
  }

  slides = city.is_on_outline(corner)
  place = if slides { city.nearest_on_outline(to) } else { Position.at(to) }

  // A corner that landed on another, or on the outline, could never be dragged off it again.
  if place != corner and borders.any(border => border.segment.ends_at(place)) {
    fail :borders_cross
  }

  if not slides and city.is_on_outline(place) { fail :borders_cross }

  for done, edit border in borders {
    invariant every at, each in borders {
      if at < done {
        is_dragged(each, layout.all_borders()[at], corner, place)
      } else {
        each == layout.all_borders()[at]
      }
    }

    if border.segment.ends_at(corner) { border.move_end(corner, place) }
  }

  dragged = Layout.of_borders(city, borders)

  // A lone island that's turned inside out makes a sound layout, in which it has changed places
  // with the zone around it. That shows on the outline.
  (before, after) = if slides { (corner, place) } else { (city.sides[0].from, city.sides[0].from) }
  if dragged.zone_at(after) != layout.zone_at(before) { fail :borders_cross }

  // An island that touches the outline has one zone on both sides, so it could also get past
  // another border's end and leave a sound layout.
  if slides and next_end(dragged, place) != next_end(layout, corner) { fail :borders_cross }

  (dragged, place)
}

// Returns the next place counterclockwise along the outline where a border ends, if there's
// another.
fn next_end(layout: Layout, end: Position) -> Position? {
  ends = Set.of(layout.borders().flat_map(border => [border.segment.from, border.segment.to]))
  pieces = layout.drawing.edges.filter(edge => edge.right == outside)
  start = pieces.find_where(piece => piece.segment.from == end) else panic("an end divides a side")
  for step in 1..pieces.size {
    place = pieces[(start + step) % pieces.size].segment.from
    if ends.has(place) { return copy place }
  }

  none
}

// The borders are between the same zones as before. Each end that was at the corner is now at the
// place, and no other end has moved.
pub spec fn are_dragged(
  after: [Border],
  before: [Border],
  corner: Position,
  place: Position,
) -> Bool {
  after.size == before.size
    and every at, border in after { is_dragged(border, before[at], corner, place) }
}

spec fn is_dragged(after: Border, before: Border, corner: Position, place: Position) -> Bool {
  (from, to) = (before.segment.from, before.segment.to)
  after.left == before.left
    and after.right == before.right
    and after.segment.from == (if order_of(from, corner) == 0 { place } else { from })
    and after.segment.to == (if order_of(to, corner) == 0 { place } else { to })
}
