// Drags a corner, along with the borders that end there.

import ./layout { Layout }
import ./position { Point, Position }
import ./refusal { Refusal }

// Returns the new layout, and the place where the corner ends up.
pub fn drag(layout: Layout, corner: Position, to: Point) -> (Layout, Position) fails Refusal {
  city = layout.city
  var borders = layout.borders()
  if not borders.any(border => border.segment.ends_at(corner)) {
    if city.sides.any(side => side.from == corner) { fail :outline_is_fixed }
    fail :no_such_corner
  }

  slides = city.is_on_outline(corner)
  place = if slides { city.nearest_on_outline(to) } else { Position.at(to) }

  // A corner that landed on another, or on the outline, could never be dragged off it again.
  if place != corner and borders.any(border => border.segment.ends_at(place)) {
    fail :borders_cross
  }

  if not slides and city.is_on_outline(place) { fail :borders_cross }

  for edit border in borders {
    if border.segment.ends_at(corner) { border.move_end(corner, place) }
  }

  dragged = Layout.of_borders(city, borders)

  // A lone island that's turned inside out makes a sound layout, in which it has changed places
  // with the zone around it. That shows on the outline.
  (before, after) = if slides { (corner, place) } else { (city.sides[0].from, city.sides[0].from) }
  if dragged.zone_at(after) != layout.zone_at(before) { fail :borders_cross }

  (dragged, place)
}
