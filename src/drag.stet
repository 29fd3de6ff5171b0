// Drags a corner, along with the borders that end there.

import ./city { City }
import ./layout { Border, Layout }
import ./position { Point, Position, order_of }
import ./ratio { Ratio }
import ./refusal { Refusal, ZoneId }
import ./segment { Segment }

// Returns the new layout, and the place where the corner ends up.
pub fn drag(layout: Layout, corner: Position, to: Point) -> (Layout, Position) fails Refusal {
  claim if succeeds { identical(result.0.city, layout.city) }
  claim if succeeds {
    are_dragged(result.0.all_borders(), layout.all_borders(), corner, result.1)
  }

  claim if succeeds {
    every each: ZoneId { result.0.zones.has(each) == layout.zones.has(each) }
  }

  city = layout.city

  var borders = layout.borders()
  if not borders.any(border => border.segment.ends_at(corner)) {
    if city.sides.any(side => side.from == corner) { fail :outline_is_fixed }
    fail :no_such_corner
  }

  slides = city.is_on_outline(corner)
  place = if slides { city.nearest_on_outline(to) } else { Position.at(to) }

  // A corner that landed on another, or on the outline, could never be dragged off it again.
  if place != corner and borders.any(border => border.segment.ends_at(place)) {
    fail :borders_cross
  }

  if not slides and city.is_on_outline(place) { fail :borders_cross }

  // An end that got past another could still leave a sound layout.
  if slides and not can_slide(city, borders, corner, place) { fail :borders_cross }

  for done, edit border in borders {
    invariant every at, each in borders {
      if at < done {
        is_dragged(each, layout.all_borders()[at], corner, place)
      } else {
        each == layout.all_borders()[at]
      }
    }

    if border.segment.ends_at(corner) { border.move_end(corner, place) }
  }

  dragged = Layout.of_borders(city, borders)

  // A lone island that's turned inside out makes a sound layout, in which it has changed places
  // with the zone around it. That shows on the outline.
  (before, after) = if slides { (corner, place) } else { (city.sides[0].from, city.sides[0].from) }
  if dragged.zone_at(after) != layout.zone_at(before) { fail :borders_cross }

  (dragged, place)
}

// Returns true if the shorter way along the outline passes no border's end. If the two ways are
// equally long, either will do.
fn can_slide(city: City, borders: [Border], from: Position, to: Position) -> Bool {
  ends = Set.of(borders.flat_map(border => [border.segment.from, border.segment.to]))
  pieces = city.sides_divided_at(ends.keys() + [to])
  start = pieces.find_where(piece => piece.from == from) else panic("it's on the outline")
  around = pieces[start..] + pieces[..start]
  stop = around.find_where(piece => piece.from == to) else panic("it's on the outline")
  is_open(around[..stop], ends, city) or is_open(around[stop..], ends, city)
}

// Returns true if the way passes none of the ends, and goes no more than halfway around the city.
fn is_open(way: [Frozen<Segment>], ends: Set<Position>, city: City) -> Bool {
  var length = Ratio.whole(0)
  for at, piece in way {
    if at > 0 and ends.has(piece.from) { return false }
    length = length.plus(piece.grid_length())
  }

  length.plus(length).compare(Ratio.whole(city.grid_length())) <= 0
}

// The borders are between the same zones as before. Each end that was at the corner is now at the
// place, and no other end has moved.
pub spec fn are_dragged(
  after: [Border],
  before: [Border],
  corner: Position,
  place: Position,
) -> Bool {
  after.size == before.size
    and every at, border in after { is_dragged(border, before[at], corner, place) }
}

spec fn is_dragged(after: Border, before: Border, corner: Position, place: Position) -> Bool {
  (from, to) = (before.segment.from, before.segment.to)
  after.left == before.left
    and after.right == before.right
    and after.segment.from == (if order_of(from, corner) == 0 { place } else { from })
    and after.segment.to == (if order_of(to, corner) == 0 { place } else { to })
}
