// Drags a corner, along with the borders that end there.

import ./city { City }
import ./layout { Border, Layout }
import ./position { Point, Position, order_of }
import ./ratio { Ratio }
import ./refusal { Refusal, ZoneId }
import ./segment { Segment }

// Returns the new layout, and the place where the corner ends up.
pub fn drag(layout: Layout, corner: Position, to: Point) -> (Layout, Position) fails Refusal {
  claim if succeeds { identical(result.0.city, layout.city) }
  claim if succeeds {
    are_dragged(result.0.all_borders(), layout.all_borders(), corner, result.1)
  }

  claim if succeeds {
    every each: ZoneId { result.0.zones.has(each) == layout.zones.has(each) }
  }

  borders = layout.borders()
  if not has_end_at(borders, corner) {
    if layout.city.sides.any(side => side.from == corner) { fail :outline_is_fixed }
    fail :no_such_corner
  }

  dragged = if layout.city.is_on_outline(corner) {
    slide(layout, borders, corner, to)
  } else {
    drag_inner_corner(layout, borders, corner, to)
  }

  dragged else fail :borders_cross
}

// A corner on the outline goes to the nearest place there. Returns none if it can't.
fn slide(
  layout: Layout,
  take borders: List<Border>,
  corner: Position,
  to: Point,
) -> (Layout, Position)? {
  proved require borders == layout.all_borders()

  place = layout.city.nearest_on_outline(to)
  if lands_on_another(borders, corner, place) { return none }

  // An end that got past another could still leave a sound layout.
  if not has_open_way(layout.city, borders, corner, place) { return none }

  slid = try with_corner_moved(layout, borders, corner, place)

  // So could a lone island that's turned inside out, and has changed places with the zone around
  // it. The outline just ahead of the corner would then be in another zone.
  if slid.zone_at(place) != layout.zone_at(corner) { return none }
  (slid, place)
}

// A corner inside the city goes to the point itself. Returns none if it can't.
fn drag_inner_corner(
  layout: Layout,
  take borders: List<Border>,
  corner: Position,
  to: Point,
) -> (Layout, Position)? {
  proved require borders == layout.all_borders()

  // If it landed on the outline, it could never be dragged off it again.
  place = Position.at(to)
  if lands_on_another(borders, corner, place) or layout.city.is_on_outline(place) { return none }

  dragged = try with_corner_moved(layout, borders, corner, place)

  // A lone island that's turned inside out leaves a sound layout, in which it has changed places
  // with the zone around it. All of the outline would then be in another zone, so any place on it
  // will show that.
  on_outline = layout.city.sides[0].from
  if dragged.zone_at(on_outline) != layout.zone_at(on_outline) { return none }
  (dragged, place)
}

// Returns the layout with every border's end at the corner moved to the place, if that's sound. The
// borders are the layout's own. No face is added, so no zone can be left in pieces.
fn with_corner_moved(
  layout: Layout,
  take borders: List<Border>,
  corner: Position,
  place: Position,
) -> Layout? {
  proved require borders == layout.all_borders()

  claim if result is some(moved) {
    identical(moved.city, layout.city)
      and are_dragged(moved.all_borders(), layout.all_borders(), corner, place)
  }

  claim if result is some(moved) {
    every each: ZoneId { moved.zones.has(each) == layout.zones.has(each) }
  }

  for done, edit border in borders {
    invariant every at, each in borders {
      if at < done {
        is_dragged(each, layout.all_borders()[at], corner, place)
      } else {
        each == layout.all_borders()[at]
      }
    }

    if border.segment.ends_at(corner) { border.move_end(corner, place) }
  }

  Layout.of_borders(layout.city, borders) catch _ { return none }
}

// Two corners in one place could never be dragged apart again.
fn lands_on_another(borders: [Border], corner: Position, place: Position) -> Bool {
  place != corner and has_end_at(borders, place)
}

fn has_end_at(borders: [Border], place: Position) -> Bool {
  borders.any(border => border.segment.ends_at(place))
}

// Returns true if the shorter way along the outline passes no border's end. If the two ways are
// equally long, either will do.
fn has_open_way(city: City, borders: [Border], from: Position, to: Position) -> Bool {
  ends = Set.of(borders.flat_map(border => [border.segment.from, border.segment.to]))
  pieces = city.sides_divided_at(ends.keys() + [to])
  start = pieces.find_where(piece => piece.from == from) else panic("it's on the outline")
  around = pieces[start..] + pieces[..start]
  stop = around.find_where(piece => piece.from == to) else panic("it's on the outline")
  is_open(around[..stop], ends, city) or is_open(around[stop..], ends, city)
}

// Returns true if the way passes none of the ends, and goes no more than halfway around the city.
fn is_open(way: [Frozen<Segment>], ends: Set<Position>, city: City) -> Bool {
  var length = Ratio.whole(0)
  for at, piece in way {
    if at > 0 and ends.has(piece.from) { return false }
    length = length.plus(piece.grid_length())
  }

  length.plus(length).compare(Ratio.whole(city.grid_length())) <= 0
}

// The borders are between the same zones as before. Each end that was at the corner is now at the
// place, and no other end has moved.
pub spec fn are_dragged(
  after: [Border],
  before: [Border],
  corner: Position,
  place: Position,
) -> Bool {
  after.size == before.size
    and every at, border in after { is_dragged(border, before[at], corner, place) }
}

spec fn is_dragged(after: Border, before: Border, corner: Position, place: Position) -> Bool {
  (from, to) = (before.segment.from, before.segment.to)
  after.left == before.left
    and after.right == before.right
    and after.segment.from == (if order_of(from, corner) == 0 { place } else { from })
    and after.segment.to == (if order_of(to, corner) == 0 { place } else { to })
}
