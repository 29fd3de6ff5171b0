// The shape that a caller draws around some ground, for a handover.

import ./drawing { Drawing }
import ./position { Corner, Position }
import ./refusal { HandoverRefusal }
import ./segment { Segment }

// Returns a drawing of the shape alone, whose one face is the inside. The corners follow the rules
// for a city's outline, except that they may also be the map's own.
pub fn draw_shape(corners: [Corner], map: Drawing) -> Drawing fails HandoverRefusal {
  places = corners.map(corner => place_of(corner, map) else fail HandoverRefusal.no_such_corner)

  var sides = List<Frozen<Segment>>()
  for at, from in places {
    to = places[(at + 1) % places.size]
    if not from.is_same_as(to) { sides.push(Frozen.of(Segment(copy from, copy to))) }
  }

  if sides.size < 3 { fail :too_few_corners }
  if Set.of(sides.map(side => side.from)).size < sides.size { fail :shape_crosses_itself }
  Drawing.of(sides) else fail :shape_crosses_itself
}

fn place_of(corner: Corner, map: Drawing) -> Position? {
  place = try Position.of_corner(corner)
  if place.is_whole() or map.has_corner(place) { place } else { none }
}
