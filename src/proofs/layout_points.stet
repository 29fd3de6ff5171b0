// Why each point of the city is in exactly one zone.

part of layout

import ../drawing { Edge, is_in_one_face, ray_finds_a_face, ray_total }
import ../segment { ring_leads_on }

proof fn only_one_way_on(edges: [Edge], first: Edge, place: Position) {
  require edges.count(edge => edge.is_outline_from(place)) == 1
  require edges.has(first), first.is_outline_from(place)

  claim every edge in edges {
    if edge.is_outline_from(place) { edge == first }
  }
}

// The face is the one that `zone_at` picks.
proof fn face_has_the_place(layout: Layout, face: Face, place: Position) {
  spec edges = layout.drawing.edges

  require place.y_rank % 2 == 0
  require if any edge in edges { edge.is_outline_from(place) } {
    any edge in edges { edge.is_outline_from(place) and edge.left == face }
  } else {
    face == ray_total(edges, place)
  }

  claim 0 <= face <= layout.zones.size and (face != outside) == layout.city.has(place)
  claim every at in 0..layout.zones.size { layout.zone_has(at, place) == (face == at + 1) }

  ring_leads_on(layout.city.sides, place)
  prove edges.count(edge => edge.is_outline_from(place)) == Int(layout.city.has_on_outline(place))
  if edges.first_where(edge => edge.is_outline_from(place)) is some(ahead) {
    only_one_way_on(edges, ahead, place)
  } else {
    ray_finds_a_face(layout.drawing, place)
    prove is_in_one_face(edges, place)
    prove winding(edges, outside, place) == Int(face == outside) - 1
  }
}
