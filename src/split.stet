// Splits a zone along a line.

import ./drawing { Edge, Face }
import ./layout { Border, Layout, draw }
import ./position { Point, Position }
import ./refusal { Refusal, ZoneId }
import ./segment { Segment }

pub fn split(layout: Layout, zone: ZoneId, line: [Point], new_zone: ZoneId) -> Layout
    fails Refusal {
  cuts = parts_inside(layout, layout.face_of(zone), line)
  if cuts.is_empty() { fail :line_does_not_divide }

  // The cuts come first, and for now they have the same zone on both sides.
  var borders = cuts.map(segment => Border { segment, left: zone, right: zone })
  ends = cuts.flat_map(cut => [cut.from, cut.to])
  for border in layout.borders() {
    if not ends.any(end => border.segment.passes_through(end)) {
      borders.push(border)
      continue
    }

    for piece in border.segment.divided_at(ends) {
      borders.push(Border { ..border, segment: piece })
    }
  }

  drawing = draw(layout.city, borders.map(border => border.segment))
  new_face = piece_on_right(drawing.edges[..cuts.size])
  for at, edit border in borders {
    if drawing.edges[at].left == new_face { border.left = new_zone }
    if drawing.edges[at].right == new_face { border.right = new_zone }
  }

  Layout.of_drawing(layout.city, drawing, borders)
}

// Returns the parts of the line that are inside the face, and not along its edge, in order.
fn parts_inside(layout: Layout, face: Face, line: [Point]) -> List<Frozen<Segment>> {
  drawing = layout.drawing
  edges = drawing.edges.filter(edge => edge.left == face or edge.right == face)

  var parts = List<Frozen<Segment>>()
  for at in 1..line.size {
    if line[at - 1] == line[at] { continue }
    leg = Segment(Position.at(line[at - 1]), Position.at(line[at]))

    // Between the places where it meets the edges, the leg is all inside or else not at all.
    for part in leg.divided_at(meeting_places(leg, edges)) {
      middle = part.from.halfway_to(part.to)
      if drawing.face_at(middle) == face and drawing.edge_at(middle) is none { parts.push(part) }
    }
  }

  parts
}

fn meeting_places(leg: Segment, edges: [Edge]) -> List<Position> {
  var places = List<Position>()
  for Edge { segment, .. } in edges {
    if leg.crossing(segment) is some(place) { places.push(place) }
    if leg.passes_through(segment.from) { places.push(segment.from) }
    if leg.passes_through(segment.to) { places.push(segment.to) }
  }

  places
}

// Returns the face on the right of the first cut, as long as the cuts make exactly two.
fn piece_on_right(cuts: [Edge]) -> Face fails Refusal {
  if cuts.any(cut => cut.left == cut.right) { fail :line_does_not_divide }
  if Set.of(cuts.flat_map(cut => [cut.left, cut.right])).size > 2 { fail :zone_in_pieces }
  cuts[0].right
}
