// Splits a zone along a line.

import ./drawing { Edge, Face }
import ./layout { Border, Layout, adding_pieces, draw, keep_others, relabeling }
import ./position { Point, Position }
import ./refusal { Refusal, ZoneId }
import ./ring { is_counterclockwise_loop }
import ./rows { Rows }
import ./segment { Segment }
import ./stretches { check_other_zones, keep_places }

pub fn split(layout: Layout, zone: ZoneId, line: [Point], new_zone: ZoneId) -> Layout
    fails Refusal {
  claim if succeeds {
    identical(result.city, layout.city) and layout.zones.has(zone)
  }

  claim if succeeds {
    every each: ZoneId {
      result.zones.has(each) == (layout.zones.has(each) or each == new_zone)
    }
  }

  claim if succeeds {
    keep_others(result.all_borders(), layout.all_borders(), zone, new_zone)
  }

  claim if succeeds { keep_places(result, layout, zone, new_zone) }

  // The new zone is on the right, which is the inside of a loop only if that runs clockwise.
  turned = if is_counterclockwise_loop(line) { line.reversed() } else { copy line }
  cuts = parts_inside(layout, layout.face_of(zone), turned)
  if cuts.is_empty() { fail :line_does_not_divide }

  // The cuts come first, and for now they have the same zone on both sides.
  var borders = cuts.map(segment => Border { segment, left: zone, right: zone })
  cut_rows = Rows.of(cuts)
  old_borders = layout.borders()
  for done, border in old_borders {
    invariant keep_others(borders, old_borders[..done], zone, new_zone)

    ends = cut_rows.overlapping(cuts, border.segment.bounds).flat_map(cut => [cut.from, cut.to])
    pieces: List<Frozen<Segment>> = if ends.any(end => border.segment.passes_through(end)) {
      border.segment.divided_at(ends)
    } else {
      [border.segment]
    }

    proof adding_pieces(borders, old_borders[..done], pieces, border, zone, new_zone)
    borders.append(pieces.map(segment => Border { ..border, segment }))
  }

  drawing = draw(layout.city, borders.map(border => border.segment))
  new_face = piece_on_right(drawing.edges[..cuts.size])
  labeled = List.filled_by(borders.size, at => {
    (Border { segment, left, right }, edge) = (borders[at], drawing.edges[at])
    Border {
      segment,
      left: if left == zone and edge.left == new_face { new_zone } else { left },
      right: if right == zone and edge.right == new_face { new_zone } else { right },
    }
  })

  proof relabeling(labeled, borders, zone, new_zone)
  divided = Layout.of_drawing(layout.city, drawing, labeled) catch _ {
    panic("cuts that make two pieces leave a sound layout")
  }

  check_other_zones(divided, layout, zone, new_zone)
  divided
}

// Returns the parts of the line that are inside the face, and not along its edge, in order.
fn parts_inside(layout: Layout, face: Face, line: [Point]) -> List<Frozen<Segment>> {
  drawing = layout.drawing
  edges = drawing.edges.filter(edge => edge.left == face or edge.right == face)
  sides = edges.map(edge => edge.segment)
  rows = Rows.of(sides)

  var parts = List<Frozen<Segment>>()
  for at in 1..line.size {
    if line[at - 1] == line[at] { continue }
    leg = Segment(Position.at(line[at - 1]), Position.at(line[at]))

    // Between the places where it meets the sides, the leg is all inside or else not at all.
    for part in leg.divided_at(leg.meeting_places(rows.overlapping(sides, leg.bounds))) {
      middle = part.from.halfway_to(part.to)
      if drawing.face_at(middle) == face and drawing.edge_at(middle) is none { parts.push(part) }
    }
  }

  parts
}

// Returns the face on the right of the first cut, as long as the cuts make exactly two.
fn piece_on_right(cuts: [Edge]) -> Face fails Refusal {
  if cuts.any(cut => cut.left == cut.right) { fail :line_does_not_divide }
  if Set.of(cuts.flat_map(cut => [cut.left, cut.right])).size > 2 { fail :zone_in_pieces }
  cuts[0].right
}
