// Lays a drawn shape over the map, so that each divides the other's edges.

import ./drawing { Drawing, Face, outside }
import ./rows { Rows }
import ./segment { Segment }

// The part of one of the map's faces that's inside the shape, or the part that isn't.
pub data Ground { face: Face, is_in_shape: Bool }

// Part of one of the map's edges, or of the shape's, or of both. It has the same ground beside it
// all the way along.
pub data Seam { segment: Frozen<Segment>, left: Ground, right: Ground }

pub fn Seam.is_on_the_map(self) -> Bool { @left.face != @right.face }

// Returns the seams along the map's edges, in order, and then those that only the shape has.
pub fn overlay(map: Drawing, drawn_shape: Drawing) -> List<Seam> {
  var seams = List<Seam>()
  for Part { segment, ours, theirs } in parts_of(map, drawn_shape) {
    seams.push(Seam.of(segment, ours, theirs))
  }

  for Part { segment, ours, theirs } in parts_of(drawn_shape, map) {
    seam = Seam.of(segment, theirs, ours)
    if not seam.is_on_the_map() { seams.push(seam) }
  }

  seams
}

fn Seam.of(take segment: Frozen<Segment>, on_map: (Face, Face), on_shape: (Face, Face)) -> Seam {
  Seam {
    segment,
    left: Ground { face: on_map.0, is_in_shape: on_shape.0 != outside },
    right: Ground { face: on_map.1, is_in_shape: on_shape.1 != outside },
  }
}

// Part of an edge of one drawing, with the faces on its left and right there and in another.
data Part { segment: Frozen<Segment>, ours: (Face, Face), theirs: (Face, Face) }

// Divides the drawing's edges wherever the other's meet them.
fn parts_of(drawing: Drawing, other: Drawing) -> List<Part> {
  segments = other.edges.map(edge => edge.segment)
  rows = Rows.of(segments)

  var parts = List<Part>()
  for edge in drawing.edges {
    ours = (edge.left, edge.right)
    near = rows.overlapping(segments, edge.segment.bounds)

    // Most edges are nowhere near the other's, and are quicker to place by an end.
    if near.is_empty() {
      face = other.face_at(edge.segment.from)
      parts.push(Part { segment: edge.segment, ours, theirs: (face, face) })
      continue
    }

    for segment in edge.segment.divided_at(edge.segment.meeting_places(near)) {
      parts.push(Part { segment, ours, theirs: faces_beside(segment, other) })
    }
  }

  parts
}

// Between its ends, the segment has to be all along one of the edges, or clear of them all.
fn faces_beside(segment: Segment, drawing: Drawing) -> (Face, Face) {
  middle = segment.from.halfway_to(segment.to)
  if drawing.edge_at(middle) is some(edge) {
    is_same_way = segment.heads_east() == edge.segment.heads_east()
    return if is_same_way { (edge.left, edge.right) } else { (edge.right, edge.left) }
  }

  face = drawing.face_at(middle)
  (face, face)
}
