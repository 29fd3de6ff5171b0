// The areas of a drawing's faces, counted in the cells of a fine grid.

part of drawing

import big { Integer }
import ../ratio { counts_subtract }
import ../segment { are_on_grid, cells_per_unit, divide, is_swept_area, total_cells }

pub spec fn are_along(edges: [Edge], segments: [Frozen<Segment>]) -> Bool {
  edges.size == segments.size and every at, edge in edges { edge.segment == segments[at] }
}

spec fn are_numbered_below(edges: [Edge], face_count: Int) -> Bool {
  every edge in edges { 0 <= edge.left < face_count and 0 <= edge.right < face_count }
}

pub spec fn edges_on_grid(edges: [Edge], grid: Int) -> Bool {
  every edge in edges { edge.segment.is_on_grid(grid) }
}

// What an edge adds to the face on its left, it takes from the face on its right.
spec fn share(edge: Edge, face: Int, grid: Int) -> Int {
  cells = edge.segment.cells(grid)
  (if edge.left == face { cells } else { 0 }) - (if edge.right == face { cells } else { 0 })
}

pub spec fn face_cells(edges: [Edge], face: Int, grid: Int) -> Int {
  edges.sum(edge => share(edge, face, grid))
}

pub spec fn is_area_of(area: Ratio, edges: [Edge], face: Int) -> Bool {
  every grid: Integer {
    if edges_on_grid(edges, grid.value()) {
      area.is_ratio(face_cells(edges, face, grid.value()), cells_per_unit(grid.value()))
    }
  }
}

// The hole that the edges make in `outside` has the area that the outline sweeps.
pub spec fn fills(edges: [Edge], outline: [Frozen<Segment>]) -> Bool {
  every grid: Integer {
    if edges_on_grid(edges, grid.value()) {
      are_on_grid(outline, grid.value())
        and face_cells(edges, outside, grid.value()) == -total_cells(outline, grid.value())
    }
  }
}

spec fn with_left(edges: [Edge], face: Int) -> [Frozen<Segment>] {
  edges.filter(edge => edge.left == face).map(edge => edge.segment)
}

spec fn with_right(edges: [Edge], face: Int) -> [Frozen<Segment>] {
  edges.filter(edge => edge.right == face).map(edge => edge.segment)
}

proof fn shares_by_side(edges: [Edge], face: Int, grid: Int) {
  claim face_cells(edges, face, grid)
    == total_cells(with_left(edges, face), grid) - total_cells(with_right(edges, face), grid)
  claim if edges_on_grid(edges, grid) {
    are_on_grid(with_left(edges, face), grid) and are_on_grid(with_right(edges, face), grid)
  }
}

proof fn subtracting_swept_areas(
  area: Ratio,
  forward: Ratio,
  backward: Ratio,
  edges: [Edge],
  face: Int,
) {
  require area.is_difference_of(forward, backward)
  require is_swept_area(forward, with_left(edges, face)),
    is_swept_area(backward, with_right(edges, face))

  claim is_area_of(area, edges, face)

  prove every grid: Integer {
    if edges_on_grid(edges, grid.value()) {
      area.is_ratio(face_cells(edges, face, grid.value()), cells_per_unit(grid.value()))
    }
  } by {
    lines = grid.value()
    shares_by_side(edges, face, lines)
    gained = total_cells(with_left(edges, face), lines)
    lost = total_cells(with_right(edges, face), lines)
    counts_subtract(area, forward, backward, gained, lost, cells_per_unit(lines))
  }
}

// The edges are along the borders and then the pieces, and only the pieces have `outside` beside
// them.
spec fn end_in_outline(
  edges: [Edge],
  borders: [Frozen<Segment>],
  pieces: [Frozen<Segment>],
) -> Bool {
  are_along(edges, borders + pieces) and every at, edge in edges {
    edge.left != outside and (edge.right == outside) == (at >= borders.size)
  }
}

proof fn outside_cells(
  edges: [Edge],
  borders: [Frozen<Segment>],
  pieces: [Frozen<Segment>],
  grid: Int,
) {
  require end_in_outline(edges, borders, pieces)

  claim face_cells(edges, outside, grid) == -total_cells(pieces, grid)
  claim if edges_on_grid(edges, grid) { are_on_grid(pieces, grid) }

  if not pieces.is_empty() {
    outside_cells(edges[..edges.size - 1], borders, pieces[..pieces.size - 1], grid)
  }
}

pub proof fn enclosing_the_pieces(
  edges: [Edge],
  borders: [Frozen<Segment>],
  pieces: [Frozen<Segment>],
  outline: [Frozen<Segment>],
) {
  require end_in_outline(edges, borders, pieces), divide(pieces, outline)

  claim fills(edges, outline)

  prove every grid: Integer {
    face_cells(edges, outside, grid.value()) == -total_cells(pieces, grid.value())
      and if edges_on_grid(edges, grid.value()) { are_on_grid(pieces, grid.value()) }
  } by {
    outside_cells(edges, borders, pieces, grid.value())
  }
}

proof fn shares_cancel(edge: Edge, count: Int, grid: Int) {
  require count >= 0, edge.left >= 0, edge.right >= 0

  spec cells = edge.segment.cells(grid)

  claim range_list(0, count).sum(face => share(edge, face, grid))
    == (if edge.left < count { cells } else { 0 }) - (if edge.right < count { cells } else { 0 })
}

// Each edge is stored once for both of its sides, so the faces and `outside` add up to nothing.
pub proof fn faces_cancel(drawing: Drawing, grid: Int) {
  claim range_list(0, drawing.face_count).sum(face => face_cells(drawing.edges, face, grid)) == 0

  faces = range_list(0, drawing.face_count)
  prove every edge in drawing.edges { faces.sum(face => share(edge, face, grid)) == 0 } by {
    shares_cancel(edge, drawing.face_count, grid)
  }

  sum_by_rows_or_columns(
    drawing.edges,
    faces,
    (edge, face) => share(edge, face, grid),
    _ => 0,
    face => face_cells(drawing.edges, face, grid),
  )
}
