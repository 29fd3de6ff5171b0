// Proofs have only whole numbers. So they measure areas on a grid with `grid` lines to each unit,
// which is fine enough to have every corner on it, and count the triangular halves of its squares.

part of segment

import ../ratio { counts_add }

pub spec fn cells_per_unit(grid: Int) -> Int { 2 * grid * grid }

pub spec fn Segment.is_on_grid(self, grid: Int) -> Bool { fits(@from, grid) and fits(@to, grid) }

pub spec fn are_on_grid(segments: [Frozen<Segment>], grid: Int) -> Bool {
  every segment in segments { segment.is_on_grid(grid) }
}

// The segment's swept area, in cells.
pub spec fn Segment.cells(self, grid: Int) -> Int { cells_between(@from, @to, grid) }

pub spec fn total_cells(segments: [Frozen<Segment>], grid: Int) -> Int {
  segments.sum(segment => segment.cells(grid))
}

pub spec fn is_swept_area(area: Ratio, segments: [Frozen<Segment>]) -> Bool {
  every grid: Integer {
    if are_on_grid(segments, grid.value()) {
      area.is_ratio(total_cells(segments, grid.value()), cells_per_unit(grid.value()))
    }
  }
}

// The pieces sweep the same area as the segments that they came from.
pub spec fn divide(pieces: [Frozen<Segment>], segments: [Frozen<Segment>]) -> Bool {
  every grid: Integer {
    if are_on_grid(pieces, grid.value()) {
      are_on_grid(segments, grid.value())
        and total_cells(pieces, grid.value()) == total_cells(segments, grid.value())
    }
  }
}

spec fn fits(place: Position, grid: Int) -> Bool { grid % place.scale.value() == 0 }

spec fn cross(from: Position, to: Position) -> Int {
  from.x.value() * to.y.value() - to.x.value() * from.y.value()
}

spec fn cells_between(from: Position, to: Position, grid: Int) -> Int {
  opaque
  cross(from, to) * (grid / from.scale.value()) * (grid / to.scale.value())
}

spec fn keeps_cells(from: Position, stop: Position, to: Position, grid: Int) -> Bool {
  if fits(from, grid) and fits(stop, grid) and fits(to, grid) {
    cells_between(from, stop, grid) + cells_between(stop, to, grid) == cells_between(from, to, grid)
  }
}

proof fn dividing_keeps_cells(from: Position, stop: Position, to: Position, grid: Int) {
  require leftness(from, to, stop) == 0

  claim keeps_cells(from, stop, to, grid)

  if not (fits(from, grid) and fits(stop, grid) and fits(to, grid)) { return }
  flat_triangle(
    cross(from, stop),
    cross(stop, to),
    cross(from, to),
    from.scale.value(),
    stop.scale.value(),
    to.scale.value(),
    grid,
  )
}

// Three places in line make a triangle with no area. Each c is a cross product, and each w a scale.
proof fn flat_triangle(c12: Int, c23: Int, c13: Int, w1: Int, w2: Int, w3: Int, grid: Int) {
  require w1 > 0, w2 > 0, w3 > 0, grid % w1 == 0, grid % w2 == 0, grid % w3 == 0
  require c12 * w3 + c23 * w1 == c13 * w2

  spec k1 = grid / w1
  spec k2 = grid / w2
  spec k3 = grid / w3

  claim c12 * k1 * k2 + c23 * k2 * k3 == c13 * k1 * k3

  // Multiplied by k1 k2 k3, each term of the requirement has a factor of `grid`, which cancels.
  big.multiply_both_sides(k1 * k2 * k3, c12 * w3 + c23 * w1, c13 * w2)
}

proof fn dividing_the_last(
  pieces: [Frozen<Segment>],
  last: Frozen<Segment>,
  piece: Frozen<Segment>,
  after: Frozen<Segment>,
  whole: [Frozen<Segment>],
) {
  require divide(pieces + [last], whole), leftness(last.from, last.to, piece.to) == 0
  require piece.from == last.from, piece.to == after.from, after.to == last.to

  claim divide(pieces + [piece] + [after], whole)

  prove every grid: Integer { keeps_cells(last.from, piece.to, last.to, grid.value()) } by {
    dividing_keeps_cells(last.from, piece.to, last.to, grid.value())
  }
}

pub proof fn dividing_in_turn(
  pieces: [Frozen<Segment>],
  segments: [Frozen<Segment>],
  more: [Frozen<Segment>],
  next: Frozen<Segment>,
) {
  require divide(pieces, segments), divide(more, [next])

  claim divide(pieces + more, segments + [next])
}

proof fn triangle_in_cells(triangle: Ratio, segment: Segment, grid: Int) {
  require is_triangle_of(triangle, segment), segment.is_on_grid(grid)

  claim triangle.is_ratio(segment.cells(grid), cells_per_unit(grid))
}

spec fn is_triangle_of(triangle: Ratio, segment: Segment) -> Bool {
  triangle.numerator == segment.c
    and triangle.denominator.value() == 2 * segment.from.scale.value() * segment.to.scale.value()
}

proof fn adding_a_triangle(
  sum: Ratio,
  area: Ratio,
  segments: [Frozen<Segment>],
  triangle: Ratio,
  next: Frozen<Segment>,
) {
  require sum.is_sum_of(area, triangle),
    is_swept_area(area, segments),
    is_triangle_of(triangle, next)

  claim is_swept_area(sum, segments + [next])

  prove every grid: Integer {
    if are_on_grid(segments, grid.value()) and next.is_on_grid(grid.value()) {
      sum.is_ratio(
        total_cells(segments, grid.value()) + next.cells(grid.value()),
        cells_per_unit(grid.value()),
      )
    }
  } by {
    lines = grid.value()
    triangle_in_cells(triangle, next, lines)
    counts_add(
      sum,
      area,
      triangle,
      total_cells(segments, lines),
      next.cells(lines),
      cells_per_unit(lines),
    )
  }
}
