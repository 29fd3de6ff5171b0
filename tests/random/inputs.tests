// The random zones, corners, lines and shapes that the edits are given.

import ../../src/position { Corner, Point }
import ../../src/refusal { ZoneId }
import ../helpers { fraction_of, point }
import ../model { Model }
import ./trial { Trial, grid_point, outlines }

pub fn any_point(edit trial: Trial) -> Point {
  grid_point(trial.rng.below(11) - 1, trial.rng.below(11) - 1, trial.step)
}

pub fn any_zone(edit trial: Trial) -> ZoneId {
  trial.rng.choice(trial.map.zones()) else panic("there's a zone")
}

pub fn any_corner(edit trial: Trial) -> Corner {
  outline = trial.map.outline(any_zone(edit trial))
  trial.rng.choice(outline.outer + outline.holes.join([])) else panic("a zone has corners")
}

// Returns a place where a border ends on the outline, if there is one.
pub fn any_end(edit trial: Trial) -> Corner {
  model = Model.of(trial.city, outlines(trial.map))
  ends = model.zones.flat_map(zone => zone.sides).filter(side => {
    model.city.locate(side.0) == :on_border and not model.is_along_outline(side)
  })

  if trial.rng.choice(ends) is some(side) { model.corner(side.0) } else { any_corner(edit trial) }
}

// Returns a line whose ends are outside the city, on opposite sides of it.
pub fn line_across(edit trial: Trial) -> List<Point> {
  (a, b) = (trial.rng.below(11) - 1, trial.rng.below(11) - 1)
  ends = if trial.rng.below(2) == 0 { [(-1, a), (9, b)] } else { [(a, 9), (b, -1)] }
  ends.map(((x, y)) => grid_point(x, y, trial.step))
}

pub fn any_line(edit trial: Trial) -> List<Point> {
  across = line_across(edit trial)
  (a, b, c) = (any_point(edit trial), any_point(edit trial), any_point(edit trial))
  lines: List<List<Point>> = [across, [across[0], a, across[1]], [a, b], [a, b, c], [a, b, c, a]]
  lines[trial.rng.below(lines.size)]
}

// Returns a line that works its way across the city in dozens of short legs. Now and then it
// wanders, and may run into itself.
pub fn street(edit trial: Trial) -> List<Point> {
  (block, is_turned, is_wandering) =
    (trial.step / 5, trial.rng.below(2) == 0, trial.rng.below(4) == 0)
  var line = List<Point>(), along = -22, across = trial.rng.below(31) - 15
  while along <= 22 {
    (x, y) = if is_turned { (across, -along) } else { (along, across) }
    line.push(point(i32(x * block), i32(y * block)))
    along += if is_wandering and along > -22 and trial.rng.below(12) == 0 { -1 } else { 1 }
    across = (across + trial.rng.below(3) - 1).clamp(-22, 22)
  }

  line
}

// Returns a line of up to nine legs between grid points, which may end where it began.
pub fn scribble(edit trial: Trial) -> List<Point> {
  var line = List<Point>(), x = trial.rng.below(9), y = trial.rng.below(9)
  for _ in 0..2 + trial.rng.below(8) {
    line.push(grid_point(x, y, trial.step))
    x = (x + trial.rng.below(7) - 3).clamp(-1, 9)
    y = (y + trial.rng.below(7) - 3).clamp(-1, 9)
  }

  if trial.rng.below(3) == 0 { line + [line[0]] } else { line }
}

// Returns a box or a ring that ends where it began, and runs either way. It may cross itself.
pub fn closed_line(edit trial: Trial) -> List<Point> {
  (a, b) = (any_point(edit trial), any_point(edit trial))
  rest: List<Point> = if trial.rng.below(3) == 0 {
    [point(b.x, a.y), b, point(a.x, b.y)]
  } else {
    List.filled_by(2 + trial.rng.below(3), _ => any_point(edit trial))
  }

  [a] + rest + [a]
}

// Returns a shape around all that's on one side of a street.
pub fn beside_street(edit trial: Trial) -> List<Corner> {
  line = street(edit trial)
  (first, last) = (line[0], line[line.size - 1])
  far = grid_point(9, 9, trial.step)
  closing = if first.x < 0 and first.x == -last.x {
    [point(last.x, far.y), point(first.x, far.y)]
  } else {
    [point(far.x, last.y), point(far.x, first.y)]
  }

  (line + closing).map(each => Corner.at(each))
}

// Returns a box, a ring of points and the map's corners, or a zone's outline with a corner moved.
// Now and then it has a corner with fractions that probably isn't the map's.
pub fn any_shape(edit trial: Trial) -> List<Corner> {
  (a, b) = (any_point(edit trial), any_point(edit trial))
  var ring: List<Corner> = match trial.rng.below(6) {
    0 | 1 => [a, point(b.x, a.y), b, point(a.x, b.y)].map(each => Corner.at(each))
    2 => scribble(edit trial).map(each => Corner.at(each))
    3 => trial.map.outline(any_zone(edit trial)).outer
    else => List.filled_by(3 + trial.rng.below(3), _ => any_corner(edit trial))
  }

  at = trial.rng.below(ring.size)
  if trial.rng.below(3) == 0 { ring[at] = Corner.at(a) }
  if trial.rng.below(40) == 0 { ring[at].x = ring[at].x.plus(fraction_of(1, 2)) }
  ring
}
