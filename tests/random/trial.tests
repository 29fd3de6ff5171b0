// A map to make random edits on. It's on a coarse grid, where lines often meet at corners or run
// along borders.

import random { Rng }
import ../../zones { Move, ZoneMap }
import ../../src/city { City }
import ../../src/fraction { Fraction }
import ../../src/layout { Outline }
import ../../src/position { Point }
import ../../src/refusal { ZoneId }
import ../helpers { point, restaurants }
import ../model { Model }

// The first two are convex.
pub const cities: List<List<(i32, i32)>> = [
  [(0, 0), (8, 0), (8, 8), (0, 8)],
  [(0, 1), (7, 0), (8, 5), (3, 8)],
  [(0, 0), (8, 0), (8, 8), (5, 8), (5, 3), (3, 3), (3, 8), (0, 8)],
  [(0, 0), (4, 2), (8, 0), (6, 4), (7, 8), (4, 8), (2, 8), (1, 3)],
]

// With a step this large, the grid spans nearly every coordinate.
const huge_step = 429_496_727

// A city with a restaurant at each of its grid points.
pub data Trial {
  map: ZoneMap,
  city: List<Point>,
  locations: List<Point>,
  step: Int,
  rng: Rng,
  newest_zone: Int = 1,
  // The edits that an undo should be able to take back, oldest first.
  edits: List<PastEdit> = [],
}

// What a caller could see just before an edit, and the moves that it returned.
pub data PastEdit {
  zones: List<ZoneView>,
  locations: List<Point>,
  owners: List<ZoneId?>,
  moves: List<Move>,
}

pub data ZoneView { id: ZoneId, outline: Outline, area: Fraction, neighbors: List<ZoneId> }

pub fn new_trial(seed: u64, city_count: Size, small_step: Int = 1) -> Trial {
  var rng = random.new(seed)
  step = if rng.below(4) == 0 { huge_step } else { small_step }
  city = cities[rng.below(city_count)].map(((x, y)) => grid_point(x, y, step))
  trial_in(city, step, rng)
}

// The city has up to eight corners, anywhere on the grid, so it often has spikes and narrow bays.
pub fn trial_in_any_city(seed: u64) -> Trial {
  var rng = random.new(seed)
  step = if rng.below(4) == 0 { huge_step } else { 1 }
  count = 3 + rng.below(6)
  loop {
    outline = List.filled_by(count, _ => grid_point(rng.below(9), rng.below(9), step))
    city = City(outline) catch _ { continue }
    return trial_in(city.corners, step, rng)
  }
}

fn trial_in(take city: List<Point>, step: Int, take rng: Rng) -> Trial {
  empty = Model.of(city, [])
  locations = grid(step).filter(each => empty.city.locate(empty.place(each)) != :outside)
  Trial { map: ZoneMap(city, restaurants(locations)), city, locations, step, rng }
}

pub fn grid_point(x: Int, y: Int, step: Int) -> Point {
  point(i32((x - 4) * step), i32((y - 4) * step))
}

pub fn grid(step: Int) -> List<Point> {
  List.filled_by(121, at => grid_point(at % 11 - 1, at / 11 - 1, step))
}

pub fn outlines(map: ZoneMap) -> List<Outline> { map.zones().map(zone => map.outline(zone)) }
