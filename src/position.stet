// Places on the map. X grows to the east, and y to the north.

part proofs/position_order

import big { Integer }
import ./fraction { Fraction }
import ./ratio { Ratio, common_factor, exact_quotient }

// A place that the caller gives, in whole numbers.
pub data Point { x: i32, y: i32 }

// A corner of a zone. It has fractions if a cut met a border between whole numbers.
pub data Corner { x: Fraction, y: Fraction }

// Returns the corner at a point.
export fn Corner.at(point: Point) -> Corner {
  claim result.x.ratio().is_ratio(point.x, 1) and result.y.ratio().is_ratio(point.y, 1)
  claim result.is_standard()

  Corner { x: Fraction.whole(point.x), y: Fraction.whole(point.y) }
}

// A coordinate's place among the whole numbers: 2n if it's exactly n, and 2n + 1 if it's between n
// and n + 1. Ranks settle nearly every comparison without any arithmetic on big numbers.
pub type Rank = Int where -(1 << 32) <= it < 1 << 32

// The place (x / scale, y / scale). The three have no common factor, so `==` compares places.
pub type Position {
  pub readonly x: Integer,
  pub readonly y: Integer,
  pub readonly scale: Integer,
  pub readonly x_rank: Rank,
  pub readonly y_rank: Rank,
} where scale.sign() > 0
  claim is_rank(@x_rank, @x.value(), @scale.value())
    and is_rank(@y_rank, @y.value(), @scale.value())

pub fn Position.at(point: Point) -> Position {
  claim result.x.value() == point.x and result.y.value() == point.y and result.scale.value() == 1

  Position {
    x: Integer.from_int(point.x),
    y: Integer.from_int(point.y),
    scale: Integer.from_int(1),
    x_rank: 2 * Int(point.x),
    y_rank: 2 * Int(point.y),
  }
}

// Returns (x / scale, y / scale), or none if that's beyond the range of a Point.
pub fn Position.of_ratios(x: Integer, y: Integer, scale: Integer) -> Position? {
  require not scale.is_zero()

  claim if result is some(place) {
    place.x.value() * scale.value() == x.value() * place.scale.value()
      and place.y.value() * scale.value() == y.value() * place.scale.value()
  }

  factor = common_factor(x, common_factor(y, scale)).mul_int(scale.sign())
  lowest_x = exact_quotient(x, factor)
  lowest_y = exact_quotient(y, factor)
  lowest_scale = exact_quotient(scale, factor)
  x_rank = try rank(lowest_x, lowest_scale)
  y_rank = try rank(lowest_y, lowest_scale)
  Position { x: lowest_x, y: lowest_y, scale: lowest_scale, x_rank, y_rank }
}

pub fn Position.of_corner(corner: Corner) -> Position? {
  claim if result is some(place) { place.is_at(corner) }

  Position.of_coordinates(corner.x.ratio(), corner.y.ratio())
}

pub fn Position.of_coordinates(x: Ratio, y: Ratio) -> Position? {
  claim if result is some(place) {
    x.is_ratio(place.x.value(), place.scale.value())
      and y.is_ratio(place.y.value(), place.scale.value())
  }

  Position.of_ratios(
    x.numerator.mul(y.denominator),
    y.numerator.mul(x.denominator),
    x.denominator.mul(y.denominator),
  )
}

pub fn Position.corner(self) -> Corner {
  claim @is_at(result) and result.is_standard()

  Corner { x: coordinate(@x, @scale, @x_rank), y: coordinate(@y, @scale, @y_rank) }
}

pub fn Position.is_whole(self) -> Bool { @x_rank % 2 == 0 and @y_rank % 2 == 0 }

pub fn Position.halfway_to(self, other: Position) -> Position {
  x = @x.mul(other.scale).add(other.x.mul(@scale))
  y = @y.mul(other.scale).add(other.y.mul(@scale))
  Position.of_ratios(x, y, @scale.mul(other.scale).mul_int(2))
    else panic("a place between two positions is in range")
}

// Returns -1, 0 or 1, as this is west of the other, level with it or east of it.
pub inline fn Position.compare_x(self, other: Position) -> Int {
  claim result == sign_of(x_gap(self, other))

  proof ranks_keep_order(
    @x_rank,
    @x.value(),
    @scale.value(),
    other.x_rank,
    other.x.value(),
    other.scale.value(),
  )
  if @x_rank != other.x_rank or @x_rank % 2 == 0 { return (@x_rank - other.x_rank).sign() }
  compare_ratios(@x, @scale, other.x, other.scale)
}

// Returns -1, 0 or 1, as this is south of the other, level with it or north of it.
pub inline fn Position.compare_y(self, other: Position) -> Int {
  claim result == sign_of(y_gap(self, other))

  proof ranks_keep_order(
    @y_rank,
    @y.value(),
    @scale.value(),
    other.y_rank,
    other.y.value(),
    other.scale.value(),
  )
  if @y_rank != other.y_rank or @y_rank % 2 == 0 { return (@y_rank - other.y_rank).sign() }
  compare_ratios(@y, @scale, other.y, other.scale)
}

// Orders positions from west to east, and then from south to north. So it also orders those on any
// one line from end to end.
pub fn Position.compare(self, other: Position) -> Int {
  claim result == order_of(self, other)

  by_x = @compare_x(other)
  if by_x != 0 { by_x } else { @compare_y(other) }
}

// Returns true if the two are the same place. The ranks nearly always settle that.
pub fn Position.is_same_as(self, other: Position) -> Bool {
  claim result == (order_of(self, other) == 0)

  proof ranks_follow_gaps(self, other)
  @x_rank == other.x_rank and @y_rank == other.y_rank and @compare(other) == 0
}

// This is kept apart so that lookups can have the comparisons by rank inlined.
fn compare_ratios(a: Integer, a_scale: Integer, b: Integer, b_scale: Integer) -> Int {
  claim if a_scale.value() > 0 {
    result == sign_of(a.value() * b_scale.value() - b.value() * a_scale.value())
  }

  if a_scale == b_scale { a.compare(b) } else { a.mul(b_scale).compare(b.mul(a_scale)) }
}

// Most coordinates are whole numbers, which their ranks give with no division.
fn coordinate(number: Integer, scale: Integer, its_rank: Rank) -> Fraction {
  if its_rank % 2 == 0 { Fraction.whole(its_rank / 2) } else { Fraction(number, scale) }
}

fn rank(number: Integer, scale: Integer) -> Rank? {
  require scale.sign() > 0

  claim if result is some(found) { is_rank(found, number.value(), scale.value()) }

  division = number.div_rem_floor(scale) else panic("a scale is positive")
  whole = try i32.of(try division.quotient.to_int())
  2 * Int(whole) + Int(not division.remainder.is_zero())
}

pub spec fn sign_of(number: Int) -> Int {
  if number > 0 { 1 } else if number < 0 { -1 } else { 0 }
}

pub spec fn Corner.is_standard(self) -> Bool { @x.is_standard() and @y.is_standard() }

pub spec fn Position.is_at(self, corner: Corner) -> Bool {
  opaque
  corner.x.ratio().is_ratio(@x.value(), @scale.value())
    and corner.y.ratio().is_ratio(@y.value(), @scale.value())
}

// How far east of `b` the place `a` is, times the positive number that clears their denominators.
pub spec fn x_gap(a: Position, b: Position) -> Int {
  opaque
  a.x.value() * b.scale.value() - b.x.value() * a.scale.value()
}

// The same, for how far north it is.
pub spec fn y_gap(a: Position, b: Position) -> Int {
  opaque
  a.y.value() * b.scale.value() - b.y.value() * a.scale.value()
}

// This is 0 exactly when the two are the same place. Proofs can't use `==` for that, since it's
// only tested that a Position is in its lowest terms.
pub spec fn order_of(a: Position, b: Position) -> Int {
  if x_gap(a, b) != 0 { sign_of(x_gap(a, b)) } else { sign_of(y_gap(a, b)) }
}

spec fn is_rank(found: Int, number: Int, scale: Int) -> Bool {
  if found % 2 == 0 { return found * scale == 2 * number }
  (found - 1) * scale < 2 * number < (found + 1) * scale
}

proof fn ranks_keep_order(a_rank: Int, a: Int, a_scale: Int, b_rank: Int, b: Int, b_scale: Int) {
  require a_scale > 0, b_scale > 0, is_rank(a_rank, a, a_scale), is_rank(b_rank, b, b_scale)

  claim if a_rank != b_rank or a_rank % 2 == 0 {
    sign_of(a * b_scale - b * a_scale) == sign_of(a_rank - b_rank)
  }
}
