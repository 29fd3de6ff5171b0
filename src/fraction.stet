// Exact fractions of any size, for the corners and areas that aren't whole numbers.

import big { Integer }
import bytes { Bytes }

// An exact number. Those that the library returns are in lowest terms, so `==` compares them.
pub data Fraction { numerator: Integer, denominator: Integer } where denominator.sign() > 0

pub Fraction is Bytes

pub Fraction is Shown {
  fn text(self) -> Text {
    if @denominator.to_int() == 1 { "{@numerator}" } else { "{@numerator}/{@denominator}" }
  }
}

// Returns a whole number as a fraction.
export fn Fraction.whole(number: Int) -> Fraction {
  claim result.is_ratio(number, 1)

  Fraction { numerator: Integer.from_int(number), denominator: Integer.from_int(1) }
}

pub fn Fraction.reduced(numerator: Integer, denominator: Integer) -> Fraction {
  require denominator.sign() > 0

  claim result.is_ratio(numerator.value(), denominator.value())

  factor = common_factor(numerator, denominator)
  Fraction {
    numerator: exact_quotient(numerator, factor),
    denominator: exact_quotient(denominator, factor),
  }
}

// Returns the exact sum.
export fn Fraction.plus(self, other: Fraction) -> Fraction {
  claim result.is_sum_of(self, other)

  numerator = @numerator.mul(other.denominator).add(other.numerator.mul(@denominator))
  Fraction.reduced(numerator, @denominator.mul(other.denominator))
}

pub fn Fraction.minus(self, other: Fraction) -> Fraction {
  claim result.is_difference_of(self, other)

  numerator = @numerator.mul(other.denominator).sub(other.numerator.mul(@denominator))
  Fraction.reduced(numerator, @denominator.mul(other.denominator))
}

// Returns -1, 0 or 1, as this is less than, equal to or greater than the other. In Rust, use this
// and not `<`, which compares the numerators first.
export fn Fraction.compare(self, other: Fraction) -> Int {
  spec gap =
    @numerator.value() * other.denominator.value() - other.numerator.value() * @denominator.value()

  claim result == if gap < 0 { -1 } else if gap == 0 { 0 } else { 1 }

  @numerator.mul(other.denominator).compare(other.numerator.mul(@denominator))
}

// Returns the nearest float, for display.
export fn Fraction.to_float(self) -> F64 {
  @numerator.divide_to_float(@denominator) else F64(@numerator.sign()) * F64.infinity()
}

pub fn common_factor(a: Integer, b: Integer) -> Integer {
  a.magnitude.gcd(b.magnitude).to_integer()
}

pub fn exact_quotient(number: Integer, factor: Integer) -> Integer {
  claim factor.value() != 0 and result.value() * factor.value() == number.value()

  division = number.div_rem_floor(factor) else panic("a factor is never 0")
  if not division.remainder.is_zero() { panic("a factor leaves no remainder") }
  division.quotient
}

// The fraction equals `count / unit`.
pub spec fn Fraction.is_ratio(self, count: Int, unit: Int) -> Bool {
  @numerator.value() * unit == count * @denominator.value()
}

pub spec fn Fraction.is_sum_of(self, a: Fraction, b: Fraction) -> Bool {
  @is_ratio(
    a.numerator.value() * b.denominator.value() + b.numerator.value() * a.denominator.value(),
    a.denominator.value() * b.denominator.value(),
  )
}

pub spec fn Fraction.is_difference_of(self, a: Fraction, b: Fraction) -> Bool {
  @is_ratio(
    a.numerator.value() * b.denominator.value() - b.numerator.value() * a.denominator.value(),
    a.denominator.value() * b.denominator.value(),
  )
}

// Over a common denominator, adding fractions adds their counts.
pub proof fn counts_add(
  sum: Fraction,
  a: Fraction,
  b: Fraction,
  a_count: Int,
  b_count: Int,
  unit: Int,
) {
  require sum.is_sum_of(a, b), a.is_ratio(a_count, unit), b.is_ratio(b_count, unit)

  claim sum.is_ratio(a_count + b_count, unit)

  (an, ad) = (a.numerator.value(), a.denominator.value())
  (bn, bd) = (b.numerator.value(), b.denominator.value())
  same_ratio(sum, an * bd + bn * ad, ad * bd, a_count + b_count, unit)
}

pub proof fn counts_subtract(
  difference: Fraction,
  a: Fraction,
  b: Fraction,
  a_count: Int,
  b_count: Int,
  unit: Int,
) {
  require difference.is_difference_of(a, b), a.is_ratio(a_count, unit), b.is_ratio(b_count, unit)

  claim difference.is_ratio(a_count - b_count, unit)

  (an, ad) = (a.numerator.value(), a.denominator.value())
  (bn, bd) = (b.numerator.value(), b.denominator.value())
  same_ratio(difference, an * bd - bn * ad, ad * bd, a_count - b_count, unit)
}

pub proof fn equal_counts(a: Fraction, b: Fraction, count: Int, unit: Int) {
  require unit > 0, a.is_ratio(count, unit), b.is_ratio(count, unit)

  claim a.is_ratio(b.numerator.value(), b.denominator.value())
}

proof fn same_ratio(fraction: Fraction, top: Int, bottom: Int, count: Int, unit: Int) {
  require bottom > 0, fraction.is_ratio(top, bottom), top * unit == count * bottom

  claim fraction.is_ratio(count, unit)
}
