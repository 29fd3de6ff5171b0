// Exact fractions of any size, as the library works with them and saves them. A caller gets a
// Fraction instead.

import big { Integer }
import bytes { Bytes }

// An exact number, which may not be in lowest terms.
pub data Ratio { numerator: Integer, denominator: Integer } where denominator.sign() > 0

pub Ratio is Bytes

pub fn Ratio.whole(number: Int) -> Ratio {
  claim result.is_ratio(number, 1)

  Ratio { numerator: Integer.from_int(number), denominator: Integer.from_int(1) }
}

pub fn Ratio.reduced(numerator: Integer, denominator: Integer) -> Ratio {
  require denominator.sign() > 0

  claim result.is_ratio(numerator.value(), denominator.value())

  factor = common_factor(numerator, denominator)
  Ratio {
    numerator: exact_quotient(numerator, factor),
    denominator: exact_quotient(denominator, factor),
  }
}

// Returns the sum, without the time that finding its lowest terms would take.
pub fn Ratio.plus(self, other: Ratio) -> Ratio {
  claim result.is_sum_of(self, other)

  if @denominator == other.denominator {
    return Ratio { numerator: @numerator.add(other.numerator), denominator: copy @denominator }
  }

  shared = common_factor(@denominator, other.denominator)
  part = exact_quotient(@denominator, shared)
  numerator =
    @numerator.mul(exact_quotient(other.denominator, shared)).add(other.numerator.mul(part))

  // A corner along a straight border cancels out here, which keeps a long sum's numbers small.
  factor = common_factor(numerator, shared)
  Ratio {
    numerator: exact_quotient(numerator, factor),
    denominator: part.mul(exact_quotient(other.denominator, factor)),
  }
}

pub fn Ratio.minus(self, other: Ratio) -> Ratio {
  claim result.is_difference_of(self, other)

  numerator = @numerator.mul(other.denominator).sub(other.numerator.mul(@denominator))
  Ratio { numerator, denominator: @denominator.mul(other.denominator) }
}

// Returns -1, 0 or 1, as this is less than, equal to or greater than the other.
pub fn Ratio.compare(self, other: Ratio) -> Int {
  spec gap =
    @numerator.value() * other.denominator.value() - other.numerator.value() * @denominator.value()

  claim result == if gap < 0 { -1 } else if gap == 0 { 0 } else { 1 }

  @numerator.mul(other.denominator).compare(other.numerator.mul(@denominator))
}

pub fn common_factor(a: Integer, b: Integer) -> Integer {
  a.magnitude.gcd(b.magnitude).to_integer()
}

pub fn exact_quotient(number: Integer, factor: Integer) -> Integer {
  claim factor.value() != 0 and result.value() * factor.value() == number.value()

  if factor.to_int() == 1 { return number }
  division = number.div_rem_floor(factor) else panic("a factor is never 0")
  if not division.remainder.is_zero() { panic("a factor leaves no remainder") }
  division.quotient
}

// The ratio equals `count / unit`.
pub spec fn Ratio.is_ratio(self, count: Int, unit: Int) -> Bool {
  @numerator.value() * unit == count * @denominator.value()
}

pub spec fn Ratio.is_sum_of(self, a: Ratio, b: Ratio) -> Bool {
  @is_ratio(
    a.numerator.value() * b.denominator.value() + b.numerator.value() * a.denominator.value(),
    a.denominator.value() * b.denominator.value(),
  )
}

pub spec fn Ratio.is_difference_of(self, a: Ratio, b: Ratio) -> Bool {
  @is_ratio(
    a.numerator.value() * b.denominator.value() - b.numerator.value() * a.denominator.value(),
    a.denominator.value() * b.denominator.value(),
  )
}

// Over a common denominator, adding ratios adds their counts.
pub proof fn counts_add(sum: Ratio, a: Ratio, b: Ratio, a_count: Int, b_count: Int, unit: Int) {
  require sum.is_sum_of(a, b), a.is_ratio(a_count, unit), b.is_ratio(b_count, unit)

  claim sum.is_ratio(a_count + b_count, unit)

  (an, ad) = (a.numerator.value(), a.denominator.value())
  (bn, bd) = (b.numerator.value(), b.denominator.value())
  same_ratio(sum, an * bd + bn * ad, ad * bd, a_count + b_count, unit)
}

pub proof fn counts_subtract(
  difference: Ratio,
  a: Ratio,
  b: Ratio,
  a_count: Int,
  b_count: Int,
  unit: Int,
) {
  require difference.is_difference_of(a, b), a.is_ratio(a_count, unit), b.is_ratio(b_count, unit)

  claim difference.is_ratio(a_count - b_count, unit)

  (an, ad) = (a.numerator.value(), a.denominator.value())
  (bn, bd) = (b.numerator.value(), b.denominator.value())
  same_ratio(difference, an * bd - bn * ad, ad * bd, a_count - b_count, unit)
}

pub proof fn equal_counts(a: Ratio, b: Ratio, count: Int, unit: Int) {
  require unit > 0, a.is_ratio(count, unit), b.is_ratio(count, unit)

  claim a.is_ratio(b.numerator.value(), b.denominator.value())
}

pub proof fn same_ratio(ratio: Ratio, top: Int, bottom: Int, count: Int, unit: Int) {
  require bottom > 0, ratio.is_ratio(top, bottom), top * unit == count * bottom

  claim ratio.is_ratio(count, unit)
}
