// Exact fractions of any size, for the corners and areas that aren't whole numbers.

import big { Integer }
import bytes { Bytes }

// An exact number. Those that the library returns are in lowest terms, so `==` compares them.
pub data Fraction { numerator: Integer, denominator: Integer } where denominator.sign() > 0

pub Fraction is Bytes

pub Fraction is Shown {
  fn text(self) -> Text {
    if @denominator.to_int() == 1 { "{@numerator}" } else { "{@numerator}/{@denominator}" }
  }
}

// Returns a whole number as a fraction.
export fn Fraction.whole(number: Int) -> Fraction {
  Fraction { numerator: Integer.from_int(number), denominator: Integer.from_int(1) }
}

pub fn Fraction.reduced(numerator: Integer, denominator: Integer) -> Fraction {
  require denominator.sign() > 0

  factor = common_factor(numerator, denominator)
  Fraction {
    numerator: exact_quotient(numerator, factor),
    denominator: exact_quotient(denominator, factor),
  }
}

// Returns the exact sum.
export fn Fraction.plus(self, other: Fraction) -> Fraction {
  numerator = @numerator.mul(other.denominator).add(other.numerator.mul(@denominator))
  Fraction.reduced(numerator, @denominator.mul(other.denominator))
}

pub fn Fraction.minus(self, other: Fraction) -> Fraction {
  @plus(Fraction { numerator: other.numerator.neg(), denominator: other.denominator })
}

// Returns -1, 0 or 1, as this is less than, equal to or greater than the other. In Rust, use this
// and not `<`, which compares the numerators first.
export fn Fraction.compare(self, other: Fraction) -> Int {
  @numerator.mul(other.denominator).compare(other.numerator.mul(@denominator))
}

// Returns the nearest float, for display.
export fn Fraction.to_float(self) -> F64 {
  @numerator.divide_to_float(@denominator) else F64(@numerator.sign()) * F64.infinity()
}

pub fn common_factor(a: Integer, b: Integer) -> Integer {
  a.magnitude.gcd(b.magnitude).to_integer()
}

pub fn exact_quotient(number: Integer, factor: Integer) -> Integer {
  division = number.div_rem_floor(factor) else panic("a factor is never 0")
  if not division.remainder.is_zero() { panic("a factor leaves no remainder") }
  division.quotient
}
