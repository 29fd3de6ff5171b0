// The exact numbers that a caller gets, for the corners and areas that aren't whole.

part proofs/fraction_order

import big { Integer }
import ./expansion { Expansion, expand, scaling, whole_key }
import ./ratio { Ratio, exact_quotient }

// An exact number, in lowest terms. `==`, `<` and hashing all follow its value. Make one with
// `new`, and don't set its fields, since they have to agree. Print it with `text` or `to_fixed`. It
// has no Display, which a precision such as `{:.2}` would cut short. Its numerator and denominator
// do have that fault, so print those with no precision.
pub data Fraction {
  // What Rust orders fractions by, since it's the first field. The library never reads it.
  sort_key: List<Int>,
  numerator: Integer,
  denominator: Integer,
} where denominator.sign() > 0

// Returns the numerator over the denominator, in lowest terms.
export fn Fraction.new(numerator: Integer, denominator: Integer) -> Fraction {
  require denominator.sign() > 0

  claim result.ratio().is_ratio(numerator.value(), denominator.value()) and result.is_standard()

  Expansion { key, factor } = expand(numerator, denominator)
  (top, bottom) = (exact_quotient(numerator, factor), exact_quotient(denominator, factor))
  proof scaling(top.value(), bottom.value(), factor.value())
  Fraction { sort_key: key, numerator: top, denominator: bottom }
}

// Returns a whole number as a fraction.
export fn Fraction.whole(number: Int) -> Fraction {
  claim result.ratio().is_ratio(number, 1) and result.is_standard()

  Fraction {
    sort_key: whole_key(number),
    numerator: Integer.from_int(number),
    denominator: Integer.from_int(1),
  }
}

pub fn Fraction.of_ratio(ratio: Ratio) -> Fraction { Fraction(ratio.numerator, ratio.denominator) }

pub fn Fraction.ratio(self) -> Ratio { Ratio { numerator: @numerator, denominator: @denominator } }

// Returns the exact sum.
export fn Fraction.plus(self, other: Fraction) -> Fraction {
  claim result.ratio().is_sum_of(@ratio(), other.ratio()) and result.is_standard()

  numerator = @numerator.mul(other.denominator).add(other.numerator.mul(@denominator))
  Fraction(numerator, @denominator.mul(other.denominator))
}

// Returns -1, 0 or 1, as this is less than, equal to or greater than the other.
export fn Fraction.compare(self, other: Fraction) -> Int {
  spec gap =
    @numerator.value() * other.denominator.value() - other.numerator.value() * @denominator.value()

  claim result == if gap < 0 { -1 } else if gap == 0 { 0 } else { 1 }

  @numerator.mul(other.denominator).compare(other.numerator.mul(@denominator))
}

// Returns the exact value, as in "185/4", or "10" for a whole number.
export fn Fraction.text(self) -> Text {
  if @denominator.to_int() == 1 { "{@numerator}" } else { "{@numerator}/{@denominator}" }
}

// Returns the nearest number with this many decimal places, as in "46.25". A tie goes to the even
// digit.
export fn Fraction.to_fixed(self, places: u8) -> Text {
  scaled = @numerator.mul(Integer.from_int(10).pow(places))
  rounded = scaled.div_rounded(@denominator, :half_even) else panic("a denominator is positive")
  sign = if rounded.sign() < 0 { "-" } else { "" }
  digits = rounded.abs().decimal().pad_start(Int(places) + 1, '0')
  point = digits.size - places
  if places == 0 { sign + digits } else { "{sign}{digits[..point]}.{digits[point..]}" }
}

// Returns the nearest float, for drawing.
export fn Fraction.to_float(self) -> F64 {
  @numerator.divide_to_float(@denominator) else F64(@numerator.sign()) * F64.infinity()
}
