// Sort keys for fractions. Rust compares two lists item by item, and these lists then come out in
// the order of their fractions' exact values.
//
// A key is a continued fraction. Its first term is the number's place among the whole numbers: 2n
// if it's exactly n, and 2n + 1 if it's between n and n + 1. If there's a part after the point, the
// key goes on with that of -1 over that part, which grows as the number does. So 185/4, which is
// 46 + 1/4, has the key [93, -8].

part proofs/expansion_order

import big { Integer }

// A term that's this far from 0 takes more than one item of a key.
const base = 1 << 62

// A fraction's key, and the greatest common factor of its numerator and denominator.
pub data Expansion { key: List<Int>, factor: Integer }

// Euclid's algorithm, partway through. What's left to add to the key is `sign * top / bottom`.
type Euclid { key: List<Int>, sign: Sign, top: Integer, bottom: Integer }

type Sign = Int where it == 1 or it == -1

// A number that's small enough for its terms to be single items.
type Word = Int where 0 <= it < base / 2

pub fn expand(numerator: Integer, denominator: Integer) -> Expansion {
  require denominator.sign() > 0

  spec wanted_key = key_for(numerator.value(), denominator.value())
  spec wanted_factor = greatest_factor(numerator.value().abs(), denominator.value())

  claim result.key == wanted_key and result.factor.value() == wanted_factor

  sign = if numerator.negative { -1 } else { 1 }
  var key = List<Int>()
  key.reserve(denominator.magnitude.bit_length())

  // Nearly every corner is small enough to need no arithmetic on big numbers.
  if divide_small(numerator, denominator) is some((quotient, rest, bottom)) {
    proof one_step(sign, numerator.value().abs(), bottom, quotient, rest)
    key.push(sign * (2 * quotient + Int(rest > 0)))
    factor = finish(edit key, -sign, bottom, rest)
    return Expansion { key, factor: Integer.from_int(factor) }
  }

  var euclid = Euclid { key, sign, top: numerator.abs(), bottom: denominator }
  while not euclid.bottom.is_zero() {
    invariant euclid.full_key() == wanted_key and euclid.factor() == wanted_factor

    if as_word(euclid.top) is some(top) and as_word(euclid.bottom) is some(bottom) {
      factor = finish(edit euclid.key, euclid.sign, top, bottom)
      return Expansion { key: take euclid.key, factor: Integer.from_int(factor) }
    }

    if not euclid.leap() { euclid.step() }
  }

  Expansion { key: take euclid.key, factor: take euclid.top }
}

// Returns what `expand` would for a whole number, more quickly.
pub fn whole_key(number: Int) -> List<Int> {
  claim result == key_for(number, 1)

  if -base / 2 < number < base / 2 { return [2 * number] }
  expand(Integer.from_int(number), Integer.from_int(1)).key
}

// Adds one term.
fn Euclid.step(edit self) {
  proved require @top.value() >= 0, @bottom.value() > 0

  claim @top.value() >= 0 and @bottom.value() >= 0
  claim @full_key() == (old self).full_key() and @factor() == (old self).factor()

  division = @top.div_rem_floor(@bottom) else panic("there's a term left")
  proof one_step(
    @sign,
    @top.value(),
    @bottom.value(),
    division.quotient.value(),
    division.remainder.value(),
  )
  odd = Int(not division.remainder.is_zero())
  if as_word(division.quotient) is some(quotient) {
    @key.push(@sign * (2 * quotient + odd))
  } else {
    add_term(edit @key, division.quotient.mul_int(2).add_int(odd).mul_int(@sign))
  }

  @sign = -@sign
  @top = replace(edit @bottom, take division.remainder)
}

// Adds all the terms that are left, and returns the common factor.
fn finish(edit key: List<Int>, first_sign: Sign, first_top: Word, first_bottom: Word) -> Word {
  spec wanted_key = old key + terms(first_sign, first_top, first_bottom)

  claim key == wanted_key and result == greatest_factor(first_top, first_bottom)

  var sign = first_sign, top = first_top, bottom = first_bottom
  while bottom > 0 {
    invariant key + terms(sign, top, bottom) == wanted_key

    rest = top % bottom
    term = sign * (2 * (top / bottom) + Int(rest > 0))
    prove digits(term_for(sign, top / bottom, rest)) == [term]
    key.push(term)
    sign = -sign
    top = replace(edit bottom, rest)
  }

  top
}

// A remainder that's `tops` times the top and `bottoms` times the bottom that a leap began with.
// Without their low bits, those two give `value` for it, which is out by no more than `error`.
data Estimate { value: Int, error: Int, tops: Int, bottoms: Int }

// Adds the terms that the leading bits alone settle, and returns false if there are none. This is
// Lehmer's method, which does the arithmetic on big numbers once for every 15 terms or so.
fn Euclid.leap(edit self) -> Bool {
  proved require @top.value() >= 0, @bottom.value() > 0

  claim @top.value() >= 0 and @bottom.value() > 0
  claim @full_key() == (old self).full_key() and @factor() == (old self).factor()

  shift = max(0, max(@top.magnitude.bit_length(), @bottom.magnitude.bit_length()) - 60)
  var top = Estimate { value: leading(@top, shift), error: 1, tops: 1, bottoms: 0 }
  var bottom = Estimate { value: leading(@bottom, shift), error: 1, tops: 0, bottoms: 1 }
  size = @key.size
  spec unit = big.power(2, shift)
  spec var exact_top = @top.value()
  spec var exact_bottom = @bottom.value()
  while bottom.value > 0 {
    invariant 0 <= top.value < base / 2 and 0 <= bottom.value < base / 2
    invariant top.is_of(exact_top, @top.value(), @bottom.value(), unit)
    invariant bottom.is_of(exact_bottom, @top.value(), @bottom.value(), unit)
    invariant exact_top >= 0 and exact_bottom > 0
    invariant @key + terms(@sign, exact_top, exact_bottom) == (old self).full_key()
    invariant greatest_factor(exact_top, exact_bottom) == (old self).factor()

    quotient = top.value / bottom.value
    rest = Estimate {
      value: top.value - quotient * bottom.value,
      error: top.error + quotient * bottom.error,
      tops: top.tops - quotient * bottom.tops,
      bottoms: top.bottoms - quotient * bottom.bottoms,
    }

    // The quotient is right if the true remainder has to be between 0 and the true bottom.
    if rest.value <= rest.error or rest.value + rest.error >= bottom.value - bottom.error { break }
    spec exact_rest = exact_top - quotient * exact_bottom
    proof next_estimate(
      top,
      bottom,
      rest,
      quotient,
      exact_top,
      exact_bottom,
      @top.value(),
      @bottom.value(),
      unit,
    )
    proof one_step(@sign, exact_top, exact_bottom, quotient, exact_rest)
    spec exact_top = exact_bottom
    spec exact_bottom = exact_rest
    @key.push(@sign * (2 * quotient + 1))
    @sign = -@sign
    top = replace(edit bottom, rest)
  }

  if @key.size == size { return false }
  next_top = @top.mul_int(top.tops).add(@bottom.mul_int(top.bottoms))
  @bottom = @top.mul_int(bottom.tops).add(@bottom.mul_int(bottom.bottoms))
  @top = next_top
  true
}

// Divides without regard to sign. Returns the quotient, the remainder and the denominator, if all
// three are words.
fn divide_small(numerator: Integer, denominator: Integer) -> (Word, Word, Word)? {
  claim if result is some((quotient, rest, bottom)) {
    bottom == denominator.value()
      and numerator.value().abs() == quotient * bottom + rest
      and rest < bottom
  }

  wide = try numerator.to_i128()
  bottom = try as_word(denominator)
  if wide == i128.min_value() { return none }
  quotient = try Word.of(wide.abs() / bottom)
  (quotient, Word(wide.abs() - i128(quotient) * bottom), bottom)
}

fn leading(number: Integer, shift: Size) -> Word {
  claim result * big.power(2, shift) <= number.value() < (result + 1) * big.power(2, shift)

  as_word(number.shr(shift)) else panic("the shift leaves a word")
}

fn as_word(number: Integer) -> Word? { Word.of(try number.to_int()) }

// A large term is written as its digits, highest first. Before them comes `base` or `-base` for
// each digit after the first, which puts it beyond any term that has fewer.
fn add_term(edit key: List<Int>, take term: Integer) {
  spec wanted = old key + digits((old term).value())

  claim key == wanted

  var high = term, low_digits = List<Int>()
  loop {
    invariant key + digits(high.value()) + low_digits.reversed() == wanted

    if high.to_int() is some(digit) and -base < digit < base {
      key.push(digit)
      key.extend(low_digits.reversed())
      return
    }

    key.push(high.sign() * base)
    division = high.div_rem_floor(Integer.from_int(base)) else panic("the base isn't 0")
    low_digits.push(division.remainder.to_int() else panic("a digit is less than the base"))
    high = take division.quotient
  }
}
