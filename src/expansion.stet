// Sort keys for fractions. Rust compares two lists item by item, and these lists then come out in
// the order of their fractions' exact values.
//
// A key is a continued fraction. Its first term is the number's place among the whole numbers: 2n
// if it's exactly n, and 2n + 1 if it's between n and n + 1. If there's a part after the point, the
// key goes on with that of -1 over that part, which grows as the number does. So 185/4, which is
// 46 + 1/4, has the key [93, -8].

import big { Integer }

// A term that's this far from 0 takes more than one item of a key.
const base = 1 << 62

// A fraction's key, and the greatest common factor of its numerator and denominator.
pub data Expansion { key: List<Int>, factor: Integer }

// Euclid's algorithm, partway through. What's left to add to the key is `sign * top / bottom`.
type Euclid { key: List<Int>, sign: Sign, top: Integer, bottom: Integer }

type Sign = Int where it == 1 or it == -1

pub fn expand(numerator: Integer, denominator: Integer) -> Expansion {
  require denominator.sign() > 0

  sign = if numerator.negative { -1 } else { 1 }
  var euclid = Euclid { key: [], sign, top: numerator.abs(), bottom: denominator }
  while not euclid.bottom.is_zero() { euclid.step() }
  Expansion { key: take euclid.key, factor: take euclid.top }
}

// Adds one term.
fn Euclid.step(edit self) {
  division = @top.div_rem_floor(@bottom) else panic("there's a term left")
  term = division.quotient.mul_int(2).add_int(division.remainder.sign()).mul_int(@sign)
  add_term(edit @key, term)
  @sign = -@sign
  @top = replace(edit @bottom, take division.remainder)
}

// A large term is written as its digits, highest first. Before them comes `base` or `-base` for
// each digit after the first, which puts it beyond any term that has fewer.
fn add_term(edit key: List<Int>, take term: Integer) {
  var high = term, low_digits = List<Int>()
  loop {
    if high.to_int() is some(digit) and -base < digit < base {
      key.push(digit)
      key.extend(low_digits.reversed())
      return
    }

    key.push(high.sign() * base)
    division = high.div_rem_floor(Integer.from_int(base)) else panic("the base isn't 0")
    low_digits.push(division.remainder.to_int() else panic("a digit is less than the base"))
    high = take division.quotient
  }
}
