// Why keys are in the order of their fractions, and why each value has just one lowest form.

part of expansion

import ../position { sign_of }

// Returns -1, 0 or 1, as Rust orders the lists: by the first items that differ, or else by length.
pub spec fn list_order(a: [Int], b: [Int]) -> Int {
  if a.is_empty() or b.is_empty() { return sign_of(a.size - b.size) }
  if a[0] == b[0] { list_order(a[1..], b[1..]) } else { sign_of(a[0] - b[0]) }
}

pub spec fn key_for(numerator: Int, denominator: Int) -> [Int] {
  terms(if numerator < 0 { -1 } else { 1 }, numerator.abs(), denominator)
}

pub spec fn greatest_factor(a: Int, b: Int) -> Int {
  decreases b.abs()

  claim if a >= 0 and b >= 0 and a + b > 0 { result > 0 }

  if a < 0 or b <= 0 { a } else { greatest_factor(b, a % b) }
}

// The key of `sign * top / bottom`.
spec fn terms(sign: Int, top: Int, bottom: Int) -> [Int] {
  decreases bottom.abs()

  if top < 0 or bottom <= 0 { return [] }
  digits(term_for(sign, top / bottom, top % bottom)) + terms(-sign, bottom, top % bottom)
}

spec fn term_for(sign: Int, quotient: Int, rest: Int) -> Int {
  size = 2 * quotient + Int(rest > 0)
  if sign < 0 { -size } else { size }
}

spec fn digits(term: Int) -> [Int] {
  decreases term.abs()

  if -base < term < base { return [term] }
  [if term < 0 { -base } else { base }] + digits(term.floor_div(base)) + [term.floor_mod(base)]
}

// The key that the rest of the steps will leave.
spec fn Euclid.full_key(self) -> [Int] { @key + terms(@sign, @top.value(), @bottom.value()) }

spec fn Euclid.factor(self) -> Int { greatest_factor(@top.value(), @bottom.value()) }

// The estimate is of this remainder, in a leap that began with `top` and `bottom` and that leaves
// out what's less than `unit`.
spec fn Estimate.is_of(self, remainder: Int, top: Int, bottom: Int, unit: Int) -> Bool {
  remainder == @tops * top + @bottoms * bottom
    and (@value - @error) * unit <= remainder <= (@value + @error) * unit
}

proof fn one_step(sign: Int, top: Int, bottom: Int, quotient: Int, rest: Int) {
  require top >= 0, top == quotient * bottom + rest, 0 <= rest < bottom

  claim quotient >= 0
  claim terms(sign, top, bottom)
    == digits(term_for(sign, quotient, rest)) + terms(-sign, bottom, rest)
  claim greatest_factor(top, bottom) == greatest_factor(bottom, rest)
}

proof fn next_estimate(
  a: Estimate,
  b: Estimate,
  rest: Estimate,
  quotient: Int,
  a_exact: Int,
  b_exact: Int,
  top: Int,
  bottom: Int,
  unit: Int,
) {
  require a.is_of(a_exact, top, bottom, unit), b.is_of(b_exact, top, bottom, unit)
  require quotient >= 0, unit > 0
  require rest.value == a.value - quotient * b.value, rest.error == a.error + quotient * b.error
  require rest.tops == a.tops - quotient * b.tops, rest.bottoms == a.bottoms - quotient * b.bottoms
  require rest.value > rest.error, rest.value + rest.error < b.value - b.error

  claim rest.is_of(a_exact - quotient * b_exact, top, bottom, unit)
  claim 0 < a_exact - quotient * b_exact < b_exact
}

// A common factor doesn't change a key.
pub proof fn scaling(numerator: Int, denominator: Int, factor: Int) {
  require denominator > 0, factor > 0

  claim key_for(numerator * factor, denominator * factor) == key_for(numerator, denominator)
  claim greatest_factor((numerator * factor).abs(), denominator * factor)
    == greatest_factor(numerator.abs(), denominator) * factor

  scaling_terms(if numerator < 0 { -1 } else { 1 }, numerator.abs(), denominator, factor)
}

proof fn scaling_terms(sign: Int, top: Int, bottom: Int, factor: Int) {
  require top >= 0, bottom >= 0, factor > 0
  decreases bottom

  claim terms(sign, top * factor, bottom * factor) == terms(sign, top, bottom)
  claim greatest_factor(top * factor, bottom * factor) == greatest_factor(top, bottom) * factor

  if bottom > 0 { scaling_terms(-sign, bottom, top % bottom, factor) }
}

// The keys of a / b and c / d are in the order of their values.
pub proof fn keys_keep_order(a: Int, b: Int, c: Int, d: Int) {
  require b > 0, d > 0

  claim list_order(key_for(a, b), key_for(c, d)) == sign_of(a * d - c * b)

  (sign, other_sign) = (if a < 0 { -1 } else { 1 }, if c < 0 { -1 } else { 1 })
  if sign == other_sign { terms_keep_order(sign, a.abs(), b, c.abs(), d) }
}

proof fn terms_keep_order(sign: Int, a: Int, b: Int, c: Int, d: Int) {
  require sign == 1 or sign == -1, a >= 0, b > 0, c >= 0, d > 0
  decreases b

  claim list_order(terms(sign, a, b), terms(sign, c, d)) == sign * sign_of(a * d - c * b)

  (q, r, other_q, other_r) = (a / b, a % b, c / d, c % d)
  (term, other_term) = (term_for(sign, q, r), term_for(sign, other_q, other_r))
  digits_keep_order(term, terms(-sign, b, r), other_term, terms(-sign, d, other_r))
  first_terms(a, b, q, r, c, d, other_q, other_r)
  if term == other_term and r > 0 { terms_keep_order(-sign, b, r, d, other_r) }
}

// If a / b and c / d have different first terms, those decide. Otherwise the remainders do.
proof fn first_terms(a: Int, b: Int, q: Int, r: Int, c: Int, d: Int, other_q: Int, other_r: Int) {
  require a == q * b + r, 0 <= r < b, c == other_q * d + other_r, 0 <= other_r < d

  spec gap = term_for(1, q, r) - term_for(1, other_q, other_r)

  claim if gap == 0 {
    a * d - c * b == r * d - other_r * b
  } else {
    sign_of(a * d - c * b) == sign_of(gap)
  }
}

proof fn digits_keep_order(term: Int, rest: [Int], other: Int, other_rest: [Int]) {
  decreases term.abs()

  claim list_order(digits(term) + rest, digits(other) + other_rest)
    == if term == other { list_order(rest, other_rest) } else { sign_of(term - other) }

  if term.abs() < base or other.abs() < base { return }

  (low, other_low) = ([term.floor_mod(base)] + rest, [other.floor_mod(base)] + other_rest)
  digits_keep_order(term.floor_div(base), low, other.floor_div(base), other_low)
}
