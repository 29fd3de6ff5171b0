// The rules that Rust's own comparisons of fractions rely on. Each call that returns a fraction
// claims that it's standard.

part of fraction

import ../expansion { greatest_factor, key_for, keys_keep_order, list_order }

// The fraction is in lowest terms, and has the key for its value.
pub spec fn Fraction.is_standard(self) -> Bool {
  greatest_factor(@numerator.value().abs(), @denominator.value()) == 1
    and @sort_key == key_for(@numerator.value(), @denominator.value())
}

// Keys are in the order of the values, and equal values leave no field to tell them apart.
pub proof fn comparisons_are_exact(a: Fraction, b: Fraction) {
  require a.is_standard(), b.is_standard()

  claim list_order(a.sort_key, b.sort_key) == a.compare(b)
  claim (a == b) == (a.compare(b) == 0)

  (an, ad) = (a.numerator.value(), a.denominator.value())
  (bn, bd) = (b.numerator.value(), b.denominator.value())
  keys_keep_order(an, ad, bn, bd)
  scaling(an, ad, bd)
  scaling(bn, bd, ad)
  a.numerator.equals_by_value(b.numerator)
  a.denominator.equals_by_value(b.denominator)
}
