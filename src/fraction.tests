type Denominator = i16 where it > 0

pub fn fraction(numerator: Int, denominator: Int) -> Fraction {
  Fraction(Integer.from_int(numerator), Integer.from_int(denominator))
}

expect "{fraction(-20, 6)}" == "-10/3"
expect "{fraction(12, 4)}" == "3"
expect fraction(0, 7) == Fraction.whole(0)
expect fraction(-1, 4).to_float() == -0.25

test "a sum is exact, and in lowest terms" (a: i16, b: Denominator, c: i16, d: Denominator) {
  sum = fraction(Int(a) * d + Int(c) * b, Int(b) * d)
  expect fraction(a, b).plus(fraction(c, d)) == sum
}

test "a number too large for a float is infinite" {
  huge = Fraction(Integer.from_int(-10).pow(401), Integer.from_int(3))
  expect huge.to_float() == -F64.infinity()
}

expect fraction(7, 8).compare(fraction(1, 1)) == -1
expect fraction(-7, 8).compare(fraction(-1, 1)) == 1
