import ../tests/helpers { fraction_of }

type Denominator = i16 where it > 0

expect fraction_of(-20, 6).text() == "-10/3"
expect fraction_of(12, 4).text() == "3"
expect fraction_of(0, 7) == Fraction.whole(0)
expect fraction_of(-1, 4).to_float() == -0.25

expect fraction_of(185, 4).to_fixed(2) == "46.25" and fraction_of(10, 1).to_fixed(2) == "10.00"
expect fraction_of(-1, 30).to_fixed(2) == "-0.03" and fraction_of(-1, 300).to_fixed(2) == "0.00"
expect fraction_of(5, 2).to_fixed(0) == "2" and fraction_of(-7, 2).to_fixed(0) == "-4"

test "a fraction's exact text reads back as the same number" (top: Int, bottom: Denominator) {
  (numerator, denominator) = fraction_of(top, bottom).text().cut('/')
  parts = [numerator, denominator else "1"].map(part => part.to_int() else panic("it's a number"))
  expect fraction_of(parts[0], parts[1]) == fraction_of(top, bottom)
}

test "a fraction to some places is off by at most half of the last" (
  top: Int,
  bottom: Denominator,
  places: u8,
) {
  (whole, rest) = fraction_of(top, bottom).to_fixed(places).cut('.')
  decimals = rest else ""
  expect decimals.size == places and whole.to_int() is not none

  printed = Integer.parse_decimal(whole + decimals) else panic("it's a number")
  gap = printed.mul_int(bottom).sub(Integer.from_int(10).pow(places).mul_int(top))
  expect gap.abs().mul_int(2).compare(Integer.from_int(bottom)) <= 0
}

test "a sum is exact, and in lowest terms" (a: i16, b: Denominator, c: i16, d: Denominator) {
  sum = fraction_of(Int(a) * d + Int(c) * b, Int(b) * d)
  expect fraction_of(a, b).plus(fraction_of(c, d)) == sum
}

test "a number too large for a float is infinite" {
  huge = Fraction(Integer.from_int(-10).pow(401), Integer.from_int(3))
  expect huge.to_float() == -F64.infinity()
}

expect fraction_of(7, 8).compare(fraction_of(1, 1)) == -1
expect fraction_of(-7, 8).compare(fraction_of(-1, 1)) == 1
