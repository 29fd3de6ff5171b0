// The triangles along a straight border add up in this way. If what cancels were kept, the area of
// a zone with many neighbors along one street would take quadratic time.
test "a sum whose terms cancel keeps a small denominator" {
  var sum = Ratio.whole(0)
  for n in 1..1000 {
    denominator = Integer.from_int(n * (n + 1))
    sum = sum.plus(Ratio { numerator: Integer.from_int(1), denominator })
  }

  expect "{sum.numerator}/{sum.denominator}" == "999/1000"
}
