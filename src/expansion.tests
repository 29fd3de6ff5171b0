import random { Rng }

fn key_of(numerator: Int, denominator: Int) -> List<Int> {
  expand(Integer.from_int(numerator), Integer.from_int(denominator)).key
}

expect key_of(185, 4) == [93, -8]
expect key_of(-20, 6) == [-7, 6]
expect key_of(0, 7) == [0]
expect key_of(base + 3, 1) == [base, 2, 6]

test "a whole number has one key" (number: Int) { expect whole_key(number) == key_of(number, 1) }

test "keys rise through the sizes where the shortcuts end" {
  denominator = Integer.from_int(each(1, 3, base / 2 - 1, base / 2))
  middle = Integer.from_int(each(-1, 1)).shl(each(60, 61, 62, 63, 122, 123, 127))
  keys = List.filled_by(5, at => expand(middle.add_int(at - 2), denominator).key)
  for at in 1..keys.size { expect keys[at - 1] < keys[at] }
}

// Returns a number that's usually small, and otherwise near a power of two or of any length.
fn any_quotient(edit rng: Rng) -> Integer {
  one = Integer.from_int(1)
  match rng.below(12) {
    0 => one.shl([30, 31, 60, 61, 62, 63, 64, 123, 124][rng.below(9)]).add_int(rng.below(3) - 1)
    1 => Integer.from_int(1 + rng.below(1000)).pow(rng.below(20))
    else => Integer.from_int(1 + rng.below(3))
  }
}

// Returns the numerator and denominator of a + 1 / (b + 1 / (c + …)), which have no common factor.
fn continued(quotients: [Integer]) -> (Integer, Integer) {
  var top = Integer.from_int(1), bottom = Integer.from_int(0)
  for quotient in reverse quotients {
    next = quotient.mul(top).add(bottom)
    bottom = replace(edit top, next)
  }

  (top, bottom)
}

test "keys are in order, however long two continued fractions agree" (seed: u64) {
  var rng = random.new(seed)
  start = any_quotient(edit rng).mul_int(rng.below(3) - 1)
  agreed =
    [start] + List.filled_by(rng.below([3, 30, 200][rng.below(3)]), _ => any_quotient(edit rng))
  fractions = List.filled_by(12, _ => {
    continued(agreed + List.filled_by(rng.below(3), _ => any_quotient(edit rng)))
  })

  keys = fractions.map(((top, bottom)) => expand(top, bottom).key)
  for at, (top, bottom) in fractions {
    factor = any_quotient(edit rng)
    expect expand(top.mul(factor), bottom.mul(factor)) == Expansion { key: keys[at], factor }

    for other, (other_top, other_bottom) in fractions {
      order = top.mul(other_bottom).compare(other_top.mul(bottom))
      expect (keys[at] < keys[other]) == (order < 0) and (keys[at] == keys[other]) == (order == 0)
    }
  }
}
