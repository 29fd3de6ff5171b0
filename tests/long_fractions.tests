// Handovers whose shapes use corners with denominators of about 1,000 digits.

import big { Integer }
import ../zones { Handover, ZoneMap }
import ../src/city { City }
import ../src/fraction { Fraction }
import ../src/layout { Border, Layout }
import ../src/position { Corner, Position }
import ../src/refusal { ZoneId }
import ../src/saved
import ../src/segment { Segment }
import ./helpers { areas, corners, fraction_of, large_square_restaurants, move, point, points }

// The first number with 1,001 digits, plus the offset.
fn limit(offset: Int = 0) -> Integer { Integer.from_int(10).pow(1000).add_int(offset) }

// Returns `whole + part / denominator`.
fn mixed(whole: Int, part: Int, denominator: Integer) -> Fraction {
  Fraction(denominator.mul_int(whole).add_int(part), denominator)
}

fn east_of_middle(denominator: Integer) -> Corner {
  Corner { x: mixed(50, 1, denominator), y: Fraction.whole(50) }
}

// Returns the same corner, written with over 1,000 more digits.
fn unreduced(corner: Corner) -> Corner { Corner { x: padded(corner.x), y: padded(corner.y) } }

fn padded(number: Fraction) -> Fraction {
  (numerator, denominator) = (number.numerator.mul(limit()), number.denominator.mul(limit()))
  Fraction { ..number, numerator, denominator }
}

// Loads the large square with one border, from (50, 0) through the bends to (50, 100). Zone 1 is
// west of it, and zone 2 is east.
fn divided_through(bends: [Corner]) -> ZoneMap {
  places = (corners([(50, 0)]) + bends + corners([(50, 100)])).map(corner => {
    Position.of_corner(corner) else panic("it's in range")
  })

  borders = List.filled_by(places.size - 1, at => Border {
    segment: Frozen.of(Segment(places[at], places[at + 1])),
    left: ZoneId(1),
    right: ZoneId(2),
  })

  city = Frozen.of(City(points([(0, 0), (100, 0), (100, 100), (0, 100)])))
  save = saved.encode(Layout.of_borders(city, borders), ZoneId(2))
  ZoneMap.load(save, large_square_restaurants())
}

fn give(edit map: ZoneMap, shape: [Corner]) -> Handover {
  map.hand_over(:existing(ZoneId(1)), shape, none)
}

// Returns the corner that a shape is refused for.
fn too_long_in(shape: [Corner], map: ZoneMap) -> Corner {
  var draft = copy map
  _ = give(edit draft, shape) catch :denominator_too_long(corner) { return corner }
  panic("it was allowed")
}

test "a shape may use a corner whose denominator has 1,000 digits" {
  bend = east_of_middle(limit(-1))
  var map = divided_through([bend])
  handover = give(edit map, corners([(50, 0), (60, 50)]) + [bend])
  expect handover.gifts.map(gift => (gift.zone, gift.area))
    == [(ZoneId(2), mixed(250, -25, limit(-1)))]
  expect handover.moves == [move(3, 2, 1)]
}

test "a corner with one more digit is refused, until it's dragged to a point" {
  bend = east_of_middle(limit())
  var map = divided_through([bend])
  expect too_long_in(corners([(50, 0), (60, 50)]) + [bend], map) == bend
  expect too_long_in([bend] + corners([(60, 50)]), map) == bend

  expect give(edit map, corners([(40, 30), (60, 30), (60, 45), (40, 45)])) succeeds
  _ = map.undo()
  _ = map.drag(bend, point(50, 50))
  _ = give(edit map, corners([(50, 0), (60, 50), (50, 50)]))
  expect areas(map) == "5250 4750"
}

test "the first corner that's too long is given, whether that's in its x or its y" {
  south = Corner { x: Fraction.whole(51), y: mixed(20, 1, limit()) }
  north = east_of_middle(limit(1))
  map = divided_through([south, north])
  expect too_long_in(corners([(60, 50)]) + [south, north], map) == south
  expect too_long_in(corners([(60, 50)]) + [north, south], map) == north
}

test "a corner that the map doesn't have comes before a long one, and an unsound shape after" {
  bend = east_of_middle(limit())
  var map = divided_through([bend])
  stranger = Corner { x: fraction_of(1, 2), y: fraction_of(1, 2) }
  expect give(edit map, [bend, stranger] + corners([(60, 50)])) fails :no_such_corner
  expect give(edit map, [east_of_middle(limit(1))]) fails :no_such_corner
  expect too_long_in(corners([(40, 40), (60, 45), (60, 40), (40, 45)]) + [bend], map) == bend
}

test "the x and the y are each judged alone, in lowest terms" {
  // These two denominators have no common factor.
  bend = Corner { x: mixed(50, 1, limit(-1)), y: mixed(50, 1, limit(-2)) }
  var map = divided_through([bend])
  expect give(edit map, corners([(50, 0), (60, 50)]) + [unreduced(bend)]) succeeds

  long = east_of_middle(limit())
  expect too_long_in([unreduced(long)], divided_through([long])) == long
}
