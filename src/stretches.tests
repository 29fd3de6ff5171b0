import ./city { City }
import ./layout { Border }
import ./segment { at }
import ../tests/helpers { points }

// A square with upright borders at these places, and these zones from west to east.
pub fn strips(places: [i32], zones: [Int]) -> Layout {
  city = Frozen.of(City(points([(0, 0), (9, 0), (9, 9), (0, 9)])))
  borders = List.filled_by(places.size, next => Border {
    segment: Frozen.of(Segment(at(places[next], 0), at(places[next], 9))),
    left: ZoneId(zones[next]),
    right: ZoneId(zones[next + 1]),
  })

  Layout.of_borders(city, borders)
}

test "only the two zones that are named may trade stretches of the outline" {
  (first, second, coarse) = (ZoneId(2), ZoneId(3), strips([3], [1, 2]))
  expect share_outline_alike(strips([3, 6], [1, 2, 3]), coarse, first, second)
  expect share_outline_alike(strips([3, 6], [1, 3, 2]), coarse, first, second)
  expect not share_outline_alike(strips([3, 6], [2, 1, 3]), coarse, first, second)
  expect not share_outline_alike(strips([4, 6], [1, 2, 3]), coarse, first, second)
  expect not share_outline_alike(strips([1, 3], [1, 3, 2]), coarse, first, second)
}
