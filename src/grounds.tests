import ./overlay { overlay, ring }
import ./stretches { strips }

fn west_of(x: i32) -> Drawing { ring([(0, -1), (x, -1), (x, 10), (0, 10)]) }

fn to_zone_1(givers: [Int]) -> Terms {
  Terms { receiver: ZoneId(1), givers: Set.of(givers.map(id => ZoneId(id))) }
}

test "only the map that the handover should leave passes the check" {
  (before, drawn_shape) = (strips([3, 6], [1, 2, 3]), west_of(7))
  seams = overlay(before.drawing, drawn_shape)
  expect is_handed_over(strips([7], [1, 3]), before, drawn_shape, to_zone_1([2, 3]), seams)
  expect is_handed_over(strips([6], [1, 3]), before, drawn_shape, to_zone_1([2]), seams)

  for wrong in [before, strips([6], [1, 3]), strips([8], [1, 3]), strips([7], [3, 1])] {
    expect not is_handed_over(wrong, before, drawn_shape, to_zone_1([2, 3]), seams)
  }

  expect not is_handed_over(strips([7], [1, 3]), before, drawn_shape, to_zone_1([2]), seams)
}

test "seams that aren't this map's and this shape's don't pass the check" {
  (before, after, terms) = (strips([3], [1, 2]), strips([7], [1, 2]), to_zone_1([2]))
  seams = overlay(before.drawing, west_of(7))
  expect is_handed_over(after, before, west_of(7), terms, seams)
  expect not is_handed_over(after, before, west_of(8), terms, seams)
  expect not is_handed_over(after, strips([4], [1, 2]), west_of(7), terms, seams)
  for left_out in 0..seams.size {
    others = seams[..left_out] + seams[left_out + 1..]
    expect not is_handed_over(after, before, west_of(7), terms, others)
  }
}
