import ./position { Position }
import ./segment { at }

pub fn ring(pairs: [(i32, i32)]) -> Drawing {
  places = pairs.map(((x, y)) => at(x, y))
  sides = List.filled_by(places.size, next => {
    Frozen.of(Segment(places[next], places[(next + 1) % places.size]))
  })

  Drawing.of(sides) else panic("its sides don't clash")
}

fn square() -> Drawing { ring([(0, 0), (6, 0), (6, 6), (0, 6)]) }

// Writes each seam's ends, and the faces on its left and right, with a * for ground in the shape.
fn described(seams: [Seam]) -> List<Text> {
  seams.map(seam => {
    (from, to) = (place_text(seam.segment.from), place_text(seam.segment.to))
    "{from} {to} {ground_text(seam.left)} {ground_text(seam.right)}"
  })
}

fn place_text(place: Position) -> Text { "{place.corner().x.text()},{place.corner().y.text()}" }

fn ground_text(ground: Ground) -> Text {
  if ground.is_in_shape { "{ground.face}*" } else { "{ground.face}" }
}

test "edges that cross divide each other, even between whole numbers" {
  expect described(overlay(square(), ring([(4, 1), (8, 1), (8, 4)]))) == [
    "0,0 6,0 1 0",
    "6,0 6,1 1 0",
    "6,1 6,5/2 1* 0*",
    "6,5/2 6,6 1 0",
    "6,6 0,6 1 0",
    "0,6 0,0 1 0",
    "4,1 6,1 1* 1",
    "6,1 8,1 0* 0",
    "8,1 8,4 0* 0",
    "8,4 6,5/2 0* 0",
    "6,5/2 4,1 1* 1",
  ]
}

test "a side along an edge makes one seam, whichever way it heads" {
  inside = described(overlay(square(), ring([(2, 0), (4, 0), (3, 2)])))
  expect inside[..3] == ["0,0 2,0 1 0", "2,0 4,0 1* 0", "4,0 6,0 1 0"] and inside.size == 8

  beyond = described(overlay(square(), ring([(4, 0), (2, 0), (3, -2)])))
  expect beyond[..3] == ["0,0 2,0 1 0", "2,0 4,0 1 0*", "4,0 6,0 1 0"] and beyond.size == 8
}

test "a shape that meets no edge is still placed on the map" {
  around = overlay(square(), ring([(-1, -1), (-1, 7), (7, 7), (7, -1)]))
  expect described(around[3..5]) == ["0,6 0,0 1* 0*", "-1,-1 -1,7 0 0*"]

  within = overlay(square(), ring([(1, 1), (2, 1), (1, 2)]))
  expect described(within[3..5]) == ["0,6 0,0 1 0", "1,1 2,1 1* 1"]
}
