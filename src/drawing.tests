import ./fraction { Fraction }
import ./segment { at }

fn path(corners: [(i32, i32)]) -> List<Frozen<Segment>> {
  places = corners.map(((x, y)) => at(x, y))
  List.filled_by(places.size - 1, step => Frozen.of(Segment(places[step], places[step + 1])))
}

fn square(low: i32, high: i32) -> List<Frozen<Segment>> {
  path([(low, low), (high, low), (high, high), (low, high), (low, low)])
}

fn draw(segments: [Frozen<Segment>]) -> Drawing { Drawing.of(segments) else panic("a clash") }

fn Drawing.area_at(self, x: i32, y: i32) -> Text {
  Fraction.of_ratio(@area(@face_at(at(x, y)))).text()
}

test "a diagonal divides a square, and belongs to the face east of it" {
  drawing = draw(square(0, 4) + path([(0, 0), (4, 4)]))
  expect drawing.face_count == 3
  expect drawing.face_at(at(1, 3)) == drawing.edges[4].left
  expect drawing.face_at(at(3, 1)) == drawing.edges[4].right
  expect drawing.face_at(at(2, 2)) == drawing.edges[4].right
  expect drawing.face_at(at(-1, 2)) == outside and drawing.face_at(at(5, 2)) == outside
  expect drawing.area_at(1, 3) == "8"
}

test "segments that cross aren't a drawing" {
  expect Drawing.of(square(0, 4) + path([(0, 0), (4, 4)]) + path([(0, 4), (4, 0)])) is none
}

test "islands within islands are holes in the faces around them" {
  drawing = draw(square(4, 6) + square(0, 20) + square(12, 15) + square(2, 10))
  expect drawing.face_count == 5
  expect drawing.area_at(1, 1) == "327" and drawing.area_at(3, 5) == "60"
  expect drawing.area_at(5, 5) == "4" and drawing.area_at(13, 13) == "9"

  rings = drawing.rings_of(drawing.face_at(at(1, 1)))
  expect rings.size == 3 and rings[0] == [at(0, 0), at(20, 0), at(20, 20), at(0, 20)]
}

test "islands that touch at their east end make one hole" {
  islands = path([(8, 5), (2, 8), (2, 6), (8, 5), (2, 4), (2, 2), (8, 5)])
  drawing = draw(islands + square(0, 10))
  expect drawing.face_count == 4
  expect drawing.rings_of(drawing.face_at(at(1, 1))).map(ring => ring.size) == [4, 6]
  expect drawing.area_at(1, 1) == "88"
}

test "a loose segment has one face on both sides" {
  drawing = draw(path([(1, 1), (2, 3)]) + square(0, 4))
  expect drawing.face_count == 2 and drawing.edges[0].left == 1 and drawing.edges[0].right == 1
  expect drawing.edge_at(at(2, 3))?.right == 1
  expect drawing.edge_at(at(2, 2)) is none
}
