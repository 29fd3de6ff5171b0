// Dividing, joining and relabeling borders doesn't change what the other zones' borders surround.

part of layout

import ../segment { is_between, passing_backward, retrace, stopping_on_the_way, total_passage }

spec fn Border.exits(self, zone: ZoneId, place: Position) -> Int {
  passage = @segment.passage(place)
  (if @left == zone { passage } else { 0 }) - (if @right == zone { passage } else { 0 })
}

// What the borders add to the number of times that the zone's edges wind around the place.
pub spec fn border_winding(borders: [Border], zone: ZoneId, place: Position) -> Int {
  borders.sum(border => border.exits(zone, place))
}

// The zone has borders in both lists or in neither, and they wind around the same places.
pub spec fn zone_is_alike(zone: ZoneId, a: [Border], b: [Border]) -> Bool {
  is_beside(zone, a) == is_beside(zone, b) and every place: Position {
    border_winding(a, zone, place) == border_winding(b, zone, place)
  }
}

pub spec fn keep_others(a: [Border], b: [Border], first: ZoneId, second: ZoneId) -> Bool {
  every zone: ZoneId { zone == first or zone == second or zone_is_alike(zone, a, b) }
}

// The two borders differ only in which of two zones they name.
spec fn is_relabeled(a: Border, b: Border, first: ZoneId, second: ZoneId) -> Bool {
  a.segment == b.segment
    and (a.left == b.left or ([first, second].has(a.left) and [first, second].has(b.left)))
    and (a.right == b.right or ([first, second].has(a.right) and [first, second].has(b.right)))
}

pub proof fn relabeling(a: [Border], b: [Border], first: ZoneId, second: ZoneId) {
  require a.size == b.size, every at, border in a { is_relabeled(border, b[at], first, second) }

  claim keep_others(a, b, first, second)

  if not a.is_empty() {
    last = a.size - 1
    relabeling(a[..last], b[..last], first, second)
    adding_a_border(a[..last], b[..last], a[last], b[last], first, second)
  }
}

pub proof fn adding_a_border(
  a: [Border],
  b: [Border],
  next_a: Border,
  next_b: Border,
  first: ZoneId,
  second: ZoneId,
) {
  require keep_others(a, b, first, second), is_relabeled(next_a, next_b, first, second)

  claim keep_others(a + [next_a], b + [next_b], first, second)
  claim if next_a.left == first and next_a.right == first {
    keep_others(a, b + [next_b], first, second)
  }
}

spec fn along(pieces: [Frozen<Segment>], border: Border) -> [Border] {
  pieces.map(segment => Border { ..border, segment })
}

proof fn winding_of_pieces(
  pieces: [Frozen<Segment>],
  border: Border,
  zone: ZoneId,
  place: Position,
) {
  spec passage = total_passage(pieces, place)

  claim border_winding(along(pieces, border), zone, place)
    == (if border.left == zone { passage } else { 0 })
      - (if border.right == zone { passage } else { 0 })
}

pub proof fn adding_pieces(
  a: [Border],
  b: [Border],
  pieces: [Frozen<Segment>],
  border: Border,
  first: ZoneId,
  second: ZoneId,
) {
  require keep_others(a, b, first, second), not pieces.is_empty(), retrace(pieces, [border.segment])

  claim keep_others(a + along(pieces, border), b + [border], first, second)

  prove every zone: ZoneId { zone_is_alike(zone, along(pieces, border), [border]) } by {
    prove along(pieces, border)[0].left == border.left
      and along(pieces, border)[0].right == border.right
    prove every place: Position {
      border_winding(along(pieces, border), zone, place) == border.exits(zone, place)
    } by {
      winding_of_pieces(pieces, border, zone, place)
    }
  }
}

// The two are the same border, though they may head in opposite directions.
spec fn is_same_border(a: Border, b: Border) -> Bool {
  a == b
    or (a.segment.from == b.segment.to
      and a.segment.to == b.segment.from
      and a.left == b.right
      and a.right == b.left)
}

proof fn same_exits(a: Border, b: Border, zone: ZoneId, place: Position) {
  require is_same_border(a, b)

  claim a.exits(zone, place) == b.exits(zone, place)

  if a != b { passing_backward(a.segment, b.segment, place) }
}

pub proof fn joining(
  borders: [Border],
  corner: Position,
  first: Border,
  second: Border,
  arriving: Border,
  leaving: Border,
  joined: Border,
) {
  require borders.filter(border => border.segment.ends_at(corner)) == [first, second]
  require is_same_border(first, arriving),
    is_same_border(second, leaving),
    leaving.continues(arriving)
  require joined.segment.from == arriving.segment.from, joined.segment.to == leaving.segment.to
  require joined.left == arriving.left, joined.right == arriving.right
  require is_between(joined.segment.from, joined.segment.to, arriving.segment.to)

  spec rest = borders.filter(border => not border.segment.ends_at(corner))

  claim every zone: ZoneId { zone_is_alike(zone, rest + [joined], borders) }

  prove borders.has(first) and borders.has(second)
  prove every border in borders { rest.has(border) or border == first or border == second }
  prove every zone: ZoneId { zone_is_alike(zone, rest + [joined], borders) } by {
    prove every place: Position {
      border_winding(rest + [joined], zone, place) == border_winding(borders, zone, place)
    } by {
      filter_sum(
        borders,
        border => border.segment.ends_at(corner),
        border => border.exits(zone, place),
      )
      same_exits(first, arriving, zone, place)
      same_exits(second, leaving, zone, place)
      stopping_on_the_way(joined.segment, arriving.segment, leaving.segment, place)
    }
  }
}
