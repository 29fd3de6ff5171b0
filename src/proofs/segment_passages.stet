// How segments pass the ray that runs east from a place.

part of segment

// A segment's bounds can settle whether it passes a place.
pub proof fn passage_by_bounds(segment: Segment, place: Position) {
  spec bounds = segment.bounds
  spec heading = Int(y_gap(segment.to, place) > 0) - Int(y_gap(segment.from, place) > 0)

  claim if bounds.east < place.x_rank or not bounds.south <= place.y_rank <= bounds.north {
    segment.passage(place) == 0
  }

  claim if bounds.west > place.x_rank { segment.passage(place) == heading }
  claim segment.passage(place)
    == if side(segment.from, segment.to, place) == heading { heading } else { 0 }

  (from, to) = (segment.from, segment.to)
  ranks_follow_gaps(from, place)
  ranks_follow_gaps(to, place)
  prove leftness(from, to, place) * place.scale.value()
    == x_gap(from, place) * y_gap(to, place) - y_gap(from, place) * x_gap(to, place)
  turning(
    x_gap(from, place),
    y_gap(from, place),
    x_gap(to, place),
    y_gap(to, place),
    leftness(from, to, place),
    place.scale.value(),
  )
}

proof fn turning(x1: Int, y1: Int, x2: Int, y2: Int, turn: Int, scale: Int) {
  require scale > 0, turn * scale == x1 * y2 - y1 * x2

  spec heading = Int(y2 > 0) - Int(y1 > 0)

  claim if heading != 0 and x1 > 0 and x2 > 0 { sign_of(turn) == heading }
  claim if heading != 0 and x1 < 0 and x2 < 0 { sign_of(turn) == -heading }
}
