// Each place is in one ground, and that settles its old zone, its new one and whether it's in the
// shape.

part of grounds

import ../drawing { has_one_face_everywhere, is_in_one_face, ray_finds_a_face, ray_total, winding }
import ../segment { passing_backward, retrace, total_passage }

// A place that the sides wind around goes to the receiver if its zone may give. No other moves.
pub spec fn hands_over_at(
  after: Layout,
  before: Layout,
  sides: [Frozen<Segment>],
  terms: Terms,
  place: Position,
) -> Bool {
  (was, now) = (before.zone_east_of(place), after.zone_east_of(place))
  if was is some(zone) and terms.givers.has(zone) and total_passage(sides, place) != 0 {
    now == terms.receiver
  } else {
    now == was
  }
}

spec fn number_for(face: Face, numbers: [Face]) -> Int { numbers.get(face) else 0 }

// What `ray_total` would be if the faces had these numbers.
spec fn renumbered_total(edges: [Edge], numbers: [Face], place: Position) -> Int {
  edges.sum(edge => {
    edge.segment.passage(place) * (number_for(edge.left, numbers) - number_for(edge.right, numbers))
  })
}

spec fn total_change(changes: [Change], place: Position) -> Int {
  changes.sum(change => change.segment.passage(place) * change.amount)
}

proof fn numbering_one_more(edges: [Edge], numbers: [Face], place: Position) {
  require not numbers.is_empty()

  spec last = numbers.size - 1

  claim renumbered_total(edges, numbers, place)
    == renumbered_total(edges, numbers[..last], place) + numbers[last] * winding(edges, last, place)

  if not edges.is_empty() { numbering_one_more(edges[..edges.size - 1], numbers, place) }
}

// The ray finds the new number of the face that it found before.
proof fn renumbering(edges: [Edge], numbers: [Face], place: Position) {
  require is_in_one_face(edges, place), number_for(outside, numbers) == 0

  claim renumbered_total(edges, numbers, place) == number_for(ray_total(edges, place), numbers)

  if not numbers.is_empty() {
    numbering_one_more(edges, numbers, place)
    renumbering(edges, numbers[..numbers.size - 1], place)
  }
}

proof fn total_of_pieces(pieces: [Frozen<Segment>], edge: Edge, place: Position) {
  claim ray_total(pieces.map(segment => Edge { ..edge, segment }), place)
    == total_passage(pieces, place) * (edge.left - edge.right)
}

proof fn total_of_sides(edges: [Edge], place: Position) {
  claim ray_total(edges.map(edge => Edge { ..edge, left: 1, right: 0 }), place)
    == total_passage(segments_of(edges), place)
}
