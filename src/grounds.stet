// Checks that a handover has moved just the ground that it should. Finding the seams and joining
// them into borders is too intricate to prove, so this proved check has the last word. It shows
// that each place is in one ground, and that the old map, the shape and the new map are all made of
// those grounds.

part proofs/ground_places

import ./drawing { Drawing, Edge, Face, outside, segments_of }
import ./handover { Terms }
import ./layout { Layout }
import ./overlay { Ground, Seam }
import ./position { Position }
import ./refusal { ZoneId }
import ./rows { Rows }
import ./segment { Segment }
import ./sweep { faces_fit }

// Returns true if `after` is `before` with the ground inside the shape handed over.
pub fn is_handed_over(
  after: Layout,
  before: Layout,
  drawn_shape: Drawing,
  terms: Terms,
  seams: [Seam],
) -> Bool {
  require not seams.is_empty()

  claim if result {
    every place: Position {
      if place.y_rank % 2 == 0 {
        hands_over_at(after, before, segments_of(drawn_shape.edges), terms, place)
      }
    }
  }

  edges = seams.map(seam => Edge {
    segment: seam.segment,
    left: number_of(seam.left),
    right: number_of(seam.right),
  })

  grounds = List.filled_by(2 * before.drawing.face_count, number => ground_numbered(number))
  old_faces = grounds.map(ground => ground.face)
  new_faces = grounds.map(ground => face_in(after, terms.zone_after(ground, before)))

  // The sides wind once around the inside, or -1 times if they run clockwise.
  sides = drawn_shape.edges.map(edge => Edge { ..edge, left: 1, right: 0 })
  turn = if drawn_shape.edges.any(edge => edge.left == outside) { -1 } else { 1 }
  turns = grounds.map(ground => if ground.is_in_shape { turn } else { 0 })

  is_sound = faces_fit(edges)
    and merge_into(edges, old_faces, before.drawing.edges)
    and merge_into(edges, turns, sides)
    and merge_into(edges, new_faces, after.drawing.edges)
  if not is_sound { return false }

  prove every place: Position {
    if place.y_rank % 2 == 0 {
      hands_over_at(after, before, segments_of(drawn_shape.edges), terms, place)
    }
  } by {
    renumbering(edges, old_faces, place)
    renumbering(edges, turns, place)
    renumbering(edges, new_faces, place)
    total_of_sides(drawn_shape.edges, place)
    ray_finds_a_face(before.drawing, place)
    ray_finds_a_face(after.drawing, place)
    prove ray_total(before.drawing.edges, place) == number_for(ray_total(edges, place), old_faces)
    prove ray_total(after.drawing.edges, place) == number_for(ray_total(edges, place), new_faces)
    prove total_passage(segments_of(drawn_shape.edges), place)
      == number_for(ray_total(edges, place), turns)
  }

  true
}

fn number_of(ground: Ground) -> Face { 2 * ground.face + Int(ground.is_in_shape) }

fn ground_numbered(number: Face) -> Ground {
  Ground { face: number / 2, is_in_shape: number % 2 == 1 }
}

// A zone that has been removed gets a number that no face has.
fn face_in(layout: Layout, zone: ZoneId?) -> Face {
  some(id) = zone else return outside
  layout.find_face(id) else -1
}

// Returns true if giving the fine edges' faces these numbers leaves just the coarse edges.
fn merge_into(fine: [Edge], numbers: [Face], coarse: [Edge]) -> Bool {
  require not fine.is_empty()

  claim if result {
    every place: Position {
      ray_total(coarse, place) == renumbered_total(fine, numbers, place)
    }
  }

  renumbered = fine.map(edge => Edge {
    segment: edge.segment,
    left: numbers[edge.left],
    right: numbers[edge.right],
  })

  are_alike(changes_at(renumbered), changes_at(divided_like(coarse, fine)))
}

// Divides the edges where the fine ones meet them.
fn divided_like(edges: [Edge], fine: [Edge]) -> List<Edge> {
  require not fine.is_empty()

  claim every place: Position { ray_total(result, place) == ray_total(edges, place) }

  segments = fine.map(edge => edge.segment)
  rows = Rows.of(segments)

  var divided = List<Edge>()
  for done, edge in edges {
    invariant every place: Position { ray_total(divided, place) == ray_total(edges[..done], place) }

    stops = edge.segment.meeting_places(rows.overlapping(segments, edge.segment.bounds))
    pieces: List<Frozen<Segment>> = if stops.is_empty() {
      [edge.segment]
    } else {
      edge.segment.divided_at(stops)
    }

    prove every place: Position {
      ray_total(pieces.map(segment => Edge { ..edge, segment }), place) == edge.change(place)
    } by {
      total_of_pieces(pieces, edge, place)
    }

    divided.append(pieces.map(segment => Edge { ..edge, segment }))
  }

  divided
}

// The number on the segment's left is this much more than the one on its right.
data Change { segment: Frozen<Segment>, amount: Int }

// Leaves out the edges that have one number on both sides, and puts the rest in a standard order.
fn changes_at(edges: [Edge]) -> List<Change> {
  claim every place: Position { total_change(result, place) == ray_total(edges, place) }

  var changes = List<Change>()
  for done, Edge { segment, left, right } in edges {
    invariant every place: Position {
      total_change(changes, place) == ray_total(edges[..done], place)
    }

    if left != right { changes.push(Change { segment, amount: left - right }) }
  }

  spec unsorted = changes
  changes.sort_with((a, b) => {
    order = a.west_end().compare(b.west_end())
    if order != 0 { order < 0 } else { a.east_end().compare(b.east_end()) < 0 }
  })

  prove every place: Position {
    total_change(changes, place) == total_change(unsorted, place)
  } by {
    permutation_sum(changes, unsorted, change => change.segment.passage(place) * change.amount)
  }

  changes
}

fn Change.west_end(self) -> read Position {
  if @segment.heads_east() { @segment.from } else { @segment.to }
}

fn Change.east_end(self) -> read Position {
  if @segment.heads_east() { @segment.to } else { @segment.from }
}

fn are_alike(ours: [Change], theirs: [Change]) -> Bool {
  claim if result {
    every place: Position { total_change(ours, place) == total_change(theirs, place) }
  }

  if ours.size != theirs.size { return false }
  for at, change in ours {
    if change != theirs[at] and not change.is_reverse_of(theirs[at]) { return false }
  }

  true
}

fn Change.is_reverse_of(self, other: Change) -> Bool {
  claim if result {
    every place: Position {
      @segment.passage(place) * @amount == other.segment.passage(place) * other.amount
    }
  }

  @segment.from == other.segment.to
    and @segment.to == other.segment.from
    and @amount == -other.amount
}
