// Why a lookup needs only the edges that the index finds.

part of drawing

import ../rows { entries_of, reaching }
import ../segment { retrace, total_passage, ways_on, within_bounds }

pub spec fn segments_of(edges: [Edge]) -> [Frozen<Segment>] { edges.map(edge => edge.segment) }

spec fn entry_change(entry: Entry, edges: [Edge], place: Position) -> Int {
  edge = edges.get(entry.at) else return 0
  if entry.bounds.south <= place.y_rank <= entry.bounds.north { edge.change(place) } else { 0 }
}

proof fn near_are_edges(edges: [Edge], rows: Rows, y: Int) {
  require rows.indexes(segments_of(edges)), edges.size <= 1 << 48, -(1 << 32) <= y < 1 << 32

  claim every entry in rows.near(y) {
    if entry.bounds.south <= y <= entry.bounds.north {
      entry.at < edges.size and entry.bounds == edges[entry.at].segment.bounds
    }
  }

  prove every entry in rows.near(y) {
    if entry.bounds.south <= y <= entry.bounds.north { entries_of(segments_of(edges)).has(entry) }
  }
}

proof fn ray_meets_near(edges: [Edge], rows: Rows, place: Position) {
  require edges.size <= 1 << 48

  spec row = rows.near(place.y_rank)

  claim if rows.indexes(segments_of(edges)) {
    row.sum(entry => entry_change(entry, edges, place)) == ray_total(edges, place)
  }

  claim if rows.indexes(segments_of(edges)) {
    every entry in row {
      if entry.bounds.south <= place.y_rank <= entry.bounds.north {
        entry.at < edges.size and entry.bounds == edges[entry.at].segment.bounds
      }
    }
  }

  if not rows.indexes(segments_of(edges)) { return }
  near_are_edges(edges, rows, place.y_rank)
  only_reaching_count(row, edges, place)
  entries_add_up(edges, place, edges.size)
}

proof fn only_reaching_count(entries: [Entry], edges: [Edge], place: Position) {
  claim entries.sum(entry => entry_change(entry, edges, place))
    == reaching(entries, place.y_rank).sum(entry => entry_change(entry, edges, place))
}

proof fn entries_add_up(edges: [Edge], place: Position, count: Int) {
  require 0 <= count <= edges.size <= 1 << 48

  claim entries_of(segments_of(edges))[..count].sum(entry => entry_change(entry, edges, place))
    == ray_total(edges[..count], place)

  if count > 0 {
    passage_by_bounds(edges[count - 1].segment, place)
    entries_add_up(edges, place, count - 1)
  }
}

proof fn holders_are_near(edges: [Edge], rows: Rows, place: Position) {
  require rows.indexes(segments_of(edges)), edges.size <= 1 << 48

  claim every at, edge in edges {
    if edge.segment.holds(place) {
      edge.segment.bounds.has(place)
        and rows.near(place.y_rank).has(Entry { at, bounds: edge.segment.bounds })
    }
  }

  prove every at, edge in edges {
    if edge.segment.holds(place) {
      edge.segment.bounds.has(place)
        and rows.near(place.y_rank).has(Entry { at, bounds: edge.segment.bounds })
    }
  } by {
    within_bounds(edge.segment, place)
    entries = entries_of(segments_of(edges))
    prove reaching(entries, place.y_rank).has(entries[at])
  }
}

// The edge is the stretch of outline that runs on counterclockwise from the place.
pub spec fn Edge.is_outline_from(self, place: Position) -> Bool {
  @right == outside and @segment.leads_from(place)
}

// The edges that have `outside` beside them run along the outline, with it on their right.
pub spec fn follow(edges: [Edge], outline: [Frozen<Segment>]) -> Bool {
  (every edge in edges { edge.left != outside }) and every place: Position {
    winding(edges, outside, place) == -total_passage(outline, place)
      and edges.count(edge => edge.is_outline_from(place)) == ways_on(outline, place)
  }
}

proof fn outside_winding(
  edges: [Edge],
  borders: [Frozen<Segment>],
  pieces: [Frozen<Segment>],
  place: Position,
) {
  require end_in_outline(edges, borders, pieces)

  claim winding(edges, outside, place) == -total_passage(pieces, place)
  claim edges.count(edge => edge.is_outline_from(place)) == ways_on(pieces, place)

  if not pieces.is_empty() {
    outside_winding(edges[..edges.size - 1], borders, pieces[..pieces.size - 1], place)
  }
}

pub proof fn following_the_pieces(
  edges: [Edge],
  borders: [Frozen<Segment>],
  pieces: [Frozen<Segment>],
  outline: [Frozen<Segment>],
) {
  require end_in_outline(edges, borders, pieces), retrace(pieces, outline)

  claim follow(edges, outline)

  prove every place: Position {
    winding(edges, outside, place) == -total_passage(pieces, place)
      and edges.count(edge => edge.is_outline_from(place)) == ways_on(pieces, place)
  } by {
    outside_winding(edges, borders, pieces, place)
  }
}

// Only a face that has edges can be wound around, so the ray finds one of the drawing's.
pub proof fn ray_finds_a_face(drawing: Drawing, place: Position) {
  require place.y_rank % 2 == 0

  spec face = ray_total(drawing.edges, place)

  claim 0 <= face < drawing.face_count

  unnumbered_faces_are_empty(drawing.edges, drawing.face_count, face, place)
}

proof fn unnumbered_faces_are_empty(edges: [Edge], count: Int, face: Int, place: Position) {
  require are_numbered_below(edges, count)

  claim 0 <= face < count or winding(edges, face, place) == 0
}
