// Finds the faces that a set of segments divides the plane into. It knows nothing of zones.

part proofs/drawing_areas, proofs/drawing_rays

import ./ratio { Ratio }
import ./position { Position }
import ./rows { Entry, Rows }
import ./segment { Segment, any_clash, are_all_apart, are_apart, passage_by_bounds, swept_area }
import ./sweep { faces_fit }

// A connected region, which may have holes. Faces are numbered from 0, which is `outside`.
pub type Face = Int
pub const outside = 0

// A segment, stored once for the faces on both sides of it.
pub data Edge { segment: Frozen<Segment>, left: Face, right: Face }

// A walk along the edge with this index, in its own direction or against it.
data Step { edge: Size, is_forward: Bool }

// A closed walk that keeps one face on its left. A face has one ring that runs counterclockwise
// around it, and one that runs clockwise around each of its holes. `outside` has only holes.
data Ring { steps: List<Step>, is_hole: Bool, east_end: Position }

pub type Drawing {
  pub readonly edges: List<Edge>,
  pub readonly face_count: Size,
  rings: List<Ring>,
  rows: Rows,
}
  claim @face_count >= 1 and are_numbered_below(@edges, @face_count)
  claim @rows.indexes(segments_of(@edges))
  claim has_one_face_everywhere(@edges)
  // No two edges cross, overlap or touch, except at an end of both.
  claim every i, a in @edges {
    every j, b in @edges { i == j or are_apart(a.segment, b.segment) }
  }

// Returns a drawing with an edge for each segment, in order, or none if any two of them clash.
pub fn Drawing.of(segments: [Frozen<Segment>]) -> Drawing? {
  require not segments.is_empty()

  claim if result is some(drawing) { are_along(drawing.edges, segments) }

  if any_clash(segments) { none } else { Drawing.of_apart(segments) }
}

// Does the same for segments that are known not to clash. The faces are found by code that's only
// tested, and then have to pass `faces_fit`.
pub fn Drawing.of_apart(segments: [Frozen<Segment>]) -> Drawing {
  require not segments.is_empty()
  proved require are_all_apart(segments)

  claim are_along(result.edges, segments)

  var edges = segments.map(segment => Edge { segment, left: outside, right: outside })
  rows = Rows.of(segments)
  var rings = trace_rings(edges)

  // A hole is in whichever face lies just east of it. Finding that face only looks at rings that
  // reach farther east, so those have to be given their faces first.
  rings.sort_with((a, b) => a.east_end.compare(b.east_end) > 0)
  var face_count = 1
  for ring in rings {
    invariant face_count >= 1
      and are_along(edges, segments)
      and are_numbered_below(edges, face_count)

    face = if ring.is_hole { face_east_of(edges, rows, ring.east_end) } else { face_count }
    if not ring.is_hole { face_count += 1 }
    if not 0 <= face < face_count { panic("a hole is in a face that has been numbered") }
    for step in ring.steps {
      if step.is_forward { edges[step.edge].left = face } else { edges[step.edge].right = face }
    }
  }

  if not faces_fit(edges) { panic("the faces of segments that don't clash fit together") }
  Drawing { edges, face_count, rings, rows }
}

// Returns the face that holds the place. For a place on an edge, it's the face just to the east, or
// just to the north if the edge runs due east from there.
pub fn Drawing.face_at(self, place: Position) -> Face {
  claim result == ray_total(@edges, place)

  face_east_of(@edges, @rows, place)
}

// Returns an edge that has the place, if there is one.
pub fn Drawing.edge_at(self, place: Position) -> read Edge? {
  claim (result is not none) == any edge in @edges { edge.segment.holds(place) }
  claim if result is some(edge) { @edges.has(edge) and edge.segment.holds(place) }

  proof holders_are_near(@edges, @rows, place)
  row = @rows.near(place.y_rank)
  for done, entry in row {
    // No edge that has been tried has the place. The proof is slow without this.
    invariant every tried in row[..done] {
      if tried.bounds.has(place) and tried.at < @edges.size {
        not @edges[tried.at].segment.holds(place)
      }
    }

    if not entry.bounds.has(place) { continue }
    edge = @edges[entry.at]
    if edge.segment.has(place) { return edge }
  }

  none
}

pub fn Drawing.has_corner(self, place: Position) -> Bool {
  @edge_at(place) is some(edge) and edge.segment.ends_at(place)
}

// Returns an edge that runs on from the place with `outside` on its right, if there is one.
pub fn Drawing.outline_from(self, place: Position) -> read Edge? {
  claim (result is not none) == any edge in @edges { edge.is_outline_from(place) }
  claim if result is some(edge) { @edges.has(edge) and edge.is_outline_from(place) }

  proof holders_are_near(@edges, @rows, place)
  for entry in @rows.near(place.y_rank) {
    if not entry.bounds.has(place) { continue }
    edge = @edges[entry.at]
    if edge.right == outside and edge.segment.has(place) and not edge.segment.to.is_same_as(place) {
      return edge
    }
  }

  none
}

pub fn Drawing.area(self, face: Face) -> Ratio {
  require face != outside

  claim is_area_of(result, @edges, face)

  forward = swept_area(@edges.filter(edge => edge.left == face).map(edge => edge.segment))
  backward = swept_area(@edges.filter(edge => edge.right == face).map(edge => edge.segment))
  area = forward.minus(backward)
  proof subtracting_swept_areas(area, forward, backward, @edges, face)
  area
}

// Returns the corners of each of the face's rings, with the ring around it before its holes.
pub fn Drawing.rings_of(self, face: Face) -> List<List<read Position>> {
  var rings = List<List<read Position>>()
  for ring in @rings {
    if ring.steps[0].face(@edges) != face { continue }
    rings.insert(
      if ring.is_hole { rings.size } else { 0 },
      ring.steps.map(step => step.start(@edges)),
    )
  }

  rings
}

// Follows a ray eastward from the place to `outside`. Each edge on the way changes the face's
// number by the difference between its two sides, so the differences add up to the number at the
// start, in any order. The ray starts a hair to the east and runs a far finer hair to the north, so
// that it never meets a corner.
fn face_east_of(edges: [Edge], rows: Rows, place: Position) -> Face {
  claim if rows.indexes(segments_of(edges)) { result == ray_total(edges, place) }

  proof ray_meets_near(edges, rows, place)
  row = rows.near(place.y_rank)
  var face = outside
  for done, Entry { at, bounds } in row {
    invariant if rows.indexes(segments_of(edges)) {
      face == row[..done].sum(entry => entry_change(entry, edges, place))
    }

    proof if at < edges.size { passage_by_bounds(edges[at].segment, place) }
    if bounds.east < place.x_rank or not bounds.south <= place.y_rank <= bounds.north { continue }
    Edge { segment, left, right } = edges[at]

    // This is 1 if the edge passes the ray heading north, and -1 if it passes heading south.
    heading = Int(segment.to.compare_y(place) > 0) - Int(segment.from.compare_y(place) > 0)
    if heading != 0 and (bounds.west > place.x_rank or segment.side_of(place) == heading) {
      face += heading * (left - right)
    }
  }

  face
}

fn trace_rings(edges: [Edge]) -> List<Ring> {
  steps = List.filled_by(2 * edges.size, at => Step { edge: at / 2, is_forward: at % 2 == 0 })
  next = next_steps(edges, steps)

  var rings = List<Ring>(), is_taken = List.filled(steps.size, false)
  for first in steps {
    var walk = List<Step>(), step = first
    while not is_taken[step.index()] {
      is_taken[step.index()] = true
      walk.push(step)
      step = next[step.index()]
    }

    if not walk.is_empty() { rings.push(Ring.of(walk, edges)) }
  }

  rings
}

// Returns the step that follows each step. It's the sharpest turn to the left, which keeps to the
// same face.
fn next_steps(edges: [Edge], steps: [Step]) -> List<Step> {
  var by_corner = copy steps
  by_corner.sort_with((a, b) => {
    order = a.start(edges).compare(b.start(edges))
    if order != 0 { order < 0 } else { a.is_before(b, edges) }
  })

  var next = copy steps, first = 0
  for at, step in by_corner {
    if at + 1 < steps.size and by_corner[at + 1].start(edges) == step.start(edges) {
      next[by_corner[at + 1].reversed().index()] = step
    } else {
      next[by_corner[first].reversed().index()] = step
      first = at + 1
    }
  }

  next
}

fn Ring.of(take steps: List<Step>, edges: [Edge]) -> Ring {
  var farthest = steps[0]
  for step in steps {
    if step.start(edges).compare(farthest.start(edges)) > 0 { farthest = step }
  }

  // At its east end, a ring around a face can only turn left. It may pass there more than once.
  east_end = farthest.start(edges)
  var is_hole = false, previous = steps[steps.size - 1]
  for step in steps {
    if step.start(edges) == east_end and previous.turn_to(step, edges) <= 0 { is_hole = true }
    previous = step
  }

  Ring { steps, is_hole, east_end }
}

fn Step.index(self) -> Int { 2 * @edge + Int(not @is_forward) }

fn Step.reversed(self) -> Step { Step { edge: @edge, is_forward: not @is_forward } }

fn Step.start(self, edges: [Edge]) -> read Position {
  if @is_forward { edges[@edge].segment.from } else { edges[@edge].segment.to }
}

fn Step.face(self, edges: [Edge]) -> Face {
  if @is_forward { edges[@edge].left } else { edges[@edge].right }
}

fn Step.turn_to(self, other: Step, edges: [Edge]) -> Int {
  turn = edges[@edge].segment.turn_to(edges[other.edge].segment)
  if @is_forward == other.is_forward { turn } else { -turn }
}

// Orders the steps from one corner counterclockwise, starting just after due south.
fn Step.is_before(self, other: Step, edges: [Edge]) -> Bool {
  if @heads_east(edges) != other.heads_east(edges) { return @heads_east(edges) }
  @turn_to(other, edges) > 0
}

// Due north counts as east, and due south doesn't.
fn Step.heads_east(self, edges: [Edge]) -> Bool {
  @start(edges).compare(@reversed().start(edges)) < 0
}

// How much the face's number changes, where the ray east from the place meets the edge.
pub spec fn Edge.change(self, place: Position) -> Int {
  passage = @segment.passage(place)
  if passage > 0 { @left - @right } else if passage < 0 { @right - @left } else { 0 }
}

// What `face_east_of` would find if it tried every edge, and took no shortcuts.
pub spec fn ray_total(edges: [Edge], place: Position) -> Int {
  edges.sum(edge => edge.change(place))
}

// This is 1 if the ray east from the place leaves the face at this edge, and -1 if it enters it.
pub spec fn Edge.exits(self, face: Face, place: Position) -> Int {
  passage = @segment.passage(place)
  sides = Int(@left == face) - Int(@right == face)
  if passage > 0 { sides } else if passage < 0 { -sides } else { 0 }
}

// How many times the face's own edges wind around the place: 1 if it's inside them, and 0 if not.
pub spec fn winding(edges: [Edge], face: Face, place: Position) -> Int {
  edges.sum(edge => edge.exits(face, place))
}

// The place is inside the edges of the face that the ray finds, and of no other. The edges of
// `outside` run clockwise, so they wind -1 times around a place that isn't in it.
pub spec fn is_in_one_face(edges: [Edge], place: Position) -> Bool {
  found = ray_total(edges, place)
  Int.min_value() <= found <= Int.max_value() and every face: Face {
    winding(edges, face, place) == Int(face == found) - Int(face == outside)
  }
}

// That goes for every place whose y is a whole number, and so for every Point.
pub spec fn has_one_face_everywhere(edges: [Edge]) -> Bool {
  every place: Position {
    if place.y_rank % 2 == 0 { is_in_one_face(edges, place) }
  }
}
