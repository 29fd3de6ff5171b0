// A city divided into zones. A Layout never changes, so an edit makes a new one.

part proofs/layout_borders, proofs/layout_edits, proofs/layout_points

import ./city { City }
import ./drawing {
  Drawing, Edge, Face, are_along, enclosing_the_pieces, face_cells, fills, follow,
  following_the_pieces, outside, winding,
}
import ./ratio { Ratio }
import ./position { Corner, Position }
import ./refusal { Refusal, ZoneId }
import ./segment { Segment }

// A zone's corners. No list repeats its first corner at the end.
pub data Outline {
  // The corners around the zone, counterclockwise.
  outer: List<Corner>,
  // The corners around each island of other zones inside it, clockwise.
  holes: List<List<Corner>>,
}

pub fn Outline.of(drawing: Drawing, face: Face) -> Outline {
  claim result.is_standard()

  var rings = drawing.rings_of(face).map(ring => ring.map(place => place.corner()))
  outer = rings.remove(0)
  Outline { outer, holes: rings }
}

// A straight stretch of border between two zones.
pub data Border { segment: Frozen<Segment>, left: ZoneId, right: ZoneId }

// Moves the end that's at `corner` to `place`.
pub fn Border.move_end(edit self, corner: Position, place: Position) {
  from = if @segment.from.is_same_as(corner) { place } else { @segment.from }
  to = if @segment.to.is_same_as(corner) { place } else { @segment.to }
  @segment = Frozen.of(Segment(copy from, copy to))
}

// Returns the same border, heading the other way.
pub fn Border.reversed(self) -> Border {
  Border {
    segment: Frozen.of(Segment(copy @segment.to, copy @segment.from)),
    left: @right,
    right: @left,
  }
}

// Returns true if this starts where the other ends, with the same zones beside it.
pub fn Border.continues(self, other: Border) -> Bool {
  @segment.from == other.segment.to and @left == other.left and @right == other.right
}

// Each face of the drawing is one zone: face 1 is the first of `zones`, and so on.
pub type Layout {
  pub readonly city: Frozen<City>,
  pub readonly drawing: Drawing,
  pub readonly zones: List<ZoneId>,
}
  claim @zones.size == @drawing.face_count - 1
    and every zone in @zones { @zones.count_of(zone) == 1 }
  claim fills(@drawing.edges, @city.sides) and follow(@drawing.edges, @city.sides)
  claim divide_into(borders_along(@drawing.edges, @zones), @zones)

// Returns the layout in which one zone covers the city.
pub fn Layout.undivided(take city: Frozen<City>, zone: ZoneId) -> Layout {
  claim identical(result.city, city) and result.zones == [zone] and result.all_borders().is_empty()

  drawing = draw(city, []) catch _ { panic("a city's outline doesn't cross itself") }
  if drawing.face_count != 2 { panic("an outline has one face inside it") }
  Layout { city, drawing, zones: [zone] }
}

// Returns the layout that has these borders, if they make a sound one.
pub fn Layout.of_borders(take city: Frozen<City>, borders: [Border]) -> Layout fails Refusal {
  require not borders.is_empty()

  claim if succeeds {
    identical(result.city, city) and result.all_borders() == borders
  }

  drawing = draw(city, borders.map(border => border.segment))
  Layout.of_drawing(city, drawing, borders)
}

// Draws the segments in the city. The drawing's edges are those segments, in order, and then the
// pieces that their ends divide the outline into.
pub fn draw(city: City, segments: [Frozen<Segment>]) -> Drawing fails Refusal {
  claim if succeeds {
    fills(result.edges, city.sides)
      and follow(result.edges, city.sides)
      and start_with(result.edges, segments)
  }

  ends = segments.flat_map(segment => [segment.from, segment.to])
  pieces = city.sides_divided_at(ends)
  spec outline = pieces
  drawing = Drawing.of(segments + pieces) else fail :borders_cross
  for at, edge in drawing.edges {
    is_outline = at >= segments.size
    if edge.left == outside or (edge.right == outside) != is_outline { fail :borders_cross }
  }

  proof enclosing_the_pieces(drawing.edges, segments, outline, city.sides)
  proof following_the_pieces(drawing.edges, segments, outline, city.sides)
  drawing
}

// Gives each face the zone that the borders around it name. The drawing is of those borders. Every
// edit ends here, so this and `draw` are the only places that decide whether a layout is sound.
pub fn Layout.of_drawing(
  take city: Frozen<City>,
  take drawing: Drawing,
  borders: [Border],
) -> Layout fails Refusal {
  require not borders.is_empty()
  proved require fills(drawing.edges, city.sides) and follow(drawing.edges, city.sides)
  proved require start_with(drawing.edges, borders.map(border => border.segment))

  claim if succeeds {
    identical(result.city, city) and result.all_borders() == borders
  }

  var named = List<ZoneId?>.filled(drawing.face_count - 1, none)
  for at, border in borders {
    invariant every done, earlier in borders[..at] {
      Edge { left, right, .. } = drawing.edges[done]
      left != right and named[left - 1] == earlier.left and named[right - 1] == earlier.right
    }

    invariant every name in named {
      if name is some(zone) { is_beside(zone, borders[..at]) }
    }

    edge = drawing.edges[at]
    if edge.left == edge.right { fail :borders_cross }
    for (face, zone) in [(edge.left, border.left), (edge.right, border.right)] {
      if named[face - 1] is some(other) and other != zone { fail :borders_cross }
      named[face - 1] = zone
    }
  }

  zones = named.map(zone => zone else panic("in a divided city, every face has a border"))
  if Set.of(zones).size < zones.size { fail :zone_in_pieces }
  proof reading_back(drawing.edges, zones, borders)
  Layout { city, drawing, zones }
}

// Returns the borders between zones, which leaves out the city's outline.
pub fn Layout.borders(self) -> List<Border> {
  claim result == @all_borders()

  @drawing.edges.filter_map(edge => Border {
    segment: edge.segment,
    left: try @zone_of(edge.left),
    right: try @zone_of(edge.right),
  })
}

// Returns the zone that has the place, or none if it's outside the city.
pub fn Layout.zone_at(self, place: Position) -> ZoneId? {
  claim if place.y_rank % 2 == 0 { @is_zone_at(result, place) }
  claim if not @city.has_on_outline(place) { result == @zone_east_of(place) }

  // East of a place on the outline there may be no zone, so it goes with the outline just ahead.
  face = @drawing.outline_from(place)?.left else @drawing.face_at(place)
  proof if place.y_rank % 2 == 0 { face_has_the_place(self, face, place) }
  @zone_of(face)
}

// Returns the zones that share a stretch of border with this one, oldest first.
pub fn Layout.neighbors(self, zone: ZoneId) -> List<ZoneId> {
  claim succeeds == @zones.has(zone)
  claim if succeeds {
    every other: ZoneId { result.has(other) == @are_neighbors(zone, other) }
  }

  face = @face_of(zone)
  var faces = Set<Face>()
  for done, edge in @drawing.edges {
    invariant every other: Face {
      faces.has(other) == share_an_edge(face, other, @drawing.edges[..done])
    }

    if edge.left == face { faces.add(edge.right) }
    if edge.right == face { faces.add(edge.left) }
  }

  found = faces.filter_map(other => @zone_of(other))
  prove every at, other in @zones { found.has(other) == faces.has(at + 1) }
  prove every at, other in @zones { faces.has(at + 1) == @are_neighbors(zone, other) } by {
    borders_are_edges(@drawing.edges, @zones, face - 1, at)
  }

  found.sorted_by(neighbor => Int(neighbor))
}

pub fn Layout.area(self, zone: ZoneId) -> Ratio { @drawing.area(@face_of(zone)) }

pub fn Layout.outline(self, zone: ZoneId) -> Outline {
  claim if succeeds { result.is_standard() }

  Outline.of(@drawing, @face_of(zone))
}

pub fn Layout.zone_of(self, face: Face) -> ZoneId? {
  if face == outside { none } else { @zones[face - 1] }
}

// Returns the zone's face, or none if the layout doesn't have the zone.
pub fn Layout.find_face(self, zone: ZoneId) -> Face? { @zones.find(zone).map(at => at + 1) }

pub fn Layout.face_of(self, zone: ZoneId) -> Face {
  @find_face(zone) else fail Refusal.no_such_zone(zone)
}

pub spec fn Outline.is_standard(self) -> Bool {
  every corner in @outer { corner.is_standard() } and every hole in @holes {
    every corner in hole { corner.is_standard() }
  }
}

pub spec fn Layout.all_borders(self) -> [Border] { borders_along(@drawing.edges, @zones) }

pub spec fn Layout.are_neighbors(self, a: ZoneId, b: ZoneId) -> Bool {
  share_a_border(a, b, @all_borders())
}

spec fn share_a_border(a: ZoneId, b: ZoneId, borders: [Border]) -> Bool {
  any border in borders {
    (border.left == a and border.right == b) or (border.left == b and border.right == a)
  }
}

pub spec fn is_beside(zone: ZoneId, borders: [Border]) -> Bool {
  any border in borders { border.left == zone or border.right == zone }
}

// Each border is between two different zones, and each zone has a border unless it's the only one.
spec fn divide_into(borders: [Border], zones: [ZoneId]) -> Bool {
  (every border in borders {
    border.left != border.right and zones.has(border.left) and zones.has(border.right)
  })
    and if borders.is_empty() {
      zones.size == 1
    } else {
      every zone in zones { is_beside(zone, borders) }
    }
}

// The place is in the zone by the rule in README.md, and judging by that zone's own edges alone.
pub spec fn Layout.zone_has(self, at: Int, place: Position) -> Bool {
  if @city.has_on_outline(place) {
    any edge in @drawing.edges { edge.left == at + 1 and edge.is_outline_from(place) }
  } else {
    winding(@drawing.edges, at + 1, place) != 0
  }
}

// The zone's area, in the cells of a grid that has every corner on it.
pub spec fn zone_cells(layout: Layout, zone: ZoneId, grid: Int) -> Int {
  at = layout.zones.find(zone) else return 0
  face_cells(layout.drawing.edges, at + 1, grid)
}

// The zone that a ray from the place finds. That's the place's own, unless it's on the outline.
pub spec fn Layout.zone_east_of(self, place: Position) -> ZoneId? {
  @zones.get(ray_total(@drawing.edges, place) - 1)
}

// A place in the city is in the zone that was found, and in no other. Any other place is in none.
pub spec fn Layout.is_zone_at(self, found: ZoneId?, place: Position) -> Bool {
  (found is not none) == @city.has(place)
    and (if found is some(zone) { @zones.has(zone) })
    and every at, zone in @zones { @zone_has(at, place) == (found == zone) }
}
