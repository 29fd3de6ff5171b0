// A city divided into zones. A Layout never changes, so an edit makes a new one.

import ./city { City }
import ./drawing { Drawing, Face, outside }
import ./fraction { Fraction }
import ./position { Corner, Position }
import ./refusal { Refusal, ZoneId }

// A zone's corners. No list repeats its first corner at the end.
pub data Outline {
  // The corners around the zone, counterclockwise.
  outer: List<Corner>,
  // The corners around each island of other zones inside it, clockwise.
  holes: List<List<Corner>>,
}

// Each face of the drawing is one zone: face 1 is the first of `zones`, and so on.
pub type Layout {
  pub readonly city: Frozen<City>,
  pub readonly drawing: Drawing,
  pub readonly zones: List<ZoneId>,
}

// Returns the layout in which one zone covers the city.
pub fn Layout.undivided(take city: Frozen<City>, zone: ZoneId) -> Layout {
  drawing = Drawing.of(city.sides) else panic("a city's outline doesn't cross itself")
  Layout { city, drawing, zones: [zone] }
}

// Returns the zone that has the place, or none if it's outside the city.
pub fn Layout.zone_at(self, place: Position) -> ZoneId? {
  // East of a place on the outline there may be no zone, so it goes with the outline just ahead.
  ahead = @drawing.edge_at(place, edge => edge.right == outside and edge.segment.to != place)
  @zone_of(ahead?.left else @drawing.face_at(place))
}

pub fn Layout.area(self, zone: ZoneId) -> Fraction { @drawing.area(@face_of(zone)) }

pub fn Layout.outline(self, zone: ZoneId) -> Outline {
  var rings = @drawing.rings_of(@face_of(zone)).map(ring => ring.map(place => place.corner()))
  outer = rings.remove(0)
  Outline { outer, holes: rings }
}

fn Layout.zone_of(self, face: Face) -> ZoneId? {
  if face == outside { none } else { @zones[face - 1] }
}

pub fn Layout.face_of(self, zone: ZoneId) -> Face {
  at = @zones.find(zone) else fail Refusal.no_such_zone(zone)
  at + 1
}
