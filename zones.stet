// An editable map of delivery zones that share their borders. X grows to the east, and y to the
// north.

import ./src/city { City }
import ./src/drag { drag }
import ./src/fraction { Fraction }
import ./src/layout { Layout, Outline }
import ./src/merge { merge }
import ./src/position { Corner, Point, Position }
import ./src/refusal { BadInput, Refusal, RestaurantId, ZoneId }
import ./src/saved
import ./src/split { split }

pub data Restaurant { id: RestaurantId, location: Point }

// A restaurant that an edit took out of one zone and put in another.
pub data Move { restaurant: RestaurantId, from: ZoneId, to: ZoneId }

// What a split did.
pub data Split { new_zone: ZoneId, moves: List<Move> }

// What a drag did, and where the corner now is.
pub data Drag { corner: Corner, moves: List<Move> }

data Assignment { restaurant: Restaurant, zone: ZoneId }

// A city, its zones and its restaurants.
pub type ZoneMap { layout: Layout, assignments: List<Assignment>, newest_zone: ZoneId }

// Makes a map in which zone 1 covers the whole city. The outline may run in either direction.
export fn ZoneMap.new(outline: [Point], restaurants: [Restaurant]) -> ZoneMap fails BadInput {
  layout = Layout.undivided(Frozen.of(City(outline)), ZoneId(1))
  ZoneMap { assignments: assign(restaurants, layout), layout, newest_zone: ZoneId(1) }
}

// Makes a map from what `save` returned.
export fn ZoneMap.load(content: [u8], restaurants: [Restaurant]) -> ZoneMap fails BadInput {
  (layout, newest_zone) = saved.decode(content)
  ZoneMap { assignments: assign(restaurants, layout), layout, newest_zone }
}

// Returns the city's outline and its zones as bytes to store. The restaurants aren't included.
export fn ZoneMap.save(self) -> List<u8> { saved.encode(@layout, @newest_zone) }

// Replaces the list of restaurants, as when one opens, closes or moves.
export fn ZoneMap.set_restaurants(edit self, restaurants: [Restaurant]) fails BadInput {
  @assignments = assign(restaurants, @layout)
}

// Splits a zone in two along a line through these points, which may bend. Only the parts of the
// line inside the zone count, so it can start and end anywhere on the zone's border or beyond. The
// piece on the right, where the line first enters, becomes a new zone.
export fn ZoneMap.split(edit self, zone: ZoneId, line: [Point]) -> Split fails Refusal {
  new_zone = ZoneId(Int(@newest_zone) + 1)
  moves = @adopt(split(@layout, zone, line, new_zone))
  @newest_zone = new_zone
  Split { new_zone, moves }
}

// Adds `absorbed` to its neighbor `kept`, and removes the border between them.
export fn ZoneMap.merge(edit self, kept: ZoneId, absorbed: ZoneId) -> List<Move> fails Refusal {
  @adopt(merge(@layout, kept, absorbed))
}

// Moves a corner, and with it the end of every border that meets there. A corner on the city's
// outline stays on it, and goes to the place there that's nearest to the point.
export fn ZoneMap.drag(edit self, corner: Corner, to: Point) -> Drag fails Refusal {
  from = Position.of_corner(corner) else fail :no_such_corner
  (layout, place) = drag(@layout, from, to)
  Drag { corner: place.corner(), moves: @adopt(layout) }
}

// Returns the zones, oldest first.
export fn ZoneMap.zones(self) -> List<ZoneId> { @layout.zones.sorted_by(zone => Int(zone)) }

// Returns the zone that has the point, or none if it's outside the city. A point on a border
// belongs to the zone just east of it, or just north if the border runs due east from there. A
// point on the city's outline belongs to the zone that has the outline just counterclockwise of it.
export fn ZoneMap.zone_at(self, point: Point) -> ZoneId? { @layout.zone_at(Position.at(point)) }

// Returns the zone's corners.
export fn ZoneMap.outline(self, zone: ZoneId) -> Outline fails Refusal { @layout.outline(zone) }

// Returns the zones that share a stretch of border with this one, oldest first. Meeting at a corner
// isn't enough.
export fn ZoneMap.neighbors(self, zone: ZoneId) -> List<ZoneId> fails Refusal {
  @layout.neighbors(zone)
}

// Returns the zone's exact area.
export fn ZoneMap.area(self, zone: ZoneId) -> Fraction fails Refusal { @layout.area(zone) }

// Returns the city's exact area.
export fn ZoneMap.city_area(self) -> Fraction { @layout.city.area() }

// Returns the zone's restaurants, in the order that they were given.
export fn ZoneMap.restaurants_in(self, zone: ZoneId) -> List<RestaurantId> fails Refusal {
  if not @layout.zones.has(zone) { fail :no_such_zone(zone) }
  @assignments.filter(each => each.zone == zone).map(each => each.restaurant.id)
}

// Switches to another layout of the same city, and returns the restaurants that it reassigns.
fn ZoneMap.adopt(edit self, take layout: Layout) -> List<Move> {
  var moves = List<Move>()
  for edit assignment in @assignments {
    zone = layout.zone_at(Position.at(assignment.restaurant.location))
      else panic("every layout covers the whole city")
    if zone != assignment.zone {
      moves.push(Move { restaurant: assignment.restaurant.id, from: assignment.zone, to: zone })
      assignment.zone = zone
    }
  }

  @layout = layout
  moves
}

fn assign(restaurants: [Restaurant], layout: Layout) -> List<Assignment> fails BadInput {
  var assignments = List<Assignment>(), seen = Set<RestaurantId>()
  for restaurant in restaurants {
    if seen.has(restaurant.id) { fail :restaurant_listed_twice(restaurant.id) }
    seen.add(restaurant.id)
    zone = layout.zone_at(Position.at(restaurant.location))
      else fail :restaurant_outside_city(restaurant.id)
    assignments.push(Assignment { restaurant, zone })
  }

  assignments
}
