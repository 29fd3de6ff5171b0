// An editable map of delivery zones that share their borders. X grows to the east, and y to the
// north.

import ./src/city { City }
import ./src/fraction { Fraction }
import ./src/layout { Layout, Outline }
import ./src/position { Point, Position }
import ./src/refusal { BadInput, Refusal, RestaurantId, ZoneId }

pub data Restaurant { id: RestaurantId, location: Point }

data Assignment { restaurant: Restaurant, zone: ZoneId }

// A city, its zones and its restaurants.
pub type ZoneMap { layout: Layout, assignments: List<Assignment> }

// Makes a map in which zone 1 covers the whole city. The outline may run in either direction.
export fn ZoneMap.new(outline: [Point], restaurants: [Restaurant]) -> ZoneMap fails BadInput {
  layout = Layout.undivided(Frozen.of(City(outline)), ZoneId(1))
  ZoneMap { assignments: assign(restaurants, layout), layout }
}

// Replaces the list of restaurants, as when one opens, closes or moves.
export fn ZoneMap.set_restaurants(edit self, restaurants: [Restaurant]) fails BadInput {
  @assignments = assign(restaurants, @layout)
}

// Returns the zones, oldest first.
export fn ZoneMap.zones(self) -> List<ZoneId> { @layout.zones.sorted_by(zone => Int(zone)) }

// Returns the zone that has the point, or none if it's outside the city. A point on a border
// belongs to the zone just east of it, or just north if the border runs due east from there. A
// point on the city's outline belongs to the zone that has the outline just counterclockwise of it.
export fn ZoneMap.zone_at(self, point: Point) -> ZoneId? { @layout.zone_at(Position.at(point)) }

// Returns the zone's corners.
export fn ZoneMap.outline(self, zone: ZoneId) -> Outline fails Refusal { @layout.outline(zone) }

// Returns the zone's exact area.
export fn ZoneMap.area(self, zone: ZoneId) -> Fraction fails Refusal { @layout.area(zone) }

// Returns the city's exact area.
export fn ZoneMap.city_area(self) -> Fraction { @layout.city.area() }

// Returns the zone's restaurants, in the order that they were given.
export fn ZoneMap.restaurants_in(self, zone: ZoneId) -> List<RestaurantId> fails Refusal {
  if not @layout.zones.has(zone) { fail :no_such_zone(zone) }
  @assignments.filter(each => each.zone == zone).map(each => each.restaurant.id)
}

fn assign(restaurants: [Restaurant], layout: Layout) -> List<Assignment> fails BadInput {
  var assignments = List<Assignment>(), seen = Set<RestaurantId>()
  for restaurant in restaurants {
    if seen.has(restaurant.id) { fail :restaurant_listed_twice(restaurant.id) }
    seen.add(restaurant.id)
    zone = layout.zone_at(Position.at(restaurant.location))
      else fail :restaurant_outside_city(restaurant.id)
    assignments.push(Assignment { restaurant, zone })
  }

  assignments
}
