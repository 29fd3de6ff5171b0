// An editable map of delivery zones that share their borders. X grows to the east, and y to the
// north.

part src/proofs/map_areas, src/proofs/map_undo

import ./src/city { City }
import ./src/drag { are_dragged, drag }
import ./src/fraction { Fraction }
import ./src/gifts { Gift }
import ./src/handover { Terms, account_for, are_standard, hand_over }
import ./src/layout { Layout, Outline }
import ./src/merge { merge }
import ./src/position { Corner, Point, Position }
import ./src/refusal {
  BadInput, HandoverRefusal, Refusal, RestaurantId, UndoRefusal, ZoneId, last_zone_id,
}
import ./src/ring { winding_around }
import ./src/saved
import ./src/shape { are_at, draw_shape, is_first_too_long, is_short }
import ./src/split { split }

pub data Restaurant { id: RestaurantId, location: Point }

// A restaurant that an edit or an undo took out of one zone and put in another.
pub data Move { restaurant: RestaurantId, from: ZoneId, to: ZoneId }

// What a split did.
pub data Split { new_zone: ZoneId, moves: List<Move> }

// What a drag did, and where the corner now is.
pub data Drag { corner: Corner, moves: List<Move> }

// The zone that a handover gives ground to. A new one takes the next id.
pub type Receiver = existing(ZoneId) | new_zone

// What a handover did. There's a gift from each zone that gave ground, oldest first.
pub data Handover { receiver: ZoneId, moves: List<Move>, gifts: List<Gift> }

data Assignment { restaurant: Restaurant, zone: ZoneId }

const max_remembered_edits = 20

// A city, its zones and its restaurants.
pub type ZoneMap {
  layout: Frozen<Layout>,
  // The layout from just before each edit that can be undone, oldest first.
  history: List<Frozen<Layout>> = [],
  assignments: List<Assignment>,
  newest_zone: ZoneId,
}
  claim are_current(@assignments, @layout)
  // A new zone comes after `newest_zone`, so these two mean that no id is used again.
  claim has_ids_up_to(@layout, @newest_zone)
  claim every method { Int(@newest_zone) >= Int(old @newest_zone) }
  claim Int(@newest_zone) <= last_zone_id
  claim @history.size <= 20
  // An undo can't change the city's outline, or bring back an id that a new zone could get.
  claim every earlier in @history {
    identical(earlier.city, @layout.city) and has_ids_up_to(earlier, @newest_zone)
  }

// Makes a map in which zone 1 covers the whole city. The outline may run in either direction.
export fn ZoneMap.new(outline: [Point], restaurants: [Restaurant]) -> ZoneMap fails BadInput {
  claim if succeeds {
    are_for(result.assignments, restaurants) and result.history.is_empty()
  }

  layout = Layout.undivided(Frozen.of(City(outline)), ZoneId(1))
  ZoneMap {
    assignments: assign(restaurants, layout),
    layout: Frozen.of(layout),
    newest_zone: ZoneId(1),
  }
}

// Makes a map from what `save` returned.
export fn ZoneMap.load(content: [u8], restaurants: [Restaurant]) -> ZoneMap fails BadInput {
  claim if succeeds {
    are_for(result.assignments, restaurants) and result.history.is_empty()
  }

  claim if succeeds { saved.newest_zone_in(content) == result.newest_zone }

  (layout, newest_zone) = saved.decode(content)
  ZoneMap { assignments: assign(restaurants, layout), layout: Frozen.of(layout), newest_zone }
}

// Returns the city's outline and its zones as bytes to store. The restaurants aren't included, and
// nor are the edits that could be undone.
export fn ZoneMap.save(self) -> List<u8> {
  // With `load`'s claim, this means that a map remembers which ids it has used.
  claim saved.newest_zone_in(result) == @newest_zone

  saved.encode(@layout, @newest_zone)
}

// Replaces the list of restaurants, as when one opens, closes or moves.
export fn ZoneMap.set_restaurants(edit self, restaurants: [Restaurant]) fails BadInput {
  claim if succeeds { are_for(@assignments, restaurants) } else { identical(self, old self) }
  claim identical(@layout, old @layout) and identical(@history, old @history)
  claim succeeds == are_acceptable(restaurants, @layout)

  @assignments = assign(restaurants, @layout)
}

// Splits a zone in two along a line through these points, which may bend. Only the parts of the
// line inside the zone count, so it can start and end anywhere on the zone's border or beyond. If
// the line ends where it began, and would be sound as a city's outline, the piece inside it becomes
// a new zone. For any other line, the piece on the right does, where the line first enters.
export fn ZoneMap.split(edit self, zone: ZoneId, line: [Point]) -> Split fails Refusal {
  claim if succeeds {
    is_exact_report(result.moves, old self, self) and remembers(self, old self)
  }

  claim if fails { identical(self, old self) }
  claim identical(@layout.city, old @layout.city)

  // There's one more zone, with the next id, and it only takes points from the zone that was split.
  claim if succeeds {
    Int(result.new_zone) == Int(old @newest_zone) + 1
      and @newest_zone == result.new_zone
      and every each: ZoneId {
        @has(each) == ((old self).has(each) or each == result.new_zone)
      }
  }

  claim if succeeds {
    every point: Point {
      (before, after) = ((old self).zone_at(point), @zone_at(point))
      after == before or (before == zone and after == result.new_zone)
    }
  }

  new_zone = @next_zone() else fail :no_ids_left
  layout = split(@layout, zone, line, new_zone)
  @newest_zone = new_zone
  moves = @finish_edit(layout)
  Split { new_zone, moves }
}

// Adds `absorbed` to its neighbor `kept`, and removes the border between them.
export fn ZoneMap.merge(edit self, kept: ZoneId, absorbed: ZoneId) -> List<Move> fails Refusal {
  claim succeeds == (old @layout).are_neighbors(kept, absorbed)
  claim if succeeds {
    is_exact_report(result, old self, self) and remembers(self, old self)
  }

  claim if fails { identical(self, old self) }
  claim identical(@layout.city, old @layout.city)

  // `absorbed` is gone, `kept` has its points, and nothing else has changed zones.
  claim if succeeds {
    every each: ZoneId { @has(each) == ((old self).has(each) and each != absorbed) }
  }

  claim if succeeds {
    every point: Point {
      (before, after) = ((old self).zone_at(point), @zone_at(point))
      if before == absorbed { after == kept } else { after == before }
    }
  }

  @finish_edit(merge(@layout, kept, absorbed))
}

// Moves a corner, and with it the end of every border that meets there. A corner on the city's
// outline stays on it, and goes to the place there that's nearest to the point. It takes the
// shorter way along the outline, and the drag is refused if that passes any border's end.
export fn ZoneMap.drag(edit self, corner: Corner, to: Point) -> Drag fails Refusal {
  claim if succeeds {
    is_exact_report(result.moves, old self, self) and remembers(self, old self)
  }

  claim if fails { identical(self, old self) }
  claim identical(@layout.city, old @layout.city)
  claim every each: ZoneId { @has(each) == (old self).has(each) }
  claim if succeeds { result.corner.is_standard() }

  // The borders' ends at the corner are now at the place that's returned, and no others have moved.
  claim if succeeds {
    any start: Position {
      any end: Position {
        start.is_at(corner)
          and end.is_at(result.corner)
          and are_dragged(@layout.all_borders(), (old @layout).all_borders(), start, end)
      }
    }
  }

  from = Position.of_corner(corner) else fail :no_such_corner
  (layout, place) = drag(@layout, from, to)
  Drag { corner: place.corner(), moves: @finish_edit(layout) }
}

// Gives the receiver all of the city that's inside the shape. With a list of zones to take from, it
// only gets what those have there. The shape follows the rules for a city's outline, and each of
// its corners is at a Point or is one that the map has, with denominators of up to 1,000 digits. A
// zone that's left with nothing is removed.
export fn ZoneMap.hand_over(
  edit self,
  receiver: Receiver,
  shape: [Corner],
  take_from: List<ZoneId>?,
) -> Handover fails HandoverRefusal {
  claim if succeeds {
    is_exact_report(result.moves, old self, self) and remembers(self, old self)
  }

  claim if fails { identical(self, old self) }
  claim identical(@layout.city, old @layout.city)
  claim if fails :zone_in_pieces(_, pieces) { are_standard(pieces) }
  claim if fails :new_zone_in_pieces(pieces) { are_standard(pieces) }

  // Nothing is drawn from a corner with long fractions, which would make longer ones.
  claim if succeeds {
    every corner in shape { is_short(corner) }
  }

  claim if fails :denominator_too_long(corner) { is_first_too_long(corner, shape) }

  // A new zone takes the next id, and no other handover uses one.
  claim if succeeds {
    match receiver {
      :existing(zone) => result.receiver == zone and @newest_zone == old @newest_zone
      :new_zone =>
        Int(result.receiver) == Int(old @newest_zone) + 1 and @newest_zone == result.receiver
    }
  }

  // Each gift is what its zone lost, and they add up to what the receiver gained. The zones that
  // are gone are those that the gifts say were removed.
  claim if succeeds {
    account_for(result.gifts, result.receiver, old @layout, @layout)
  }

  // A point that the shape winds around goes to the receiver if its zone may give, and no other
  // point moves. That's only tested for the points on the city's outline.
  claim if succeeds {
    any ring: List<Position> {
      are_at(ring, shape) and every point: Point {
        (before, after) = ((old self).zone_at(point), @zone_at(point))
        is_taken = winding_around(ring, Position.at(point)) != 0 and may_give(before, take_from)
        @layout.city.has_on_outline(Position.at(point))
          or if is_taken { after == result.receiver } else { after == before }
      }
    }
  }

  // A refusal has to give the first of HandoverRefusal's cases that applies, so these steps have to
  // stay in this order: the zones and the new id, then the shape, and then the ground.
  terms = @terms(receiver, take_from)
  drawn_shape = draw_shape(shape, @layout.drawing)
  (layout, gifts) = hand_over(@layout, drawn_shape, terms)

  if receiver is :new_zone { @newest_zone = terms.receiver }
  Handover { receiver: terms.receiver, moves: @finish_edit(layout), gifts }
}

// Takes back the latest edit that hasn't been undone, out of the last 20, and returns the
// restaurants that change zones. Those are the edit's moves turned around, unless the list of
// restaurants has changed since. The id of a zone that the edit made isn't used again.
export fn ZoneMap.undo(edit self) -> List<Move> fails UndoRefusal {
  claim if succeeds { is_exact_report(result, old self, self) }
  claim if fails { identical(self, old self) }
  claim identical(@layout.city, old @layout.city) and @newest_zone == old @newest_zone
  claim fails == (old @history).is_empty()

  // The map has the last layout that it remembered, and still remembers all the others.
  claim if succeeds { identical(@history + [@layout], old @history) }

  layout = @history.pop() else fail :nothing_to_undo
  @adopt(layout)
}

// Returns the zones, oldest first.
export fn ZoneMap.zones(self) -> List<ZoneId> {
  claim every each: ZoneId { result.count_of(each) == Int(@has(each)) }

  @layout.zones.sorted_by(zone => Int(zone))
}

// Returns the zone that has the point, or none if it's outside the city. A point on a border
// belongs to the zone just east of it, or just north if the border runs due east from there. A
// point on the city's outline belongs to the zone that has the outline just counterclockwise of it.
export fn ZoneMap.zone_at(self, point: Point) -> ZoneId? {
  // A point in the city is in this zone and no other, and any other point is in none.
  claim @layout.is_zone_at(result, Position.at(point))
  claim every each in @assignments {
    if each.restaurant.location == point { result == each.zone }
  }

  @layout.zone_at(Position.at(point))
}

// Returns the zone's corners.
export fn ZoneMap.outline(self, zone: ZoneId) -> Outline fails Refusal {
  claim if succeeds { result.is_standard() }

  @layout.outline(zone)
}

// Returns the zones that share a stretch of border with this one, oldest first. Meeting at a corner
// isn't enough.
export fn ZoneMap.neighbors(self, zone: ZoneId) -> List<ZoneId> fails Refusal {
  claim succeeds == @has(zone)
  claim if succeeds {
    every other: ZoneId { result.has(other) == @layout.are_neighbors(zone, other) }
  }

  @layout.neighbors(zone)
}

// Returns the zone's exact area.
export fn ZoneMap.area(self, zone: ZoneId) -> Fraction fails Refusal {
  claim if succeeds { result.is_standard() }

  Fraction.of_ratio(@layout.area(zone))
}

// Returns the city's exact area.
export fn ZoneMap.city_area(self) -> Fraction {
  claim result.is_standard()

  Fraction.of_ratio(@layout.city.area())
}

// Returns the zone's restaurants, in the order that they were given.
export fn ZoneMap.restaurants_in(self, zone: ZoneId) -> List<RestaurantId> fails Refusal {
  claim succeeds == @has(zone)
  claim if succeeds {
    every id: RestaurantId {
      result.has(id) == any each in @assignments {
        each.restaurant.id == id and @layout.zone_at(Position.at(each.restaurant.location)) == zone
      }
    }
  }

  if not @layout.zones.has(zone) { fail :no_such_zone(zone) }
  @assignments.filter(each => each.zone == zone).map(each => each.restaurant.id)
}

// Returns the id that a new zone would get, or none if they have run out.
fn ZoneMap.next_zone(self) -> ZoneId? {
  if Int(@newest_zone) == last_zone_id { none } else { ZoneId(Int(@newest_zone) + 1) }
}

// Checks the receiver, then the listed zones, and then that a new zone can have an id.
fn ZoneMap.terms(self, receiver: Receiver, take_from: List<ZoneId>?) -> Terms
    fails HandoverRefusal {
  if receiver is :existing(zone) and not @layout.zones.has(zone) { fail :no_such_zone(zone) }

  zones = Set.of(@layout.zones)
  listed = take_from else @layout.zones
  if listed.first_where(zone => not zones.has(zone)) is some(zone) { fail :no_such_zone(zone) }

  id = match receiver {
    :existing(zone) => zone
    :new_zone => @next_zone() else fail :no_ids_left
  }

  Terms { receiver: id, givers: Set.of(listed) }
}

// Adopts the layout that an edit made, and remembers the one before it.
fn ZoneMap.finish_edit(edit self, take layout: Layout) -> List<Move> {
  proved require identical(layout.city, @layout.city) and has_ids_up_to(layout, @newest_zone)

  claim identical(@layout.value, layout) and @newest_zone == old @newest_zone
  claim is_exact_report(result, old self, self) and remembers(self, old self)

  if @history.size == max_remembered_edits { _ = @history.remove(0) }
  @history.push(@layout)
  @adopt(Frozen.of(layout))
}

// Switches to another layout of the same city, and returns the restaurants that it reassigns.
fn ZoneMap.adopt(edit self, take layout: Frozen<Layout>) -> List<Move> {
  proved require identical(layout.city, @layout.city) and has_ids_up_to(layout, @newest_zone)

  claim identical(@layout, layout) and @newest_zone == old @newest_zone
  claim identical(@history, old @history)
  claim is_exact_report(result, old self, self)

  var assignments = List<Assignment>(), moves = List<Move>()
  for at, Assignment { restaurant, zone: from } in @assignments {
    invariant assignments.size == at
    invariant every i in 0..at { assignments[i].restaurant == @assignments[i].restaurant }

    // The restaurants that are done have their zones in the new layout.
    invariant are_current(assignments, layout)
    invariant moves == changes(@assignments, assignments)

    to = layout.zone_at(Position.at(restaurant.location)) else panic("a layout covers the city")
    assignments.push(Assignment { restaurant, zone: to })
    if to != from { moves.push(Move { restaurant: restaurant.id, from, to }) }
  }

  @layout = layout
  @assignments = assignments
  moves
}

fn assign(restaurants: [Restaurant], layout: Layout) -> List<Assignment> fails BadInput {
  claim if succeeds { are_current(result, layout) and are_for(result, restaurants) }
  claim succeeds == are_acceptable(restaurants, layout)

  var assignments = List<Assignment>(), seen = Set<RestaurantId>()
  for done, restaurant in restaurants {
    invariant every id: RestaurantId { seen.has(id) == is_listed(id, restaurants[..done]) }

    if seen.has(restaurant.id) { fail :restaurant_listed_twice(restaurant.id) }
    seen.add(restaurant.id)
    zone = layout.zone_at(Position.at(restaurant.location))
      else fail :restaurant_outside_city(restaurant.id)
    assignments.push(Assignment { restaurant, zone })
  }

  assignments
}

spec fn ZoneMap.has(self, zone: ZoneId) -> Bool { @layout.zones.has(zone) }

spec fn has_ids_up_to(layout: Layout, newest_zone: ZoneId) -> Bool {
  every zone in layout.zones { 1 <= Int(zone) <= Int(newest_zone) }
}

// The map can go back to the one before the edit, and has forgotten only what's beyond 20 edits.
spec fn remembers(after: ZoneMap, before: ZoneMap) -> Bool {
  all = before.history + [before.layout]
  identical(after.history[..], all[max(0, all.size - 20)..])
}

spec fn may_give(owner: ZoneId?, take_from: List<ZoneId>?) -> Bool {
  owner is some(zone) and if take_from is some(listed) { listed.has(zone) }
}

// Each restaurant is assigned to the zone at its location.
spec fn are_current(assignments: [Assignment], layout: Layout) -> Bool {
  every each in assignments {
    layout.zone_at(Position.at(each.restaurant.location)) == each.zone
  }
}

// Each restaurant is in the city, and no two have the same id.
spec fn are_acceptable(restaurants: [Restaurant], layout: Layout) -> Bool {
  every at, restaurant in restaurants {
    layout.city.has(Position.at(restaurant.location))
      and not is_listed(restaurant.id, restaurants[..at])
  }
}

spec fn is_listed(id: RestaurantId, restaurants: [Restaurant]) -> Bool {
  any restaurant in restaurants { restaurant.id == id }
}

spec fn are_for(assignments: [Assignment], restaurants: [Restaurant]) -> Bool {
  assignments.map(each => each.restaurant) == restaurants
}

// The two maps have the same restaurants, and the moves are just those whose zones differ.
spec fn is_exact_report(moves: [Move], before: ZoneMap, after: ZoneMap) -> Bool {
  are_for(after.assignments, before.assignments.map(each => each.restaurant))
    and moves == changes(before.assignments, after.assignments)
}

spec fn changes(before: [Assignment], after: [Assignment]) -> [Move] {
  if after.is_empty() or after.size > before.size { return [] }
  last = after.size - 1
  earlier = changes(before, after[..last])
  move = Move {
    restaurant: after[last].restaurant.id,
    from: before[last].zone,
    to: after[last].zone,
  }

  if move.from == move.to { earlier } else { earlier + [move] }
}
