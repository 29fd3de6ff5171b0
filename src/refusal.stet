// The reasons that the library refuses things, and the ids that those name.

import ./handover { Piece }
import ./position { Corner }

// Names a zone. A map numbers its zones from 1, and never uses a number twice. One that's loaded
// from an older save gives out the later numbers again.
pub type ZoneId = distinct Int

// No map could be split this many times, but a save could say that it was.
pub const last_zone_id = 1 << 62

// The caller's own number for a restaurant.
pub type RestaurantId = distinct Int

// Why an outline, a list of restaurants or a save was refused.
pub type BadInput =
  | too_few_corners
  | outline_crosses_itself
  | restaurant_outside_city(RestaurantId)
  | restaurant_listed_twice(RestaurantId)
  | damaged_save

pub BadInput is Shown {
  fn text(self) -> Text {
    match self {
      :too_few_corners => "the outline has fewer than three corners"
      :outline_crosses_itself => "the outline crosses or touches itself"
      :restaurant_outside_city(id) => "restaurant {Int(id)} is outside the city"
      :restaurant_listed_twice(id) => "restaurant {Int(id)} is listed twice"
      :damaged_save => "the bytes aren't a sound saved map"
    }
  }
}

// Why a question or an edit was refused. The map is then as it was.
pub type Refusal =
  | no_such_zone(ZoneId)
  // Borders would cross, overlap or touch, or one would leave the city, jump over a zone or slide
  // past a border's end.
  | borders_cross
  // A zone would be in more than one piece. Parts that only meet at a corner are separate pieces.
  | zone_in_pieces
  // The line misses the zone, stops inside it or doesn't separate any part of it from the rest.
  | line_does_not_divide
  // The zones share no stretch of border, so together they would be in two pieces.
  | not_neighbors
  // The map has no corner there, perhaps because an earlier edit moved or removed it.
  | no_such_corner
  // The corner is one of the city's own, and no border between zones ends there.
  | outline_is_fixed
  // The map was loaded from a save that had used up the zone ids, so it can't be split again.
  | no_ids_left

pub Refusal is Shown {
  fn text(self) -> Text {
    match self {
      :no_such_zone(zone) => "there's no zone {Int(zone)}"
      :borders_cross => "borders would cross or touch"
      :zone_in_pieces => "a zone would be in more than one piece"
      :line_does_not_divide => "the line doesn't go right across the zone"
      :not_neighbors => "the zones aren't neighbors"
      :no_such_corner => "there's no corner there"
      :outline_is_fixed => "the city's outline can't be moved"
      :no_ids_left => "the map has used every zone id"
    }
  }
}

// Why a handover was refused. It's the first of these that applies, and the map is then as it was.
pub type HandoverRefusal =
  // The receiver doesn't exist, or a listed zone doesn't.
  | no_such_zone(ZoneId)
  | no_ids_left
  // One of the shape's corners is neither a Point nor a corner that the map has.
  | no_such_corner
  // This is the shape's first corner whose x or y, in lowest terms, has a denominator of more than
  // 1,000 digits. Use a Point instead, or drag the corner to one.
  | denominator_too_long(Corner)
  | too_few_corners
  | shape_crosses_itself
  // No zone that may give has any ground inside the shape.
  | no_ground_to_take
  // This is the oldest zone that would be in pieces. Parts that only meet at a corner are separate.
  | zone_in_pieces(ZoneId, List<Piece>)
  | new_zone_in_pieces(List<Piece>)

pub HandoverRefusal is Shown {
  fn text(self) -> Text {
    match self {
      :no_such_zone(zone) => Refusal.no_such_zone(zone).text()
      :no_ids_left => Refusal.no_ids_left.text()
      :no_such_corner => "a corner of the shape is neither a point nor one of the map's corners"
      :denominator_too_long(_) => "a corner of the shape has a denominator of over 1,000 digits"
      :too_few_corners => "the shape has fewer than three corners"
      :shape_crosses_itself => "the shape crosses or touches itself"
      :no_ground_to_take => "there's no ground to take"
      :zone_in_pieces(zone, pieces) => "zone {Int(zone)} would be in {pieces.size} pieces"
      :new_zone_in_pieces(pieces) => "the new zone would be in {pieces.size} pieces"
    }
  }
}

// Why an undo was refused. The map is then as it was.
pub type UndoRefusal = | nothing_to_undo

pub UndoRefusal is Shown {
  fn text(self) -> Text { "there's nothing to undo" }
}
