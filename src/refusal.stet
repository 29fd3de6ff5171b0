// The reasons that the library refuses things, and the ids that those name.

// Names a zone. A map numbers its zones from 1, and never uses a number twice.
pub type ZoneId = distinct Int

// The caller's own number for a restaurant.
pub type RestaurantId = distinct Int

// Why an outline or a list of restaurants was refused.
pub type BadInput =
  | too_few_corners
  | outline_crosses_itself
  | restaurant_outside_city(RestaurantId)
  | restaurant_listed_twice(RestaurantId)

pub BadInput is Shown {
  fn text(self) -> Text {
    match self {
      :too_few_corners => "the outline has fewer than three corners"
      :outline_crosses_itself => "the outline crosses or touches itself"
      :restaurant_outside_city(id) => "restaurant {Int(id)} is outside the city"
      :restaurant_listed_twice(id) => "restaurant {Int(id)} is listed twice"
    }
  }
}

// Why a question or an edit was refused. The map is then as it was.
pub type Refusal = | no_such_zone(ZoneId)

pub Refusal is Shown {
  fn text(self) -> Text {
    match self {
      :no_such_zone(zone) => "there's no zone {Int(zone)}"
    }
  }
}
