// Checks of a whole map, whichever edit made it.

import ../../zones { Move, ZoneMap }
import ../../src/fraction { Fraction }
import ../../src/layout { Outline }
import ../../src/position { Point }
import ../../src/refusal { RestaurantId }
import ../model { Model, divided, length_of }
import ./trial { Trial, grid, outlines }

pub fn check_shapes(trial: Trial) {
  zones = trial.map.zones()
  model = Model.of(trial.city, outlines(trial.map))
  expect model.is_sound()

  var total = Fraction.whole(0)
  for at, zone in zones {
    expect model.has_area(model.zones[at], trial.map.area(zone))
    total = total.plus(trial.map.area(zone))
    for other, neighbor in zones {
      expect trial.map.neighbors(zone).has(neighbor) == model.zones[at].touches(model.zones[other])
    }
  }

  expect total == trial.map.city_area() and model.has_area(model.city, total)

  for each in grid(trial.step) {
    owner = trial.map.zone_at(each)
    expect (owner is none) == not trial.locations.has(each)
    owners = model.owners(model.place(each)).map(at => zones[at])
    expect owners.size <= 1 and owners.first() == owner
  }
}

pub fn check_moves(trial: Trial, before: ZoneMap, moves: [Move]) {
  var expected = List<Move>()
  for at, location in trial.locations {
    from = before.zone_at(location) else panic("it's in the city")
    to = trial.map.zone_at(location) else panic("it's in the city")
    if from != to {
      expected.push(Move { restaurant: RestaurantId(at), from, to })
    }

    expect trial.map.restaurants_in(to).has(RestaurantId(at))
  }

  expect moves == expected
}

// Returns true if no more than half of the city's outline is in a different zone.
pub fn keeps_half_the_outline(city: [Point], before: [Outline], after: [Outline]) -> Bool {
  model = Model.of(city, before + after)
  stops = model.zones.flat_map(zone => zone.rings.join([]))
  stretches = model.zones.map(zone => {
    zone.sides.filter(side => model.is_along_outline(side)).flat_map(side => divided(side, stops))
  })

  lost = List.filled_by(before.size, at => {
    stretches[at].filter(side => not stretches[before.size + at].has(side))
  })

  length_of(lost.join([])).mul_int(2).compare(length_of(model.city.sides)) <= 0
}
