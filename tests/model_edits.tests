// What each edit should do to the model's polygons, worked out from README.md and NOTES.md. Zones
// are named by their positions in the list of outlines.

import ../src/layout { Outline }
import ../src/position { Corner, Point }
import ../src/refusal { Refusal }
import ./model { Model, Place, Shape, Side, cross, crosses, divided, middle, reversed, runs_into }

pub data WantedSplit {
  // The zone that was split has the sides of both of its pieces.
  shapes: List<Shape>,
  // The first part of the line that's inside that zone.
  first_cut: (Corner, Corner),
}

pub fn wanted_split(city: [Point], outlines: [Outline], zone: Int, line: [Point]) -> WantedSplit
    fails Refusal {
  crossings = crossings_of(Model.of(city, outlines), zone, line)
  model = Model.of(city, outlines, crossings)
  polygon = model.zones[zone]
  stops = polygon.rings.join([]) + crossings.map(corner => model.place_of(corner))
  cuts = legs(model, line)
    .flat_map(leg => divided(leg, stops))
    .filter(part => polygon.locate(middle(part)) == :inside)

  both_ways = cuts + cuts.map(reversed)
  if Set.of(both_ways).size < both_ways.size
      or both_ways.any(cut => cuts.any(other => runs_into(cut, other))) {
    fail :borders_cross
  }

  // By Euler's formula, each loop that the cuts close makes one more piece. A cut that's in no loop
  // separates nothing.
  ends = cuts.flat_map(cut => [cut.0, cut.1])
  var sides = model.zones.map(each => each.sides.flat_map(side => divided(side, ends)))
  loops = loops_closed(sides[zone], cuts)
  if loops == 0 or cuts.any(cut => {
    loops_closed(sides[zone], cuts.filter(other => other != cut)) == loops
  }) {
    fail :line_does_not_divide
  }

  if loops > 1 { fail :zone_in_pieces }

  sides[zone].extend(both_ways)
  WantedSplit {
    shapes: sides.map(each => model.shape(each)),
    first_cut: (model.corner(cuts[0].0), model.corner(cuts[0].1)),
  }
}

fn legs(model: Model, line: [Point]) -> List<Side> {
  var places = line.map(each => model.place(each))
  places.dedup()
  List.filled_by(max(places.size - 1, 0), at => (places[at], places[at + 1]))
}

fn crossings_of(model: Model, zone: Int, line: [Point]) -> List<Corner> {
  legs(model, line).flat_map(leg => {
    model.zones[zone].sides.filter(side => crosses(leg, side)).map(side => {
      (before, after) = (cross(side, leg.0).abs(), cross(side, leg.1).abs())
      model.corner_along(leg, before, before.add(after))
    })
  })
}

// Counts the cuts whose ends are already joined, by the sides and the cuts before them.
fn loops_closed(sides: [Side], cuts: [Side]) -> Int {
  var joined_to = Map<Place, Place>(), loops = 0
  for at, (from, to) in sides + cuts {
    (first, second) = (leader(joined_to, from), leader(joined_to, to))
    if first != second { joined_to[first] = second } else if at >= sides.size { loops += 1 }
  }

  loops
}

// Returns the one place that stands for all of those that are joined to this one.
fn leader(joined_to: Map<Place, Place>, place: Place) -> Place {
  if joined_to.get(place) is some(next) { leader(joined_to, next) } else { place }
}
