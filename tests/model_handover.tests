// What a handover should do to the model's polygons, worked out from README.md and NOTES.md. Zones
// are named by their positions in the list of outlines, and a new one comes after them.

import ../src/layout { Outline }
import ../src/position { Corner, Point }
import ../src/refusal { HandoverRefusal }
import ./model { Model, Shape, Side, divided, middle, reversed, runs_into, side_of, twice_area }
import ./model_edits { remove_if_straight }

pub data WantedZone { shape: Shape, piece_count: Int, gives: Bool }

// Returns what each zone would be like, even if it would be in pieces or have nothing left.
pub fn wanted_handover(
  city: [Point],
  outlines: [Outline],
  receiver: Int,
  ring: [Corner],
  may_give: [Bool],
) -> List<WantedZone> fails HandoverRefusal {
  corners = sound_ring(city, outlines, ring)
  crossings = crossings_of(Model.of(city, outlines, corners), corners)
  model = Model.of(city, outlines, corners + crossings)
  shape = model.polygon(corners)
  stops = model.zones.flat_map(zone => zone.rings.join([]))
    + (corners + crossings).map(corner => model.place_of(corner))
  around = shape.sides.flat_map(side => divided(side, stops))
  before = model.zones.map(zone => zone.sides.flat_map(side => divided(side, stops)))

  // The sides of the ground that's taken are added to the receiver's, and subtracted from the
  // giver's.
  var sides = before + [[]], gives = List.filled(outlines.size + 1, false)
  for at, zone in model.zones {
    if at == receiver or not may_give[at] { continue }
    taken = before[at].filter(side => around.has(side) or shape.locate(middle(side)) == :inside)
      + around.filter(side => zone.locate(middle(side)) == :inside)
    gives[at] = not taken.is_empty()
    sides[at] = joined(sides[at], taken.map(reversed))
    sides[receiver] = joined(sides[receiver], taken)
  }

  if not gives.has(true) { fail :no_ground_to_take }

  remaining = Set.of(sides.join([]))
  loose_ends = before.join([]).filter(side => not remaining.has(side)).map(side => side.0)
  old_corners = model.zones.flat_map(zone => zone.rings.join([]))
  for stop in Set.of(stops) {
    if loose_ends.has(stop) or not old_corners.has(stop) {
      remove_if_straight(model, edit sides, stop)
    }
  }

  List.filled_by(sides.size, at => WantedZone {
    shape: model.shape(sides[at]),
    piece_count: count_pieces(sides[at]),
    gives: gives[at],
  })
}

// Returns the corners counterclockwise, with none repeated.
fn sound_ring(city: [Point], outlines: [Outline], ring: [Corner]) -> List<Corner>
    fails HandoverRefusal {
  known = outlines.flat_map(outline => outline.outer + outline.holes.join([]))
  for corner in ring {
    is_whole = [corner.x, corner.y].all(number => number.denominator.to_int() == 1)
    if not is_whole and not known.has(corner) { fail :no_such_corner }
  }

  for corner in ring {
    if [corner.x, corner.y].any(number => number.denominator.decimal().size > 1000) {
      fail :denominator_too_long(corner)
    }
  }

  var corners = copy ring
  corners.dedup()
  if corners.size > 1 and corners.first() == corners.last() { _ = corners.pop() }
  if corners.size < 3 { fail :too_few_corners }

  sides = Model.of(city, [], corners).polygon(corners).sides
  if Set.of(corners).size < corners.size
      or sides.any(side => sides.any(other => runs_into(side, other))) {
    fail :shape_crosses_itself
  }

  if twice_area(sides).sign() > 0 { corners } else { corners.reversed() }
}

fn crossings_of(model: Model, corners: [Corner]) -> List<Corner> {
  sides = model.zones.flat_map(zone => zone.sides)
  model.polygon(corners).sides.flat_map(leg => model.crossings(leg, sides))
}

// Where the two have a side in opposite directions, it's between them, and so it goes.
fn joined(a: [Side], b: [Side]) -> List<Side> {
  both = Set.of(a + b)
  both.keys().filter(side => not both.has(reversed(side)))
}

// Follows the sides around each ring. Each piece has one ring that runs counterclockwise.
fn count_pieces(sides: [Side]) -> Int {
  var unused = Set.of(sides), count = 0
  for first in sides {
    var ring = List<Side>(), side = first
    while unused.has(side) {
      _ = unused.swap_remove(side)
      ring.push(side)
      side = sharpest_left(side, sides)
    }

    if twice_area(ring).sign() > 0 { count += 1 }
  }

  count
}

fn sharpest_left(arriving: Side, sides: [Side]) -> Side {
  var ways = sides.filter(side => side.0 == arriving.1)
  ways.sort_with((a, b) => {
    (a_turn, b_turn) = (side_of(arriving, a.1), side_of(arriving, b.1))
    if a_turn != b_turn { a_turn > b_turn } else { side_of(b, a.1) > 0 }
  })

  ways[0]
}
