// Makes a split, a merge, a drag or a handover, and compares it with the model's. Each returns the
// edit's moves, or fails with its refusal.

import ../../zones { Handover, Move, Receiver, ZoneMap }
import ../../src/fraction { Fraction }
import ../../src/handover { Piece }
import ../../src/position { Corner, Point }
import ../../src/refusal { ZoneId }
import ../model { Model, shapes }
import ../model_edits { wanted_drag, wanted_merge, wanted_split }
import ../model_handover { WantedZone, wanted_handover }
import ./inputs { any_zone }
import ./trial { Trial, outlines }

// A split has to leave the shapes that the model does, or be refused for the same reason.
pub fn try_split(edit trial: Trial, zone: ZoneId, line: [Point]) -> List<Move> {
  before = copy trial.map
  at = position_of(zone, before)
  wanted = wanted_split(trial.city, outlines(before), at, line) catch refusal {
    fail same_refusal(refusal, "a split", () => trial.map.split(zone, line))
  }

  split = trial.map.split(zone, line) catch refusal {
    panic("a sound split was refused: {refusal}")
  }

  var found = shapes(outlines(trial.map))
  new_shape = found.pop() else panic("there's a new zone")
  (from, to) = wanted.first_cut
  expect found[at].has((from, to)) and new_shape.has((to, from))
  found[at].add_all(new_shape)
  expect found == wanted.shapes

  trial.newest_zone += 1
  expect split.new_zone == ZoneId(trial.newest_zone)
  expect trial.map.zones() == before.zones() + [split.new_zone]
  expect trial.map.area(zone).plus(trial.map.area(split.new_zone)) == before.area(zone)
  expect split.moves.all(move => move.from == zone and move.to == split.new_zone)
  split.moves
}

pub fn try_merge(edit trial: Trial) -> List<Move> {
  (kept, absorbed) = (any_zone(edit trial), any_zone(edit trial))
  before = copy trial.map
  moves = trial.map.merge(kept, absorbed) catch refusal {
    expect refusal == :not_neighbors and not before.neighbors(kept).has(absorbed)
    fail refusal
  }

  expect before.neighbors(kept).has(absorbed)
  expect shapes(outlines(trial.map)) == wanted_merge(
    trial.city,
    outlines(before),
    position_of(kept, before),
    position_of(absorbed, before),
  )
  expect trial.map.zones() == before.zones().filter(zone => zone != absorbed)
  expect trial.map.area(kept) == before.area(kept).plus(before.area(absorbed))
  expect moves.map(move => move.restaurant) == before.restaurants_in(absorbed)
  moves
}

// A drag has to end where the model's does and leave its shapes, or be refused for the same reason.
pub fn try_drag(edit trial: Trial, corner: Corner, to: Point) -> List<Move> {
  zones = trial.map.zones()
  wanted = wanted_drag(trial.city, outlines(trial.map), corner, to) catch refusal {
    fail same_refusal(refusal, "a drag", () => trial.map.drag(corner, to))
  }

  drag = trial.map.drag(corner, to) catch refusal { panic("a sound drag was refused: {refusal}") }
  expect drag.corner == wanted.corner
  expect trial.map.zones() == zones and shapes(outlines(trial.map)) == wanted.shapes
  drag.moves
}

// A handover has to leave the shapes that the model does, or be refused for the same reason.
pub fn try_handover(edit trial: Trial, ring: [Corner]) -> List<Move> {
  before = copy trial.map
  zones = before.zones() + [ZoneId(trial.newest_zone + 1)]
  at = if trial.rng.below(3) == 0 { zones.size - 1 } else { trial.rng.below(zones.size - 1) }
  receiver: Receiver = if at < zones.size - 1 { :existing(zones[at]) } else { :new_zone }
  listed = if trial.rng.below(2) == 0 {
    none
  } else {
    List.filled_by(trial.rng.below(5), _ => any_zone(edit trial))
  }

  givers = listed else before.zones()

  may_give = zones.map(zone => givers.has(zone))
  old_outlines = outlines(before)
  wanted = wanted_handover(trial.city, old_outlines, at, ring, may_give) catch refusal {
    fail same_refusal(refusal, "a handover", () => trial.map.hand_over(receiver, ring, listed))
  }

  broken = wanted.find_where(zone => zone.piece_count > 1)
  handover = trial.map.hand_over(receiver, ring, listed) catch refusal {
    oldest = broken else panic("a sound handover was refused: {refusal}")
    match refusal {
      :zone_in_pieces(zone, pieces) if zone == zones[oldest] and before.zones().has(zone) => {
        check_pieces(trial, pieces, wanted[oldest])
      }
      :new_zone_in_pieces(pieces) if oldest == zones.size - 1 =>
        check_pieces(trial, pieces, wanted[oldest])
      else => panic("a zone in pieces was refused as: {refusal}")
    }

    fail refusal
  }

  expect broken is none and handover.receiver == zones[at]
  if receiver is :new_zone { trial.newest_zone += 1 }

  all = List.filled_by(zones.size, each => each)
  left = all.filter(each => wanted[each].piece_count == 1)
  expect trial.map.zones() == left.map(each => zones[each])
  expect shapes(outlines(trial.map)) == left.map(each => wanted[each].shape)
  expect handover.gifts.map(gift => (gift.zone, gift.is_removed))
    == all.filter(each => wanted[each].gives).map(each => (zones[each], not left.has(each)))

  check_points(trial, before, ring, givers, handover.receiver)
  check_gifts(trial, before, handover)
  handover.moves
}

fn check_pieces(trial: Trial, pieces: [Piece], wanted: WantedZone) {
  found = pieces.map(piece => piece.outline)
  model = Model.of(trial.city, found)
  expect pieces.size == wanted.piece_count
  expect Set.of(shapes(found).flat_map(shape => shape.keys())) == wanted.shape
  for at, piece in pieces {
    expect model.zones[at].is_one_piece() and model.has_area(model.zones[at], piece.area)
  }
}

// Only the points inside the shape change zones, and only if theirs may give.
fn check_points(trial: Trial, before: ZoneMap, ring: [Corner], givers: [ZoneId], receiver: ZoneId) {
  model = Model.of(trial.city, [], ring)
  shape = model.polygon(ring)
  for location in trial.locations {
    was = before.zone_at(location) else panic("it's in the city")
    if_inside = if givers.has(was) { receiver } else { was }
    match shape.locate(model.place(location)) {
      :inside => expect trial.map.zone_at(location) == if_inside
      :outside => expect trial.map.zone_at(location) == was
      :on_border =>
        expect trial.map.zone_at(location) == was or trial.map.zone_at(location) == if_inside
    }
  }
}

// Each zone's area has changed by just what it's said to have given or received.
fn check_gifts(trial: Trial, before: ZoneMap, handover: Handover) {
  var received = area_or_zero(before, handover.receiver)
  for gift in handover.gifts { received = received.plus(gift.area) }
  expect trial.map.area(handover.receiver) == received

  for zone in before.zones().filter(zone => zone != handover.receiver) {
    given = handover.gifts.first_where(gift => gift.zone == zone)?.area else Fraction.whole(0)
    expect area_or_zero(trial.map, zone).plus(given) == before.area(zone)
  }
}

fn area_or_zero(map: ZoneMap, zone: ZoneId) -> Fraction {
  map.area(zone) catch :no_such_zone(_) { Fraction.whole(0) }
}

// Expects the library to refuse an edit as the model did, and returns that refusal.
fn same_refusal<Reason: Equal + Shown + Owned, Answer>(
  wanted: Reason,
  name: Str,
  make_edit: fn() -> Answer fails Reason,
) -> Reason {
  _ = make_edit() catch refusal {
    expect refusal == wanted
    return refusal
  }

  panic("{name} was allowed, though {wanted}")
}

fn position_of(zone: ZoneId, map: ZoneMap) -> Int {
  map.zones().find(zone) else panic("it's on the map")
}
