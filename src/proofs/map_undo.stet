// The rule that an undo takes an edit back, stated as a user would see it.

part of zones

// Every edit claims what this requires of the maps before and after it. It's proved to return true,
// so nothing needs to call it.
pub fn undo_takes_back(
  before: ZoneMap,
  moves: [Move],
  take map: ZoneMap,
  point: Point,
) -> ProofOnly<Bool> {
  proved require is_exact_report(moves, before, map) and remembers(map, before)

  claim succeeds and result

  spec edited = map
  undone = map.undo()
  proof changes_turn_around(
    before.assignments, edited.assignments, map.assignments, edited.assignments.size,
  )
  (was, is_now) = (before.zone_at(point), map.zone_at(point))
  proof_only(
    undone == moves.map(move => Move { ..move, from: move.to, to: move.from })
      and identical(map.layout, before.layout)
      and is_now == was
  )
}

proof fn changes_turn_around(
  before: [Assignment],
  edited: [Assignment],
  undone: [Assignment],
  count: Int,
) {
  require 0 <= count <= before.size, before.size == edited.size, before.size == undone.size
  require every at, each in before {
    each.restaurant == edited[at].restaurant and each == undone[at]
  }

  claim changes(edited, undone[..count])
    == changes(before, edited[..count]).map(move => Move { ..move, from: move.to, to: move.from })

  if count > 0 { changes_turn_around(before, edited, undone, count - 1) }
}
