// The loop that picks each edit and its inputs, makes it and checks the map.

import ../../zones { Move, areas_add_up }
import ./edits { try_drag, try_handover, try_merge, try_split }
import ./history { reload, remember, shuffle_restaurants, try_undo }
import ./inputs {
  any_corner, any_end, any_line, any_point, any_shape, any_zone, beside_street, closed_line,
  scribble, street,
}
import ./map_checks { check_moves, check_shapes }
import ./trial { Trial, outlines }

pub type Edit =
  | split
  | split_along_scribble
  | split_along_street
  | split_along_closed_line
  | merge
  | drag
  | slide
  | hand_over
  | hand_over_to_street
  | reload
  | undo
  | shuffle_restaurants

fn make(edit trial: Trial, kind: Edit) -> List<Move> {
  match kind {
    :split => try_split(edit trial, any_zone(edit trial), any_line(edit trial))
    :split_along_scribble => try_split(edit trial, any_zone(edit trial), scribble(edit trial))
    :split_along_street => try_split(edit trial, any_zone(edit trial), street(edit trial))
    :split_along_closed_line => try_split(edit trial, any_zone(edit trial), closed_line(edit trial))
    :merge => try_merge(edit trial)
    :reload => reload(edit trial)
    :undo => try_undo(edit trial)
    :shuffle_restaurants => shuffle_restaurants(edit trial)
    :drag => try_drag(edit trial, any_corner(edit trial), any_point(edit trial))
    :slide => try_drag(edit trial, any_end(edit trial), any_point(edit trial))
    :hand_over => try_handover(edit trial, any_shape(edit trial))
    :hand_over_to_street => try_handover(edit trial, beside_street(edit trial))
  }
}

// Tries an edit, and checks the whole map.
pub fn attempt(edit trial: Trial, kind: Edit) {
  before = copy trial.map
  moves = make(edit trial, kind) catch _ {
    expect outlines(trial.map) == outlines(before)
    check_moves(trial, before, [])
    return
  }

  if kind is not (:reload | :undo | :shuffle_restaurants) { remember(edit trial, before, moves) }
  check_moves(trial, before, moves)
  check_shapes(trial)
}

// Makes edits of these kinds, and checks the whole map after each.
pub fn run(edit trial: Trial, count: Size, kinds: [Edit]) {
  for _ in 0..count { attempt(edit trial, kinds[trial.rng.below(kinds.size)]) }

  // The proof covers the calls that return, and this shows that they do.
  expect areas_add_up(trial.map)

  unsaved = copy trial.map
  moves = reload(edit trial)
  check_moves(trial, unsaved, moves)
}
