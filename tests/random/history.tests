// Compares an undo with what a caller saw before the edit, and makes the other calls that can come
// between the two.

import ../../zones { Move, ZoneMap }
import ../helpers { restaurants }
import ./trial { PastEdit, Trial, ZoneView, grid, outlines }

pub fn remember(edit trial: Trial, before: ZoneMap, moves: [Move]) {
  owners = grid(trial.step).map(each => before.zone_at(each))
  trial.edits.push(PastEdit { zones: views(before), locations: trial.locations, owners, moves })
  if trial.edits.size > 20 { _ = trial.edits.remove(0) }
}

// An undo has to bring back all that could be seen before the edit, or be refused if there's none.
pub fn try_undo(edit trial: Trial) -> List<Move> {
  moves = trial.map.undo() catch refusal {
    expect trial.edits.is_empty()
    fail refusal
  }

  past = trial.edits.pop() else panic("an undo was allowed, with no edit left")
  expect views(trial.map) == past.zones
  expect grid(trial.step).map(each => trial.map.zone_at(each)) == past.owners
  if trial.locations == past.locations {
    expect moves == past.moves.map(move => Move { ..move, from: move.to, to: move.from })
  }

  moves
}

// Has the restaurants trade places.
pub fn shuffle_restaurants(edit trial: Trial) -> List<Move> {
  trial.rng.shuffle(edit trial.locations)
  trial.map.set_restaurants(restaurants(trial.locations))
  []
}

// Carries on with a map that has been saved and loaded.
pub fn reload(edit trial: Trial) -> List<Move> {
  loaded = ZoneMap.load(trial.map.save(), restaurants(trial.locations))
  expect loaded.zones() == trial.map.zones() and outlines(loaded) == outlines(trial.map)
  trial.map = loaded
  trial.edits.clear()
  []
}

fn views(map: ZoneMap) -> List<ZoneView> {
  map.zones().map(id => ZoneView {
    id,
    outline: map.outline(id),
    area: map.area(id),
    neighbors: map.neighbors(id),
  })
}
