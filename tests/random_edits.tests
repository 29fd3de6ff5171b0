// Makes random edits, and compares the results with the model. The helpers are in random/.

import ../src/position { Corner }
import ./model { Model, side_of }
import ./model_edits { is_sound_loop }
import ./random/inputs { any_end, any_point, any_zone, closed_line, line_across }
import ./random/map_checks { keeps_half_the_outline }
import ./random/runner { Edit, attempt, run }
import ./random/trial { cities, new_trial, outlines, trial_in_any_city }

test "random edits keep every rule" (seed: u64) {
  set_time_limit(120s)
  var trial = new_trial(seed, cities.size)
  run(edit trial, 30, [:split, :split, :merge, :drag, :drag])
}

test "random edits keep every rule in a city of any shape" (seed: u64) {
  set_time_limit(120s)
  var trial = trial_in_any_city(seed)
  run(edit trial, 30, [:split, :split, :split_along_scribble, :merge, :drag, :slide, :reload])
}

test "lines with many bends split a zone just when they should" (seed: u64) {
  set_time_limit(120s)
  var trial = new_trial(seed, cities.size)
  run(edit trial, 30, [:split_along_scribble, :split_along_scribble, :split_along_scribble, :merge])
}

test "closed lines split a zone just when they should, and make the proper piece new" (seed: u64) {
  set_time_limit(120s)
  var trial = new_trial(seed, cities.size)
  run(edit trial, 20, [:split_along_closed_line, :split_along_closed_line, :merge])
}

test "a border's end slides to the nearest place, just when it should" (seed: u64) {
  set_time_limit(120s)
  var trial = new_trial(seed, cities.size)
  run(edit trial, 30, [:split, :split_along_scribble, :merge, :slide, :slide, :slide, :slide])
}

test "merges leave no stray corners, and no id is used again even after a save" (seed: u64) {
  set_time_limit(120s)
  var trial = new_trial(seed, cities.size)
  run(edit trial, 40, [:split, :split, :split, :merge, :merge, :reload])
}

test "borders that follow streets keep every rule" (seed: u64) {
  set_time_limit(120s)
  var trial = new_trial(seed, cities.size, small_step: 5)
  run(edit trial, 8, [:split_along_street, :split_along_street, :split_along_street, :merge, :drag])
}

test "a handover takes just the ground that it should, or is refused for the right reason" (
  seed: u64,
) {
  set_time_limit(120s)
  var trial = new_trial(seed, cities.size)
  run(edit trial, 4, [:split])
  run(edit trial, 25, [:hand_over])
}

test "handovers and the other edits work on each other's maps, in a city of any shape" (seed: u64) {
  set_time_limit(120s)
  var trial = trial_in_any_city(seed)
  run(edit trial, 30, [:hand_over, :hand_over, :hand_over, :split, :merge, :drag, :slide, :reload])
}

test "shapes that follow streets keep every rule" (seed: u64) {
  set_time_limit(120s)
  var trial = new_trial(seed, cities.size, small_step: 5)
  run(edit trial, 6, [:split_along_street, :hand_over_to_street, :hand_over])
}

test "undos take back edits of every kind, whatever calls come between" (seed: u64) {
  set_time_limit(120s)
  var trial = trial_in_any_city(seed)
  edits: List<Edit> = [:split, :split, :merge, :drag, :slide, :hand_over]
  run(edit trial, 40, edits + edits + [:undo, :undo, :undo, :undo, :shuffle_restaurants, :reload])
}

test "undos go back through 20 edits of every kind, and no further" (seed: u64) {
  set_time_limit(120s)
  var trial = new_trial(seed, cities.size)
  edits: List<Edit> = [:split, :merge, :drag, :slide, :hand_over]
  while trial.edits.size < 20 { attempt(edit trial, edits[trial.rng.below(edits.size)]) }
  for kind in edits { attempt(edit trial, kind) }
  run(edit trial, 21, [:undo])
}

test "a straight line splits a convex zone whenever it has corners on both sides" (seed: u64) {
  var trial = new_trial(seed, 2)
  for _ in 0..12 {
    (zone, line) = (any_zone(edit trial), line_across(edit trial))
    model = Model.of(trial.city, [trial.map.outline(zone)])
    ends = (model.place(line[0]), model.place(line[1]))
    sides = model.zones[0].rings[0].map(corner => side_of(ends, corner))
    if not (sides.has(1) and sides.has(-1)) {
      expect trial.map.split(zone, line) fails :line_does_not_divide
      continue
    }

    split = trial.map.split(zone, line)
    pieces = Model.of(trial.city, [trial.map.outline(zone), trial.map.outline(split.new_zone)])
    cut = (pieces.place(line[0]), pieces.place(line[1]))
    expect pieces.zones[0].rings[0].all(corner => side_of(cut, corner) >= 0)
    expect pieces.zones[1].rings[0].all(corner => side_of(cut, corner) <= 0)
  }
}

test "no slide hands over more than half of the city's outline" (seed: u64) {
  set_time_limit(120s)
  var trial = trial_in_any_city(seed)
  for _ in 0..4 {
    attempt(edit trial, :split)
    for _ in 0..10 {
      before = outlines(trial.map)
      _ = trial.map.drag(any_end(edit trial), any_point(edit trial)) catch _ { continue }
      expect keeps_half_the_outline(trial.city, before, outlines(trial.map))
    }
  }
}

test "a split along a sound closed line moves no point that's outside it" (seed: u64) {
  set_time_limit(120s)
  var trial = trial_in_any_city(seed)
  model = Model.of(trial.city, [])
  for _ in 0..20 {
    (zone, line, before) = (any_zone(edit trial), closed_line(edit trial), copy trial.map)
    _ = trial.map.split(zone, line) catch _ { continue }
    if not is_sound_loop(model, line) { continue }

    circled = model.polygon(line.map(each => Corner.at(each)))
    outside = trial.locations.filter(each => circled.locate(model.place(each)) == :outside)
    expect outside.all(each => trial.map.zone_at(each) == before.zone_at(each))
  }
}
