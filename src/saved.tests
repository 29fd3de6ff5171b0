import random { Rng }
import ./fraction { Fraction }
import ./position { Corner }
import ../tests/helpers { corners }
import ../tests/model { Model, shapes }
import ../zones { ZoneMap }

fn corner(x: i32, y: i32) -> SavedCorner { SavedCorner.of(Position.at(Point { x, y })) }

fn SavedCorner.loaded(self) -> Corner {
  Corner { x: Fraction.of_ratio(@x), y: Fraction.of_ratio(@y) }
}

fn border(from: SavedCorner, to: SavedCorner, left: Int, right: Int) -> SavedBorder {
  SavedBorder { from, to, left: ZoneId(left), right: ZoneId(right) }
}

fn saved_square(borders: [SavedBorder], newest_zone: Int = 3) -> List<u8> {
  outline = [(0, 0), (9, 0), (9, 9), (0, 9)].map(((x, y)) => Point { x: i32(x), y: i32(y) })
  bytes.encode(SavedMap { outline, zones: :divided(borders), newest_zone: ZoneId(newest_zone) })
}

fn upright(x: i32, left: Int, right: Int) -> SavedBorder {
  border(corner(x, 0), corner(x, 9), left, right)
}

test "a save has to hold a sound map" {
  expect decode(saved_square([upright(3, 1, 2), upright(6, 2, 3)])) succeeds

  unsound: List<List<SavedBorder>> = [
    [],
    [upright(3, 1, 1)],
    [upright(3, 1, 2), upright(3, 1, 2)],
    [upright(3, 1, 2), upright(6, 2, 1)],
    [upright(3, 1, 2), upright(6, 3, 2)],
    [upright(12, 1, 2)],
    [upright(3, 0, 2)],
    [upright(3, 1, 4)],
    [border(corner(3, 0), corner(3, 5), 1, 1)],
    [border(corner(3, 3), corner(3, 3), 1, 2)],
  ]

  for borders in unsound { expect decode(saved_square(borders)) fails :damaged_save }
  expect decode(saved_square([upright(3, 1, 2)], Int.max_value())) fails :damaged_save
}

// Returns borders along a few lines that may end anywhere, with any zones beside them.
fn any_borders(edit rng: Rng) -> List<SavedBorder> {
  var borders = List<SavedBorder>()
  for _ in 0..1 + rng.below(3) {
    (left, right) = (1 + rng.below(3), 1 + rng.below(3))
    var line = List.filled_by(2 + rng.below(2), _ => {
      corner(i32(3 * rng.below(5)), i32(3 * rng.below(4)))
    })

    if rng.below(4) == 0 { line.push(line[0]) }
    for at in 1..line.size { borders.push(border(line[at - 1], line[at], left, right)) }
  }

  borders
}

test "whatever loads is a sound map, with the borders that were saved" (seed: u64) {
  var rng = random.new(seed)
  for _ in 0..300 {
    borders = any_borders(edit rng)
    (layout, _) = decode(saved_square(borders)) catch _ { continue }
    outlines = layout.zones.map(zone => layout.outline(zone))
    expect Model.of(layout.city.corners, outlines).is_sound()

    for SavedBorder { from, to, left, right } in borders {
      expect left != right
      expect shapes([layout.outline(left)])[0].has((from.loaded(), to.loaded()))
      expect shapes([layout.outline(right)])[0].has((to.loaded(), from.loaded()))
    }
  }
}

test "a map that has used the last id can still be saved and loaded" {
  var map = ZoneMap.load(saved_square([upright(3, 1, 2)], (1 << 62) - 1), [])
  line = [Point { x: 0, y: 4 }, Point { x: 9, y: 4 }]
  expect map.split(ZoneId(1), line).new_zone == ZoneId(1 << 62)
  expect map.split(ZoneId(2), line) fails :no_ids_left
  expect ZoneMap.load(map.save(), []) succeeds
}

test "once the ids have run out, ground can only be handed to a zone that exists" {
  var map = ZoneMap.load(saved_square([upright(3, 1, 2)], (1 << 62) - 1), [])
  (south, north) = (corners([(0, 0), (5, 0), (0, 3)]), corners([(0, 9), (5, 9), (0, 6)]))
  expect map.hand_over(:new_zone, south, none).receiver == ZoneId(1 << 62)
  expect map.hand_over(:new_zone, north, none) fails :no_ids_left
  expect map.hand_over(:new_zone, [], none) fails :no_ids_left
  expect map.hand_over(:existing(ZoneId(2)), north, none) succeeds
}
