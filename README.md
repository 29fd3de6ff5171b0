# Delivery zones

This is a library for Rust programs that draw and redraw a city's delivery zones. You give it the
city's outline and its restaurants, and then split zones, merge them, drag their corners or hand
ground from one to another. Your program displays the map and stores it.

Each border is stored once, so an edit updates the zones on both sides. Every point in the city is
in exactly one zone, and each edit tells you exactly which restaurants changed zones. An edit that
would make borders cross or leave a zone in two pieces is refused with a reason, and changes nothing.

## Getting started

The library is written in Stet. These commands build it as a Rust crate, and run the demo in
[hosts/rust](hosts/rust/src/main.rs):

    stet release zones.stet --lib rust -o dist/rust
    cargo run --manifest-path hosts/rust/Cargo.toml

In your own Cargo.toml, depend on that folder, as in `stet_zones = { path = "dist/rust" }`. This
program makes a city with one cafe, edits it three times and undoes the last edit:

```rust
use stet_zones::{Corner, Move, Point, Receiver, Restaurant, RestaurantId, ZoneId, ZoneMap};

fn report(edit: &str, moves: &[Move]) {
    for Move { restaurant, from, to } in moves {
        println!("The {edit} moves restaurant {} from zone {} to {}.", restaurant.0, from.0, to.0);
    }
}

fn main() -> Result<(), Box<dyn std::error::Error>> {
    let point = |x, y| Point { x, y };
    let outline = [point(0, 0), point(10, 0), point(10, 10), point(0, 7)];
    let cafe = Restaurant { id: RestaurantId(42), location: point(6, 2) };
    let mut map = ZoneMap::new(&outline, &[cafe])?;

    let split = map.split(ZoneId(1), &[point(5, 0), point(5, 10)])?;
    report("split", &split.moves);
    let area = map.area(split.new_zone)?;
    println!("The new zone's area is {}, or {}.", area.text()?, area.to_fixed(2)?);

    let drag = map.drag(&Corner::at(&point(5, 0))?, &point(8, 0))?;
    report("drag", &drag.moves);

    let block = [point(5, 1), point(9, 1), point(9, 3), point(5, 3)];
    let shape = block.iter().map(Corner::at).collect::<Result<Vec<_>, _>>()?;
    let handover = map.hand_over(&Receiver::Existing(split.new_zone), &shape, None)?;
    report("handover", &handover.moves);
    println!("It hands over an area of {}.", handover.gifts[0].area.text()?);

    report("undo", &map.undo()?);
    Ok(())
}
```

It prints:

```text
The split moves restaurant 42 from zone 1 to 2.
The new zone's area is 185/4, or 46.25.
The drag moves restaurant 42 from zone 2 to 1.
The handover moves restaurant 42 from zone 1 to 2.
It hands over an area of 78/17.
The undo moves restaurant 42 from zone 2 to 1.
```

### The calls

| Call | What it does |
|-|-|
| `ZoneMap::new(outline, restaurants)` | Makes a map in which zone 1 is the whole city. |
| `split(zone, line)` | Cuts a zone in two along a line, which may bend. |
| `merge(kept, absorbed)` | Joins two neighbors. |
| `drag(corner, to)` | Moves a corner for every zone that meets there. |
| `hand_over(receiver, shape, take_from)` | Gives a zone, or a new one, the ground inside a shape. |
| `undo()` | Takes back the latest edit that hasn't been undone. |
| `zone_at(point)` | Returns the zone at a point, or `None` outside the city. |
| `zones()`, `outline(zone)`, `neighbors(zone)`, `area(zone)`, `city_area()`, `restaurants_in(zone)` | Describe the map. |
| `set_restaurants(restaurants)` | Replaces the list of restaurants. |
| `save()`, `ZoneMap::load(bytes, restaurants)` | Turn the zones into bytes for you to store, and back. |

### Points and fractions

You give a point as any two `i32`s, with x to the east and y to the north. A cut can meet a border
between whole numbers, and nothing is rounded, so corners and areas come back as exact `Fraction`s.
Use `to_float()` to draw them, and pass a `Corner` back as it is to drag it. Rust's `<`, `min`,
`max`, `sort`, `==` and hashing follow a fraction's exact value, and corners sort by x and then by y.

Printing a fraction directly with `{}` doesn't compile. As in the example, use `text()` for its exact
value, or `to_fixed(2)` to round it to two places, with a tie going to the even digit.
**Never give a precision such as `{:.2}` to those texts, or to a `numerator` or a `denominator`.**
Rust would keep only the first two characters, and print 185 as `18`.

You can read a fraction's two numbers, and make it again with
`Fraction::new(&area.numerator, &area.denominator)?`. That reduces the fraction, and rejects a
denominator that isn't positive. It also works out the `sort_key` that Rust compares, so make a new
fraction and don't set the fields of an old one.

## The finer rules

These are the rules that you're most likely to meet. [NOTES.md](NOTES.md) has the rest.

### Outlines and borders

A city's outline has to be a *sound ring*, which has at least three corners and doesn't cross or
touch itself. It may run in either direction, and may repeat a corner in a row or at both ends.

A point on a border belongs to the zone just east of it, or just north if the border runs due east
from there. A point on the city's outline is in the city, and belongs to the zone that has the
outline just counterclockwise of it.

### Splitting

Only the parts of the line inside the zone count, so start and end it on the zone's border or beyond.
The new zone is the piece on the line's right, unless the line ends where it began and is a sound
ring. The new zone is then the piece inside it, whichever way it was drawn, and even if it reaches
beyond the zone. Such a closed line that's all inside the zone cuts out an island, so one zone may
surround another.

### Dragging

A corner inside the city goes to the point that you give. A border's end on the city's outline, or
the tip of an island that touches it, slides to the nearest place on the outline. The outline itself
can't be dragged.

A slide goes the shorter way along the outline, where each stretch measures its east-west distance
plus its north-south distance. If that way passes any border's end, the drag is refused with
`BordersCross`. If the two ways are equally long, one clear way is enough. So a slide of more than
halfway around the city takes more than one drag.

### Handing over ground

The shape is a sound ring of `Corner`s. Each is made by `Corner::at(point)`, or is one that the map
has now, from `outline`. The shape may run along borders, pass through corners and reach beyond the
city. With a list in `take_from`, only those zones give ground.

You get back the receiver's id, the moves, and a `Gift` from each zone that gave ground, oldest first,
with its exact area. A zone that gave all that it had is removed, and its gift says so.

A `HandoverRefusal` gives the first of these reasons that applies:
1. `NoSuchZone` names the receiver if it doesn't exist, or else the first listed zone that doesn't.
2. `NoIdsLeft` means that there's no id for a new zone.
3. `NoSuchCorner` means that a corner is neither a point nor one of the map's.
4. `DenominatorTooLong` gives the shape's first corner whose x or y, in lowest terms, has a
   denominator of more than 1,000 digits. Use a whole-number point instead, or drag the corner to
   one. Such corners can still be made, saved, loaded and dragged.
5. `TooFewCorners` or `ShapeCrossesItself` means that the shape isn't a sound ring.
6. `NoGroundToTake` means that no zone that may give has ground in the shape, as with an empty list.
7. `ZoneInPieces` names the oldest zone that would be in pieces, and `NewZoneInPieces` means that
   only the new one would be. Both give each piece's outline and area, so you can see which tip the
   shape cuts off.

### Undoing and saving

An undo puts the zones back exactly as they were before a split, merge, drag or handover that was
accepted, even one that moved nothing. A zone that the edit removed comes back under its own id.
Call it again to go further back, by up to 20 edits. With none left it returns
`UndoRefusal::NothingToUndo`. There's no redo.

You get the edit's moves in the same order, each with its zones swapped. But an undo doesn't take
back `set_restaurants`. If the list has changed since the edit, you get the restaurants on the
current list that change zones, in that list's order.

A save has no restaurants in it, and no edits to undo. A map never uses a zone's id twice, even after
an undo. But a loaded map knows only the ids that were used before it was saved, so **going back to
an older save gives out the later ids again.**

## Speed and limits

Each edit checks the whole map and looks up every restaurant again, so its time depends on the size
of the map. It takes about 2 ms with 40 zones, 300 corners on the outline and 1,000 restaurants, and
about 70 ms with 500 zones, 5,000 corners and 50,000 restaurants. On that larger map, a handover of
50 corners takes about half as long again as a split, an undo is quicker than a split, and `zone_at`
takes about 2 µs. Remembering 20 edits there takes about 35 MB.

A few cases are known to be slow, and are accepted as limits:
- Long slanting sides that lie side by side are each tried against all the others. An outline that's
  a comb of 1,000 such teeth takes 2 or 3 seconds to check, and four times as long with twice as
  many. A comb is slow as a shape too, so one that makes 10,000 pieces takes about 7 seconds to refuse.
- An outline with 100,000 corners in one narrow strip may be slow. With 200,000 along a side that
  runs due north, a new map takes about 80 seconds, and a split 40.
- Drawing shapes again and again from corners with fractions makes ever longer fractions, and slower
  edits. That's why a shape's denominators are limited to 1,000 digits. After 1,000 such handovers on
  40 zones, one can take about 0.2 seconds, and a save about 1 MB.
- Each fraction's sort key costs a little time in `outline` and in the fraction's own methods. It
  shows most in `plus`, which takes about 60 ms to add up the areas of 300 zones.

## What's proved, and what's only tested

Stet's compiler proves the claims that are written beside the code, for every possible input.

### Proved

These hold for every call that returns:
- No two borders cross, overlap or touch, except at an end of both, and the same goes for a border
  and the city's outline. Each border is between two different zones.
- An edit or an undo reports exactly the restaurants whose `zone_at` changed, with their old and new
  zones.
- An edit or an undo that's refused changes nothing, and none changes the city's outline.
- The map remembers up to 20 accepted edits, and forgets the oldest only to make room. A new or
  loaded map remembers none, and `set_restaurants` loses none.
- An undo puts the zones back exactly as they were before the latest edit that's remembered, so every
  point is in the zone that it was in then. The earlier edits can still be undone, and an undo is
  refused just when none is left.
- An undo right after an edit returns that edit's moves turned around.
- A split adds one zone and removes none. A merge removes the absorbed zone, adds none, and keeps
  all those that it doesn't name.
- A new zone gets the next id, which the map has never used, even for a zone that was undone. For a
  loaded map, that only covers the ids that were used before it was saved.
- A drag keeps every zone. It moves the borders' ends that were at the corner to the place that it
  returns, and no other end. That this is the right place is only tested.
- In a handover, each gift's area is exactly what its zone lost. The gifts are oldest first, with no
  zone twice and none from the receiver.
- No shape is accepted that has a corner with a denominator of over 1,000 digits in lowest terms. A
  refusal for that reason gives the first such corner. That this keeps edits quick is only tested.
- The zones' areas add up to exactly `city_area`.
- `neighbors` lists just the zones that share a border with the one that's given, and
  `restaurants_in` lists just the restaurants whose `zone_at` is that zone.
- `set_restaurants` refuses a list just when a restaurant is outside the city, or an id is repeated.
- Comparing two fractions and finding which side of a line a point is on are exact, and the place
  where a cut crosses a border is exactly on both lines.
- Every fraction that a call returns is in lowest terms, and two of them are `==` just when their
  values are equal. Their sort keys, compared item by item, are in the order of their values.

Some of those, such as the first, hold because each edit and load is checked, and is refused if it
would break them. It isn't proved that a split, drag or handover is accepted when it should be.

### Checked on every call

The code that traces the zones from the borders isn't proved, and nor is the code that finds a
handover's borders. Their results have to pass checks that are proved to be enough. If either went
wrong, the call would panic or be refused, and would never leave a map that breaks these rules:
- Every whole-number point in the city is in exactly one zone, by the rule for borders above, and
  `zone_at` returns that zone. No other point is in any. Each edit, load and new map is checked, for
  all such points at once. Points with fractions, which `zone_at` can't be given, aren't covered.
- A split only moves points from the zone that was split to the new one. A merge keeps the kept zone,
  gives it all of the absorbed zone's points, and moves no others.
- A merge is refused only if the two zones share no border.
- After a handover, a whole-number point inside the shape is in the receiver if its zone could give,
  and every other is where it was. Points on the shape's sides follow the rule for borders. Points
  on the city's outline are only tested.
- A handover's gifts add up to what the receiver gained. The zones afterward are the receiver, and
  all the old ones but those whose gifts say that they were removed.

It isn't proved that no call panics. If an edit did, Rust would get an `Error::Call`, and the map
would be closed, so all that wasn't saved would be lost.

### Only tested

Every edit and load checks that no zone is in two pieces, but that check is only tested. It's proved
that each region that's traced has its own zone, but not that a traced region is all in one piece.

It's also only tested:
- that values pass unchanged between Rust and the library
- that `text` and `to_fixed` give the right digits, and that Rust can't print a fraction directly
- that Rust orders fractions by their sort keys, and corners by x and then by y
- that a cut follows its line, with the new zone on its right or inside a closed line, so that no
  point outside a closed line moves
- that a merge leaves no stray corner
- where a dragged corner lands, and which ground each zone has after a drag
- that a slide goes the shorter way, and passes no border's end
- which zone a point on the city's outline is in after a handover, and which corners it leaves
- that a handover has a gift from just the zones that lost ground
- that a split, a drag or a handover is refused only when it should be, and that a refusal gives the
  right reason and the right pieces
- that the city has the outline that was given, and that a bad one is refused for the right reason
- that `outline` lists the right corners, and so that what you draw matches `area` and `zone_at`
- the order of what `zones`, `neighbors` and `restaurants_in` list
- that an undo's moves are still the edit's turned around when later edits were undone first
- that a saved map loads, with the same outline and borders

Beside the examples, the tests make random splits, merges, drags, slides and handovers, with lines
of up to dozens of bends, and in cities of random shapes. A plain model, which shares no geometry
with the library, says what shapes each should leave or why it should be refused, and which one zone
each point of a grid is in. Random undos are compared with what a caller saw before each edit. The
tests also load arbitrary borders. From Rust, they redraw a large city, time a handover and an undo
there against a split, time each kind of edit along streets with 12,000 bends, time hundreds of
handovers from a map's own corners, and compare every pair of the fractions that random maps and
sums return.

## Where things are

| Path | What it has |
|-|-|
| zones.stet | The calls, the restaurants and the edits to undo |
| src/split.stet, merge.stet, drag.stet, handover.stet | The edits, each of which proposes new borders |
| src/ring.stet | The rule for a sound ring, which an outline, a shape and a closed line share |
| src/straighten.stet | The corners that a merge or a handover takes out of straight borders |
| src/shape.stet, overlay.stet, gifts.stet | A handover's shape, where it meets the map and the areas that it reports |
| src/layout.stet | Zones, and the checks that proposed borders have to pass |
| src/sweep.stet, stretches.stet, grounds.stet | The proved checks of the zones that were traced, and of the ground that was handed over |
| src/fraction.stet, expansion.stet | The fractions that a caller gets, and their sort keys |
| src/drawing.stet, city.stet, segment.stet and the rest | Exact geometry, saving and refusals |
| src/proofs/ | Why borders are apart, each point has one zone, edits leave the others alone, an undo takes one back, the areas add up and fractions are in order |
| src/*.tests | The tests of the module with the same name |
| tests/ | Tests of whole maps, their shared helpers and the model |
| tests/random/ | The inputs, checks and loop that tests/random_edits.tests uses |
| hosts/rust/ | The Rust demo and its tests, whose shared helpers are in its tests/common/ |
| test/ | A script that runs the Rust tests and the example above, as part of `stet test --scripts` |
| slow/ | A test that takes about a minute, which `stet test` doesn't run |
| proofs/, saved/ | The proofs that `stet prove` has saved, and the formats of a save that `stet accept` has recorded |
