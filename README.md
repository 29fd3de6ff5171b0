# Delivery zones

An editable map of a city's delivery zones, as a library for Rust. Each border is stored once, so
splitting a zone, merging two or dragging a corner updates both sides. Each edit returns exactly the
restaurants that changed zones, or else is refused and changes nothing.

## Using it

Build the crate, and run the demo in [hosts/rust](hosts/rust/src/main.rs):

    stet release zones.stet --lib rust -o dist/rust
    cargo run --manifest-path hosts/rust/Cargo.toml

In your own program, depend on `stet_zones = { path = "dist/rust" }`.

```rust
use stet_zones::{Corner, Point, Restaurant, RestaurantId, ZoneId, ZoneMap};

fn main() -> Result<(), Box<dyn std::error::Error>> {
    let point = |x, y| Point { x, y };
    let outline = [point(0, 0), point(10, 0), point(10, 10), point(0, 7)];
    let cafe = Restaurant { id: RestaurantId(42), location: point(6, 2) };
    let mut map = ZoneMap::new(&outline, &[cafe])?;

    let split = map.split(ZoneId(1), &[point(5, 0), point(5, 10)])?;
    println!("{:?}", split.moves); // The cafe moves from zone 1 to zone 2.
    println!("{}", map.area(split.new_zone)?); // 185/4

    let drag = map.drag(&Corner::at(&point(5, 0))?, &point(8, 0))?;
    println!("{:?}", drag.moves); // It moves back.
    Ok(())
}
```

| Call | What it does |
|-|-|
| `ZoneMap::new(outline, restaurants)` | Makes a map in which zone 1 is the whole city. |
| `split(zone, line)` | Cuts a zone along a line, which may bend. Only the parts inside the zone count, so start and end on its border or beyond. The piece on the right is the new zone. A closed line cuts out an island. |
| `merge(kept, absorbed)` | Joins two neighbors. |
| `drag(corner, to)` | Moves a corner for every zone that meets there. One on the city's outline slides to the nearest place on the outline. |
| `zone_at(point)` | Returns the zone at a point, or `None` outside the city. |
| `zones()`, `outline(zone)`, `neighbors(zone)`, `area(zone)`, `city_area()`, `restaurants_in(zone)` | Describe the map. |
| `set_restaurants(restaurants)` | Replaces the list of restaurants. |
| `save()`, `ZoneMap::load(bytes, restaurants)` | Turn the zones into bytes for you to store, and back. |

An edit that would make borders cross or leave a zone in two pieces returns a `Refusal` that says why.

**Nothing is rounded.** You give points as any two `i32`s, with x to the east and y to the north. A
cut can meet a border between whole numbers, so corners and areas come back as exact `Fraction`s. Use
`to_float()` to draw them, and pass a `Corner` back as it is to drag it. Order fractions with
`compare`, since Rust's `<` looks at the numerators first.

**A point on a border** belongs to the zone just east of it, or just north if the border runs due
east from there. A point on the city's outline is in the city, and belongs to the zone that has the
outline just counterclockwise of it. [NOTES.md](NOTES.md) has the smaller rules.

**Speed.** Each edit checks the whole map and looks up every restaurant again. That takes about 2 ms
with 40 zones, 300 corners on the outline and 1,000 restaurants, and about 70 ms with 500 zones,
5,000 corners and 50,000 restaurants. `zone_at` then takes about 2 µs.

## How far it's checked

**Proved,** for every call that returns:
- An edit reports exactly the restaurants whose `zone_at` changed, with their old and new zones.
- An edit that's refused changes nothing, and no edit changes the city's outline.
- On every map, each zone's `area` added together is exactly `city_area`. This rests on the checks
  below. That a zone's area is the area inside its `outline` is only tested.
- Comparing two coordinates and finding which side of a line a point is on are exact, and the place
  where a cut crosses a border is exactly on both lines.

**Checked on every edit and every load:** borders don't cross or leave the city, each region of the
city is one zone, and no zone has two regions. The code of those checks is only tested.

**Only tested:** that `zone_at` finds the right zone for every point in the city, borders included;
outlines, neighbors and `restaurants_in`; that an edit has the shape that was asked for, and that a
sound one isn't refused; and saving and loading. Beside the examples, the tests compare random edits
with a plain model that shares no geometry with the library, and redraw a large city from Rust.

## Where things are

| Path | What it has |
|-|-|
| zones.stet | The calls, and the restaurants |
| src/split.stet, merge.stet, drag.stet | The edits, each of which proposes new borders |
| src/layout.stet | Zones, and the checks that proposed borders have to pass |
| src/drawing.stet, city.stet, segment.stet and the rest | Exact geometry, saving and refusals |
| src/proofs/ | Why the areas add up |
| tests/, hosts/rust/ | Tests of whole maps, and the Rust caller, whose tests test/hosts.sh runs |
