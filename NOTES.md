# Notes

## Open questions about the spec
None.

## Rules that must always hold
1. Every point in the city is in exactly one zone, even on a border, and no other point is in any.
2. An edit or an undo reports every restaurant that changed zones, and no other.
3. The zones' areas add up exactly to the city's, and the city's outline never changes.
4. Borders never cross, and no zone is ever in two pieces.
5. An edit or an undo that's refused changes nothing.
6. Two neighbors always agree on where their border is.
7. A saved map comes back as it was.
8. The fractions that the library returns are equal and ordered just as their values are, whichever
   calls they came from, and whether it's by `compare` or by Rust's `==`, `<`, `min`, `max` or `sort`.
9. A fraction is never printed as a different number.
10. A split along a sound closed line never moves a point that's strictly outside it.
11. A border's end never gets past another's, and never goes the longer way around the city.
12. After a handover, a point strictly inside the shape is in the receiver if its zone could give,
    and else is where it was. A point strictly outside the shape never changes zones.
13. The areas that a handover reports are exactly what each giver lost, and add up to what the
    receiver gained.
14. After an undo, every point is in the zone that it was in just before the edit that was taken
    back.

## Other rules
These are the ones that neither SPEC.md nor README.md gives.

### The map
- A city is one piece, with no holes.
- Restaurants may share a location. A list that repeats an id, or has a restaurant outside the city,
  is refused, and the refusal names it. Moves are listed in the restaurants' order.
- Zone ids count up from 1, and a refused edit uses none. The last is 2^62, and a map that has used
  it refuses a split, or a handover to a new zone.
- Neighbors share a stretch of border, however short it is. Zones that only meet at a corner can't be
  merged.
- An island that touches its surrounding zone's edge at one corner isn't listed as a hole. That
  zone's outer ring goes around it, and has the corner twice.
- A save has no checksum, since the caller's tool keeps the bytes intact.
- The library reads only the numerator and denominator of a fraction that it's given, and doesn't
  check its `sort_key`.

### The edits
- A split has to make exactly two pieces. It's refused if its line crosses itself inside the zone, or
  if any stretch of it there separates nothing, as when it ends inside the zone or in an island. A
  line is never extended.
- A line is given in whole numbers, so it meets a corner that has fractions only if it passes exactly
  through it, as the line that made the corner does.
- A split or a merge never moves a restaurant into or out of any other zone.
- A merge or a handover adds no corner in the middle of a straight border, and removes one that's
  left there when a border that ended at it goes. One that was already there stays, even inside a
  handover's shape. A border always has a corner where it touches the city's outline.
- Apart from an end's way along the outline, a drag is judged by where the corner ends up, and not
  by its path. It can't drop a corner on another corner or a border, drop an inner corner on the
  outline, carry a border over an island or turn an island inside out.
- If two places on the outline are equally near, a border's end slides to the one that comes first,
  going counterclockwise from the first corner that was given.
- In a handover's shape, a whole number that doesn't fit in an `i32` is refused as a corner that the
  map doesn't have. A corner that's refused for its denominator comes back in lowest terms, however
  it was given.
- The pieces in a handover's refusal have the corners that they would have had on the map.
