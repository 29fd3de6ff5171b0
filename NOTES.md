# Notes

## Open questions about the spec
None.

### Settled by the owner
- A corner goes exactly where a cut meets a border, so corners and areas come back as exact
  fractions. All that the caller draws is in whole numbers, except that a handover's shape may use
  corners that the map has, if their denominators have up to 1,000 digits.
- No drag changes the city's outline. A border's end on the outline slides along it, and the
  outline's own corners can't be dragged.
- A zone may surround another.
- A list with a restaurant outside the city is refused, and the refusal names it.
- Saves need no checksum, since the caller's tool keeps the bytes intact.
- The slow check of a comb of slanting teeth is acceptable, with its limit in README.md.
- The time that exact comparisons cost, in `outline` and a fraction's own methods, is accepted.
- After the list of restaurants changes, an undo reports those on the current list.
- Going back to an older save gives out the later ids again.
- A split is refused if any stretch of its line inside the zone separates nothing, as when it ends
  in an island.
- A shared border makes neighbors, however short it is.
- An outline with 100,000 corners in one narrow strip may be slow, with that limit in README.md.

## Rules that must always hold
1. Every point in the city is in exactly one zone, even on a border, and no other point is in any.
2. An edit or an undo reports every restaurant that changed zones, and no other.
3. The zones' areas add up exactly to the city's, and the city's outline never changes.
4. Borders never cross, and no zone is ever in two pieces.
5. An edit or an undo that's refused changes nothing.
6. Two neighbors always agree on where their border is.
7. A saved map comes back as it was.
8. Comparing two areas, or two corners' coordinates, never gives a wrong answer, whether it's by
   `compare` or by Rust's `<`, `min`, `max` or `sort`.
9. Two fractions that the library returns are equal just when their values are, whichever calls
   they came from.
10. After a handover, a point strictly inside the shape is in the receiver if its zone could give,
    and else is where it was. A point strictly outside the shape never changes zones.
11. The areas that a handover reports are exactly what each giver lost, and add up to what the
    receiver gained.
12. After an undo, every point is in the zone that it was in just before the edit that was taken
    back.
13. A border's end never gets past another's, and never goes the longer way around the city.
14. A fraction is never printed as a different number.
15. A split along a sound closed line never moves a point that's strictly outside it.

## Other rules
- An outline may run in either direction, and may repeat a corner in a row or at both ends. It needs
  three corners, and may not cross or touch itself. A city is one piece, with no holes.
- Restaurants may share a location, but not an id. Moves are listed in the restaurants' order.
- Zone ids count up from 1, and a map never uses one again, even after an undo. A loaded map knows
  only the ids that were used before it was saved. A refused edit uses none. The last is 2^62, and a
  map that has used it refuses a split, or a handover to a new zone.
- A map remembers its latest 20 edits, which are the splits, merges, drags and handovers that were
  accepted, even those that moved nothing. An undo takes back the latest that's left, and the zones
  are then exactly as they were, so one that the edit removed is back under its own id.
- Neighbors share a stretch of border. Zones that only meet at a corner can't be merged.
- A split has to make exactly two pieces. A line that ends inside the zone is refused and not
  extended, and so is one that crosses itself there.
- A line is given in whole numbers, so it meets a corner that has fractions only if it passes exactly
  through it, as the line that made the corner does.
- A split or a merge never moves a restaurant into or out of any other zone.
- A merge removes the corners that it leaves in the middle of a straight border.
- A handover's shape follows the rules for an outline. Each corner is a point, or exactly a corner
  that the map has. A whole number that doesn't fit in an `i32` is neither, and is refused as a
  corner that the map doesn't have.
- A handover adds no corner in the middle of a straight border, and removes one that's left there
  when a border that ended at it goes. One that was already there stays, even inside the shape.
- A handover is refused for the first of these that applies: the receiver doesn't exist, a listed
  zone doesn't (the first in the list is named), the ids have run out, any corner is neither a point
  nor the map's, a corner's denominator is too long, the shape isn't sound, there's no ground to
  take, or a zone would be in pieces.
- A corner that's refused for its denominator comes back in lowest terms, however it was given.
- If a handover would leave several zones in pieces, it names the oldest, and a new zone counts as
  the youngest. The pieces have the corners that they would have had on the map.
- An island that touches its surrounding zone's edge at one corner isn't listed as a hole. That
  zone's outer ring goes around it, and has the corner twice.
- Apart from an end's way along the outline, a drag is judged by where the corner ends up, and not
  by its path. It can't drop a corner on another corner or a border, drop an inner corner on the
  outline, carry a border over an island or turn an island inside out.
- If two places on the outline are equally near, a border's end slides to the one that comes first,
  going counterclockwise from the first corner that was given.
- A save has no restaurants in it, and no edits to undo.
- The library reads only the numerator and denominator of a fraction that it's given, and doesn't
  check its `sort_key`.
