# Reviews

## 2027-01-07, of 15b50d9
**No bug was found.** These were tried from Rust, on the released crate:
- About 990,000 random splits, merges, drags, handovers and undos in 22,000 small cities, full of
  ties, and some reaching the limits of an `i32`. About 220,000 were accepted. A separate model with
  exact fractions agreed on the refusals, areas, outlines, neighbors, gifts, pieces and moves, and
  nothing panicked. It didn't judge which slides along the outline to refuse, or a refused split's
  reason.
- Undos after 19, 20, 21 and 45 edits, after refusals and loads, and on another thread. Memory stayed
  level over 1,200 maps.
- A save from the first version (fe4d1e7), which loads. A save that's doubled, or cut short at any
  byte, is refused. Of 1,976 one-bit changes, 53 load as a different map, but the owner has settled
  that saves need no checksum.
- The order, sum, float and text of 30,000 pairs of fractions, of up to 3,000 bits.
- Outlines of 20,000 and 200,000 corners, with 50,000 restaurants, and README.md's example.

### For the owner to decide
Each of these follows the rules as they're written, but could hurt a user. The worst is first.

1. **Should a slide past a border's other end be refused? It turns the two zones inside out.** In
   the city (0,0) (100,0) (100,100) (0,100), split zone 1 along (40,0) (45,10) (50,0). Dragging
   (40,0) to (49,0) shrinks zone 2, and to (50,0) is refused. But to (51,0) is accepted: zone 2's
   area goes from 50 to 9,995, and restaurants as far off as (10,90) move to it. NOTES.md takes the
   end to have gone the other way around the city. The moves are reported and an undo mends it, but a
   slip of the mouse would send them all to dispatch. If another border reaches the outline, the
   same drag is refused.
2. **Should there be a limit or a warning for long fractions? Handovers can make them grow without
   bound.** README.md's example, of 2,000 digits and 40 ms, is far from the worst. Start from a
   square of side 20,000, and keep it at 40 zones by random straight cuts. Again and again, hand a
   random zone the triangle of two of its corners and one of a neighbor's, picked at random. After
   524 were accepted, a corner had 98,000 digits, and a handover took 4 s where the first took 1 ms.
   A split took 0.25 s, and the save had grown from 11 KB to 7 MB. With one corner of each triangle
   at a whole-number point, 1,000 handovers made 7,000 digits. Seeking out long corners made a
   handover take 44 s by the 64th.
3. **Is it all right that going back to an older save uses ids again?** Save a new map, and split
   it, which makes zone 2. Load the save and split it elsewhere, and that's zone 2 too. NOTES.md
   says that ids are "never used again, even after a save", but a save can't know of later ids, and
   dispatch may.
4. **Should a closed line always make the island the new zone?** In the city of item 1, splitting
   along (40,40) (60,40) (60,60) (40,60) (40,40) leaves zone 1 as the island, with 400, and gives
   the other 9,600 to zone 2, since that's on the line's right.
5. **Could an outline have 100,000 corners in one narrow strip?** With 200,000 along a side that
   runs due north, a new map takes 80 s and a split 40 s. A circle of as many takes 0.5 s for each,
   and so does such a side with 20,000. README.md names only slanting sides as slow.

An undo after `set_restaurants` does what NOTES.md says, and that question is still open there.

## 2027-01-07, of f93cbaf
**One bug was found,** in how fractions are printed. None was found in the map itself.

### The bug: an area or a coordinate printed with `{:.2}` comes out as a different number
- **Input.** Make the city (0,0) (10,0) (10,10) (0,7), and split zone 1 along (5,0) (5,10), as in
  README.md. Then run `println!("{:.2}", map.area(ZoneId(2))?)`, which is README.md's line with two
  decimal places asked for.
- **The right answer** is `46.25`, or else the whole of `185/4`. README.md says that nothing is
  rounded and shows a fraction being printed, and this is how Rust asks for a number's places.
  README.md suggests `to_float()` for drawing, which works, but gives no warning of this. In the
  ticket on `<` (d54823b), the owner rejected code that "compiles, runs, and gives a wrong answer
  with no sign of it".
- **What it did.** It printed `18`, with no warning or error. Zone 1's 155/4 prints as `15`, beside
  the city's `85`. With `{:.1}`, the corner (5,17/2) prints as (5,1), (10,10) as (1,1), and a gift
  of 2,250,000 as `2`. `{:.0}` prints nothing. A `numerator` goes wrong in the same way.

### What else was tried
These were from Rust, on the released crate:
- What the last review didn't judge: about 230,000 slides along the outline and 500,000 splits, with
  220,000 inner drags, in 16,000 small cities, many with islands. A separate exact model agreed on
  which to refuse and why, and on the outlines after the 280,000 that were accepted. It followed
  the library on item 1 below, and NOTES.md on a slide past all the other ends. Nothing panicked.
- Fractions with a zero or negative denominator, a negative zero or padded digits, and the least and
  greatest ids. Each bad one was refused, and the map stayed open and unchanged. Eight threads read
  one map at once, and a handover ran on a stack of 128 KB.
- Other kinds of large map, with 50,000 restaurants: 2,000 zones, 1,024 islands, 200 nested rings,
  500 zones that meet at one corner, and a city with a very long spur. No edit, undo or load that was
  timed took over 0.4 s, and the areas added up. Adding the 2,000 with `plus` took 7 s, a kind of
  cost that the owner has accepted.

### For the owner to decide
1. **Should a line that makes exactly two pieces be refused because it ends in an island?** In the
   city (0,0) (100,0) (100,100) (60,100) (60,30) (40,30) (40,100) (0,100), hand the box from (70,50)
   to (90,70) to a new zone. Splitting zone 1 along (-10,60) (80,60) cuts off the west arm, and both
   ends are beyond the zone, as README.md asks. It's refused with "the line doesn't go right across
   the zone". That may be wanted, since the stretch in the east arm separates nothing, but neither
   README.md nor NOTES.md gives the rule.
2. **Should a border that's too short to see make two zones neighbors?** As NOTES.md says, a cut
   that's aimed at a corner with fractions can miss it. In the box from (0,0) to (12000,12000),
   split zone 1 along (0,6000) (12000,6001) and along (6000,6000) (6001,12000), and zone 2 along
   (6000,0) (6000,6001). That looks like a crossroads, but it's two corners 0.00008 apart. So the
   diagonal zones 1 and 4 are neighbors, and can be merged into what looks like two pieces, while
   2 and 3 can't. Dragging the corner (6000,12001/2) to (6000,6000) is accepted, and dragging the
   other there is refused.
