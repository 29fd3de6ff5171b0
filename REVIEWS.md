# Reviews

## 2027-01-07, of 15b50d9
**No bug was found.** These were tried from Rust, on the released crate:
- About 990,000 random splits, merges, drags, handovers and undos in 22,000 small cities, full of
  ties, and some reaching the limits of an `i32`. About 220,000 were accepted. A separate model with
  exact fractions agreed on the refusals, areas, outlines, neighbors, gifts, pieces and moves, and
  nothing panicked. It didn't judge which slides along the outline to refuse, or a refused split's
  reason.
- Undos after 19, 20, 21 and 45 edits, after refusals and loads, and on another thread. Memory stayed
  level over 1,200 maps.
- A save from the first version (fe4d1e7), which loads. A save that's doubled, or cut short at any
  byte, is refused. Of 1,976 one-bit changes, 53 load as a different map, but the owner has settled
  that saves need no checksum.
- The order, sum, float and text of 30,000 pairs of fractions, of up to 3,000 bits.
- Outlines of 20,000 and 200,000 corners, with 50,000 restaurants, and README.md's example.

### For the owner to decide
Each of these follows the rules as they're written, but could hurt a user. The worst is first.

1. **Should a slide past a border's other end be refused? It turns the two zones inside out.** In
   the city (0,0) (100,0) (100,100) (0,100), split zone 1 along (40,0) (45,10) (50,0). Dragging
   (40,0) to (49,0) shrinks zone 2, and to (50,0) is refused. But to (51,0) is accepted: zone 2's
   area goes from 50 to 9,995, and restaurants as far off as (10,90) move to it. NOTES.md takes the
   end to have gone the other way around the city. The moves are reported and an undo mends it, but a
   slip of the mouse would send them all to dispatch. If another border reaches the outline, the
   same drag is refused.
2. **Should there be a limit or a warning for long fractions? Handovers can make them grow without
   bound.** README.md's example, of 2,000 digits and 40 ms, is far from the worst. Start from a
   square of side 20,000, and keep it at 40 zones by random straight cuts. Again and again, hand a
   random zone the triangle of two of its corners and one of a neighbor's, picked at random. After
   524 were accepted, a corner had 98,000 digits, and a handover took 4 s where the first took 1 ms.
   A split took 0.25 s, and the save had grown from 11 KB to 7 MB. With one corner of each triangle
   at a whole-number point, 1,000 handovers made 7,000 digits. Seeking out long corners made a
   handover take 44 s by the 64th.
3. **Is it all right that going back to an older save uses ids again?** Save a new map, and split
   it, which makes zone 2. Load the save and split it elsewhere, and that's zone 2 too. NOTES.md
   says that ids are "never used again, even after a save", but a save can't know of later ids, and
   dispatch may.
4. **Should a closed line always make the island the new zone?** In the city of item 1, splitting
   along (40,40) (60,40) (60,60) (40,60) (40,40) leaves zone 1 as the island, with 400, and gives
   the other 9,600 to zone 2, since that's on the line's right.
5. **Could an outline have 100,000 corners in one narrow strip?** With 200,000 along a side that
   runs due north, a new map takes 80 s and a split 40 s. A circle of as many takes 0.5 s for each,
   and so does such a side with 20,000. README.md names only slanting sides as slow.

An undo after `set_restaurants` does what NOTES.md says, and that question is still open there.
