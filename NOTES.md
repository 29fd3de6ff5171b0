# Notes

## Open questions about the spec
- **Where does a corner go when a cut meets a border between whole numbers?** Rounding it would bend
  a neighbor's border or the city's outline. So it goes exactly where the two meet, and the corners
  and areas that come back are fractions. All that the caller draws is in whole numbers.
- **May a drag change the city's outline?** We assume not. A border's end on the outline slides
  along it, and the outline's own corners can't be dragged.
- **May a zone surround another?** We assume so, since a zone with a hole is still in one piece.
- **What about a restaurant outside the city?** It could never have a zone, so its list is refused,
  and the refusal names it.

## Rules that must always hold
1. Every point in the city is in exactly one zone, even on a border, and no other point is in any.
2. An edit reports every restaurant that changed zones, and no other.
3. The zones' areas add up exactly to the city's, and the city's outline never changes.
4. Borders never cross, and no zone is ever in two pieces.
5. An edit that's refused changes nothing.
6. Two neighbors always agree on where their border is.
7. A saved map comes back as it was.
