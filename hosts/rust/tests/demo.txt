Split the city from west to east
  Noodle Bar moves from zone 1 to zone 2
  Taqueria moves from zone 1 to zone 2
Split the north
  Pizzeria moves from zone 1 to zone 3
Drag the corner where the three zones meet
  Dosa House moves from zone 1 to zone 2
Drag it out of the city
  Refused: borders would cross or touch
Merge the south into the north, by mistake
  Noodle Bar moves from zone 2 to zone 1
  Taqueria moves from zone 2 to zone 1
  Dosa House moves from zone 2 to zone 1
Undo that
  Noodle Bar moves from zone 1 to zone 2
  Taqueria moves from zone 1 to zone 2
  Dosa House moves from zone 1 to zone 2
Merge the northeast into the south
  Pizzeria moves from zone 3 to zone 2
Hand some blocks to a new zone
  Noodle Bar moves from zone 2 to zone 4
  Dosa House moves from zone 2 to zone 4
  Zone 1 gives an area of 352.7
  Zone 2 gives an area of 1658.6
The city's area is 5960
  Zone 1 has area 1216378500/5513363 and neighbors [2, 4]
    (46.1, 65.0) (55.0, 75.3) (23.0, 71.0) (21.1, 65.0)
  Zone 2 has area 13316754555/3572038 and neighbors [1, 4]
    (55.0, 75.3) (46.1, 65.0) (50.0, 65.0) (50.0, 10.0) (10.0, 10.0) (10.0, 30.9) (0.0, 0.0) (100.0, 7.0) (90.0, 80.0)
  Zone 4 has area 6568975/3266 and neighbors [1, 2]
    (10.0, 10.0) (50.0, 10.0) (50.0, 65.0) (46.1, 65.0) (21.1, 65.0) (10.0, 30.9)
