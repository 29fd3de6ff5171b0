Split the city from west to east
  Noodle Bar moves from zone 1 to zone 2
  Taqueria moves from zone 1 to zone 2
Split the north
  Pizzeria moves from zone 1 to zone 3
Drag the corner where the three zones meet
  Dosa House moves from zone 1 to zone 2
Drag it out of the city
  Refused: borders would cross or touch
Merge the northeast into the south
  Pizzeria moves from zone 3 to zone 2
The city's area is 5960
  Zone 1 has area 2727245/4757 and neighbors [2]
    (40.0, 58.0) (55.0, 75.3) (23.0, 71.0) (13.0, 40.0)
  Zone 2 has area 25624475/4757 and neighbors [1]
    (55.0, 75.3) (40.0, 58.0) (13.0, 40.0) (0.0, 0.0) (100.0, 7.0) (90.0, 80.0)
