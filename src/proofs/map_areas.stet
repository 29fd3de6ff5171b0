// The rule that the areas add up, stated with the calls that a user makes.

part of zones

import big { Integer }
import ../drawing { Edge, edges_on_grid, face_cells, faces_cancel }
import ../layout { zone_cells }
import ../ratio { counts_add, equal_counts, same_ratio }
import ../segment { cells_per_unit, total_cells }

// This is proved to return true for every map, so nothing needs to call it.
pub fn areas_add_up(map: ZoneMap) -> Bool {
  claim succeeds and result

  spec edges = map.layout.drawing.edges
  fine = fine_grid(map.layout.drawing.edges)
  spec grid = fine.value()

  zones = map.zones()
  var total = Fraction.whole(0)
  for at, zone in zones {
    invariant total.ratio()
      .is_ratio(zones[..at].sum(each => zone_cells(map.layout, each, grid)), cells_per_unit(grid))

    area = map.area(zone)
    sum = total.plus(area)
    proof counts_add(
      sum.ratio(),
      total.ratio(),
      area.ratio(),
      zones[..at].sum(each => zone_cells(map.layout, each, grid)),
      zone_cells(map.layout, zone, grid),
      cells_per_unit(grid),
    )
    total = sum
  }

  city = map.city_area()
  proof permutation_sum(zones, map.layout.zones, each => zone_cells(map.layout, each, grid))
  proof zones_are_faces(map.layout, map.layout.zones.size, grid)
  proof faces_cancel(map.layout.drawing, grid)

  // The city's area has the same value once it's reduced.
  spec swept = map.layout.city.area()
  proof same_ratio(
    city.ratio(),
    swept.numerator.value(),
    swept.denominator.value(),
    total_cells(map.layout.city.sides, grid),
    cells_per_unit(grid),
  )
  proof equal_counts(
    total.ratio(),
    city.ratio(),
    total_cells(map.layout.city.sides, grid),
    cells_per_unit(grid),
  )
  total.compare(city) == 0
}

proof fn zones_are_faces(layout: Layout, count: Int, grid: Int) {
  require 0 <= count <= layout.zones.size

  spec edges = layout.drawing.edges

  claim layout.zones[..count].sum(zone => zone_cells(layout, zone, grid))
      + face_cells(edges, 0, grid)
    == range_list(0, count + 1).sum(face => face_cells(edges, face, grid))

  if count > 0 { zones_are_faces(layout, count - 1, grid) }
}

// Returns a grid that has every corner on it.
fn fine_grid(edges: [Edge]) -> Integer {
  claim result.value() > 0 and edges_on_grid(edges, result.value())

  var grid = Integer.from_int(1)
  for at, edge in edges {
    invariant grid.value() > 0 and edges_on_grid(edges[..at], grid.value())

    (from, to) = (edge.segment.from.scale, edge.segment.to.scale)
    finer = grid.mul(from.mul(to))
    prove every earlier in edges[..at] { earlier.segment.is_on_grid(finer.value()) } by {
      multiple_of_multiple(
        earlier.segment.from.scale.value(),
        grid.value(),
        from.value() * to.value(),
      )
      multiple_of_multiple(
        earlier.segment.to.scale.value(),
        grid.value(),
        from.value() * to.value(),
      )
    }

    // This edge's start is on the finer grid too.
    proof multiple_of_multiple(from.value(), from.value(), grid.value() * to.value())

    // So is its end.
    proof multiple_of_multiple(to.value(), to.value(), grid.value() * from.value())
    grid = finer
  }

  grid
}

proof fn multiple_of_multiple(scale: Int, grid: Int, factor: Int) {
  require scale > 0, grid > 0, factor > 0, grid % scale == 0

  claim (grid * factor) % scale == 0
}
