// Merges two neighboring zones.

import ./layout { Border, Layout, adding_a_border, is_beside, keep_others }
import ./position { Position }
import ./refusal { Refusal, ZoneId }
import ./straighten { straighten_in_turn }
import ./stretches { check_other_zones, keep_places }

pub fn merge(layout: Layout, kept: ZoneId, absorbed: ZoneId) -> Layout fails Refusal {
  claim succeeds == layout.are_neighbors(kept, absorbed)
  claim if succeeds {
    identical(result.city, layout.city) and layout.zones.has(absorbed)
  }

  claim if succeeds {
    every each: ZoneId {
      result.zones.has(each) == (layout.zones.has(each) and each != absorbed)
    }
  }

  claim if succeeds {
    keep_others(result.all_borders(), layout.all_borders(), kept, absorbed)
  }

  claim if succeeds {
    keep_places(layout, result, kept, absorbed) and result.zones.has(kept)
  }

  neighbors = layout.neighbors(kept)
  if not layout.zones.has(absorbed) { fail :no_such_zone(absorbed) }
  if absorbed == kept or not neighbors.has(absorbed) { fail :not_neighbors }

  old_borders = layout.borders()
  var borders = List<Border>(), loose_ends = Set<Position>()
  for done, Border { segment, left, right } in old_borders {
    invariant keep_others(borders, old_borders[..done], kept, absorbed)
      and not is_beside(absorbed, borders)

    border = Border {
      segment,
      left: if left == absorbed { kept } else { left },
      right: if right == absorbed { kept } else { right },
    }

    proof adding_a_border(borders, old_borders[..done], border, old_borders[done], kept, absorbed)
    if border.left == border.right {
      loose_ends.add(segment.from)
      loose_ends.add(segment.to)
    } else {
      borders.push(border)
    }
  }

  if borders.is_empty() { return Layout.undivided(layout.city, kept) }

  straighten_in_turn(edit borders, loose_ends, layout.city)
  merged = Layout.of_borders(layout.city, borders) catch _ {
    panic("joining two neighbors leaves a sound layout")
  }

  if not merged.zones.has(kept) {
    panic("a merged zone has a neighbor unless it's the only zone")
  }

  check_other_zones(layout, merged, kept, absorbed)

  merged
}
