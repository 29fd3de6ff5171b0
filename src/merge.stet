// Merges two neighboring zones.

import ./layout { Border, Layout, adding_a_border, is_beside, joining, keep_others, zone_is_alike }
import ./position { Position }
import ./refusal { Refusal, ZoneId }
import ./segment { Segment }
import ./stretches { check_other_zones, keep_places }

pub fn merge(layout: Layout, kept: ZoneId, absorbed: ZoneId) -> Layout fails Refusal {
  claim succeeds == layout.are_neighbors(kept, absorbed)
  claim if succeeds {
    identical(result.city, layout.city) and layout.zones.has(absorbed)
  }

  claim if succeeds {
    every each: ZoneId {
      result.zones.has(each) == (layout.zones.has(each) and each != absorbed)
    }
  }

  claim if succeeds {
    keep_others(result.all_borders(), layout.all_borders(), kept, absorbed)
  }

  claim if succeeds {
    keep_places(layout, result, kept, absorbed) and result.zones.has(kept)
  }

  neighbors = layout.neighbors(kept)
  if not layout.zones.has(absorbed) { fail :no_such_zone(absorbed) }
  if absorbed == kept or not neighbors.has(absorbed) { fail :not_neighbors }

  old_borders = layout.borders()
  var borders = List<Border>(), loose_ends = Set<Position>()
  for done, Border { segment, left, right } in old_borders {
    invariant keep_others(borders, old_borders[..done], kept, absorbed)
      and not is_beside(absorbed, borders)

    border = Border {
      segment,
      left: if left == absorbed { kept } else { left },
      right: if right == absorbed { kept } else { right },
    }

    proof adding_a_border(borders, old_borders[..done], border, old_borders[done], kept, absorbed)
    if border.left == border.right {
      loose_ends.add(segment.from)
      loose_ends.add(segment.to)
    } else {
      borders.push(border)
    }
  }

  if borders.is_empty() { return Layout.undivided(layout.city, kept) }

  // Most loose ends were only bends in the border that's gone, and no other border has them.
  var junctions = Set<Position>()
  for Border { segment, .. } in borders {
    if loose_ends.has(segment.from) { junctions.add(segment.from) }
    if loose_ends.has(segment.to) { junctions.add(segment.to) }
  }

  for end in junctions {
    invariant keep_others(borders, old_borders, kept, absorbed) and not is_beside(absorbed, borders)

    if not layout.city.is_on_outline(end) { remove_if_straight(edit borders, end) }
  }

  merged = Layout.of_borders(layout.city, borders) catch _ {
    panic("joining two neighbors leaves a sound layout")
  }

  if not merged.zones.has(kept) {
    panic("a merged zone has a neighbor unless it's the only zone")
  }

  check_other_zones(layout, merged, kept, absorbed)

  merged
}

// Removes a corner that has become just a place on one straight border. Otherwise daily splits and
// merges would leave ever more of them.
fn remove_if_straight(edit borders: List<Border>, corner: Position) {
  claim every zone: ZoneId { zone_is_alike(zone, borders, old borders) }

  [first, second] = borders.filter(border => border.has_corner(corner)) else return
  arriving = if first.segment.to == corner { first } else { first.reversed() }
  leaving = if second.segment.from == corner { second } else { second.reversed() }
  whole = Frozen.of(Segment(copy arriving.segment.from, copy leaving.segment.to))
  if not whole.passes_through(arriving.segment.to) { return }
  if not leaving.continues(arriving) { panic("only two zones meet where only two borders do") }

  joined = Border { ..arriving, segment: whole }
  proof joining(borders, corner, first, second, arriving, leaving, joined)
  borders.retain(border => not border.has_corner(corner))
  borders.push(joined)
}
