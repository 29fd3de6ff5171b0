// A zone that keeps its borders and its stretches of outline keeps its places.

part of stretches

import ../drawing { Edge, winding }
import ../layout { border_winding, borders_along, keep_others }
import ../position { Position }
import ../segment { total_passage, ways_on }

spec fn stretches_along(edges: [Edge], zones: [ZoneId]) -> [Stretch] {
  edges.filter_map(edge => {
    if edge.right != outside { return none }
    Stretch { segment: edge.segment, zone: try zones.get(edge.left - 1) }
  })
}

spec fn all_stretches(layout: Layout) -> [Stretch] {
  stretches_along(layout.drawing.edges, layout.zones)
}

spec fn stretch_winding(stretches: [Stretch], zone: ZoneId, place: Position) -> Int {
  stretches.sum(each => if each.zone == zone { each.segment.passage(place) } else { 0 })
}

spec fn stretches_from(stretches: [Stretch], zone: ZoneId, place: Position) -> Int {
  stretches.count(each => each.zone == zone and each.segment.leads_from(place))
}

spec fn agree_at(a: [Stretch], b: [Stretch], zone: ZoneId, place: Position) -> Bool {
  stretch_winding(a, zone, place) == stretch_winding(b, zone, place)
    and stretches_from(a, zone, place) == stretches_from(b, zone, place)
}

spec fn keep_stretches(a: [Stretch], b: [Stretch], first: ZoneId, second: ZoneId) -> Bool {
  every zone: ZoneId {
    every place: Position {
      zone == first or zone == second or agree_at(a, b, zone, place)
    }
  }
}

proof fn all_or_none(group: [Stretch], is_ours: Bool, zone: ZoneId, place: Position) {
  require every each in group { (each.zone == zone) == is_ours }

  spec pieces = group.map(each => each.segment)

  claim stretch_winding(group, zone, place)
    == if is_ours { total_passage(pieces, place) } else { 0 }
  claim stretches_from(group, zone, place) == if is_ours { ways_on(pieces, place) } else { 0 }
}

proof fn adding_a_stretch(
  parts: [Stretch],
  wholes: [Stretch],
  group: [Stretch],
  whole: Stretch,
  first: ZoneId,
  second: ZoneId,
) {
  require keep_stretches(parts, wholes, first, second)
  require retrace(group.map(each => each.segment), [whole.segment])
  require every each in group { is_alike(each.zone, whole.zone, first, second) }

  claim keep_stretches(parts + group, wholes + [whole], first, second)

  prove every zone: ZoneId {
    every place: Position {
      if zone != first and zone != second { agree_at(group, [whole], zone, place) }
    }
  } by {
    all_or_none(group, whole.zone == zone, zone, place)
  }
}

// A zone's edges are its borders and its stretches.
proof fn edges_of_a_zone(edges: [Edge], zones: [ZoneId], at: Int, place: Position) {
  require 0 <= at < zones.size, every other, zone in zones { (zone == zones[at]) == (other == at) }
  require every edge in edges {
    0 < edge.left <= zones.size and 0 <= edge.right <= zones.size
  }

  spec stretches = stretches_along(edges, zones)

  claim winding(edges, at + 1, place)
    == border_winding(borders_along(edges, zones), zones[at], place)
      + stretch_winding(stretches, zones[at], place)
  claim (any edge in edges { edge.left == at + 1 and edge.is_outline_from(place) })
    == (stretches_from(stretches, zones[at], place) > 0)

  if not edges.is_empty() { edges_of_a_zone(edges[..edges.size - 1], zones, at, place) }
}

// Every zone but these two has the same places in both layouts.
pub spec fn keep_places(a: Layout, b: Layout, first: ZoneId, second: ZoneId) -> Bool {
  every place: Position {
    every i, zone in a.zones {
      every j, same in b.zones {
        if zone == same and zone != first and zone != second {
          a.zone_has(i, place) == b.zone_has(j, place)
        }
      }
    }
  }
}

pub proof fn keeping_places(fine: Layout, coarse: Layout, first: ZoneId, second: ZoneId) {
  require identical(fine.city, coarse.city)
  require keep_others(fine.all_borders(), coarse.all_borders(), first, second)
  require keep_stretches(all_stretches(fine), all_stretches(coarse), first, second)

  claim keep_places(fine, coarse, first, second)

  prove every place: Position {
    every i, zone in fine.zones {
      every j, same in coarse.zones {
        if zone == same and zone != first and zone != second {
          fine.zone_has(i, place) == coarse.zone_has(j, place)
        }
      }
    }
  } by {
    edges_of_a_zone(fine.drawing.edges, fine.zones, i, place)
    edges_of_a_zone(coarse.drawing.edges, coarse.zones, j, place)
  }
}
