// Merges two neighboring zones.

import ./layout { Border, Layout }
import ./position { Position }
import ./refusal { Refusal, ZoneId }

pub fn merge(layout: Layout, kept: ZoneId, absorbed: ZoneId) -> Layout fails Refusal {
  neighbors = layout.neighbors(kept)
  if not layout.zones.has(absorbed) { fail :no_such_zone(absorbed) }
  if not neighbors.has(absorbed) { fail :not_neighbors }

  var borders = List<Border>(), loose_ends = Set<Position>()
  for Border { segment, left, right } in layout.borders() {
    border = Border {
      segment,
      left: if left == absorbed { kept } else { left },
      right: if right == absorbed { kept } else { right },
    }

    if border.left == border.right {
      loose_ends.add(segment.from)
      loose_ends.add(segment.to)
    } else {
      borders.push(border)
    }
  }

  if borders.is_empty() { return Layout.undivided(layout.city, kept) }
  for end in loose_ends {
    if not layout.city.is_on_outline(end) { remove_if_straight(edit borders, end) }
  }

  Layout.of_borders(layout.city, borders)
}

// Removes a corner that has become just a place on one straight border. Otherwise daily splits and
// merges would leave ever more of them.
fn remove_if_straight(edit borders: List<Border>, corner: Position) {
  [first, second] = borders.filter(border => border.segment.ends_at(corner)) else return
  if first.segment.turn_to(second.segment) != 0 { return }

  far_end = if second.segment.from == corner { second.segment.to } else { second.segment.from }
  var joined = first
  joined.move_end(corner, far_end)
  borders.retain(border => not border.segment.ends_at(corner))
  borders.push(joined)
}
