// What each zone gave in a handover, which is measured on the maps before and after it.

import big { Integer }
import ./drawing { edges_on_grid }
import ./fraction { Fraction }
import ./layout { Layout, zone_cells }
import ./ratio { Ratio, counts_add, counts_subtract, same_ratio }
import ./refusal { ZoneId }
import ./segment { cells_per_unit }

// The ground that one zone gave. It's removed if that was all that it had.
pub data Gift { zone: ZoneId, area: Fraction, is_removed: Bool }

// Returns a gift from each of the givers, and checks that they leave nothing unaccounted for.
pub fn gifts_from(givers: [ZoneId], receiver: ZoneId, before: Layout, after: Layout) -> List<Gift> {
  claim result.map(gift => gift.zone) == givers
  claim every gift in result {
    gift.area.is_standard() and gift.is_removed == not after.zones.has(gift.zone)
  }

  claim after.zones.has(receiver)
    and every zone in before.zones { after.zones.has(zone) or givers.has(zone) }
  claim balance(result, receiver, before, after)

  remaining = Set.of(after.zones)
  if not remaining.has(receiver)
      or not before.zones.all(zone => remaining.has(zone) or givers.has(zone)) {
    panic("only a zone that gives can be removed")
  }

  var gifts = List<Gift>(), total = Ratio.whole(0)
  for done, zone in givers {
    invariant gifts.map(gift => gift.zone) == givers[..done]
    invariant every gift in gifts {
      gift.area.is_standard()
        and gift.is_removed == not after.zones.has(gift.zone)
        and is_loss(gift.area.ratio(), [gift.zone], before, after)
    }

    invariant is_loss(total, givers[..done], before, after)

    area = Fraction.of_ratio(area_lost(zone, before, after))
    sum = total.plus(area.ratio())
    proof losses_add(sum, total, area.ratio(), givers[..done], zone, before, after)
    total = sum
    gifts.push(Gift { zone, area, is_removed: not remaining.has(zone) })
  }

  gained = area_lost(receiver, after, before)
  if total.compare(gained) != 0 { panic("the receiver gains what the givers lose") }
  gifts
}

fn area_lost(zone: ZoneId, before: Layout, after: Layout) -> Ratio {
  claim is_loss(result, [zone], before, after)

  (had, has) = (area_in(before, zone), area_in(after, zone))
  lost = had.minus(has)
  prove every grid: Integer {
    if suits(grid.value(), before, after) {
      lost.is_ratio(cells_lost([zone], before, after, grid.value()), cells_per_unit(grid.value()))
    }
  } by {
    lines = grid.value()
    (old_cells, new_cells) = (zone_cells(before, zone, lines), zone_cells(after, zone, lines))
    counts_subtract(lost, had, has, old_cells, new_cells, cells_per_unit(lines))
  }

  lost
}

// A zone that's new or has been removed has no area in one of the two layouts.
fn area_in(layout: Layout, zone: ZoneId) -> Ratio {
  if layout.find_face(zone) is some(face) { layout.drawing.area(face) } else { Ratio.whole(0) }
}

// Each gift is what its zone lost, and together those zones lost what the receiver gained.
pub spec fn balance(gifts: [Gift], receiver: ZoneId, before: Layout, after: Layout) -> Bool {
  (every gift in gifts { is_loss(gift.area.ratio(), [gift.zone], before, after) })
    and every grid: Integer {
      if suits(grid.value(), before, after) {
        cells_lost(gifts.map(gift => gift.zone), before, after, grid.value())
          == cells_lost([receiver], after, before, grid.value())
      }
    }
}

// Proofs measure areas in the cells of any grid that has both layouts' corners on it.
spec fn suits(grid: Int, before: Layout, after: Layout) -> Bool {
  grid > 0
    and edges_on_grid(before.drawing.edges, grid)
    and edges_on_grid(after.drawing.edges, grid)
}

spec fn cells_lost(zones: [ZoneId], before: Layout, after: Layout, grid: Int) -> Int {
  zones.sum(zone => zone_cells(before, zone, grid) - zone_cells(after, zone, grid))
}

spec fn is_loss(area: Ratio, zones: [ZoneId], before: Layout, after: Layout) -> Bool {
  every grid: Integer {
    if suits(grid.value(), before, after) {
      area.is_ratio(cells_lost(zones, before, after, grid.value()), cells_per_unit(grid.value()))
    }
  }
}

proof fn losses_add(
  sum: Ratio,
  total: Ratio,
  next: Ratio,
  zones: [ZoneId],
  zone: ZoneId,
  before: Layout,
  after: Layout,
) {
  require sum.is_sum_of(total, next)
  require is_loss(total, zones, before, after), is_loss(next, [zone], before, after)

  claim is_loss(sum, zones + [zone], before, after)

  prove every grid: Integer {
    if suits(grid.value(), before, after) {
      sum.is_ratio(
        cells_lost(zones + [zone], before, after, grid.value()),
        cells_per_unit(grid.value()),
      )
    }
  } by {
    lines = grid.value()
    (earlier, more) =
      (cells_lost(zones, before, after, lines), cells_lost([zone], before, after, lines))
    counts_add(sum, total, next, earlier, more, cells_per_unit(lines))
  }
}
