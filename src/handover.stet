// Hands the ground inside a shape to one zone.

import ./drawing { Drawing, Face, segments_of }
import ./fraction { Fraction }
import ./gifts { Gift, balance, gifts_from }
import ./grounds { hands_over_at, is_handed_over }
import ./layout { Border, Layout, Outline, draw, is_beside }
import ./overlay { Ground, Seam, overlay }
import ./position { Position }
import ./refusal { HandoverRefusal, ZoneId }
import ./straighten { straighten_at_once }

// One of the separate pieces that a zone would have been left in.
pub data Piece { outline: Outline, area: Fraction }

// Who gets the ground, and who may give it.
pub data Terms { receiver: ZoneId, givers: Set<ZoneId> }

// Returns the zone that has the ground afterward, or none if it's outside the city.
pub fn Terms.zone_after(self, ground: Ground, layout: Layout) -> ZoneId? {
  zone = try layout.zone_of(ground.face)
  if ground.is_in_shape and @givers.has(zone) { @receiver } else { zone }
}

// Returns the new layout, and what each zone gave, oldest first. Having no ground to take is
// refused before a zone in pieces is.
pub fn hand_over(layout: Layout, drawn_shape: Drawing, terms: Terms) -> (Layout, List<Gift>)
    fails HandoverRefusal {
  claim if fails :zone_in_pieces(_, pieces) { are_standard(pieces) }
  claim if fails :new_zone_in_pieces(pieces) { are_standard(pieces) }
  claim if succeeds { identical(result.0.city, layout.city) }
  claim if succeeds { account_for(result.1, terms.receiver, layout, result.0) }
  claim if succeeds {
    every place: Position {
      if place.y_rank % 2 == 0 {
        hands_over_at(result.0, layout, segments_of(drawn_shape.edges), terms, place)
      }
    }
  }

  seams = overlay(layout.drawing, drawn_shape)
  givers = zones_that_give(layout, seams, terms)
  if givers.is_empty() { fail :no_ground_to_take }

  after = layout_of(borders_after(layout, seams, terms), layout, terms.receiver)
  if not is_handed_over(after, layout, drawn_shape, terms, seams) {
    panic("the seams between different zones are the borders that a handover leaves")
  }

  gifts = gifts_from(givers, terms.receiver, layout, after)
  (after, gifts)
}

// Returns them oldest first. Any ground that's taken has a seam beside it.
fn zones_that_give(layout: Layout, seams: [Seam], terms: Terms) -> List<ZoneId> {
  claim every zone in result { layout.zones.has(zone) and zone != terms.receiver }
  claim every at in 1..result.size { Int(result[at - 1]) < Int(result[at]) }

  var givers = Set<ZoneId>()
  for seam in seams {
    for ground in [seam.left, seam.right] {
      zone = layout.zone_of(ground.face) else continue
      if terms.zone_after(ground, layout) != zone { givers.add(zone) }
    }
  }

  givers.keys().sorted_by(zone => Int(zone))
}

// Returns the layout that the borders make, unless they leave a zone in pieces.
fn layout_of(borders: [Border], before: Layout, receiver: ZoneId) -> Layout fails HandoverRefusal {
  claim if fails :zone_in_pieces(_, pieces) { are_standard(pieces) }
  claim if fails :new_zone_in_pieces(pieces) { are_standard(pieces) }
  claim if succeeds {
    identical(result.city, before.city)
      and every zone in result.zones { zone == receiver or is_beside(zone, borders) }
  }

  if borders.is_empty() { return Layout.undivided(before.city, receiver) }

  drawing = draw(before.city, borders.map(border => border.segment)) catch _ {
    panic("seams only meet at their ends")
  }

  if oldest_in_pieces(drawing, borders) is some((zone, faces)) {
    pieces = faces.map(face => Piece {
      outline: Outline.of(drawing, face),
      area: Fraction.of_ratio(drawing.area(face)),
    })

    if before.zones.has(zone) { fail :zone_in_pieces(zone, pieces) }
    fail :new_zone_in_pieces(pieces)
  }

  Layout.of_drawing(before.city, drawing, borders) catch _ {
    panic("a handover that leaves each zone in one piece leaves a sound layout")
  }
}

// The borders are the seams that end up between two different zones.
fn borders_after(layout: Layout, seams: [Seam], terms: Terms) -> List<Border> {
  claim every zone: ZoneId {
    if is_beside(zone, result) { zone == terms.receiver or layout.zones.has(zone) }
  }

  // One of the map's own corners is kept, unless a border that ends there goes.
  var kept = Set.of(layout.borders().flat_map(border => [border.segment.from, border.segment.to]))
  var borders = List<Border>()
  for seam in seams {
    left = terms.zone_after(seam.left, layout) else continue
    right = terms.zone_after(seam.right, layout) else continue
    if left != right {
      borders.push(Border { segment: seam.segment, left, right })
    } else if seam.is_on_the_map() {
      _ = kept.swap_remove(seam.segment.from)
      _ = kept.swap_remove(seam.segment.to)
    }
  }

  straighten_at_once(borders, kept, layout.city)
}

// Returns the oldest zone that has more than one face, with its faces. The drawing is of the
// borders.
fn oldest_in_pieces(drawing: Drawing, borders: [Border]) -> (ZoneId, List<Face>)? {
  var faces = Map<ZoneId, Set<Face>>()
  for at, border in borders {
    faces.get_or_insert(border.left, Set()).add(drawing.edges[at].left)
    faces.get_or_insert(border.right, Set()).add(drawing.edges[at].right)
  }

  oldest = try faces.entry_list().filter(each => each.value.size > 1).min_by(each => Int(each.key))
  (oldest.key, oldest.value.keys())
}

pub spec fn are_standard(pieces: [Piece]) -> Bool {
  every piece in pieces { piece.outline.is_standard() and piece.area.is_standard() }
}

// The gifts are from other zones, oldest first, and say just how the zones have changed.
pub spec fn account_for(gifts: [Gift], receiver: ZoneId, before: Layout, after: Layout) -> Bool {
  balance(gifts, receiver, before, after)
    and (every at in 1..gifts.size { Int(gifts[at - 1].zone) < Int(gifts[at].zone) })
    and (every gift in gifts {
      gift.area.is_standard() and before.zones.has(gift.zone) and gift.zone != receiver
    })
    and every zone: ZoneId {
      is_removed = any gift in gifts { gift.zone == zone and gift.is_removed }
      after.zones.has(zone) == (zone == receiver or (before.zones.has(zone) and not is_removed))
    }
}
