// Hands the ground inside a shape to one zone.

import ./drawing { Drawing, Face, outside }
import ./fraction { Fraction }
import ./layout { Border, Layout, Outline, draw }
import ./overlay { Ground, overlay }
import ./refusal { HandoverRefusal, ZoneId }

// One of the separate pieces that a zone would have been left in.
pub data Piece { outline: Outline, area: Fraction }

// Who gets the ground, and who may give it.
pub data Terms { receiver: ZoneId, givers: Set<ZoneId> }

// Returns the zone that has the ground afterward, or none if it's outside the city.
fn Terms.zone_after(self, ground: Ground, layout: Layout) -> ZoneId? {
  zone = try layout.zone_of(ground.face)
  if ground.is_in_shape and @givers.has(zone) { @receiver } else { zone }
}

pub fn hand_over(layout: Layout, shape: Drawing, terms: Terms) -> Layout fails HandoverRefusal {
  seams = overlay(layout.drawing, shape)

  var borders = List<Border>(), is_any_taken = false
  for seam in seams {
    (left, right) = (terms.zone_after(seam.left, layout), terms.zone_after(seam.right, layout))
    if left != layout.zone_of(seam.left.face) or right != layout.zone_of(seam.right.face) {
      is_any_taken = true
    }

    if (left, right) is (some(on_left), some(on_right)) and on_left != on_right {
      borders.push(Border { segment: seam.segment, left: on_left, right: on_right })
    }
  }

  if not is_any_taken { fail :no_ground_to_take }
  if borders.is_empty() { return Layout.undivided(layout.city, terms.receiver) }

  drawing = draw(layout.city, borders.map(border => border.segment)) catch _ {
    panic("seams only meet at their ends")
  }

  if oldest_in_pieces(drawing, borders) is some((zone, faces)) {
    pieces = faces.map(face => Piece {
      outline: Outline.of(drawing, face),
      area: Fraction.of_ratio(drawing.area(face)),
    })

    if layout.zones.has(zone) { fail :zone_in_pieces(zone, pieces) }
    fail :new_zone_in_pieces(pieces)
  }

  Layout.of_drawing(layout.city, drawing, borders) catch _ {
    panic("a handover that leaves each zone in one piece leaves a sound layout")
  }
}

// Returns the oldest zone that has more than one face, with its faces. The drawing is of the
// borders.
fn oldest_in_pieces(drawing: Drawing, borders: [Border]) -> (ZoneId, List<Face>)? {
  var faces = Map<ZoneId, Set<Face>>()
  for at, border in borders {
    faces.get_or_insert(border.left, Set()).add(drawing.edges[at].left)
    faces.get_or_insert(border.right, Set()).add(drawing.edges[at].right)
  }

  oldest = try faces.entry_list().filter(each => each.value.size > 1).min_by(each => Int(each.key))
  (oldest.key, oldest.value.keys())
}
