// Which zone has each stretch of the city's outline. An edit only proposes borders, and the outline
// goes with the faces that are found. So a split or a merge checks that no other zone's share of it
// has changed.

part proofs/stretch_places

import ./drawing { outside }
import ./layout { Layout }
import ./refusal { ZoneId }
import ./segment { Segment, retrace }

data Stretch { segment: Frozen<Segment>, zone: ZoneId }

// `fine` has two zones where `coarse` has one, and they have the same borders for all the others.
pub fn check_other_zones(fine: Layout, coarse: Layout, first: ZoneId, second: ZoneId) {
  proved require identical(fine.city, coarse.city)
  proved require keep_others(fine.all_borders(), coarse.all_borders(), first, second)

  claim keep_places(fine, coarse, first, second)

  if not share_outline_alike(fine, coarse, first, second) {
    panic("a zone that keeps its borders keeps its share of the outline")
  }

  proof keeping_places(fine, coarse, first, second)
}

// Returns true if the first layout only divides the second's stretches, and gives them to the same
// zones, apart from the two that are named.
fn share_outline_alike(fine: Layout, coarse: Layout, first: ZoneId, second: ZoneId) -> Bool {
  claim if result {
    keep_stretches(all_stretches(fine), all_stretches(coarse), first, second)
  }

  (pieces, wholes) = (stretches_of(fine), stretches_of(coarse))
  var next = 0
  for done, whole in wholes {
    // The pieces that have been used make up the stretches that are done.
    invariant 0 <= next <= pieces.size
      and keep_stretches(pieces[..next], wholes[..done], first, second)

    last =
      pieces[next..].find_where(piece => piece.segment.to == whole.segment.to) else return false
    group = pieces[next..next + last + 1]
    if not make_up(group, whole.segment) { return false }
    if not group.all(piece => is_alike(piece.zone, whole.zone, first, second)) { return false }
    proof adding_a_stretch(pieces[..next], wholes[..done], group, whole, first, second)
    next += last + 1
  }

  next == pieces.size
}

fn stretches_of(layout: Layout) -> List<Stretch> {
  claim result == all_stretches(layout)

  layout.drawing.edges.filter_map(edge => {
    if edge.right != outside { return none }
    zone = layout.zone_of(edge.left) else panic("a zone is on the left of the outline")
    Stretch { segment: edge.segment, zone }
  })
}

fn make_up(pieces: [Stretch], whole: Frozen<Segment>) -> Bool {
  claim if result { retrace(pieces.map(piece => piece.segment), [whole]) }

  if pieces.size == 1 { return pieces[0].segment == whole }
  pieces.map(piece => piece.segment) == whole.divided_at(pieces.map(piece => piece.segment.to))
}

fn is_alike(a: ZoneId, b: ZoneId, first: ZoneId, second: ZoneId) -> Bool {
  a == b or ((a == first or a == second) and (b == first or b == second))
}
