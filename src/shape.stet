// The shape that a caller draws around some ground, for a handover.

import big { power }
import ./drawing { Drawing, segments_of }
import ./fraction { Fraction }
import ./position { Corner, Position }
import ./ratio { Ratio }
import ./refusal { HandoverRefusal }
import ./segment { Segment, total_passage }

// Returns a side from each corner to the next. A corner has to be at a Point, or be the map's own.
pub fn ring_through(corners: [Corner], map: Drawing) -> List<Frozen<Segment>>
    fails HandoverRefusal {
  claim if succeeds { runs_through(result, corners) }

  places = corners.map(corner => place_of(corner, map) else fail HandoverRefusal.no_such_corner)
  List.filled_by(places.size, at => {
    Frozen.of(Segment(places[at], places[(at + 1) % places.size]))
  })
}

// Returns a drawing of the ring alone, whose one face is the inside. It has to follow the rules for
// a city's outline.
pub fn draw_shape(ring: [Frozen<Segment>]) -> Drawing fails HandoverRefusal {
  claim if succeeds {
    every place: Position {
      total_passage(segments_of(result.edges), place) == total_passage(ring, place)
    }
  }

  sides = ring.filter(side => side.from != side.to)
  prove every place: Position { total_passage(sides, place) == total_passage(ring, place) }
  if sides.size < 3 { fail :too_few_corners }
  if Set.of(sides.map(side => side.from)).size < sides.size { fail :shape_crosses_itself }
  Drawing.of(sides) else fail :shape_crosses_itself
}

fn place_of(corner: Corner, map: Drawing) -> Position? {
  place = try Position.of_corner(corner)
  if place.is_whole() or map.has_corner(place) { place } else { none }
}

pub spec fn runs_through(ring: [Frozen<Segment>], corners: [Corner]) -> Bool {
  ring.size == corners.size and every at, side in ring {
    side.from.is_at(corners[at]) and side.to.is_at(corners[(at + 1) % corners.size])
  }
}

// Its x and its y can each be written with a denominator of up to 1,000 digits.
pub spec fn is_short(corner: Corner) -> Bool {
  fits_below(corner.x, power(10, 1000)) and fits_below(corner.y, power(10, 1000))
}

spec fn fits_below(number: Fraction, limit: Int) -> Bool {
  any short: Ratio {
    short.denominator.value() < limit
      and short.is_ratio(number.numerator.value(), number.denominator.value())
  }
}
