// The shape that a caller draws around some ground, for a handover.

import big { Integer, power }
import ./drawing { Drawing, segments_of }
import ./fraction { Fraction }
import ./position { Corner, Position }
import ./ratio { Ratio }
import ./refusal { HandoverRefusal }
import ./ring { SoundRing, winding_around }
import ./segment { total_passage }

const max_denominator_digits = 1000

// Returns a drawing of the shape alone, whose one face is the inside. Its three checks are in the
// order of HandoverRefusal's cases, and each is made on the whole shape before the next.
pub fn draw_shape(shape: [Corner], map: Drawing) -> Drawing fails HandoverRefusal {
  claim succeeds
    or fails :no_such_corner
    or fails :denominator_too_long(_)
    or fails :too_few_corners
    or fails :shape_crosses_itself
  claim if fails :denominator_too_long(corner) { is_first_too_long(corner, shape) }
  claim if succeeds {
    every corner in shape { is_short(corner) }
  }

  claim if succeeds {
    any ring: List<Position> {
      are_at(ring, shape) and every place: Position {
        total_passage(segments_of(result.edges), place) == winding_around(ring, place)
      }
    }
  }

  places = shape.map(corner => place_of(corner, map) else fail HandoverRefusal.no_such_corner)
  check_denominators(shape)
  ring = SoundRing.through(places) catch fault {
    match fault {
      :too_few_corners => fail HandoverRefusal.too_few_corners
      :crosses_itself => fail HandoverRefusal.shape_crosses_itself
    }
  }

  Drawing.of_apart(ring.sides)
}

// Refuses the first corner whose x or y, in lowest terms, has too long a denominator. A side from
// one would cross the borders at corners with longer ones still, and so make every edit slower.
fn check_denominators(corners: [Corner]) fails HandoverRefusal {
  claim if succeeds {
    every corner in corners { is_short(corner) }
  }

  claim succeeds or fails :denominator_too_long(_)
  claim if fails :denominator_too_long(corner) { is_first_too_long(corner, corners) }

  limit = Integer.from_int(10).pow(max_denominator_digits)
  for done, corner in corners {
    invariant every earlier in corners[..done] { is_short(earlier) }

    // This spares nearly every corner the time that finding its lowest terms would take.
    if has_denominators_below(corner, limit) { continue }
    (x, y) = (corner.x.ratio(), corner.y.ratio())
    lowest = Corner { x: Fraction.of_ratio(x), y: Fraction.of_ratio(y) }
    if not has_denominators_below(lowest, limit) { fail :denominator_too_long(lowest) }
  }
}

// A corner has to be at a Point, or be the map's own.
fn place_of(corner: Corner, map: Drawing) -> Position? {
  place = try Position.of_corner(corner)
  if place.is_whole() or map.has_corner(place) { place } else { none }
}

fn has_denominators_below(corner: Corner, limit: Integer) -> Bool {
  corner.x.denominator.compare(limit) < 0 and corner.y.denominator.compare(limit) < 0
}

pub spec fn are_at(places: [Position], corners: [Corner]) -> Bool {
  places.size == corners.size and every at, place in places { place.is_at(corners[at]) }
}

// Its x and its y can each be written with a denominator of up to 1,000 digits.
pub spec fn is_short(corner: Corner) -> Bool {
  fits_below(corner.x, power(10, 1000)) and fits_below(corner.y, power(10, 1000))
}

// It's one of the corners, in lowest terms. It has a denominator of over 1,000 digits, and no
// earlier one needs that many.
pub spec fn is_first_too_long(named: Corner, corners: [Corner]) -> Bool {
  named.is_standard()
    and max(named.x.denominator.value(), named.y.denominator.value()) >= power(10, 1000)
    and any at, corner in corners {
      named.x.compare(corner.x) == 0
        and named.y.compare(corner.y) == 0
        and every earlier in corners[..at] { is_short(earlier) }
    }
}

spec fn fits_below(number: Fraction, limit: Int) -> Bool {
  any short: Ratio {
    short.denominator.value() < limit
      and short.is_ratio(number.numerator.value(), number.denominator.value())
  }
}
