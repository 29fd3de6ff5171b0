// The city's outline, which no edit changes.

import big { Integer }
import ./ratio { Ratio }
import ./position { Point, Position, order_of, points_are_distinct }
import ./refusal { BadInput }
import ./ring { SoundRing, counterclockwise }
import ./rows { Rows }
import ./segment {
  Segment, divide, dividing_in_turn, is_simple_ring, retrace, retracing_in_turn, swept_area,
  total_passage,
}

// The outline runs counterclockwise, so the city is on the left of each of its sides.
pub type City {
  pub readonly corners: List<Point>,
  pub readonly sides: List<Frozen<Segment>>,
  rows: Rows,
}
  claim is_simple_ring(@sides)

// The outline has to be a sound ring, and may run in either direction.
pub fn City.new(outline: [Point]) -> City fails BadInput {
  SoundRing { corners, sides } = SoundRing.through(counterclockwise(outline)) catch fault {
    match fault {
      :too_few_corners => fail BadInput.too_few_corners
      :crosses_itself => fail BadInput.outline_crosses_itself
    }
  }

  prove every i in 0..sides.size {
    every j in 0..sides.size { i == j or order_of(sides[i].from, sides[j].from) != 0 }
  } by {
    points_are_distinct(corners[i], corners[j])
  }

  City { corners, rows: Rows.of(sides), sides }
}

pub fn City.area(self) -> Ratio { swept_area(@sides) }

// Adds up each side's east-west distance and its north-south distance, as `Segment.grid_length`
// does. Its fractions made a slide over a third slower, and a city's corners are whole numbers.
pub fn City.grid_length(self) -> Int {
  var total = 0
  for at, from in @corners {
    to = @corners[(at + 1) % @corners.size]
    total += (Int(to.x) - from.x).abs() + (Int(to.y) - from.y).abs()
  }

  total
}

pub fn City.is_on_outline(self, place: Position) -> Bool { @side_with(place) is not none }

// Returns the outline's sides, divided at those of the places that are on them.
pub fn City.sides_divided_at(self, places: [Position]) -> List<Frozen<Segment>> {
  claim divide(result, @sides) and retrace(result, @sides)

  var places_on = List.filled(@sides.size, List<Position>())
  for place in places {
    if @side_with(place) is some(at) { places_on[at].push(place) }
  }

  var pieces = List<Frozen<Segment>>()
  for at, side in @sides {
    // The pieces so far sweep the same area as the sides that are done.
    invariant divide(pieces, @sides[..at]) and retrace(pieces, @sides[..at])

    // Most sides are left whole, and every layout shares those.
    more: List<Frozen<Segment>> = if places_on[at].is_empty() {
      [side]
    } else {
      side.divided_at(places_on[at])
    }

    proof dividing_in_turn(pieces, @sides[..at], more, side)
    proof retracing_in_turn(pieces, @sides[..at], more, side)
    pieces.append(more)
  }

  pieces
}

// Returns the place on the outline that's nearest to the point. In a tie, it's the earliest.
pub fn City.nearest_on_outline(self, point: Point) -> Position {
  var best = approach(@corners[0], @corners[1], point)
  for at in 1..@corners.size {
    next = approach(@corners[at], @corners[(at + 1) % @corners.size], point)
    if next.squared_distance.compare(best.squared_distance) < 0 { best = next }
  }

  Position.of_ratios(Integer.from_i128(best.x), Integer.from_i128(best.y), best.scale)
    else panic("a place on the outline is in range")
}

// The place (x / scale, y / scale) where a side comes nearest to a point.
data Approach { x: i128, y: i128, scale: Integer, squared_distance: Ratio }

fn approach(from: Point, to: Point, point: Point) -> Approach {
  (east, north) = (i128(to.x) - from.x, i128(to.y) - from.y)
  scale = east * east + north * north

  // The place is `along / scale` of the way from one end to the other.
  along = max(0, min(scale, (i128(point.x) - from.x) * east + (i128(point.y) - from.y) * north))
  (x, y) = (from.x * scale + east * along, from.y * scale + north * along)
  squared_distance = Ratio {
    numerator: square(x - point.x * scale).add(square(y - point.y * scale)),
    denominator: square(scale),
  }

  Approach { x, y, scale: Integer.from_i128(scale), squared_distance }
}

fn square(number: i128) -> Integer { Integer.from_i128(number).pow(2) }

fn City.side_with(self, place: Position) -> Size? {
  row = @rows.near(place.y_rank)
  row.first_where(entry => entry.bounds.has(place) and @sides[entry.at].has(place))?.at
}

pub spec fn City.has_on_outline(self, place: Position) -> Bool {
  any side in @sides { side.holds(place) }
}

// The place is on the outline, or the outline winds around it.
pub spec fn City.has(self, place: Position) -> Bool {
  @has_on_outline(place) or total_passage(@sides, place) != 0
}
