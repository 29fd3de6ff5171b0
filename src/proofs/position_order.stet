// Positions are ordered as the numbers that they stand for.

part of position

pub proof fn gaps_reverse(a: Position, b: Position) {
  claim x_gap(a, b) == -x_gap(b, a) and y_gap(a, b) == -y_gap(b, a)
}

// The sum of two numbers with the signs `first` and `second` can have the sign `sum`.
pub spec fn signs_add_to(first: Int, second: Int, sum: Int) -> Bool {
  if first == 0 {
    sum == second
  } else if second == 0 or second == first {
    sum == first
  } else {
    true
  }
}

pub proof fn gaps_add(a: Position, b: Position, c: Position) {
  claim signs_add_to(sign_of(x_gap(a, b)), sign_of(x_gap(b, c)), sign_of(x_gap(a, c)))
  claim signs_add_to(sign_of(y_gap(a, b)), sign_of(y_gap(b, c)), sign_of(y_gap(a, c)))

  (u, v, w) = (a.scale.value(), b.scale.value(), c.scale.value())
  weighted_sum(w, x_gap(a, b), u, x_gap(b, c), v, x_gap(a, c))
  weighted_sum(w, y_gap(a, b), u, y_gap(b, c), v, y_gap(a, c))
}

pub proof fn orders_add(a: Position, b: Position, c: Position) {
  claim signs_add_to(order_of(a, b), order_of(b, c), order_of(a, c))

  gaps_add(a, b, c)
}

// Weights that all have one sign don't change how signs add.
pub proof fn weighted_sum(u: Int, first: Int, v: Int, second: Int, w: Int, sum: Int) {
  require (u > 0 and v > 0 and w > 0) or (u < 0 and v < 0 and w < 0)
  require u * first + v * second == w * sum

  claim signs_add_to(sign_of(first), sign_of(second), sign_of(sum))
}

pub proof fn ranks_follow_gaps(a: Position, b: Position) {
  claim if a.x_rank != b.x_rank or a.x_rank % 2 == 0 {
    sign_of(x_gap(a, b)) == sign_of(a.x_rank - b.x_rank)
  }

  claim if a.y_rank != b.y_rank or a.y_rank % 2 == 0 {
    sign_of(y_gap(a, b)) == sign_of(a.y_rank - b.y_rank)
  }

  ranks_keep_order(a.x_rank, a.x.value(), a.scale.value(), b.x_rank, b.x.value(), b.scale.value())
  ranks_keep_order(a.y_rank, a.y.value(), a.scale.value(), b.y_rank, b.y.value(), b.scale.value())
}

pub proof fn points_are_distinct(a: Point, b: Point) {
  claim a == b or order_of(Position.at(a), Position.at(b)) != 0
}
