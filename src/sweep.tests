import ./segment { at }

// The edges along a path, which all have the same faces beside them.
fn path(corners: [(i32, i32)], left: Face, right: Face) -> List<Edge> {
  places = corners.map(((x, y)) => at(x, y))
  List.filled_by(places.size - 1, step => {
    Edge { segment: Frozen.of(Segment(places[step], places[step + 1])), left, right }
  })
}

fn diamond(x: i32, y: i32, size: i32, inside: Face, around: Face) -> List<Edge> {
  path([(x, y - size), (x + size, y), (x, y + size), (x - size, y), (x, y - size)], inside, around)
}

test "faces don't fit if any edge has the wrong one beside it, or is missing" {
  edges = diamond(0, 0, 9, 1, outside) + diamond(-3, 0, 2, 2, 1) + diamond(1, 0, 2, 3, 1)
  expect faces_fit(edges)
  for wrong, edge in edges {
    expect not faces_fit(edges[..wrong] + edges[wrong + 1..])
    for face in 0..4 {
      var changed = copy edges
      changed[wrong] = Edge { ..edge, left: face }
      expect faces_fit(changed) == (face == edge.left)
      changed[wrong] = Edge { ..edge, right: face }
      expect faces_fit(changed) == (face == edge.right)
    }
  }
}

test "faces don't fit if they overlap, or an island is given to the wrong face" {
  expect faces_fit(diamond(0, 0, 4, 1, outside) + diamond(8, 0, 4, 2, outside))
  expect not faces_fit(diamond(0, 0, 4, 1, outside) + diamond(7, 0, 4, 2, outside))
  expect not faces_fit(diamond(0, 0, 4, 1, outside) + diamond(0, 0, 2, 2, outside))
  expect not faces_fit(diamond(0, 0, 4, 1, outside) + diamond(9, 0, 2, 2, 1))
}

test "the sweep reaches the lowest and highest points" {
  for y in [i32.min_value(), i32.max_value() - 1] {
    corners: List<(i32, i32)> = [(0, y), (1, y), (0, y + 1), (0, y)]
    expect faces_fit(path(corners, 1, outside)) and not faces_fit(path(corners, outside, 1))
  }
}
