// A layout has just the borders that it was made from.

part of layout

// The first edges are along the segments, and the rest are the city's outline.
pub spec fn start_with(edges: [Edge], segments: [Frozen<Segment>]) -> Bool {
  segments.size <= edges.size and every at, edge in edges {
    edge.left != outside
      and if at < segments.size {
        edge.segment == segments[at] and edge.right != outside
      } else {
        edge.right == outside
      }
  }
}

spec fn border_along(edge: Edge, zones: [ZoneId]) -> Border? {
  left = try zones.get(edge.left - 1)
  right = try zones.get(edge.right - 1)
  Border { segment: edge.segment, left, right }
}

pub spec fn borders_along(edges: [Edge], zones: [ZoneId]) -> [Border] {
  edges.filter_map(edge => border_along(edge, zones))
}

proof fn reading_back(edges: [Edge], zones: [ZoneId], borders: [Border]) {
  require borders.size <= edges.size
  require every at, edge in edges { border_along(edge, zones) == borders.get(at) }

  claim borders_along(edges, zones) == borders

  if not edges.is_empty() {
    last = edges.size - 1
    reading_back(edges[..last], zones, borders[..min(last, borders.size)])
  }
}

spec fn share_an_edge(a: Face, b: Face, edges: [Edge]) -> Bool {
  any edge in edges {
    (edge.left == a and edge.right == b) or (edge.left == b and edge.right == a)
  }
}

// Two zones share a border just when their faces share an edge.
proof fn borders_are_edges(edges: [Edge], zones: [ZoneId], a: Int, b: Int) {
  require 0 <= a < zones.size, 0 <= b < zones.size
  require every at, zone in zones {
    (zone == zones[a]) == (at == a) and (zone == zones[b]) == (at == b)
  }

  claim share_a_border(zones[a], zones[b], borders_along(edges, zones))
    == share_an_edge(a + 1, b + 1, edges)

  if not edges.is_empty() { borders_are_edges(edges[..edges.size - 1], zones, a, b) }
}
