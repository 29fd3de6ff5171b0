// An index that finds the segments at a given height on the map, without trying them all.

import ./position { Rank }
import ./segment { Bounds, Segment }

// A segment's place in the list that was indexed. Its bounds are kept here so that most segments
// can be ruled out without being read.
pub data Entry { at: Size, bounds: Bounds }

// Rows of equal height, each of which lists the segments that reach into it.
pub type Rows { south: Rank, height: Int, rows: List<List<Entry>> } where height > 0

pub fn Rows.of(segments: [Frozen<Segment>]) -> Rows {
  require not segments.is_empty()

  entries = List.filled_by(segments.size, at => Entry { at, bounds: segments[at].bounds })
  var south = entries[0].bounds.south, north = entries[0].bounds.north, total_height = i128(0)
  for Entry { bounds, .. } in entries {
    south = min(south, bounds.south)
    north = max(north, bounds.north)
    total_height += bounds.north - bounds.south
  }

  // With rows as tall as the average segment, a segment is in three at most on average. There's no
  // use in having more rows than segments.
  height = max(Int(total_height / entries.size), (north - south) / entries.size) + 1

  var rows = List.filled((north - south) / height + 1, List<Entry>())
  for entry in entries {
    for row in (entry.bounds.south - south) / height..=(entry.bounds.north - south) / height {
      rows[row].push(entry)
    }
  }

  Rows { south, height, rows }
}

// Returns every segment that reaches this height, along with some that don't.
pub fn Rows.near(self, y: Rank) -> [Entry] {
  row = (y - @south).floor_div(@height)
  if 0 <= row < @rows.size { @rows[row][..] } else { [] }
}
