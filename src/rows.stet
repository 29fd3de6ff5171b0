// An index that finds the segments at a given height on the map, without trying them all.

import ./position { Rank }
import ./segment { Bounds, Segment }

// A segment's place in the list that was indexed. Its bounds are kept here so that most segments
// can be ruled out without being read.
pub data Entry { at: Size, bounds: Bounds }

// Rows of equal height, each of which lists the segments that reach into it.
pub type Rows { south: Rank, height: Int, rows: List<List<Entry>> } where height > 0

pub fn Rows.of(segments: [Frozen<Segment>]) -> Rows {
  require not segments.is_empty()

  claim result.indexes(segments)

  entries = List.filled_by(segments.size, at => Entry { at, bounds: segments[at].bounds })
  var south = entries[0].bounds.south, north = entries[0].bounds.north, total_height = i128(0)
  for done, Entry { bounds, .. } in entries {
    invariant every entry in entries[..done] {
      south <= entry.bounds.south and entry.bounds.north <= north
    }

    south = min(south, bounds.south)
    north = max(north, bounds.north)
    total_height += bounds.north - bounds.south
  }

  // With rows as tall as the average segment, a segment is in three at most on average. There's no
  // use in having more rows than segments.
  height = max(Int(total_height / entries.size), (north - south) / entries.size) + 1

  var rows = List.filled((north - south) / height + 1, List<Entry>())
  for done, entry in entries {
    invariant rows.size == (north - south) / height + 1
    invariant every row, listed in rows {
      listed == entries[..done].filter(each => is_in_row(each, row, south, height))
    }

    for next in (entry.bounds.south - south) / height..(entry.bounds.north - south) / height + 1 {
      invariant rows.size == (north - south) / height + 1
      invariant every row, listed in rows {
        listed == entries[..if row < next { done + 1 } else { done }].filter(
          each => is_in_row(each, row, south, height)
        )
      }

      rows[next].push(entry)
    }
  }

  index = Rows { south, height, rows }
  prove entries == entries_of(segments)
  prove every y: Rank { reaching(index.near(y), y) == reaching(entries, y) } by {
    row_has_all(entries, y, south, height)
    prove every each in entries {
      if each.bounds.south <= y <= each.bounds.north {
        0 <= (y - south).floor_div(height) < index.rows.size
      }
    }
  }

  index
}

// Returns every segment that reaches this height, along with some that don't.
pub fn Rows.near(self, y: Rank) -> [Entry] {
  row = (y - @south).floor_div(@height)
  if 0 <= row < @rows.size { @rows[row][..] } else { [] }
}

// Returns those of the segments whose bounds overlap these, in order. The segments have to be the
// ones that were indexed.
pub fn Rows.overlapping(
  self,
  segments: [Frozen<Segment>],
  bounds: Bounds,
) -> List<Frozen<Segment>> {
  first = max((bounds.south - @south).floor_div(@height), 0)
  last = min((bounds.north - @south).floor_div(@height), @rows.size - 1)

  var found = List<Size>()
  for row in first..last + 1 {
    for entry in @rows[row] {
      if entry.bounds.overlaps(bounds) { found.push(entry.at) }
    }
  }

  // A segment may be in several of those rows.
  found.sort()
  found.dedup()
  found.map(at => segments[at])
}

// At any height, `near` gives each of the segments that reach it, once.
pub spec fn Rows.indexes(self, segments: [Frozen<Segment>]) -> Bool {
  every y: Rank { reaching(@near(y), y) == reaching(entries_of(segments), y) }
}

pub spec fn reaching(entries: [Entry], y: Int) -> [Entry] {
  entries.filter(entry => entry.bounds.south <= y <= entry.bounds.north)
}

pub spec fn entries_of(segments: [Frozen<Segment>]) -> [Entry] {
  claim if segments.size <= 1 << 48 {
    result.size == segments.size
      and every at, entry in result { entry.at == at and entry.bounds == segments[at].bounds }
  }

  if segments.is_empty() or segments.size > 1 << 48 { return [] }
  last = segments.size - 1
  entries_of(segments[..last]) + [Entry { at: last, bounds: segments[last].bounds }]
}

spec fn is_in_row(entry: Entry, row: Int, south: Int, height: Int) -> Bool {
  height > 0
    and (entry.bounds.south - south) / height <= row <= (entry.bounds.north - south) / height
}

proof fn row_has_all(entries: [Entry], y: Int, south: Int, height: Int) {
  require height > 0, every entry in entries { south <= entry.bounds.south }

  spec row = (y - south).floor_div(height)

  claim reaching(entries.filter(each => is_in_row(each, row, south, height)), y)
    == reaching(entries, y)
}
