// The bytes that a map's zones are saved as. They hold each border once, and nothing that can be
// worked out from the borders.

import bytes { Bytes }
import ./city { City }
import ./layout { Border, Layout }
import ./position { Point, Position }
import ./ratio { Ratio }
import ./refusal { BadInput, ZoneId, last_zone_id }
import ./segment { Segment }

data SavedMap is Bytes { outline: List<Point>, zones: SavedZones, newest_zone: ZoneId }
type SavedZones = undivided(ZoneId) | divided(List<SavedBorder>)
data SavedBorder { from: SavedCorner, to: SavedCorner, left: ZoneId, right: ZoneId }
data SavedCorner { x: Ratio, y: Ratio }

pub fn encode(layout: Layout, newest_zone: ZoneId) -> List<u8> {
  // A load never refuses a save for its ids.
  proved require has_sound_ids(layout, newest_zone)

  claim newest_zone_in(result) == newest_zone

  borders = layout.borders().map(border => SavedBorder {
    from: SavedCorner.of(border.segment.from),
    to: SavedCorner.of(border.segment.to),
    left: border.left,
    right: border.right,
  })

  zones: SavedZones = if borders.is_empty() {
    :undivided(layout.zones[0])
  } else {
    :divided(borders)
  }

  bytes.encode(SavedMap { outline: layout.city.corners, zones, newest_zone })
}

// Returns the layout and its newest zone. The layout has to pass the same checks as after an edit.
pub fn decode(content: [u8]) -> (Layout, ZoneId) fails BadInput {
  claim if succeeds { newest_zone_in(content) == result.1 }

  saved = bytes.try_decode<SavedMap>(content) else fail :damaged_save
  layout = saved.layout() else fail :damaged_save
  if not has_sound_ids(layout, saved.newest_zone) { fail :damaged_save }
  (layout, saved.newest_zone)
}

fn has_sound_ids(layout: Layout, newest_zone: ZoneId) -> Bool {
  Int(newest_zone) <= last_zone_id and layout.zones.all(zone => 1 <= Int(zone) <= Int(newest_zone))
}

fn SavedMap.layout(self) -> Layout? {
  city = Frozen.of(City(@outline) catch _ { return none })
  match @zones {
    :undivided(zone) => Layout.undivided(city, zone)
    :divided(saved) => {
      if saved.is_empty() { return none }
      var borders = List<Border>()
      for border in saved { borders.push(try border.border()) }
      Layout.of_borders(city, borders) catch _ { return none }
    }
  }
}

fn SavedBorder.border(self) -> Border? {
  from = try Position.of_coordinates(@from.x, @from.y)
  to = try Position.of_coordinates(@to.x, @to.y)
  if from == to { return none }
  Border { segment: Frozen.of(Segment(from, to)), left: @left, right: @right }
}

fn SavedCorner.of(place: Position) -> SavedCorner {
  SavedCorner { x: Ratio.reduced(place.x, place.scale), y: Ratio.reduced(place.y, place.scale) }
}

pub spec fn newest_zone_in(content: [u8]) -> ZoneId? {
  bytes.try_decode<SavedMap>(content)?.newest_zone
}
