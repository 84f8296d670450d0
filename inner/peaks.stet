// A load's peaks, and which items count as being behind one.

import ./items { Item }

// A stretch at the highest level. Its contributors are the positions, in order, of the items that
// have weight at some moment of it.
pub data Peak { start: Int, end: Int, level: Int, contributors: List<Size> }

// Whether an item has weight at some moment from start up to end.
pub spec fn contributes(item: Item, start: Int, end: Int) -> Bool {
  claim result == any moment in start..end { item.weight_at(moment) > 0 }

  prove if item.weight > 0 and max(item.start, start) < min(item.end, end) {
    item.weight_at(max(item.start, start)) > 0
  }

  item.weight > 0 and max(item.start, start) < min(item.end, end)
}
