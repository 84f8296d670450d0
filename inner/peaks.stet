// A load's peaks, and which items count as being behind one.

import ./items { Item, overlaps }
import ./spans { Span }

// A stretch at the highest level. Its contributors are the positions, in order, of the items that
// have weight at some moment of it.
pub data Peak { start: Int, end: Int, level: Int, contributors: List<Size> }

// Whether an item has weight at some moment of a span.
pub spec fn contributes(item: Item, span: Span) -> Bool {
  claim result == any moment in span.start..span.end { item.weight_at(moment) > 0 }

  prove if item.weight > 0 and overlaps(item, span) {
    item.weight_at(max(item.start, span.start)) > 0
  }

  item.weight > 0 and overlaps(item, span)
}
