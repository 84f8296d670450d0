// Finds the items of one kind that overlap a span, without looking at all the others.

import ./items { Item, Kind, kind_of, overlaps }
import ./spans { Span }

// An item's times, and its position in the caller's list.
data Entry { start: Int, end: Int, position: Size }

fn Entry.overlaps(self, span: Span) -> Bool { max(@start, span.start) < min(@end, span.end) }

// The entries are sorted by their starts. Each is the last of a block, and its reach is the latest
// end in that block, so a search can skip a block that's over before its span begins.
pub type Index { pub readonly kind: Kind, entries: List<Entry>, reaches: List<Int> }
  claim @reaches.size == @entries.size
  claim every j in 0..@entries.size {
    every i in 0..j {
      @entries[i].start <= @entries[j].start and @entries[i].position != @entries[j].position
    }
  }

  claim every last in 0..@entries.size {
    every i in block_start(last)..=last { @entries[i].end <= @reaches[last] }
  }

// Blocks nest as in a Fenwick tree: every second one has at least 2 entries, every fourth at least
// 4, and so on. So any run of entries can be skipped in a few steps.
fn block_start(last: Size) -> Size {
  claim result <= last

  last & (last + 1)
}

// Whether there's an entry for each item of its kind, and for nothing else.
pub spec fn Index.is_of(self, items: [Item]) -> Bool {
  (every entry in @entries {
    entry.position < items.size
      and kind_of(items[entry.position]) == @kind
      and entry.start == items[entry.position].start
      and entry.end == items[entry.position].end
  })
    and every at in 0..items.size {
      if kind_of(items[at]) == @kind {
        any entry in @entries { entry.position == at }
      }
    }
}

// Whether every item that a search could look at has some weight.
pub spec fn Index.is_all_weighted(self, items: [Item]) -> Bool {
  every entry in @entries {
    entry.position < items.size and items[entry.position].weight > 0
  }
}

pub fn Index.of(items: [Item], kind: Kind) -> Index {
  claim result.kind == kind and result.is_of(items)

  var entries = List<Entry>()
  for position, item in items {
    invariant entries.all_distinct(entry => entry.position)

    if kind_of(item) == kind {
      entries.push(Entry { start: item.start, end: item.end, position })
    }
  }

  entries.sort_by_int(entry => entry.start)
  Index { kind, reaches: List.filled_by(entries.size, last => reach_of(entries, last)), entries }
}

fn reach_of(entries: [Entry], last: Size) -> Int {
  require last < entries.size
  claim every i in block_start(last)..=last { entries[i].end <= result }

  var reach = entries[last].end
  for i in block_start(last)..last { reach = max(reach, entries[i].end) }
  reach
}

// Whether the positions are in order, with no repeats.
pub spec fn is_rising(positions: [Size]) -> Bool {
  every j in 0..positions.size {
    every i in 0..j { positions[i] < positions[j] }
  }
}

// Returns the positions of the items of its kind that share a moment with a span, in order.
pub fn Index.overlapping(self, items: [Item], span: Span) -> List<Size> {
  proved require @is_of(items)
  claim every at: Size {
    result.has(at)
      == (at < items.size and kind_of(items[at]) == @kind and overlaps(items[at], span))
  }

  claim is_rising(result)
  claim terminates

  var found = List<Size>()
  var left = @entries.partition_point(entry => entry.start < span.end)
  while left > 0 {
    invariant every at in found {
      any i in left..@entries.size { @entries[i].position == at and @entries[i].overlaps(span) }
    }

    invariant every i in left..@entries.size {
      if @entries[i].overlaps(span) { found.has(@entries[i].position) }
    }

    invariant found.all_distinct(at => at)

    last = left - 1
    if @reaches[last] <= span.start {
      left = block_start(last)
      continue
    }

    entry = @entries[last]
    if entry.overlaps(span) { found.push(entry.position) }
    left = last
  }

  found.sort_by_int(position => position)
  found
}
