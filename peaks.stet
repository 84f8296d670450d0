// A load's peaks, and which items count as being behind one.

part of atonce

// A stretch at the highest level. Its contributors are the positions, in order, of the items that
// have weight at some moment of it.
pub data Peak { start: Int, end: Int, level: Int, contributors: List<Size> }

// Whether an item has weight at some moment of a span.
spec fn contributes(item: Item, span: Span) -> Bool {
  claim result == any moment in span.start..span.end { item.weight_at(moment) > 0 }

  prove if item.weight > 0 and overlaps(item, span) {
    item.weight_at(max(item.start, span.start)) > 0
  }

  item.weight > 0 and overlaps(item, span)
}

// Returns the stretches of a window that are at its highest level, in order, or none of them if
// that's 0. Each lists its contributors, so if a large load often ties for its peak, as a full car
// park does, give a limit to get just the first few.
pub fn Load.peaks(self, during: Span? = none, limit: Amount? = none) -> List<Peak> {
  spec window = during else @extent()
  spec highest = @highest_level(during)

  // Every moment of a peak is in the window, and really has the highest load.
  claim every peak in result {
    window.start <= peak.start < peak.end <= window.end
      and peak.level == highest
      and every moment in peak.start..peak.end { load_at(@items, moment) == highest }
  }

  // Quiet time is no peak, and a limit is kept to.
  claim if highest == 0 { result.is_empty() }
  claim if limit is some(count) { result.size <= count }

  // The peaks are in order, and none is repeated or split.
  claim every j in 0..result.size {
    every i in 0..j { result[i].end < result[j].start }
  }

  // Each is as long as it can be.
  claim every peak in result {
    (peak.start == window.start or load_at(@items, peak.start - 1) < highest)
      and (peak.end == window.end or load_at(@items, peak.end) < highest)
  }

  // A moment at the highest level is only left out if the limit was reached before it.
  claim every moment in window.start..window.end {
    if highest > 0 and load_at(@items, moment) == highest {
      (any peak in result { peak.start <= moment < peak.end })
        or (limit == result.size and every peak in result { peak.end < moment })
    }
  }

  // A peak's contributors are exactly the items that have weight during it, in order and once each.
  claim every peak in result {
    every at: Size {
      peak.contributors.has(at)
        == (at < @items.size and contributes(@items[at], Span { start: peak.start, end: peak.end }))
    }
  }

  claim every peak in result { is_rising(peak.contributors) }

  // A limit saves the work: the index is only searched for the peaks that are returned.
  claim Index.overlapping.calls.size <= result.size
  claim every Index.overlapping(_, _, searched) returned _ {
    any peak in result { searched == Span { start: peak.start, end: peak.end } }
  }

  // Items that weigh nothing cost no time, since they aren't among those that are searched.
  claim every Index.overlapping(index, _, _) returned _ { index.is_all_weighted(@items) }

  level = @highest_level(during)
  if level == 0 { return [] }
  var tops = @steps(during).filter(step => step.level == level)
  prove every moment in window.start..window.end {
    if load_at(@items, moment) == level {
      any step in tops { step.start <= moment < step.end }
    }
  }

  if limit is some(count) { tops.truncate(count) }
  tops.map(top => Peak {
    start: top.start,
    end: top.end,
    level,
    contributors: @contributors(Span { start: top.start, end: top.end }),
  })
}

// Returns the positions of the items that have weight at some moment of a span, in order. That
// includes an item that's hidden by a heavier one of the same owner.
pub fn Load.contributors(self, during: Span) -> List<Size> {
  claim every at: Size {
    result.has(at) == (at < @items.size and contributes(@items[at], during))
  }

  claim is_rising(result)

  // Items that weigh nothing cost no time, since they aren't among those that are searched.
  claim every Index.overlapping(index, _, _) returned _ { index.is_all_weighted(@items) }

  @weighted.overlapping(@items, during)
}
