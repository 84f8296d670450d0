// Finds the items behind each of a load's peaks.

import ./index { is_rising }
import ./items { Item }
import ./spans { Step }

// A stretch at the highest level. Its contributors are the positions, in order, of the items that
// have weight at some moment of it.
pub data Peak { start: Int, end: Int, level: Int, contributors: List<Size> }

// Whether an item has weight at some moment from start up to end.
pub fn contributes(item: Item, start: Int, end: Int) -> Bool {
  claim result == any moment in start..end { item.weight_at(moment) > 0 }

  prove if item.weight > 0 and max(item.start, start) < min(item.end, end) {
    item.weight_at(max(item.start, start)) > 0
  }

  item.weight > 0 and max(item.start, start) < min(item.end, end)
}

// Each item searches for the steps that it overlaps. Scanning the items for each step would take
// quadratic time when many short items tie for the peak.
pub fn with_contributors(steps: [Step], items: [Item]) -> List<Peak> {
  proved require every j in 0..steps.size {
    every i in 0..j { steps[i].end <= steps[j].start }
  }

  claim result.size == steps.size
  claim every i, peak in result {
    peak.start == steps[i].start and peak.end == steps[i].end and peak.level == steps[i].level
  }

  claim every moment: Int {
    if any step in steps { step.start <= moment < step.end } {
      any peak in result { peak.start <= moment < peak.end }
    }
  }

  claim every peak in result {
    every at: Size {
      peak.contributors.has(at)
        == (at < items.size and contributes(items[at], peak.start, peak.end))
    }
  }

  claim every peak in result { is_rising(peak.contributors) }

  var found = List.filled(steps.size, List<Size>())
  for position, item in items {
    if not contributes(item, item.start, item.end) { continue }
    first = steps.partition_point(step => step.end <= item.start)
    past = steps.partition_point(step => step.start < item.end)
    for next in first..past { found[next].push(position) }
  }

  List.filled_by(steps.size, i => Peak {
    start: steps[i].start,
    end: steps[i].end,
    level: steps[i].level,
    contributors: found[i],
  })
}
