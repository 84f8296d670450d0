// A span that ends as another begins makes no false peak.

part of proved

// If no two items overlap, though they may touch, no peak is higher than one item alone.
pub proof fn handovers_make_no_peak(load: Load, heaviest: Amount) {
  require take_turns(load.items, heaviest)
  claim every peak in load.peaks() { peak.level <= heaviest }

  prove every moment: Int { load_at(load.items, moment) <= heaviest } by {
    one_at_a_time(load.items, heaviest, moment)
  }
}

spec fn take_turns(items: [Item], heaviest: Int) -> Bool {
  (every item in items { item.weight <= heaviest }) and every j in 0..items.size {
    every i in 0..j {
      items[i].end <= items[j].start or items[j].end <= items[i].start
    }
  }
}

proof fn one_at_a_time(items: [Item], heaviest: Amount, moment: Int) {
  require take_turns(items, heaviest)
  claim load_at(items, moment) <= heaviest
  claim load_at(items, moment) == 0 or any item in items { item.start <= moment < item.end }

  if items.size > 0 { one_at_a_time(items[..items.size - 1], heaviest, moment) }
}
