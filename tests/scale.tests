// The model can only walk a few moments. But nothing changes between one start or end and the next,
// so it works in Ticks, and a Scale turns its questions and answers into real moments.

import atonce { Amount, Capacity, CapacityChange, Item, Load, Span }
import ./inputs { Drawn, Limits, Tick }
import ./model
import ./shorthand { between }

// The moment that each Tick stands for, and the amount that each drawn weight or limit does.
pub data Scale { moments: List<Int>, amounts: [Amount; 8] }

pub data DrawnScale { moments: [Int; 13], amounts: [Amount; 8] }

// The moments have to rise, so one that was drawn twice gives way to another near 0.
pub fn Scale.new(drawn: DrawnScale) -> Scale {
  var moments = Set.of(drawn.moments)
  for spare in -6..=6 {
    if moments.size < 13 { moments.add(spare) }
  }

  Scale { moments: moments.keys().sorted(), amounts: drawn.amounts }
}

// If each Tick is this many moments long, they fill nearly all of time.
pub const widest_tick = Int.max_value() / 6

// Makes a scale whose Ticks are all of one length. By default, each amount stands for itself.
pub fn Scale.even(
  first: Int,
  tick_length: Int,
  amounts: [Amount; 8] = [0, 1, 2, 3, 4, 5, 6, 7],
) -> Scale {
  Scale { moments: List.filled_by(13, tick => Int(i128(tick_length) * tick + first)), amounts }
}

// Makes an even scale that has as many Ticks on either side of moment 0.
pub fn Scale.centered(tick_length: Int) -> Scale { Scale.even(-6 * tick_length, tick_length) }

pub fn Scale.span(self, start: Int, end: Int) -> Span { between(@moments[start], @moments[end]) }

pub fn Scale.length(self, start: Int, end: Int) -> u64 {
  u64(i128(@moments[end]) - @moments[start])
}

// Moves items from Ticks to their moments.
pub fn Scale.placed(self, items: [Item]) -> List<Item> {
  items.map(item => Item { ..item, start: @moments[item.start], end: @moments[item.end] })
}

pub fn Scale.load(self, items: [Item]) -> Load { Load.of(@placed(items)) }

pub fn Scale.capacity(self, limits: Limits) -> Capacity {
  Capacity.changing(@amounts[limits.initial], limits.changes.map((from, limit) => CapacityChange {
    from: @moments[from],
    level: @amounts[limit],
  }))
}

// Returns items that are in Ticks, but have their real weights.
pub fn Scale.items(self, drawn: [Drawn]) -> List<Item> {
  inputs.items_of(drawn).map(item => Item { ..item, weight: @amounts[item.weight] })
}

// Leaves out each item that would make a total too heavy, so that there's a load to ask about.
pub fn Scale.items_that_fit(self, drawn: [Drawn]) -> List<Item> {
  var kept = List<Item>()
  for item in @items(drawn) {
    if first_too_heavy(kept + [item]) is none { kept.push(item) }
  }

  kept
}

pub fn first_too_heavy(items: [Item]) -> Int? {
  model.moments(between(0, 12)).find_where(tick => model.exact_level(items, tick) > Int.max_value())
}

// Returns a length that's that of a span of Ticks, or just misses it.
pub fn Scale.length_near(self, a: Tick, b: Tick, nudge: Nudge) -> Amount {
  Int(min(max(i128(@length(min(a, b), max(a, b))) + nudge, 0), i128(Int.max_value())))
}

pub type Nudge = Int where -1 <= it <= 1

pub fn Scale.long_enough(self, runs: [Span], length: Amount) -> List<Span> {
  runs
    .filter(run => @length(run.start, run.end) >= u64(length))
    .map(run => @span(run.start, run.end))
}
