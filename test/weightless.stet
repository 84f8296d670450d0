// Asks the same questions of a load with and without many items that weigh nothing, which should
// take about as long.

import atonce { Booking, Capacity, Item, Load, Span }
import ./timing { compare, time_of }

const permits = 20_000
const visits = 100_000

// Looking at every permit for each visit takes hundreds of times as long.
const most_slowdown = 10

fn visit(i: Int) -> Span { Span { start: 2 * i, end: 2 * i + 1 } }

// Returns a load of the other items, and then the visits.
fn load_with(others: [Item]) -> Load {
  Load.of(others + List.filled_by(visits, i => Item { start: visit(i).start, end: visit(i).end }))
}

fn is_only_visit(load: Load, contributors: [Size], i: Int) -> Bool {
  contributors == [load.items.size - visits + i]
}

fn are_peaks_right(load: Load) -> Bool {
  peaks = load.peaks()
  for i, peak in peaks {
    if Span { start: peak.start, end: peak.end } != visit(i) or peak.level != 1 { return false }
    if not is_only_visit(load, peak.contributors, i) { return false }
  }

  peaks.size == visits
}

fn are_contributors_right(load: Load) -> Bool {
  for i in 0..visits {
    if not is_only_visit(load, load.contributors(visit(i)), i) { return false }
  }

  true
}

// These spans overlap, so an item that's inside them needn't be long to be met many times.
fn is_earlier_time_quiet(load: Load) -> Bool {
  for i in 0..visits {
    if not load.contributors(Span { start: -i, end: 0 }).is_empty() { return false }
  }

  true
}

// A booking with an owner is the one that looks at items, to see what that owner already holds.
fn are_openings_right(load: Load) -> Bool {
  (room, booking) = (Capacity.fixed(2), Booking { length: 1, owner: "0" })
  for i in 0..visits {
    if load.openings(room, booking, visit(i)) != [visit(i)] { return false }
  }

  true
}

fn check_query(plain: Load, padded: Load, name: Str, is_right: fn(Load) -> Bool) {
  (quick, slow) = (time_of(name, () => is_right(plain)), time_of(name, () => is_right(padded)))
  compare("{name}, with and without them", slow, quick, most_slowdown)
}

fn check(shape: Str, permit_at: fn(Int) -> Item) {
  plain = load_with([])
  padded = load_with(List.filled_by(permits, i => Item { ..permit_at(i), weight: 0 }))
  check_query(plain, padded, "{shape}, peaks", are_peaks_right)
  check_query(plain, padded, "{shape}, contributors", are_contributors_right)
  check_query(plain, padded, "{shape}, contributors of earlier time", is_earlier_time_quiet)
  check_query(plain, padded, "{shape}, openings", are_openings_right)
}

fn main() {
  check("a whole season each", i => Item { start: 0, end: 2 * visits, owner: "{i}" })
  check("nested, with one owner", i => Item { start: i, end: 2 * visits - i, owner: "0" })
  check("staggered, with no owner", i => Item { start: 5 * i, end: 5 * i + visits })
  check("short, and before the visits", i => Item { start: -i - 1, end: -i })
}
