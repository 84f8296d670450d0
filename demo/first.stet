// README.md's first example. Times are hours of the day.

import atonce { Booking, Capacity, Item, Load, Span }

fn main() {
  load = Load.of([
    Item { start: 9, end: 12 },
    Item { start: 11, end: 14, weight: 2 },
    Item { start: 14, end: 15 },  // This begins as the last one ends, so they don't overlap.
  ])

  for peak in load.peaks() {
    // Prints "3 from 11 to 12, by items [0, 1]".
    Console.print("{peak.level} from {peak.start} to {peak.end}, by items {peak.contributors}")
  }

  day = Span { start: 8, end: 18 }
  for opening in load.openings(Capacity.fixed(2), Booking { length: 3 }, day) {
    // Prints "Room from 8 to 11" and "Room from 14 to 18".
    Console.print("Room from {opening.start} to {opening.end}")
  }
}
