// A day in a small call center. Times are minutes after midnight.

import atonce { Booking, Capacity, CapacityChange, Item, Load, Span }

fn at(hour: u8, minute: u8) -> Int { Int(hour) * 60 + minute }

fn clock(time: Int) -> Text { "{(time / 60).zero_pad(2)}:{(time % 60).zero_pad(2)}" }

fn period(start: Int, end: Int) -> Text { "{clock(start)}-{clock(end)}" }

fn main() {
  // A call's weight is the number of lines that it takes, and its owner is the agent.
  load = Load.of([
    Item { start: at(9, 0), end: at(10, 0), owner: "Ann" },
    Item { start: at(9, 45), end: at(10, 30), owner: "Ann" },  // She puts the first call on hold.
    Item { start: at(9, 30), end: at(11, 0), owner: "Bo", weight: 2 },
    Item { start: at(10, 15), end: at(10, 45) },  // The answering machine takes this one.
    Item { start: at(11, 0), end: at(12, 30), owner: "Cy", weight: 3 },
  ])

  // Two of the four lines are down for an hour at noon.
  lines = Capacity.changing(4, [
    CapacityChange { from: at(12, 0), level: 2 },
    CapacityChange { from: at(13, 0), level: 4 },
  ])
  day = Span { start: at(9, 0), end: at(14, 0) }

  for step in load.steps(day) {
    Console.print("{period(step.start, step.end)} |{"#".repeat(step.level)}")
  }

  for peak in load.peaks() {
    takers = peak.contributors.map(position => load.items[position].owner else "the machine")
    Console.print("Peak of {peak.level} at {period(peak.start, peak.end)}: {takers.join(", ")}")
  }

  for row in load.time_at_each_level(day) {
    Console.print("{row.time} minutes with {row.level} in use")
  }

  for overload in load.overloads(lines) {
    Console.print("Over capacity by {overload.excess} at {period(overload.start, overload.end)}")
  }

  for opening in load.openings(lines, Booking { length: 30, weight: 2 }, day) {
    Console.print("Room for half an hour on two lines at {period(opening.start, opening.end)}")
  }

  for stretch in load.free_stretches(Set.of(["Ann", "Bo", "Cy"]), needed: 2, during: day) {
    Console.print("Two agents are free at {period(stretch.start, stretch.end)}")
  }
}
