// The meeting on a grid that README.md finds. Times are minutes.

import atonce { Item, Load, Meeting, Span }

fn main() {
  calendar =
    Load.of([Item { start: 0, end: 67, owner: "Ann" }, Item { start: 200, end: 240, owner: "Ann" }])
  review = Meeting { required: Set.of(["Ann"]), length: 45, grid: 30 }

  for option in calendar.meeting_options(review, Span { start: 0, end: 300 }) {
    // Prints "90 to 195" and "240 to 285". With no grid, they'd be 67 to 200 and 240 to 300.
    Console.print("{option.start} to {option.end}")
  }
}
