// The meeting that README.md finds. Times are hours of the day.

import atonce { Capacity, Item, Load, Meeting, Span, Venue }

fn main() {
  calendar = Load.of([
    Item { start: 9, end: 10, owner: "Ann" },
    Item { start: 10, end: 12, owner: "Cy" },
    Item { start: 12, end: 13, owner: "Bo" },
  ])
  hours = Load.of([
    Item { start: 8, end: 17, owner: "Ann" },
    Item { start: 8, end: 17, owner: "Bo" },
    Item { start: 8, end: 15, owner: "Cy" },
  ])
  bookings = Load.of([Item { start: 15, end: 16 }])
  room = Venue { bookings, capacity: Capacity.fixed(1) }

  review = Meeting {
    required: Set.of(["Ann"]),
    optional: Set.of(["Bo", "Cy"]),
    length: 2,
    needed: 2,
  }

  day = Span { start: 8, end: 18 }
  for option in calendar.meeting_options(review, day, hours, room, limit: 2) {
    // Prints "13 to 15: Ann, Bo, Cy" and "10 to 12: Ann, Bo".
    Console.print("{option.start} to {option.end}: {option.attendees.join(", ")}")
  }
}
