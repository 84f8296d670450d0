// What a caller asks about is checked as it's made, so a bad question never gets an answer.

import atonce { Booking, Capacity, Item, Load, Meeting, Span, Venue }
import sim
import tasks
import ./inputs
import ./shorthand { between }

fn panics(question: concurrent fn() -> Size) -> Bool {
  sim.allow_panics(1)
  _ = tasks.isolated(question) catch _ { return true }
  false
}

fn load() -> Load {
  Load.of([Item { start: 0, end: 4, owner: "ann" }]) catch _ { panic("it's valid") }
}

test "a window can be empty, but it can't be backwards" {
  length = each(-1, 0)
  expect panics(() => load().steps(Span { start: 2, end: 2 + length }).size) == (length < 0)
}

test "an amount can be 0, but it can't be negative" {
  amount = each(-1, 0)
  (day, room, team) = (between(0, 9), Capacity.fixed(1), Set.of(inputs.names))
  refused = [
    panics(() => load().peaks(limit: amount).size),
    panics(() => load().overloads(Capacity.fixed(amount)).size),
    panics(() => load().openings(room, Booking { length: amount }, day).size),
    panics(() => load().openings(room, Booking { length: 1, weight: amount }, day).size),
    panics(() => load().free_stretches(team, amount, day).size),
    panics(() => load().free_stretches(team, 1, day, length: amount).size),
    panics(() => load().meeting_options(Meeting { length: amount }, day).size),
    panics(() => load().meeting_options(Meeting { length: 1, needed: amount }, day).size),
    panics(() => load().meeting_options(Meeting { length: 1, grid: amount }, day).size),
    panics(() => load().meeting_options(Meeting { length: 1 }, day, limit: amount).size),
    panics(() => {
      venue = Venue { bookings: load(), capacity: room, weight: amount }
      load().meeting_options(Meeting { length: 1 }, day, venue: venue).size
    }),
  ]

  expect refused == [amount < 0; 11]
}
