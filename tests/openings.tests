import atonce { Booking, Capacity, CapacityChange, Item, Load }
import ./inputs { Drawn, Limits, Small, Tick }
import ./model
import ./shorthand { between }

test "an opening can be exactly as long as the booking, and touch its neighbors" {
  load = Load.of([Item { start: 2, end: 4 }, Item { start: 7, end: 8 }])
  (room, day) = (Capacity.fixed(1), between(0, 12))
  expect load.openings(room, Booking { length: 3 }, day) == [between(4, 7), between(8, 12)]
  expect load.openings(room, Booking { length: 5 }, day) == []
}

test "an opening runs across changes of level, and stops at a brief drop in capacity" {
  load = Load.of([Item { start: 1, end: 3 }, Item { start: 2, end: 9 }])
  capacity = Capacity.changing(4, [
    CapacityChange { from: 6, level: 2 },
    CapacityChange { from: 7, level: 4 },
  ])
  expect load.openings(capacity, Booking { length: 4, weight: 2 }, between(0, 11))
    == [between(0, 6), between(7, 11)]
}

test "a booking can overlap its owner's items, unless it's heavier" {
  load = Load.of([Item { start: 2, end: 4, owner: "ann" }, Item { start: 2, end: 4 }])
  (room, day) = (Capacity.fixed(2), between(0, 6))
  around = [between(0, 2), between(4, 6)]
  expect load.openings(room, Booking { length: 1, owner: "ann" }, day) == [day]
  expect load.openings(room, Booking { length: 1, owner: "ann", weight: 2 }, day) == around
  expect load.openings(room, Booking { length: 1, owner: "bo" }, day) == around
}

test "an owner's item with no weight holds no room for their booking" {
  load = Load.of([Item { start: 0, end: 10, weight: 0, owner: "Ann" }, Item { start: 2, end: 4 }])
  (room, day, booking) = (Capacity.fixed(1), between(0, 10), Booking { length: 1, owner: "Ann" })
  expect load.openings(room, booking, day) == [between(0, 2), between(4, 10)]
  expect load.openings(room, Booking { ..booking, weight: 0 }, day) == [day]
}

test "an overload is never offered, even to a booking that adds nothing" {
  load = Load.of([Item { start: 2, end: 4, weight: 3, owner: "ann" }])
  booking = each(Booking { length: 0, weight: 0 }, Booking { length: 1, owner: "ann" })
  expect load.openings(Capacity.fixed(2), booking, between(0, 4)) == [between(0, 2)]
}

test "enormous bookings and windows don't overflow" {
  (low, high) = (Int.min_value(), Int.max_value())
  load = Load.of([Item { start: 0, end: 1, weight: high }])
  expect load.openings(
    Capacity.fixed(high),
    Booking { length: high, weight: high },
    between(low, high),
  ) == [between(low, 0)]
}

test "openings are where the model can add the booking" (
  drawn: List<Drawn>,
  limits: Limits,
  wanted: Drawn,
  length: Small,
) {
  items = inputs.items_of(drawn)
  window = between(wanted.from, wanted.to)
  booking = Booking { length, weight: wanted.weight, owner: inputs.owner_of(wanted.owner) }
  expect Load.of(items).openings(limits.capacity(), booking, window)
    == model.openings(items, booking, window, moment => limits.at(moment))
}

test "taking openings one after another never makes an overload" (
  requests: List<Drawn>,
  limits: Limits,
  length: Tick,
) {
  capacity = limits.capacity()
  var items = List<Item>()
  for request in requests {
    booking = Booking { length, weight: request.weight, owner: inputs.owner_of(request.owner) }
    openings = Load.of(items).openings(capacity, booking, between(request.from, request.to))
    if openings.last() is some(opening) {
      items.push(Item {
        start: opening.end - length,
        end: opening.end,
        weight: booking.weight,
        owner: booking.owner,
      })
    }
  }

  expect Load.of(items).overloads(capacity) == []
}
