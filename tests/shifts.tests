// A capacity that follows another load, as the lines in a call center follow who is on duty.

import atonce { Booking, Capacity, Item, Load, Overload }
import ./inputs { Drawn, Small }
import ./model
import ./shorthand { between }

fn on_duty() -> Capacity {
  Capacity.from_load(Load.of([
    Item { start: 2, end: 6, owner: "ann" },
    Item { start: 4, end: 8, owner: "ann" },  // Being on the rota twice doesn't make two of her.
    Item { start: 8, end: 12, owner: "bo" },
    Item { start: 9, end: 11, owner: "cy" },
  ]))
}

test "calls are an overload when too few are on duty, including before and after all the shifts" {
  calls = Load.of([Item { start: 0, end: 14 }, Item { start: 5, end: 10 }])
  expect calls.overloads(on_duty()) == [
    Overload { start: 0, end: 2, excess: 1 },
    Overload { start: 5, end: 9, excess: 1 },
    Overload { start: 12, end: 14, excess: 1 },
  ]
}

test "an opening runs through a change of shift, but not outside the shifts" {
  calls = Load.of([Item { start: 3, end: 4 }, Item { start: 9, end: 11 }])
  expect calls.openings(on_duty(), Booking { length: 1 }, between(0, 14))
    == [between(2, 3), between(4, 12)]
}

test "overloads and openings against shifts match the model" (
  drawn_calls: List<Drawn>,
  drawn_shifts: List<Drawn>,
  wanted: Drawn,
  length: Small,
) {
  (calls, shifts) = (inputs.items_of(drawn_calls), inputs.items_of(drawn_shifts))
  (load, capacity) = (Load.of(calls), Capacity.from_load(Load.of(shifts)))
  window = between(wanted.from, wanted.to)
  booking = Booking { length, weight: wanted.weight, owner: inputs.owner_of(wanted.owner) }

  expect load.overloads(capacity)
    == model.overloads(calls, between(-1, 13), moment => model.level(shifts, moment))
  expect load.overloads(capacity, window)
    == model.overloads(calls, window, moment => model.level(shifts, moment))
  expect load.openings(capacity, booking, window)
    == model.openings(calls, booking, window, moment => model.level(shifts, moment))
}
