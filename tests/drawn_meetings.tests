// Compares the options for drawn meetings with the model's.

import atonce { Amount, Meeting, Span, Venue }
import ./inputs { Drawn, Limits, Small, Tick }
import ./model
import ./scale { Scale, widest_tick }
import ./shorthand { between, option }

data Invitation { guests: List<(Small, Small)>, length: Small, needed: Small }

// Most of those who are invited are optional, so that there's often more than one option.
fn Invitation.meeting(self) -> Meeting {
  var meeting = Meeting { length: @length, needed: @needed }
  for (number, rank) in @guests {
    name = inputs.owner_of(number) else "has no items"
    if rank == 3 { meeting.required.add(name) } else { meeting.optional.add(name) }
  }

  meeting
}

// Everything that a meeting has to fit around. The bookings and the limits are its venue's.
data Setting { calendar: List<Drawn>, shifts: List<Drawn>?, bookings: List<Drawn>, limits: Limits }

// A meeting and its window, in Ticks. With no weight, the meeting has no venue.
data Question { meeting: Meeting, ticks: Span = all_ticks, weight: Small? = none }

const all_ticks = Span { start: 0, end: 12 }

// Expects the package to give the model's options, both in full and up to a limit. `asked` is the
// question's meeting in the scale's moments. The scale has to be even, or a meeting's starts would
// fall between the Ticks. If there's a grid it has to be centered too, as the model's moments are.
fn Setting.check(self, question: Question, scale: Scale, asked: Meeting, limit: Amount) {
  (items, booked) = (scale.items_that_fit(@calendar), scale.items_that_fit(@bookings))
  shifts = @shifts.map(all => scale.items_that_fit(all))
  (ticks, weight) = (question.ticks, question.weight.map(drawn => scale.amounts[drawn]))

  small = Scale.centered(1)
  first = small.moments[0]
  options = model.meeting_options(
    small.placed(items),
    question.meeting,
    small.span(ticks.start, ticks.end),
    shifts.map(all => small.placed(all)),
    moment => {
      taken = weight else return true
      model.exact_level(booked, moment - first) + taken <= scale.amounts[@limits.at(moment - first)]
    },
  )
  expected = options.map(found => {
    option(scale.moments[found.start - first], scale.moments[found.end - first], found.attendees)
  })

  (calendar, hours) = (scale.load(items), shifts.map(all => scale.load(all)))
  (bookings, capacity) = (scale.load(booked), scale.capacity(@limits))
  venue = weight.map(taken => Venue { bookings, capacity, weight: taken })
  window = scale.span(ticks.start, ticks.end)
  expect calendar.meeting_options(asked, window, hours, venue) == expected
  expect calendar.meeting_options(asked, window, hours, venue, limit) == expected.first_items(limit)
}

test "options match the model" (
  setting: Setting,
  invitation: Invitation,
  a: Tick,
  b: Tick,
  limit: Amount,
) {
  meeting = invitation.meeting()
  setting.check(Question { meeting, ticks: between(a, b) }, Scale.even(0, 1), meeting, limit)
}

test "options at a venue match the model" (
  setting: Setting,
  invitation: Invitation,
  weight: Small,
  limit: Small,
) {
  meeting = invitation.meeting()
  setting.check(Question { meeting, weight }, Scale.even(0, 1), meeting, limit)
}

type Spacing = Int where 1 <= it <= 6

test "options on a grid match the model" (
  is_wide: Bool,
  setting: Setting,
  invitation: Invitation,
  grid: Spacing,
  margins: (Small, Small),
  weight: Small?,
  limit: Small,
) {
  (meeting, ticks) = (Meeting { ..invitation.meeting(), grid }, between(margins.0, 12 - margins.1))
  unit = if is_wide { widest_tick } else { 1 }
  asked = Meeting { ..meeting, length: max(meeting.length, 1) * unit, grid: grid * unit }
  setting.check(Question { meeting, ticks, weight }, Scale.centered(unit), asked, limit)
}

test "a grid can be any amount" (
  setting: Setting,
  invitation: Invitation,
  grid: Amount,
  a: Tick,
  b: Tick,
  limit: Small,
) {
  (meeting, no_hours) =
    (Meeting { ..invitation.meeting(), grid }, Setting { ..setting, shifts: none })
  no_hours.check(Question { meeting, ticks: between(a, b) }, Scale.centered(1), meeting, limit)
}

test "wide meetings match the model" (
  is_early: Bool,
  amounts: [Amount; 8],
  setting: Setting,
  invitation: Invitation,
  weight: Small?,
  limit: Small,
) {
  // The Ticks reach one end of time or the other.
  scale = Scale.even(Int.min_value() + if is_early { 0 } else { 3 }, widest_tick, amounts)
  meeting = invitation.meeting()

  // This is the shortest length that always reaches into as many Ticks as the drawn one.
  length = (max(meeting.length, 1) - 1) * widest_tick + 1
  setting.check(Question { meeting, weight }, scale, Meeting { ..meeting, length }, limit)
}
