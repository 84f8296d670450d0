// An option is safe to take, and a meeting with no grid can start at any moment.

part of proved

// Wherever a meeting is put in an option, nobody who's listed has a clash or is off duty.
pub proof fn attendees_can_come(
  calendar: Load,
  meeting: Meeting,
  window: Span,
  hours: Load?,
  venue: Venue?,
  limit: Amount?,
) {
  claim every option in calendar.meeting_options(meeting, window, hours, venue, limit) {
    every name in option.attendees {
      every moment in option.start..option.end {
        not is_busy(calendar.items, name, moment)
          and if hours is some(shifts) { is_busy(shifts.items, name, moment) }
      }
    }
  }
}

// No meeting goes ahead without a required person, or makes up its numbers with a stranger or by
// counting someone twice.
pub proof fn attendees_are_enough(
  calendar: Load,
  meeting: Meeting,
  window: Span,
  hours: Load?,
  venue: Venue?,
  limit: Amount?,
) {
  claim every option in calendar.meeting_options(meeting, window, hours, venue, limit) {
    option.attendees.size >= meeting.needed
      and option.attendees.all_distinct(name => name)
      and (every name in meeting.required { option.attendees.has(name) })
      and every name in option.attendees {
        meeting.required.has(name) or meeting.optional.has(name)
      }
  } by {
    prove calendar.will_do(meeting, window, hours, venue, option.start)
    prove option.attendees == calendar.attendees_at(meeting, hours, option.start)
  }
}

// With no grid, or one of 0 or 1, every start in an option will do, with just those attendees, and
// the moments on either side of those starts wouldn't.
pub proof fn no_grid_skips_no_start(
  calendar: Load,
  meeting: Meeting,
  window: Span,
  hours: Load?,
  venue: Venue?,
  limit: Amount?,
) {
  require meeting.grid <= 1
  claim every option in calendar.meeting_options(meeting, window, hours, venue, limit) {
    every start in option.start - 1..=option.end - meeting.duration() + 1 {
      (option.start <= start <= option.end - meeting.duration())
        == (calendar.will_do(meeting, window, hours, venue, start)
          and option.attendees == calendar.attendees_at(meeting, hours, start))
    }
  }
}

// Whichever part of an option is booked at the venue, the venue has no overload during the booking.
pub fn meet_and_check(
  calendar: Load,
  meeting: Meeting,
  window: Span,
  hours: Load?,
  venue: Venue,
  limit: Amount?,
  slot: Span,
) -> Bool {
  claim succeeds and result

  options = calendar.meeting_options(meeting, window, hours, venue, limit)
  if not options.any(option => option.start <= slot.start and slot.end <= option.end) {
    return true
  }

  prove every moment in slot.start..slot.end {
    load_at(venue.bookings.items, moment) + venue.weight <= venue.capacity.at(moment)
  }

  item = Item { start: slot.start, end: slot.end, weight: venue.weight }
  booked = venue.bookings.items + [copy item]
  prove every moment: Int {
    load_at(booked, moment) == load_at(venue.bookings.items, moment) + item.weight_at(moment)
  } by {
    an_unowned_item_counts_in_full(venue.bookings.items, item, moment)
  }

  prove every moment: Int { load_at(booked, moment) <= Int.max_value() }

  Load.of(booked).overloads(venue.capacity, slot).is_empty()
}

proof fn an_unowned_item_counts_in_full(items: [Item], item: Item, moment: Int) {
  require item.owner is none, item.weight >= 0
  claim load_at(items + [item], moment) == load_at(items, moment) + item.weight_at(moment)
}
