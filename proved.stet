// This file is only here for its proofs. The first four laws check the definitions of load and room
// that the package's claims rest on. The rest rule out harm, in terms of the calls that users
// make.

import ./atonce { Amount, Booking, Capacity, CapacityChange, Item, Load, Meeting, Span, Venue }
import ./atonce { is_busy }
import ./inner/items { held_by, load_at }

// Items with no owner simply add up.
pub proof fn unowned_items_add_up(items: [Item], moment: Int) {
  require every item in items { item.is_valid() and item.owner is none }
  claim load_at(items, moment)
    == items.sum(item => if item.start <= moment < item.end { item.weight } else { 0 })
}

// One owner's items weigh as much as the heaviest that's active.
pub proof fn an_owner_counts_once(items: [Item], name: Text, moment: Int) {
  require every item in items { item.owner == name }
  claim load_at(items, moment) == held_by(items, name, moment)
  claim every item in items {
    if item.start <= moment < item.end { item.weight <= load_at(items, moment) }
  }

  claim load_at(items, moment) == 0 or any item in items {
    item.start <= moment < item.end and item.weight == load_at(items, moment)
  }

  if items.size > 0 { an_owner_counts_once(items[..items.size - 1], name, moment) }
}

// An owner's items add to everyone else's, however they're mixed in the list.
pub proof fn owners_add_up(items: [Item], name: Text, moment: Int) {
  spec theirs = items.filter(item => item.owner == name)
  spec others = items.filter(item => item.owner != name)

  claim load_at(items, moment) == load_at(theirs, moment) + load_at(others, moment)
  claim every owner: Text? {
    held_by(items, owner, moment)
      == held_by(if owner == name { theirs } else { others }, owner, moment)
  }

  if items.size > 0 { owners_add_up(items[..items.size - 1], name, moment) }
}

// Having room for a booking means just that the load would be within capacity with it added. So the
// claims on openings can't be met by being too cautious, any more than by being too bold.
pub proof fn room_is_what_a_booking_needs(
  load: Load,
  capacity: Capacity,
  booking: Booking,
  slot: Span,
  moment: Int,
) {
  spec booked = load.items
    + [Item { start: slot.start, end: slot.end, weight: booking.weight, owner: booking.owner }]

  require slot.start <= moment < slot.end

  claim load.has_room(booking, capacity, moment) == (load_at(booked, moment) <= capacity.at(moment))
}

// If no two items overlap, though they may touch, no peak is higher than one item alone.
pub proof fn handovers_make_no_peak(load: Load, heaviest: Amount) {
  require take_turns(load.items, heaviest)
  claim every peak in load.peaks() { peak.level <= heaviest }

  prove every moment: Int { load_at(load.items, moment) <= heaviest } by {
    one_at_a_time(load.items, heaviest, moment)
  }
}

spec fn take_turns(items: [Item], heaviest: Int) -> Bool {
  (every item in items { item.weight <= heaviest }) and every j in 0..items.size {
    every i in 0..j {
      items[i].end <= items[j].start or items[j].end <= items[i].start
    }
  }
}

proof fn one_at_a_time(items: [Item], heaviest: Amount, moment: Int) {
  require take_turns(items, heaviest)
  claim load_at(items, moment) <= heaviest
  claim load_at(items, moment) == 0 or any item in items { item.start <= moment < item.end }

  if items.size > 0 { one_at_a_time(items[..items.size - 1], heaviest, moment) }
}

// An empty name owns nothing. So a booking in that name counts in full, as one with no owner does,
// and a participant of that name is always free.
pub proof fn an_empty_name_owns_nothing(
  load: Load,
  booking: Booking,
  capacity: Capacity,
  moment: Int,
) {
  require booking.owner == ""
  claim load.has_room(booking, capacity, moment)
    == (load_at(load.items, moment) + booking.weight <= capacity.at(moment))
  claim not is_busy(load.items, "", moment)
}

// Bad records never end a caller's program. These two start from plain Ints, as a caller does,
// since a call's own claims say nothing of a value that its parameters' types turn away.
pub fn is_capacity_refused(initial: Int, records: [(Int, Int)]) -> Bool {
  claim never panics
  claim result
    == (initial < 0 or any a in records {
      a.1 < 0 or any b in records { a.0 == b.0 and a.1 != b.1 }
    })

  changes = records.map(((from, level)) => CapacityChange { from, level })
  _ = Capacity.changing(initial, changes) catch _ { return true }
  false
}

pub fn is_load_refused(records: [(Int, Int, Int, Text?)]) -> Bool {
  // The only recursion is outline's, which halves its list each time.
  claim never panics except ["deep recursion"]

  items = records.map(((start, end, weight, owner)) => Item { start, end, weight, owner })
  _ = Load.of(items) catch _ { return true }
  false
}

// Whichever part of an opening is booked, the new load has no overload during the booking. A load
// can't hold an empty name, so a booking that was asked about in that name is made with no owner.
pub fn book_and_check(
  load: Load,
  capacity: Capacity,
  booking: Booking,
  window: Span,
  slot: Span,
) -> Bool {
  claim succeeds and result

  openings = load.openings(capacity, booking, window)
  if not openings.any(opening => opening.start <= slot.start and slot.end <= opening.end) {
    return true
  }

  owner = if booking.owner == "" { none } else { booking.owner }
  booked = load.items + [Item { start: slot.start, end: slot.end, weight: booking.weight, owner }]
  prove every moment: Int {
    held_by(load.items, owner, moment) == held_by(load.items, booking.owner, moment)
  }

  after = Load.of(booked)
  after.overloads(capacity, slot).is_empty()
}

// Wherever a meeting is put in an option, nobody who's listed has a clash or is off duty.
pub proof fn attendees_can_come(
  calendar: Load,
  meeting: Meeting,
  window: Span,
  hours: Load?,
  venue: Venue?,
  limit: Amount?,
) {
  claim every option in calendar.meeting_options(meeting, window, hours, venue, limit) {
    every name in option.attendees {
      every moment in option.start..option.end {
        not is_busy(calendar.items, name, moment)
          and if hours is some(shifts) { is_busy(shifts.items, name, moment) }
      }
    }
  }
}

// No meeting goes ahead without a required person, or makes up its numbers with a stranger or by
// counting someone twice.
pub proof fn attendees_are_enough(
  calendar: Load,
  meeting: Meeting,
  window: Span,
  hours: Load?,
  venue: Venue?,
  limit: Amount?,
) {
  claim every option in calendar.meeting_options(meeting, window, hours, venue, limit) {
    option.attendees.size >= meeting.needed
      and option.attendees.all_distinct(name => name)
      and (every name in meeting.required { option.attendees.has(name) })
      and every name in option.attendees {
        meeting.required.has(name) or meeting.optional.has(name)
      }
  } by {
    prove calendar.will_do(meeting, window, hours, venue, option.start)
    prove option.attendees == calendar.attendees_at(meeting, hours, option.start)
  }
}

// With no grid, or one of 0 or 1, every start in an option will do, with just those attendees, and
// the moments on either side of those starts wouldn't.
pub proof fn no_grid_skips_no_start(
  calendar: Load,
  meeting: Meeting,
  window: Span,
  hours: Load?,
  venue: Venue?,
  limit: Amount?,
) {
  require meeting.grid <= 1
  claim every option in calendar.meeting_options(meeting, window, hours, venue, limit) {
    every start in option.start - 1..=option.end - meeting.duration() + 1 {
      (option.start <= start <= option.end - meeting.duration())
        == (calendar.will_do(meeting, window, hours, venue, start)
          and option.attendees == calendar.attendees_at(meeting, hours, start))
    }
  }
}

// Whichever part of an option is booked at the venue, the venue has no overload during the booking.
pub fn meet_and_check(
  calendar: Load,
  meeting: Meeting,
  window: Span,
  hours: Load?,
  venue: Venue,
  limit: Amount?,
  slot: Span,
) -> Bool {
  claim succeeds and result

  options = calendar.meeting_options(meeting, window, hours, venue, limit)
  option =
    options.first_where(each => each.start <= slot.start and slot.end <= each.end) else return true
  prove every moment in slot.start..slot.end {
    load_at(venue.bookings.items, moment) + venue.weight <= venue.capacity.at(moment)
  } by {
    prove calendar.will_do(
      meeting,
      window,
      hours,
      venue,
      min(moment, option.end - meeting.duration()),
    )
  }

  item = Item { start: slot.start, end: slot.end, weight: venue.weight }
  booked = venue.bookings.items + [copy item]
  prove every moment: Int {
    load_at(booked, moment) == load_at(venue.bookings.items, moment) + item.weight_at(moment)
  } by {
    an_unowned_item_counts_in_full(venue.bookings.items, item, moment)
  }

  prove every moment: Int { load_at(booked, moment) <= Int.max_value() }

  Load.of(booked).overloads(venue.capacity, slot).is_empty()
}

proof fn an_unowned_item_counts_in_full(items: [Item], item: Item, moment: Int) {
  require item.owner is none, item.weight >= 0
  claim load_at(items + [item], moment) == load_at(items, moment) + item.weight_at(moment)
}
