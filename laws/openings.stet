// An opening is safe to book, in terms of the calls that a user makes.

part of proved

// Whichever part of an opening is booked, the new load has no overload during the booking. A load
// can't hold an empty name, so a booking that was asked about in that name is made with no owner.
pub fn book_and_check(
  load: Load,
  capacity: Capacity,
  booking: Booking,
  window: Span,
  slot: Span,
) -> Bool {
  claim succeeds and result

  openings = load.openings(capacity, booking, window)
  if not openings.any(opening => opening.start <= slot.start and slot.end <= opening.end) {
    return true
  }

  owner = if booking.owner == "" { none } else { booking.owner }
  booked = load.items + [Item { start: slot.start, end: slot.end, weight: booking.weight, owner }]
  prove every moment: Int {
    held_by(load.items, owner, moment) == held_by(load.items, booking.owner, moment)
  }

  after = Load.of(booked)
  after.overloads(capacity, slot).is_empty()
}
