// Checks the definitions of load and room, which the package's claims rest on, against simpler
// rules.

part of proved

// Items with no owner simply add up.
pub proof fn unowned_items_add_up(items: [Item], moment: Int) {
  require every item in items { item.is_valid() and item.owner is none }
  claim load_at(items, moment)
    == items.sum(item => if item.start <= moment < item.end { item.weight } else { 0 })
}

// One owner's items weigh as much as the heaviest that's active.
pub proof fn an_owner_counts_once(items: [Item], name: Text, moment: Int) {
  require every item in items { item.owner == name }
  claim load_at(items, moment) == held_by(items, name, moment)
  claim every item in items {
    if item.start <= moment < item.end { item.weight <= load_at(items, moment) }
  }

  claim load_at(items, moment) == 0 or any item in items {
    item.start <= moment < item.end and item.weight == load_at(items, moment)
  }

  if items.size > 0 { an_owner_counts_once(items[..items.size - 1], name, moment) }
}

// An owner's items add to everyone else's, however they're mixed in the list.
pub proof fn owners_add_up(items: [Item], name: Text, moment: Int) {
  spec theirs = items.filter(item => item.owner == name)
  spec others = items.filter(item => item.owner != name)

  claim load_at(items, moment) == load_at(theirs, moment) + load_at(others, moment)
  claim every owner: Text? {
    held_by(items, owner, moment)
      == held_by(if owner == name { theirs } else { others }, owner, moment)
  }

  if items.size > 0 { owners_add_up(items[..items.size - 1], name, moment) }
}

// Having room for a booking means just that the load would be within capacity with it added. So the
// claims on openings can't be met by being too cautious, any more than by being too bold.
pub proof fn room_is_what_a_booking_needs(
  load: Load,
  capacity: Capacity,
  booking: Booking,
  slot: Span,
  moment: Int,
) {
  spec booked = load.items
    + [Item { start: slot.start, end: slot.end, weight: booking.weight, owner: booking.owner }]

  require slot.start <= moment < slot.end

  claim load.has_room(booking, capacity, moment) == (load_at(booked, moment) <= capacity.at(moment))
}

// An empty name owns nothing. So a booking in that name counts in full, as one with no owner does,
// and a participant of that name is always free.
pub proof fn an_empty_name_owns_nothing(
  load: Load,
  booking: Booking,
  capacity: Capacity,
  moment: Int,
) {
  require booking.owner == ""
  claim load.has_room(booking, capacity, moment)
    == (load_at(load.items, moment) + booking.weight <= capacity.at(moment))
  claim not is_busy(load.items, "", moment)
}
