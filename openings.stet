// Where a new booking fits.

part of atonce

// What someone wants to book. If its owner already has items, it counts once with them.
pub data Booking { length: Amount, weight: Amount = 1, owner: Text? = none }

// Whether the load would be within capacity at a moment, with the booking added as one more item.
pub spec fn Load.has_room(self, booking: Booking, capacity: Capacity, moment: Int) -> Bool {
  load_at(@items, moment) + max(booking.weight - held_by(@items, booking.owner, moment), 0)
    <= capacity.at(moment)
}

// Returns the stretches of a window that can take a booking, in order and each as long as it can
// be. The booking fits anywhere inside any of them.
pub fn Load.openings(self, capacity: Capacity, booking: Booking, during: Span) -> List<Span> {
  // An opening is long enough, and stays within capacity for its whole length.
  claim every opening in result {
    during.start <= opening.start < opening.end <= during.end
      and opening.end - opening.start >= booking.length
      and every moment in opening.start..opening.end { @has_room(booking, capacity, moment) }
  }

  // Every slot that would do is inside an opening.
  claim every slot: Span {
    if during.start <= slot.start < slot.end <= during.end
        and slot.end - slot.start >= booking.length
        and every moment in slot.start..slot.end { @has_room(booking, capacity, moment) } {
      any opening in result { opening.start <= slot.start and slot.end <= opening.end }
    }
  }

  // Openings are in order, and never touch or overlap. So each is as long as it can be, or the
  // longer slot would have to be inside another.
  claim are_apart(result)

  // Items that weigh nothing cost no time, since they aren't among those that are searched.
  claim every Index.overlapping(index, _, _) returned _ { index.is_all_weighted(@items) }

  // The booking takes over what its owner already holds, up to its own weight. The rest of the load
  // has to fit beside it.
  held = @held_during(booking.owner, during)
  rest = combine(@profile, held, during, (level, own) => max(level - min(own, booking.weight), 0))

  // That's the same test as adding the booking to the load, but it can't overflow.
  prove every moment in during.start..during.end {
    @has_room(booking, capacity, moment)
      == (rest.at(moment) <= capacity.at(moment) - booking.weight)
  }

  long_stretches_where(
    rest,
    capacity.profile,
    during,
    booking.length,
    (level, limit) => level <= limit - booking.weight,
  )
}

// Returns a profile that's the load of one owner alone, though only inside a window.
fn Load.held_during(self, owner: Text?, during: Span) -> Profile {
  claim every moment in during.start..during.end {
    result.at(moment) == held_by(@items, owner, moment)
  }

  name = owner else return Profile.flat(0)
  nearby = @contributors(during).map(at => @items[at])
  prove every moment in during.start..during.end {
    held_by(nearby, owner, moment) == held_by(@items, owner, moment)
  } by {
    only_items_with_weight_hold(@items, nearby, owner, moment)
  }

  held_profile(nearby, name)
}
