// The best times for a meeting.

part of atonce

// Who is invited, and for how long. A name in both sets is required, and counts once. At least
// `needed` people have to attend, including the required ones. A length of 0 is the same as 1.
pub data Meeting {
  required: Set<Text> = Set(),
  optional: Set<Text> = Set(),
  length: Amount,
  needed: Amount = 1,
}

// Where a meeting is held. The meeting takes `weight` of its capacity, however many attend. A Venue
// only borrows its bookings and capacity, so making one takes no time, however large they are.
pub data Venue { bookings: read Load, capacity: read Capacity, weight: Amount = 1 }

// The meeting fits anywhere from start up to end, and the same people can attend wherever it's put.
// Their names are borrowed from the Meeting, since a year's options can list tens of millions.
pub data MeetingOption { start: Int, end: Int, attendees: List<Str> }

// Returns everyone once: the required and then the optional, each in the order given.
fn Meeting.invited(self) -> List<Str> {
  var names = List<Str>()
  for name in @required { names.push(name) }
  for name in @optional {
    if not @required.has(name) { names.push(name) }
  }

  names
}

// Returns the times in a window at which a meeting can be held, with the most attendees first, and
// then the earliest. Each option lists its attendees, so give a limit to get just the first few.
//
// With `hours`, a load of shifts, someone can only attend while one of their own shifts is on.
pub fn Load.meeting_options(
  self,
  meeting: Meeting,
  during: Span,
  hours: read Load? = none,
  venue: Venue? = none,
  limit: Amount? = none,
) -> List<MeetingOption> {
  from meeting

  (invited, length) = (meeting.invited(), max(meeting.length, 1))
  people = @starts_for_each(invited, hours, during, length)
  allowed = starts_with_room(venue, during, length)
  var runs = ranked_runs(people, meeting.required.size, meeting.needed, allowed)
  if limit is some(count) { runs.truncate(count) }

  var options = List<MeetingOption>()
  for at, attendees in take names_in(runs, people, invited) {
    options.push(MeetingOption { start: runs[at].start, end: runs[at].end - 1 + length, attendees })
  }

  options
}

// Returns a profile for each name, which is 1 at the starts at which they could attend.
fn Load.starts_for_each(
  self,
  names: [Str],
  hours: read Load?,
  during: Span,
  length: Int,
) -> List<Profile> {
  require length >= 1

  busy = @blocks_by_owner(during)
  shifts = hours.map(load => load.blocks_by_owner(during))
  names.map(name => {
    taken = outline(busy.get(name) else [])
    working = if shifts is some(all) {
      outline(all.get(name) else [])
    } else {
      Builder.new().finish(1)
    }

    starts_where(taken, working, during, length, (items, on_duty) => items == 0 and on_duty > 0)
  })
}

// Returns a profile that's 1 at the starts at which a meeting is inside a window, and any venue has
// room for all of it.
fn starts_with_room(venue: Venue?, during: Span, length: Int) -> Profile {
  require length >= 1

  if venue is some(room) {
    (booked, capacity) = (room.bookings.profile, room.capacity.profile)
    starts_where(booked, capacity, during, length, (level, limit) => level <= limit - room.weight)
  } else {
    empty = Builder.new().finish(0)
    starts_where(empty, empty, during, length, (_, _) => true)
  }
}

// Returns each owner's items in a window, as blocks at level 1 whatever they weigh.
fn Load.blocks_by_owner(self, during: Span) -> Map<Text, List<Step>> {
  var blocks = Map<Text, List<Step>>()
  for item in @items_during(during) {
    if item.owner is some(name) {
      blocks.get_or_insert(name, []).push(Step { start: item.start, end: item.end, level: 1 })
    }
  }

  blocks
}
