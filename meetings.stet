// The best times for a meeting.

part of atonce

// Who is invited, and for how long. A name in both sets is required, and counts once. At least
// `needed` people have to attend, including the required ones. A length of 0 is the same as 1.
//
// The meeting can only start at a multiple of `grid`, counted from moment 0 in both directions. It
// needn't end at one. A grid of 0 is the same as 1.
pub data Meeting {
  required: Set<Text> = Set(),
  optional: Set<Text> = Set(),
  length: Amount,
  needed: Amount = 1,
  grid: Amount = 1,
}

// Where a meeting is held. The meeting takes `weight` of its capacity, however many attend. A Venue
// only borrows its bookings and capacity, so making one takes no time, however large they are.
pub data Venue { bookings: read Load, capacity: read Capacity, weight: Amount = 1 }

// The meeting fits anywhere from start up to end, and the attendees can come wherever it's put. Its
// first and last starts are on the grid, and nobody else could attend at any that's on the grid.
// The names are borrowed from the Meeting, since a year's options can list tens of millions.
pub data MeetingOption { start: Int, end: Int, attendees: List<Str> }

// Whether an option comes before one that has this many attendees and this start.
pub spec fn MeetingOption.beats(self, count: Int, start: Int) -> Bool {
  @attendees.size > count or (@attendees.size == count and @start < start)
}

// The next three are the spec's side of a Meeting's length, grid and people. The code works each
// out again, in Search.new and list_invitees, so that one slip can't change both.
pub spec fn Meeting.duration(self) -> Int { max(@length, 1) }

pub spec fn Meeting.spacing(self) -> Int { max(@grid, 1) }

// Everyone once: the required and then the optional, each in the order given.
pub spec fn Meeting.invitees(self) -> [Text] {
  claim result.all_distinct(name => name)
  claim every name: Text {
    result.has(name) == (@required.has(name) or @optional.has(name))
  }

  @required.keys() + @optional.keys().filter(name => not @required.has(name))
}

// Whether someone is free at every moment from a start, and is working too if there are hours.
pub spec fn Load.can_attend(self, name: Text, hours: Load?, start: Int, length: Int) -> Bool {
  every moment in start..start + length {
    not is_busy(@items, name, moment)
      and if hours is some(shifts) { is_busy(shifts.items, name, moment) }
  }
}

pub spec fn Load.attendees_at(self, meeting: Meeting, hours: Load?, start: Int) -> [Text] {
  claim result.all_distinct(name => name)
  claim every name: Text {
    result.has(name)
      == (meeting.invitees().has(name) and @can_attend(name, hours, start, meeting.duration()))
  }

  meeting.invitees().filter(name => @can_attend(name, hours, start, meeting.duration()))
}

// Whether any venue has room at every moment from a start, as it would for a booking with no owner.
pub spec fn has_venue_room(venue: Venue?, start: Int, length: Int) -> Bool {
  room = venue else return true
  every moment in start..start + length {
    load_at(room.bookings.items, moment) + room.weight <= room.capacity.at(moment)
  }
}

// Whether a meeting could be held from a start.
pub spec fn Load.will_do(
  self,
  meeting: Meeting,
  during: Span,
  hours: Load?,
  venue: Venue?,
  start: Int,
) -> Bool {
  is_on_grid(start, meeting.spacing())
    and during.start <= start
    and start + meeting.duration() <= during.end
    and (every name in meeting.required { @can_attend(name, hours, start, meeting.duration()) })
    and @attendees_at(meeting, hours, start).size >= meeting.needed
    and has_venue_room(venue, start, meeting.duration())
}

// Whether a start and the next one on the grid belong in the same option. If the grid is longer
// than the meeting, there's a gap between the two meetings. A caller may book any part of an
// option, so the attendees and the venue have to be available in the gap too.
pub spec fn Load.joins_next(
  self,
  meeting: Meeting,
  during: Span,
  hours: Load?,
  venue: Venue?,
  start: Int,
) -> Bool {
  (next, end) = (start + meeting.spacing(), start + meeting.duration())
  attendees = @attendees_at(meeting, hours, start)
  @will_do(meeting, during, hours, venue, start)
    and @will_do(meeting, during, hours, venue, next)
    and attendees == @attendees_at(meeting, hours, next)
    and (next <= end
      or (has_venue_room(venue, end, next - end)
        and every name in attendees { @can_attend(name, hours, end, next - end) }))
}

// Returns the times in a window at which a meeting can be held, with the most attendees first, and
// then the earliest. Each option lists its attendees, so give a limit to get just the first few.
//
// With `hours`, a load of shifts, someone can only attend while one of their own shifts is on.
pub fn Load.meeting_options(
  self,
  meeting: Meeting,
  during: Span,
  hours: read Load? = none,
  venue: Venue? = none,
  limit: Amount? = none,
) -> List<MeetingOption> {
  from meeting

  spec duration = meeting.duration()
  spec spacing = meeting.spacing()

  // An option's first and last starts are on the grid.
  claim every option in result {
    is_on_grid(option.start, spacing) and is_on_grid(option.end - duration, spacing)
  }

  // Each of its starts on the grid will do, and the attendees are just those who can attend, in the
  // order of their invitations.
  claim every option in result {
    option.end - option.start >= duration and every start in option.start..=option.end - duration {
      if is_on_grid(start, spacing) {
        @will_do(meeting, during, hours, venue, start)
          and option.attendees == @attendees_at(meeting, hours, start)
      }
    }
  }

  // The attendees and the venue are available for all of it, even between the points of the grid.
  claim every option in result {
    has_venue_room(venue, option.start, option.end - option.start)
      and every name in option.attendees {
        @can_attend(name, hours, option.start, option.end - option.start)
      }
  }

  // Each is as long as it can be.
  claim every option in result {
    not @joins_next(meeting, during, hours, venue, option.start - spacing)
      and not @joins_next(meeting, during, hours, venue, option.end - duration)
  }

  // The best come first, and no two share a start.
  claim every j in 0..result.size {
    every i in 0..j {
      result[i].beats(result[j].attendees.size, result[j].start)
        and (result[i].end - duration < result[j].start
          or result[j].end - duration < result[i].start)
    }
  }

  // A start that will do is only left out if the limit was reached by options that are all better.
  claim every start in during.start..during.end {
    if @will_do(meeting, during, hours, venue, start) {
      (any option in result { option.start <= start <= option.end - duration })
        or (limit == result.size and every option in result {
          option.beats(@attendees_at(meeting, hours, start).size, start)
        })
    }
  }

  claim if limit is some(count) { result.size <= count }

  // A limit saves the work: attendees are listed once, and for no more runs than are returned.
  claim names_in.calls.size <= 1
  claim every names_in(listed, _, _) returned _ { listed.size <= result.size }

  search = Search.new(self, meeting, during, hours, venue)
  invitees = meeting.list_invitees()
  roster = search.roster(invitees)
  runs = roster.ranked_runs(search.spacing)
  best = runs.first_items(limit else runs.size)
  prove every run in runs { run.end - 1 + duration <= during.end } by {
    prove roster.is_enough(run.end - 1)
  }

  options = options_for(best, roster.people, invitees, search.duration)
  prove every at, option in options {
    search.is_whole_option(option) and option.attendees.size == runs[at].count
  } by {
    whole_run_makes_whole_option(search, roster, runs[at], option)
  }

  prove every start in during.start..during.end {
    if search.will_do(start) {
      any run in runs {
        run.start <= start < run.end and run.count == search.attendees_at(start).size
      }
    }
  } by {
    profiles_agree_at(search, roster, start)
  }

  options
}

// These names aren't a field of Search, since the options mustn't borrow from anything but the
// Meeting.
fn Meeting.list_invitees(self) -> List<Str> {
  claim result == @invitees()

  var names = List<Str>()
  for name in @required { names.push(name) }
  for name in @optional {
    if not @required.has(name) { names.push(name) }
  }

  names
}

// Turns runs of starts into options, which is where the attendees are listed.
fn options_for(runs: [Run], people: [Profile], names: [Str], length: Int) -> List<MeetingOption> {
  from names
  require names.size == people.size, length >= 1
  proved require every run in runs { run.end - 1 + length <= latest }
  claim result.size == runs.size
  claim every at, option in result {
    option.start == runs[at].start
      and option.end == runs[at].end - 1 + length
      and option.attendees == names_at(people, names, runs[at].start)
  }

  var options = List<MeetingOption>()
  for at, attendees in take names_in(runs, people, names) {
    options.push(MeetingOption { start: runs[at].start, end: runs[at].end - 1 + length, attendees })
  }

  options
}

// Everything that one call of meeting_options asks about. The last two fields are the code's side
// of the Meeting's spec functions of the same names.
type Search {
  calendar: read Load,
  meeting: read Meeting,
  during: Span,
  hours: read Load?,
  venue: Venue?,
  duration: Int,
  spacing: Grid,
}
  claim @duration == @meeting.duration() and @spacing == @meeting.spacing()

fn Search.new(
  calendar: Load,
  meeting: Meeting,
  during: Span,
  hours: read Load?,
  venue: Venue?,
) -> Search {
  (duration, spacing) = (max(meeting.length, 1), max(meeting.grid, 1))
  Search { calendar, meeting, during, hours, venue, duration, spacing }
}

// Each profile is trimmed to the grid before they're compared, so someone who could only attend
// between two of its points doesn't end a run.
fn Search.roster(self, invitees: [Str]) -> Roster {
  proved require invitees == @meeting.invitees()
  claim @is_described_by(result)

  Roster {
    people: @starts_for_each(invitees),
    required: @meeting.required.size,
    needed: @meeting.needed,
    allowed: @starts_with_room(),
  }
}

// Returns a profile for each name, which is 1 at the starts on the grid at which they could
// attend, and between two of those if they're available throughout.
fn Search.starts_for_each(self, names: [Str]) -> List<Profile> {
  claim result.size == names.size and are_on_or_off(result)
  claim every number, name in names { @describes_person(result[number], name) }

  busy = @calendar.busy_steps_during(@during)
  shifts = @hours.map(load => load.busy_steps_during(@during))
  names.map(name => {
    taken = outline(busy.get(name) else [])
    working = if shifts is some(all) { outline(all.get(name) else []) } else { Profile.flat(1) }
    prove every moment in @during.start..@during.end {
      (taken.at(moment) == 0 and working.at(moment) > 0) == @is_available(name, moment)
    }

    starts_where(taken, working, @during, @duration, @spacing, (items, on_duty) => {
      items == 0 and on_duty > 0
    })
  })
}

// Returns a profile that's 1 at the starts on the grid at which the meeting is inside the window,
// and any venue has room for all of it. It's 1 between two of those if there's room throughout.
fn Search.starts_with_room(self) -> Profile {
  claim @describes_venue(result)

  if @venue is some(room) {
    (booked, capacity) = (room.bookings.profile, room.capacity.profile)
    starts_where(booked, capacity, @during, @duration, @spacing, (level, limit) => {
      level <= limit - room.weight
    })
  } else {
    empty = Profile.flat(0)
    starts_where(empty, empty, @during, @duration, @spacing, (_, _) => true)
  }
}
