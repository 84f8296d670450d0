// Carries what's proved about profiles and runs over to people and meetings.

part of atonce

// Whether a profile is 1 at just the starts for which someone is available in a window, from the
// point of the grid before to the end of a meeting at the point after.
spec fn Load.describes_person(
  self,
  profile: Profile,
  name: Text,
  hours: Load?,
  during: Span,
  length: Int,
  grid: Grid,
) -> Bool {
  every start in earliest..latest {
    (first, end) = (point_before(start, grid), point_after(start, grid) + length)
    (profile.at(start) == 1)
      == (during.start <= first
        and end <= during.end
        and @can_attend(name, hours, first, end - first))
  }
}

// The same, for a venue's room.
spec fn describes_venue(
  profile: Profile,
  venue: Venue?,
  during: Span,
  length: Int,
  grid: Grid,
) -> Bool {
  (every start: Int { profile.at(start) <= 1 }) and every start in earliest..latest {
    (first, end) = (point_before(start, grid), point_after(start, grid) + length)
    (profile.at(start) == 1)
      == (during.start <= first and end <= during.end and has_venue_room(venue, first, end - first))
  }
}

// Whether the profiles say who can attend at each start, and where the meeting is allowed.
spec fn Load.is_described_by(
  self,
  meeting: Meeting,
  during: Span,
  hours: Load?,
  venue: Venue?,
  roster: Roster,
) -> Bool {
  (length, grid) = (meeting.duration(), meeting.spacing())
  roster.people.size == meeting.invitees().size
    and roster.required == meeting.required.size
    and roster.needed == meeting.needed
    and are_on_or_off(roster.people)
    and (every number, name in meeting.invitees() {
      @describes_person(roster.people[number], name, hours, during, length, grid)
    })
    and describes_venue(roster.allowed, venue, during, length, grid)
}

// The first four claims of meeting_options, for one option.
spec fn Load.is_whole_option(
  self,
  meeting: Meeting,
  during: Span,
  hours: Load?,
  venue: Venue?,
  option: MeetingOption,
) -> Bool {
  (last, grid) = (option.end - meeting.duration(), meeting.spacing())
  is_on_grid(option.start, grid)
    and is_on_grid(last, grid)
    and option.start <= last
    and (every start in option.start..=last {
      if is_on_grid(start, grid) {
        @will_do(meeting, during, hours, venue, start)
          and option.attendees == @attendees_at(meeting, hours, start)
      }
    })
    and has_venue_room(venue, option.start, option.end - option.start)
    and (every name in option.attendees {
      @can_attend(name, hours, option.start, option.end - option.start)
    })
    and not @joins_next(meeting, during, hours, venue, option.start - grid)
    and not @joins_next(meeting, during, hours, venue, last)
}

proof fn names_are_those_who_can(
  load: Load,
  hours: Load?,
  length: Int,
  people: [Profile],
  names: [Text],
  start: Int,
) {
  require people.size <= names.size
  require every number, person in people {
    person.at(start) == if load.can_attend(names[number], hours, start, length) { 1 } else { 0 }
  }

  claim names_at(people, names, start)
    == names[..people.size].filter(name => load.can_attend(name, hours, start, length))
  claim names_at(people, names, start).size == count_at(people, start)

  if people.size > 0 {
    names_are_those_who_can(load, hours, length, people[..people.size - 1], names, start)
  }
}

proof fn profiles_agree_at(
  load: Load,
  meeting: Meeting,
  during: Span,
  hours: Load?,
  venue: Venue?,
  roster: Roster,
  start: Int,
) {
  spec attendees = load.attendees_at(meeting, hours, start)

  require load.is_described_by(meeting, during, hours, venue, roster)
  require is_on_grid(start, meeting.spacing())

  claim load.will_do(meeting, during, hours, venue, start) == roster.is_enough(start)
  claim if load.will_do(meeting, during, hours, venue, start) {
    attendees == names_at(roster.people, meeting.invitees(), start)
      and attendees.size == count_at(roster.people, start)
  }

  prove point_before(start, meeting.spacing()) == start
    and point_after(start, meeting.spacing()) == start
  if during.start <= start <= during.end - meeting.duration() {
    names_are_those_who_can(
      load,
      hours,
      meeting.duration(),
      roster.people,
      meeting.invitees(),
      start,
    )
    prove (every name in meeting.required {
      load.can_attend(name, hours, start, meeting.duration())
    })
      == every number, person in roster.people {
        number >= meeting.required.size or person.at(start) == 1
      }
  }
}

proof fn same_people_are_same_attendees(
  load: Load,
  meeting: Meeting,
  during: Span,
  hours: Load?,
  venue: Venue?,
  roster: Roster,
  a: Int,
  b: Int,
) {
  spec length = meeting.duration()

  require load.is_described_by(meeting, during, hours, venue, roster)
  require during.start <= a <= during.end - length, during.start <= b <= during.end - length
  require is_on_grid(a, meeting.spacing()), is_on_grid(b, meeting.spacing())

  claim are_same_at(roster.people, a, b)
    == (load.attendees_at(meeting, hours, a) == load.attendees_at(meeting, hours, b))

  if are_same_at(roster.people, a, b) {
    filter_same(
      meeting.invitees(),
      name => load.can_attend(name, hours, a, length),
      name => load.can_attend(name, hours, b, length),
    )
  }
}

// If two starts belong in the same option, the profiles don't change between them.
proof fn joined_starts_are_steady(
  load: Load,
  meeting: Meeting,
  during: Span,
  hours: Load?,
  venue: Venue?,
  roster: Roster,
  start: Int,
) {
  spec length = meeting.duration()
  spec grid = meeting.spacing()

  require load.is_described_by(meeting, during, hours, venue, roster)
  require load.joins_next(meeting, during, hours, venue, start)

  claim roster.is_steady(start, start + grid)

  profiles_agree_at(load, meeting, during, hours, venue, roster, start)
  prove has_venue_room(venue, start, grid + length)
  prove every name in meeting.invitees() {
    load.can_attend(name, hours, start, length)
        == load.can_attend(name, hours, start + grid, length)
      and load.can_attend(name, hours, start, length)
        == load.can_attend(name, hours, start, grid + length)
  }

  prove every moment in start..=start + grid {
    roster.allowed.at(moment) == 1 and are_same_at(roster.people, moment, start)
  } by {
    prove point_before(moment, grid) == if moment == start + grid { moment } else { start }
    prove point_after(moment, grid) == if moment == start { moment } else { start + grid }
  }
}

// Every moment of a run's option is covered by the meetings on either side of one of its starts.
proof fn steady_run_is_clear(
  load: Load,
  meeting: Meeting,
  during: Span,
  hours: Load?,
  venue: Venue?,
  roster: Roster,
  first: Int,
  last: Int,
) {
  spec end = last + meeting.duration()

  require load.is_described_by(meeting, during, hours, venue, roster)
  require roster.is_steady(first, last)
  require first <= last, is_on_grid(first, meeting.spacing())

  claim has_venue_room(venue, first, end - first)
  claim every name in load.attendees_at(meeting, hours, first) {
    load.can_attend(name, hours, first, end - first)
  }

  prove roster.is_enough(first)
  if venue is some(room) {
    prove every moment in first..end {
      load_at(room.bookings.items, moment) + room.weight <= room.capacity.at(moment)
    } by {
      prove roster.is_enough(min(moment, last))
    }
  }

  prove every number, name in meeting.invitees() {
    if load.can_attend(name, hours, first, meeting.duration()) {
      every moment in first..end {
        not is_busy(load.items, name, moment)
          and if hours is some(shifts) { is_busy(shifts.items, name, moment) }
      }
    }
  } by {
    prove roster.people[number].at(first) == 1
    prove every moment in first..end {
      not is_busy(load.items, name, moment)
        and if hours is some(shifts) { is_busy(shifts.items, name, moment) }
    } by {
      prove roster.is_enough(min(moment, last))
    }
  }
}

proof fn whole_run_makes_whole_option(
  load: Load,
  meeting: Meeting,
  during: Span,
  hours: Load?,
  venue: Venue?,
  roster: Roster,
  run: Run,
  option: MeetingOption,
) {
  require load.is_described_by(meeting, during, hours, venue, roster)
  require run.is_whole(roster, meeting.spacing())
  require option.start == run.start, option.end == run.end - 1 + meeting.duration()
  require option.attendees == names_at(roster.people, meeting.invitees(), run.start)
  claim load.is_whole_option(meeting, during, hours, venue, option)
  claim option.attendees.size == run.count

  profiles_agree_at(load, meeting, during, hours, venue, roster, run.start)
  prove every start in run.start..run.end {
    if is_on_grid(start, meeting.spacing()) {
      load.will_do(meeting, during, hours, venue, start)
        and option.attendees == load.attendees_at(meeting, hours, start)
    }
  } by {
    profiles_agree_at(load, meeting, during, hours, venue, roster, start)
    same_people_are_same_attendees(load, meeting, during, hours, venue, roster, start, run.start)
  }

  steady_run_is_clear(load, meeting, during, hours, venue, roster, run.start, run.end - 1)
  spec before = run.start - meeting.spacing()
  if load.joins_next(meeting, during, hours, venue, before) {
    joined_starts_are_steady(load, meeting, during, hours, venue, roster, before)
  }

  if load.joins_next(meeting, during, hours, venue, run.end - 1) {
    joined_starts_are_steady(load, meeting, during, hours, venue, roster, run.end - 1)
  }
}
