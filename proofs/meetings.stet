// Carries what's proved about profiles and runs over to people and meetings.

part of atonce

// These four are the spec functions of meetings.stet, for the meeting that's being searched for.
spec fn Search.can_attend(self, name: Text, start: Int, length: Int) -> Bool {
  @calendar.can_attend(name, @hours, start, length)
}

spec fn Search.attendees_at(self, start: Int) -> [Text] {
  @calendar.attendees_at(@meeting, @hours, start)
}

spec fn Search.will_do(self, start: Int) -> Bool {
  @calendar.will_do(@meeting, @during, @hours, @venue, start)
}

spec fn Search.joins_next(self, start: Int) -> Bool {
  @calendar.joins_next(@meeting, @during, @hours, @venue, start)
}

// What can_attend asks of each moment.
spec fn Search.is_available(self, name: Text, moment: Int) -> Bool {
  not is_busy(@calendar.items, name, moment)
    and if @hours is some(shifts) { is_busy(shifts.items, name, moment) }
}

// Whether a profile is 1 at just the starts for which someone is available in the window, from the
// point of the grid before to the end of a meeting at the point after.
spec fn Search.describes_person(self, profile: Profile, name: Text) -> Bool {
  every start in earliest..latest {
    (first, end) = (point_before(start, @spacing), point_after(start, @spacing) + @duration)
    (profile.at(start) == 1)
      == (@during.start <= first and end <= @during.end and @can_attend(name, first, end - first))
  }
}

// The same, for a venue's room.
spec fn Search.describes_venue(self, profile: Profile) -> Bool {
  (every start: Int { profile.at(start) <= 1 }) and every start in earliest..latest {
    (first, end) = (point_before(start, @spacing), point_after(start, @spacing) + @duration)
    (profile.at(start) == 1)
      == (@during.start <= first
        and end <= @during.end
        and has_venue_room(@venue, first, end - first))
  }
}

// Whether a roster says who can attend at each start, and where the meeting is allowed.
spec fn Search.is_described_by(self, roster: Roster) -> Bool {
  roster.people.size == @meeting.invitees().size
    and roster.required == @meeting.required.size
    and roster.needed == @meeting.needed
    and are_on_or_off(roster.people)
    and (every number, name in @meeting.invitees() {
      @describes_person(roster.people[number], name)
    })
    and @describes_venue(roster.allowed)
}

// The first four claims of meeting_options, for one option.
spec fn Search.is_whole_option(self, option: MeetingOption) -> Bool {
  last = option.end - @duration
  is_on_grid(option.start, @spacing)
    and is_on_grid(last, @spacing)
    and option.start <= last
    and (every start in option.start..=last {
      if is_on_grid(start, @spacing) {
        @will_do(start) and option.attendees == @attendees_at(start)
      }
    })
    and has_venue_room(@venue, option.start, option.end - option.start)
    and (every name in option.attendees {
      @can_attend(name, option.start, option.end - option.start)
    })
    and not @joins_next(option.start - @spacing)
    and not @joins_next(last)
}

proof fn names_are_those_who_can(search: Search, people: [Profile], start: Int) {
  spec names = search.meeting.invitees()

  require people.size <= names.size
  require every number, person in people {
    person.at(start) == if search.can_attend(names[number], start, search.duration) { 1 } else { 0 }
  }

  claim names_at(people, names, start)
    == names[..people.size].filter(name => search.can_attend(name, start, search.duration))
  claim names_at(people, names, start).size == count_at(people, start)

  if people.size > 0 {
    names_are_those_who_can(search, people[..people.size - 1], start)
  }
}

proof fn profiles_agree_at(search: Search, roster: Roster, start: Int) {
  spec attendees = search.attendees_at(start)

  require search.is_described_by(roster), is_on_grid(start, search.spacing)

  claim search.will_do(start) == roster.is_enough(start)
  claim if search.will_do(start) {
    attendees == names_at(roster.people, search.meeting.invitees(), start)
      and attendees.size == count_at(roster.people, start)
  }

  prove point_before(start, search.spacing) == start and point_after(start, search.spacing) == start
  if search.during.start <= start <= search.during.end - search.duration {
    names_are_those_who_can(search, roster.people, start)
    prove (every name in search.meeting.required {
      search.can_attend(name, start, search.duration)
    })
      == every number, person in roster.people {
        number >= roster.required or person.at(start) == 1
      }
  }
}

proof fn same_people_are_same_attendees(search: Search, roster: Roster, a: Int, b: Int) {
  spec last = search.during.end - search.duration

  require search.is_described_by(roster)
  require search.during.start <= a <= last, search.during.start <= b <= last
  require is_on_grid(a, search.spacing), is_on_grid(b, search.spacing)

  claim are_same_at(roster.people, a, b) == (search.attendees_at(a) == search.attendees_at(b))

  if are_same_at(roster.people, a, b) {
    filter_same(
      search.meeting.invitees(),
      name => search.can_attend(name, a, search.duration),
      name => search.can_attend(name, b, search.duration),
    )
  }
}

// If two starts belong in the same option, the profiles don't change between them.
proof fn joined_starts_are_steady(search: Search, roster: Roster, start: Int) {
  spec duration = search.duration
  spec spacing = search.spacing
  spec next = start + spacing

  require search.is_described_by(roster), search.joins_next(start)

  claim roster.is_steady(start, next)

  profiles_agree_at(search, roster, start)
  prove has_venue_room(search.venue, start, spacing + duration)
  prove every name in search.meeting.invitees() {
    search.can_attend(name, start, duration) == search.can_attend(name, next, duration)
      and search.can_attend(name, start, duration)
        == search.can_attend(name, start, spacing + duration)
  }

  prove every moment in start..=next {
    roster.allowed.at(moment) == 1 and are_same_at(roster.people, moment, start)
  } by {
    prove point_before(moment, spacing) == if moment == next { moment } else { start }
    prove point_after(moment, spacing) == if moment == start { moment } else { next }
  }
}

// Every moment of a run's option is covered by the meetings on either side of one of its starts.
proof fn steady_run_is_clear(search: Search, roster: Roster, first: Int, last: Int) {
  spec end = last + search.duration

  require search.is_described_by(roster), roster.is_steady(first, last)
  require first <= last, is_on_grid(first, search.spacing)

  claim has_venue_room(search.venue, first, end - first)
  claim every name in search.attendees_at(first) { search.can_attend(name, first, end - first) }

  if search.venue is some(room) {
    prove every moment in first..end {
      load_at(room.bookings.items, moment) + room.weight <= room.capacity.at(moment)
    } by {
      prove roster.is_enough(min(moment, last))
    }
  }

  prove every number, name in search.meeting.invitees() {
    if search.can_attend(name, first, search.duration) {
      every moment in first..end { search.is_available(name, moment) }
    }
  } by {
    prove roster.people[number].at(first) == 1
    prove every moment in first..end { search.is_available(name, moment) } by {
      prove roster.is_enough(min(moment, last))
    }
  }
}

proof fn whole_run_makes_whole_option(
  search: Search,
  roster: Roster,
  run: Run,
  option: MeetingOption,
) {
  require search.is_described_by(roster), run.is_whole(roster, search.spacing)
  require option.start == run.start, option.end == run.end - 1 + search.duration
  require option.attendees == names_at(roster.people, search.meeting.invitees(), run.start)
  claim search.is_whole_option(option)
  claim option.attendees.size == run.count

  profiles_agree_at(search, roster, run.start)
  prove every start in run.start..run.end {
    if is_on_grid(start, search.spacing) {
      search.will_do(start) and option.attendees == search.attendees_at(start)
    }
  } by {
    profiles_agree_at(search, roster, start)
    same_people_are_same_attendees(search, roster, start, run.start)
  }

  spec before = run.start - search.spacing
  spec last = run.end - 1
  steady_run_is_clear(search, roster, run.start, last)
  if search.joins_next(before) { joined_starts_are_steady(search, roster, before) }
  if search.joins_next(last) { joined_starts_are_steady(search, roster, last) }
}
