// Carries what's proved about profiles and runs over to people and meetings.

part of atonce

// Whether a profile is 1 at just the starts for which someone is available in a window, from the
// point of the grid before to the end of a meeting at the point after.
spec fn Load.describes_person(
  self,
  profile: Profile,
  name: Text,
  hours: Load?,
  during: Span,
  length: Int,
  grid: Grid,
) -> Bool {
  every start in earliest..latest {
    (first, end) = (point_before(start, grid), point_after(start, grid) + length)
    (profile.at(start) == 1)
      == (during.start <= first
        and end <= during.end
        and @can_attend(name, hours, first, end - first))
  }
}

// The same, for a venue's room.
spec fn describes_venue(
  profile: Profile,
  venue: Venue?,
  during: Span,
  length: Int,
  grid: Grid,
) -> Bool {
  (every start: Int { profile.at(start) <= 1 }) and every start in earliest..latest {
    (first, end) = (point_before(start, grid), point_after(start, grid) + length)
    (profile.at(start) == 1)
      == (during.start <= first and end <= during.end and has_venue_room(venue, first, end - first))
  }
}

// Whether the profiles say who can attend at each start, and where the meeting is allowed.
spec fn Load.is_described_by(
  self,
  meeting: Meeting,
  during: Span,
  hours: Load?,
  venue: Venue?,
  people: [Profile],
  allowed: Profile,
) -> Bool {
  (length, grid) = (meeting.duration(), meeting.spacing())
  people.size == meeting.invitees().size
    and are_on_or_off(people)
    and (every number, name in meeting.invitees() {
      @describes_person(people[number], name, hours, during, length, grid)
    })
    and describes_venue(allowed, venue, during, length, grid)
}

// The first three claims of meeting_options, for one option.
spec fn Load.is_whole_option(
  self,
  meeting: Meeting,
  during: Span,
  hours: Load?,
  venue: Venue?,
  option: MeetingOption,
) -> Bool {
  last = option.end - meeting.duration()
  option.start <= last
    and (every start in option.start..=last {
      @will_do(meeting, during, hours, venue, start)
        and option.attendees == @attendees_at(meeting, hours, start)
    })
    and (not @will_do(meeting, during, hours, venue, option.start - 1)
      or option.attendees != @attendees_at(meeting, hours, option.start - 1))
    and (not @will_do(meeting, during, hours, venue, last + 1)
      or option.attendees != @attendees_at(meeting, hours, last + 1))
}

proof fn names_are_those_who_can(
  load: Load,
  hours: Load?,
  length: Int,
  people: [Profile],
  names: [Text],
  start: Int,
) {
  require people.size <= names.size
  require every number, person in people {
    person.at(start) == if load.can_attend(names[number], hours, start, length) { 1 } else { 0 }
  }

  claim names_at(people, names, start)
    == names[..people.size].filter(name => load.can_attend(name, hours, start, length))
  claim names_at(people, names, start).size == count_at(people, start)

  if people.size > 0 {
    names_are_those_who_can(load, hours, length, people[..people.size - 1], names, start)
  }
}

proof fn profiles_agree_at(
  load: Load,
  meeting: Meeting,
  during: Span,
  hours: Load?,
  venue: Venue?,
  people: [Profile],
  allowed: Profile,
  start: Int,
) {
  spec attendees = load.attendees_at(meeting, hours, start)

  require load.is_described_by(meeting, during, hours, venue, people, allowed)

  claim load.will_do(meeting, during, hours, venue, start)
    == is_enough(people, meeting.required.size, meeting.needed, allowed, start)
  claim if load.will_do(meeting, during, hours, venue, start) {
    attendees == names_at(people, meeting.invitees(), start)
      and attendees.size == count_at(people, start)
  }

  if during.start <= start <= during.end - meeting.duration() {
    names_are_those_who_can(load, hours, meeting.duration(), people, meeting.invitees(), start)
    prove every number, name in meeting.required.keys() { meeting.invitees()[number] == name }
    prove (every name in meeting.required {
      load.can_attend(name, hours, start, meeting.duration())
    })
      == every number, person in people { number >= meeting.required.size or person.at(start) == 1 }
  }
}

proof fn same_people_are_same_attendees(
  load: Load,
  meeting: Meeting,
  during: Span,
  hours: Load?,
  venue: Venue?,
  people: [Profile],
  allowed: Profile,
  a: Int,
  b: Int,
) {
  spec length = meeting.duration()

  require load.is_described_by(meeting, during, hours, venue, people, allowed)
  require during.start <= a <= during.end - length, during.start <= b <= during.end - length

  claim are_same_at(people, a, b)
    == (load.attendees_at(meeting, hours, a) == load.attendees_at(meeting, hours, b))

  if are_same_at(people, a, b) {
    filter_same(
      meeting.invitees(),
      name => load.can_attend(name, hours, a, length),
      name => load.can_attend(name, hours, b, length),
    )
  }
}

proof fn whole_run_makes_whole_option(
  load: Load,
  meeting: Meeting,
  during: Span,
  hours: Load?,
  venue: Venue?,
  people: [Profile],
  allowed: Profile,
  run: Run,
  option: MeetingOption,
) {
  require load.is_described_by(meeting, during, hours, venue, people, allowed)
  require run.is_whole(people, meeting.required.size, meeting.needed, allowed, meeting.spacing())
  require option.start == run.start, option.end == run.end - 1 + meeting.duration()
  require option.attendees == names_at(people, meeting.invitees(), run.start)
  claim load.is_whole_option(meeting, during, hours, venue, option)
  claim option.attendees.size == run.count

  profiles_agree_at(load, meeting, during, hours, venue, people, allowed, run.start)
  prove every start in run.start - 1..=run.end {
    (run.start <= start < run.end)
      == (load.will_do(meeting, during, hours, venue, start)
        and option.attendees == load.attendees_at(meeting, hours, start))
  } by {
    profiles_agree_at(load, meeting, during, hours, venue, people, allowed, start)
    if load.will_do(meeting, during, hours, venue, start) {
      same_people_are_same_attendees(
        load, meeting, during, hours, venue, people, allowed, start, run.start,
      )
    }
  }
}
