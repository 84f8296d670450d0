// The best times for a meeting.

part of atonce

// Who is invited, and for how long. A name in both sets is required, and counts once. At least
// `needed` people have to attend, including the required ones. A length of 0 is the same as 1.
pub data Meeting {
  required: Set<Text> = Set(),
  optional: Set<Text> = Set(),
  length: Amount,
  needed: Amount = 1,
}

// The meeting fits anywhere from start up to end, and the same people can attend wherever it's put.
// Their names are borrowed from the Meeting, since a year's options can list tens of millions.
pub data MeetingOption { start: Int, end: Int, attendees: List<Str> }

// Returns everyone once: the required and then the optional, each in the order given.
fn Meeting.invited(self) -> List<Str> {
  var names = List<Str>()
  for name in @required { names.push(name) }
  for name in @optional {
    if not @required.has(name) { names.push(name) }
  }

  names
}

// Returns the times in a window at which a meeting can be held, with the most attendees first, and
// then the earliest. Each option lists its attendees, so give a limit to get just the first few.
pub fn Load.meeting_options(
  self,
  meeting: Meeting,
  during: Span,
  limit: Amount? = none,
) -> List<MeetingOption> {
  from meeting

  (invited, length) = (meeting.invited(), max(meeting.length, 1))
  busy = @blocks_by_owner(during)
  always = Builder.new().finish(1)
  people = invited.map(name => {
    starts_where(outline(busy.get(name) else []), always, during, length, (taken, _) => taken == 0)
  })

  allowed = starts_where(always, always, during, length, (_, _) => true)
  var runs = ranked_runs(people, meeting.required.size, meeting.needed, allowed)
  if limit is some(count) { runs.truncate(count) }

  var options = List<MeetingOption>()
  for at, attendees in take names_in(runs, people, invited) {
    options.push(MeetingOption { start: runs[at].start, end: runs[at].end - 1 + length, attendees })
  }

  options
}

// Returns each owner's items in a window, as blocks at level 1 whatever they weigh.
fn Load.blocks_by_owner(self, during: Span) -> Map<Text, List<Step>> {
  var blocks = Map<Text, List<Step>>()
  for item in @items_during(during) {
    if item.owner is some(name) {
      blocks.get_or_insert(name, []).push(Step { start: item.start, end: item.end, level: 1 })
    }
  }

  blocks
}
