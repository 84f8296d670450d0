// When enough participants are free. A participant is an owner, and is free whenever not busy.

part of atonce

// Returns the stretches of a window in which at least `needed` participants are free at every
// moment, in order and each as long as it can be. Stretches shorter than `length` are left out.
// Who is free may change during a stretch, so to find a time for a meeting, use meeting_options.
pub fn Load.free_stretches(
  self,
  participants: Set<Text>,
  needed: Amount,
  during: Span,
  length: Amount = 1,
) -> List<Span> {
  // A stretch is long enough, and enough people are free at every moment of it.
  claim every stretch in result {
    during.start <= stretch.start < stretch.end <= during.end
      and stretch.end - stretch.start >= length
      and every moment in stretch.start..stretch.end {
        participants.size - busy_count(@items, participants, moment) >= needed
      }
  }

  // Every slot that would do is inside a stretch.
  claim every slot: Span {
    if during.start <= slot.start < slot.end <= during.end
        and slot.end - slot.start >= length
        and every moment in slot.start..slot.end {
          participants.size - busy_count(@items, participants, moment) >= needed
        } {
      any stretch in result { stretch.start <= slot.start and slot.end <= stretch.end }
    }
  }

  // Stretches are in order, and never touch or overlap. So each is as long as it can be, or the
  // longer slot would have to be inside another.
  claim are_apart(result)

  busy = @busy_headcount(participants, during)
  everyone = Profile.flat(participants.size)
  long_stretches_where(everyone, busy, during, length, (all, taken) => all - taken >= needed)
}

// Returns the participants who are free for the whole of a span, in the order given.
pub fn Load.free_throughout(self, participants: Set<Text>, during: Span) -> Set<Text> {
  claim every name: Text {
    result.has(name)
      == (participants.has(name) and every item in @items { not keeps_busy(item, name, during) })
  }

  // That rule is worded as the code is. This one says it of moments, as free_stretches does.
  claim every name in result {
    every moment in during.start..during.end { not is_busy(@items, name, moment) }
  }

  claim every name in participants {
    result.has(name) or any moment in during.start..during.end { is_busy(@items, name, moment) }
  }

  // They stay in the caller's order, so the order of the items makes no difference.
  claim result.keys() == participants.keys().filter(name => result.has(name))

  prove every name in participants {
    every item in @items {
      if keeps_busy(item, name, during) { is_busy(@items, name, max(item.start, during.start)) }
    }
  }

  busy = Set.of(@items_during(during).filter_map(item => item.owner))
  names = participants.keys().filter(name => not busy.has(name))
  free = Set.of(names)
  prove free.keys() == names
  proof filter_same(participants.keys(), name => not busy.has(name), name => free.has(name))
  free
}

pub spec fn keeps_busy(item: Item, name: Text, span: Span) -> Bool {
  item.owner == name and overlaps(item, span)
}

// Returns a profile of how many participants are busy, which is only right inside a window.
fn Load.busy_headcount(self, participants: Set<Text>, during: Span) -> Profile {
  claim every moment in during.start..during.end {
    result.at(moment) == busy_count(@items, participants, moment)
  }

  var theirs = @items_during(during)
  theirs.retain(item => item.owner is some(name) and participants.has(name))
  prove every moment in during.start..during.end {
    busy_count(theirs, participants, moment) == busy_count(@items, participants, moment)
  } by {
    prove every name in participants {
      is_busy(theirs, name, moment) == is_busy(@items, name, moment)
    }
  }

  var steps = List<Step>()
  append_outlines(edit steps, busy_steps(theirs).values())

  // The total can't overflow, since it's at most the number of participants.
  sweep.add_up(steps) catch _ { never }
}
