// When enough participants are free. A participant is an owner, who is busy during any of their
// items, whatever it weighs. Someone who owns no items is always free.

part of atonce

pub spec fn is_busy(items: [Item], name: Text, moment: Int) -> Bool {
  any item in items { item.owner == name and item.start <= moment < item.end }
}

pub spec fn busy_count(items: [Item], participants: Set<Text>, moment: Int) -> Int {
  participants.count(name => is_busy(items, name, moment))
}

// Returns the stretches of a window in which at least `needed` participants are free at every
// moment, in order and each as long as it can be. Stretches shorter than `length` are left out.
// Who is free may change during a stretch, so to find a time for a meeting, use meeting_options.
pub fn Load.free_stretches(
  self,
  participants: Set<Text>,
  needed: Amount,
  during: Span,
  length: Amount = 1,
) -> List<Span> {
  // A stretch is long enough, and enough people are free at every moment of it.
  claim every stretch in result {
    during.start <= stretch.start < stretch.end <= during.end
      and stretch.end - stretch.start >= length
      and every moment in stretch.start..stretch.end {
        participants.size - busy_count(@items, participants, moment) >= needed
      }
  }

  // Every slot that would do is inside a stretch.
  claim every slot: Span {
    if during.start <= slot.start < slot.end <= during.end
        and slot.end - slot.start >= length
        and every moment in slot.start..slot.end {
          participants.size - busy_count(@items, participants, moment) >= needed
        } {
      any stretch in result { stretch.start <= slot.start and slot.end <= stretch.end }
    }
  }

  // Stretches are in order, and never touch or overlap. So each is as long as it can be, or the
  // longer slot would have to be inside another.
  claim are_apart(result)

  nearby = @items_during(during)
  prove every moment in during.start..during.end {
    busy_count(nearby, participants, moment) == busy_count(@items, participants, moment)
  } by {
    prove every name: Text {
      is_busy(nearby, name, moment) == is_busy(@items, name, moment)
    }
  }

  busy = busy_profile(nearby, participants)
  everyone = Profile.flat(participants.size)
  long_stretches_where(everyone, busy, during, length, (all, taken) => all - taken >= needed)
}

// Returns the participants who are free for the whole of a span, in the order given.
pub fn Load.free_throughout(self, participants: Set<Text>, during: Span) -> Set<Text> {
  claim every name: Text {
    result.has(name)
      == (participants.has(name) and every item in @items { not keeps_busy(item, name, during) })
  }

  // That rule is worded as the code is. This one says it of moments, as free_stretches does.
  claim every name in result {
    every moment in during.start..during.end { not is_busy(@items, name, moment) }
  }

  claim every name in participants {
    result.has(name) or any moment in during.start..during.end { is_busy(@items, name, moment) }
  }

  // They stay in the caller's order, so the order of the items makes no difference.
  claim result.keys() == participants.keys().filter(name => result.has(name))

  prove every name in participants {
    every item in @items {
      if keeps_busy(item, name, during) { is_busy(@items, name, max(item.start, during.start)) }
    }
  }

  busy = Set.of(@items_during(during).filter_map(item => item.owner))
  names = participants.keys().filter(name => not busy.has(name))
  free = Set.of(names)
  prove free.keys() == names
  proof filter_same(participants.keys(), name => not busy.has(name), name => free.has(name))
  free
}

pub spec fn keeps_busy(item: Item, name: Text, span: Span) -> Bool {
  item.owner == name and overlaps(item, span)
}

// An owner counts once, so the number who are busy is the load of their items at a weight of 1.
fn busy_profile(items: [Item], participants: Set<Text>) -> Profile {
  proved require every item in items { item.is_valid() }
  claim every moment in earliest..latest {
    result.at(moment) == busy_count(items, participants, moment)
  }

  var theirs = List<Item>()
  for done, item in items {
    invariant every kept in theirs { kept.is_valid() }
    invariant every name: Text {
      every moment: Int {
        held_by(theirs, name, moment)
          == if participants.has(name) and is_busy(items[..done], name, moment) { 1 } else { 0 }
      }
    }

    invariant every moment: Int {
      load_at(theirs, moment) == busy_count(items[..done], participants, moment)
    }

    prove every moment: Int {
      busy_count(items[..done + 1], participants, moment)
        == busy_count(items[..done], participants, moment)
          + if item.owner is some(name)
              and participants.has(name)
              and item.start <= moment < item.end
              and not is_busy(items[..done], name, moment) {
                1
              } else {
                0
              }
    }

    if item.owner is some(name) and participants.has(name) {
      theirs.push(Item { ..item, weight: 1 })
    }
  }

  // The total can't overflow, since it's at most the number of participants.
  sweep.add_up(steps_to_add(theirs)) catch _ { never }
}
