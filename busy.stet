// Who is busy, for free time and meetings. An owner is busy during any of their items, whatever it
// weighs. Someone who owns no items is always free.

part of atonce

pub spec fn is_busy(items: [Item], name: Text, moment: Int) -> Bool {
  any item in items { item.owner == name and item.start <= moment < item.end }
}

pub spec fn busy_count(items: [Item], participants: Set<Text>, moment: Int) -> Int {
  participants.count(name => is_busy(items, name, moment))
}

// Returns the items that overlap a span, whatever they weigh, for a question about who is busy.
fn Load.items_during(self, during: Span) -> List<Item> {
  claim every item in result { @items.has(item) }
  claim every item in @items {
    if overlaps(item, during) { result.has(item) }
  }

  claim every item in result { overlaps(item, during) }

  found = @weighted.overlapping(@items, during) + @weightless.overlapping(@items, during)
  found.map(at => @items[at])
}

spec fn are_owners_among(items: [Item], people: Set<Text>) -> Bool {
  every item in items {
    if item.owner is some(name) { people.has(name) }
  }
}

// Returns each owner's items as steps at level 1, whatever they weigh.
fn busy_steps(items: [Item]) -> Map<Text, List<Step>> {
  proved require every item in items { item.start < item.end }

  // The outline of an owner's steps is 1 just where they're busy.
  claim every name: Text {
    every moment: Int {
      highest_at(result.get(name) else [], moment) == Int(is_busy(items, name, moment))
    }
  }

  // So the outlines add up to the number who are busy.
  claim every people: Set<Text> {
    if are_owners_among(items, people) {
      every moment: Int {
        outlines_at(result.values(), moment) == busy_count(items, people, moment)
      }
    }
  }

  var steps = Map<Text, List<Step>>()
  for done, item in items {
    invariant every name: Text {
      every moment: Int {
        highest_at(steps.get(name) else [], moment) == Int(is_busy(items[..done], name, moment))
      }
    }

    invariant every people: Set<Text> {
      if are_owners_among(items, people) {
        every moment: Int {
          outlines_at(steps.values(), moment) == busy_count(items[..done], people, moment)
        }
      }
    }

    prove every people: Set<Text> {
      every moment: Int {
        busy_count(items[..done + 1], people, moment)
          == busy_count(items[..done], people, moment) + Int(
            item.owner is some(name)
              and people.has(name)
              and item.start <= moment < item.end
              and not is_busy(items[..done], name, moment)
          )
      }
    }

    if item.owner is some(name) {
      steps.get_or_insert(name, []).push(Step { start: item.start, end: item.end, level: 1 })
    }
  }

  steps
}

// Returns the same for a load's items in a window.
fn Load.busy_steps_during(self, during: Span) -> Map<Text, List<Step>> {
  claim every name: Text {
    every moment in during.start..during.end {
      (highest_at(result.get(name) else [], moment) > 0) == is_busy(@items, name, moment)
    }
  }

  busy_steps(@items_during(during))
}
