// What the caller gives us, and what it means. The claims about a load all rest on load_at.

import ./profile { Profile, total_at }
import ./skyline { append_outlines, highest_at, outline, outlines_at }
import ./spans { Span, Step, earliest, latest }

// Something that takes up room from start up to end. At end itself, it no longer does. Where one
// owner's items overlap, only the heaviest counts. Items with no owner always count.
pub data Item { start: Int, end: Int, weight: Int = 1, owner: Text? = none }

// An empty owner could mean nobody or a name that was lost, and a wrong guess could hide an
// overload.
pub fn Item.is_valid(self) -> Bool { @start <= @end and @weight >= 0 and @owner != "" }

// A weightless item adds no load, so only a question about who is busy has to look at it.
pub type Kind = weighted | weightless

pub fn kind_of(item: Item) -> Kind {
  if item.weight > 0 { :weighted } else { :weightless }
}

pub spec fn Item.weight_at(self, moment: Int) -> Int {
  if @start <= moment < @end { @weight } else { 0 }
}

// Whether an item shares a moment with a span. The index has a test of its own, which this checks.
pub spec fn overlaps(item: Item, span: Span) -> Bool {
  max(item.start, span.start) < min(item.end, span.end)
}

// The weight of an owner's heaviest active item, or 0 if there's no such item or no owner.
pub spec fn held_by(items: [Item], owner: Text?, moment: Int) -> Int {
  claim result >= 0

  last = items.last() else return 0
  before = held_by(items[..items.size - 1], owner, moment)
  if owner is not none and last.owner == owner {
    max(before, last.weight_at(moment))
  } else {
    before
  }
}

// What an owner holds only depends on the items that have weight at the moment, so the others can
// be left out.
pub proof fn only_items_with_weight_hold(items: [Item], kept: [Item], owner: Text?, moment: Int) {
  require every item in kept { items.has(item) }
  require every item in items {
    if item.weight_at(moment) > 0 { kept.has(item) }
  }

  claim held_by(kept, owner, moment) == held_by(items, owner, moment)

  held_is_heaviest(items, owner, moment)
  held_is_heaviest(kept, owner, moment)
}

proof fn held_is_heaviest(items: [Item], owner: Text?, moment: Int) {
  spec held = held_by(items, owner, moment)

  claim every item in items {
    if owner is not none and item.owner == owner { item.weight_at(moment) <= held }
  }

  claim held == 0
    or (owner is not none
      and any item in items { item.owner == owner and item.weight_at(moment) == held })

  if items.size > 0 { held_is_heaviest(items[..items.size - 1], owner, moment) }
}

// The total weight that's active at a moment. Each item adds what it weighs beyond what its owner
// already holds, so an owner's items add up to the heaviest of them.
pub spec fn load_at(items: [Item], moment: Int) -> Int {
  claim result >= 0
  claim every owner: Text? { held_by(items, owner, moment) <= result }

  last = items.last() else return 0
  others = items[..items.size - 1]
  load_at(others, moment) + max(last.weight_at(moment) - held_by(others, last.owner, moment), 0)
}

// Returns steps that may overlap, and that add up to the load. An owner's items are replaced by
// their outline.
pub fn steps_to_add(items: [Item]) -> List<Step> {
  proved require every item in items { item.is_valid() }
  claim every moment in earliest..latest { total_at(result, moment) == load_at(items, moment) }

  var steps = List<Step>(), owned = Map<Text, List<Step>>()
  for done, item in items {
    invariant every owner: Text {
      every moment: Int {
        highest_at(owned.get(owner) else [], moment) == held_by(items[..done], owner, moment)
      }
    }

    invariant every moment: Int {
      total_at(steps, moment) + outlines_at(owned.values(), moment)
        == load_at(items[..done], moment)
    }

    if item.start == item.end { continue }
    step = Step { start: item.start, end: item.end, level: item.weight }
    if item.owner is some(owner) {
      owned.get_or_insert(owner, []).push(step)
    } else {
      steps.push(step)
    }
  }

  append_outlines(edit steps, owned.values())
  steps
}

// Returns the load of one owner alone.
pub fn held_profile(items: [Item], owner: Text) -> Profile {
  proved require every item in items { item.is_valid() }
  claim every moment in earliest..latest { result.at(moment) == held_by(items, owner, moment) }

  var steps = List<Step>()
  for item in items {
    if item.owner == owner and item.start < item.end {
      steps.push(Step { start: item.start, end: item.end, level: item.weight })
    }
  }

  outline(steps)
}
