// How many at once: turns weighted spans into a step-by-step profile of load.
//
// A moment is any Int, in whatever unit the caller chooses. A span includes its start but not its
// end, so one that ends just as another begins never overlaps it.

pub module

must only panic explicitly

part peaks, capacity, overloads, openings, busy, free, meetings, proofs/meetings

import ./inner/cuts { are_same_at }
import ./inner/grid { Grid, is_on_grid, point_after, point_before }
import ./inner/index { Index, is_rising }
import ./inner/items { held_by, held_profile, load_at, only_items_with_weight_hold, overlaps }
import ./inner/items { steps_to_add }
import ./inner/levels
import ./inner/names { names_at, names_in }
import ./inner/profile { Builder, Profile, combine, is_staircase }
import ./inner/runs { Roster, Run, are_on_or_off, count_at }
import ./inner/skyline { append_outlines, highest_at, outline, outlines_at }
import ./inner/spans { earliest, latest }
import ./inner/starts { starts_where }
import ./inner/stretches { are_apart, long_stretches_where, stretches_where }
import ./inner/sweep

pub type Amount = spans.Amount
pub type Item = items.Item
pub type LevelTime = levels.LevelTime
pub type Span = spans.Span
pub type Step = spans.Step

// Why a list of items was refused. The first three give the item's position in the list.
pub type LoadError =
  | ends_before_start(Size)
  | negative_weight(Size)
  | empty_owner(Size)
  | too_heavy_at(Int)

LoadError is Shown {
  fn text(self) -> Text {
    match self {
      :ends_before_start(position) => "item {position} ends before it starts"
      :negative_weight(position) => "item {position} has a negative weight"
      :empty_owner(position) => "item {position} has an empty owner"
      :too_heavy_at(moment) => "the total weight at {moment} doesn't fit in an Int"
    }
  }
}

// How much is happening at each moment. It never changes once it's built.
pub type Load {
  pub readonly items: List<Item>,
  profile: Profile,
  weighted: Index,
  weightless: Index,
}
  claim @weighted.kind == :weighted and @weighted.is_of(@items)
  claim @weightless.kind == :weightless and @weightless.is_of(@items)
  claim every item in @items { item.is_valid() }
  claim every moment in earliest..latest { @profile.at(moment) == load_at(@items, moment) }

// Builds the load of some items, which may be in any order.
pub fn Load.of(take items: List<Item>) -> Load fails LoadError {
  spec given = old items

  claim if succeeds { result.items == given }

  // Bad items are always refused, even those that would count for nothing. This doesn't use
  // is_valid, so that it checks that too.
  claim if succeeds {
    every item in given { item.start <= item.end and item.weight >= 0 }
  }

  // Items only count as one if they share a real name. A blank could stand for anyone.
  claim if succeeds {
    every item in given { item.owner != "" }
  }

  claim if succeeds {
    every moment: Int { load_at(given, moment) <= Int.max_value() }
  }

  // Items are only refused for the reason that's given.
  claim if fails :ends_before_start(at) { at < given.size and given[at].end < given[at].start }
  claim if fails :negative_weight(at) { at < given.size and given[at].weight < 0 }
  claim if fails :empty_owner(at) { at < given.size and given[at].owner == "" }
  claim if fails :too_heavy_at(moment) { load_at(given, moment) > Int.max_value() }

  if items.find_where(item => not item.is_valid()) is some(at) {
    if items[at].weight < 0 { fail :negative_weight(at) }
    if items[at].end < items[at].start { fail :ends_before_start(at) }
    fail :empty_owner(at)
  }

  profile = sweep.add_up(steps_to_add(items)) catch e { fail :too_heavy_at(e.moment) }
  Load {
    weighted: Index.of(items, :weighted),
    weightless: Index.of(items, :weightless),
    items,
    profile,
  }
}

// Returns the total weight that's active at a moment.
pub fn Load.level_at(self, moment: Int) -> Int {
  claim result == load_at(@items, moment)

  @profile.level_at(moment)
}

// Returns the shortest span outside which the level is 0, or 0 to 0 if it's always 0.
pub fn Load.extent(self) -> Span {
  claim every moment: Int {
    result.start <= moment < result.end or load_at(@items, moment) == 0
  }

  claim result == Span { start: 0, end: 0 }
    or (load_at(@items, result.start) != 0 and load_at(@items, result.end - 1) != 0)

  @profile.extent()
}

// Returns the load as flat steps, in order, including those at level 0. The window is the load's
// extent unless one is given.
pub fn Load.steps(self, during: Span? = none) -> List<Step> {
  spec window = during else @extent()

  // The steps cover the window with no gap or overlap, and adjacent steps differ.
  claim is_staircase(result, window.start, window.end)

  // Each step's level is the total weight that's active throughout it.
  claim every step in result {
    every moment in step.start..step.end { step.level == load_at(@items, moment) }
  }

  @profile.steps_during(during else @extent())
}

// Returns the highest level in a window, or 0 if the window is empty.
pub fn Load.highest_level(self, during: Span? = none) -> Int {
  spec window = during else @extent()

  // No moment is higher, and some moment really is this high.
  claim every moment in window.start..window.end { load_at(@items, moment) <= result }
  claim result == 0 or any moment in window.start..window.end { load_at(@items, moment) == result }

  @profile.highest_during(during else @extent())
}

// Returns each level that's reached in a window, lowest first, with the time that's spent there.
pub fn Load.time_at_each_level(self, during: Span? = none) -> List<LevelTime> {
  spec window = during else @extent()

  // A level's time is the number of moments that have that load.
  claim every row in result {
    row.time
      == range_list(window.start, window.end).count(moment => load_at(@items, moment) == row.level)
  }

  // The levels come lowest first, each just once, and only if they're reached.
  claim every j in 0..result.size {
    every i in 0..j { result[i].level < result[j].level }
  }

  claim every row in result { row.time > 0 }

  // No level that's reached is left out.
  claim every moment in window.start..window.end {
    any row in result { row.level == load_at(@items, moment) }
  }

  levels.time_at_each_level(@profile, during else @extent())
}
