// The inputs that tests draw, and how they become items and capacities.

import atonce { Capacity, CapacityChange, Item }
import ./model
import ./shorthand { between }

// Generated times and weights are small, so that spans often overlap, touch and tie.
pub type Tick = Int where 0 <= it <= 12
pub type Small = Int where 0 <= it <= 3

pub data Drawn { from: Tick, to: Tick, weight: Small, owner: Small }

pub fn items_of(drawn: [Drawn]) -> List<Item> {
  drawn.map(each_one => {
    span = between(each_one.from, each_one.to)
    Item {
      start: span.start,
      end: span.end,
      weight: each_one.weight,
      owner: owner_of(each_one.owner),
    }
  })
}

pub const names: List<Text> = ["ann", "bo", "cy"]

pub fn owner_of(number: Small) -> Text? {
  if number == 0 { none } else { names[number - 1] }
}

pub type Limit = Int where 0 <= it <= 7

// A capacity, with at most one change at each moment.
pub data Limits { initial: Limit, changes: Map<Tick, Limit> }

fn Limits.as_changes(self) -> List<CapacityChange> {
  @changes.map((from, level) => CapacityChange { from, level })
}

// What the model says that the capacity is at a moment.
pub fn Limits.at(self, moment: Int) -> Int { model.capacity_at(@initial, @as_changes(), moment) }

pub fn Limits.capacity(self) -> Capacity { Capacity.changing(@initial, @as_changes()) }
