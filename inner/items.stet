// What the caller gives us, and what it means. The claims about a load all rest on load_at.

// Something that takes up room from start up to end. At end itself, it no longer does.
pub data Item { start: Int, end: Int, weight: Int = 1 }

pub fn Item.is_valid(self) -> Bool { @start <= @end and @weight >= 0 }

// The total weight that's active at a moment.
pub spec fn load_at(items: [Item], moment: Int) -> Int {
  items.sum(item => if item.start <= moment < item.end { item.weight } else { 0 })
}
