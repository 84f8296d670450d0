// Short ways to write the values that several tests need.

import atonce { CapacityChange, Item, MeetingOption, Span, Step }

pub fn between(a: Int, b: Int) -> Span { Span { start: min(a, b), end: max(a, b) } }

pub fn step(start: Int, end: Int, level: Int) -> Step { Step { start, end, level } }

pub fn item(owner: Str, start: Int, end: Int) -> Item { Item { start, end, owner } }

pub fn change(from: Int, level: Int) -> CapacityChange { CapacityChange { from, level } }

pub fn option(start: Int, end: Int, attendees: [Str]) -> MeetingOption {
  MeetingOption { start, end, attendees }
}
