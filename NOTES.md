# Notes

## Open questions about the spec
- **What does an owner weigh when their overlapping spans have different weights?** SPEC.md only says that they count once. We count the heaviest, since anything less could hide an overload.
- **Do "enough participants" have to be the same people for a whole stretch?** We take it that they don't: enough are free at each moment, as a call center needs. A meeting needs the same people, so a caller can also ask who is free for the whole of a span. If Ann is busy from 9 to 13 and Bo from 13 to 17, asking for one person for 6 hours gives 9 to 17, though neither could stay that long. The alternative is a call that searches for slots with the same people.
- **Is a peak any local high, or only the highest level?** We take the highest level in the window that's asked about, and return every stretch that reaches it.
- **Should every peak list its contributors?** It does, so a full car park's answer lists every car each time that it fills: 1.7 GB for 2,000 spaces and 100,000 peaks. A caller has to know to give a limit. The alternative is peaks without contributors, which a caller would ask for one peak at a time.
- **May an owner be offered time that they've already booked?** We offer it, since their spans count once. So with a capacity of 1, Ann is offered 9 to 17 though she has 10 to 12. The alternative is to leave out an owner's busy time.
- **Should an empty name be an owner?** It is one, like any other. So if a caller passes "" for "unknown", three such cars count as one, and an overload is hidden. The alternatives are to refuse it, or to treat it as no owner.
- **Can a weight be negative?** We read "whole number" as 0 or more, and refuse the rest.

## Rules that must always hold
1. A step's level is the total weight that's active at every moment of it, and an owner's overlapping spans count once.
2. The steps have no gaps or overlaps, and adjacent steps always differ.
3. A span that ends just as another begins never makes a false peak.
4. If I book any part of an opening that I was offered, the load stays within capacity for the whole booking.
5. No overload is missed, and none is made up.
6. I'm never told that enough people are free when they aren't.
7. Bad or enormous numbers are refused, and never give a wrong answer.

## Other rules
- An item with no length is accepted, and counts for nothing.
- An item with a weight of 0 adds no load and contributes to no peak, but it does make its owner busy.
- Owners' names are compared exactly.
- An item that's hidden by a heavier one of the same owner is still a contributor, since it would count if that one were removed.
- A peak runs on through a handover that keeps the level, so its contributors needn't all be active at once.
- A window in which the level is always 0 has no peaks.
- A load that's exactly at capacity isn't an overload.
- Time that's already overloaded is never an opening, even for a booking that would add nothing.
- No opening or free stretch is empty, so asking for a length of 0 is the same as asking for 1.
- A participant who owns no items is always free, and so is one whose name is misspelled.
- Everyone is free throughout a span with no length, even in the middle of one of their items.
- A load that's always 0 has no steps unless a window is given.
