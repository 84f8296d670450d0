# Notes

## Open questions about the spec
None.

## Rules that must always hold
1. A step's level is the total weight that's active at every moment of it, and an owner's overlapping spans count once.
2. The steps have no gaps or overlaps, and adjacent steps always differ.
3. A span that ends just as another begins never makes a false peak.
4. If I book any part of an opening that I was offered, the load stays within capacity for the whole booking.
5. No overload is missed, and none is made up.
6. I'm never told that enough people are free when they aren't.
7. Bad or enormous numbers are refused, and never give a wrong answer.
8. Items are never merged because their owners are blank. Such a load is always refused, and if that's the reason given, the position is that of an item with an empty owner.
9. Asking for the first few peaks never costs the contributors of the rest.
10. Wherever I put a meeting inside an option, everyone listed is free, and working if hours were given, for all of it. They include every required person and are enough, and the venue stays within capacity.
11. With no limit, every start on the grid that will do belongs to exactly one option, which leaves out nobody who could attend at that start.
12. A limit never drops a better option for a worse one.
13. Asking for the first few options never costs the attendee lists of the rest.
14. Every option's first and last starts are on the grid.
15. If I give no grid, every moment is on it, and finding a meeting is no slower for there being grids.
16. An option on a grid never runs across a time when one of its attendees or the venue isn't available, even between two of its meetings. Each of the options that result counts toward a limit.
17. A changing capacity is refused if and only if one of its levels is negative, the initial one included, or two changes disagree about a moment. I can always handle the refusal, and its reason is true.
18. Items with a weight of 0 never cost time for each peak, or for each span whose contributors I ask for.

## Other rules
- An owner's overlapping spans weigh as much as the heaviest.
- A negative weight is refused.
- A negative level of a changing capacity is refused even if it would never be in force.
- An item with no length counts for nothing, but it's still refused for a negative weight or an empty owner.
- An item with a weight of 0 adds no load and contributes to no peak, but it does make its owner busy.
- Owners' names are compared exactly, and only the empty text is blank. A single space is a name.
- An item that's hidden by a heavier one of the same owner is still a contributor, since it would count if that one were removed.
- A peak is a stretch at the window's highest level, and not just any local high.
- Every peak that's returned lists its contributors.
- A peak runs on through a handover that keeps the level, so its contributors needn't all be active at once.
- A window in which the level is always 0 has no peaks.
- A load that's exactly at capacity isn't an overload.
- Time that's already overloaded is never an opening, even for a booking that would add nothing.
- An owner may be offered an opening over time that they've already booked.
- "Enough participants" in a free stretch are counted at each moment, and needn't be the same people.
- No opening or free stretch is empty, so asking for a length of 0 is the same as asking for 1.
- A participant who owns no items is always free, and so is one whose name is misspelled.
- Everyone is free throughout a span with no length, even in the middle of one of their items.
- A load that's always 0 has no steps unless a window is given.
- Someone who is both required and optional at a meeting is required, and counts once.
- A meeting with a length of 0 is the same as one with a length of 1.
- A meeting that nobody can attend is still offered, if nobody is required and the least number is 0.
- In working hours, one person's shifts join where they touch or overlap, and a shift counts whatever its weight. A shift with no owner counts for nobody.
- If working hours are given, someone with no shifts can't attend, so a misspelled or empty name isn't taken as free.
- A venue takes a meeting as it would a booking with no owner, even if an attendee owns one of its bookings. The meeting's weight doesn't depend on how many attend.
- A venue's bookings don't make their owners busy. Only the calendar does.
- An option ends where the people who can attend change, even if their number doesn't.
- What happens between two starts on a grid to someone who isn't listed never ends an option.
