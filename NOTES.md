# Notes

## Open questions about the spec
None.

## Rules that must always hold
1. A step's level is the total weight that's active at every moment of it, and an owner's overlapping spans count once. The steps have no gaps or overlaps, and adjacent steps always differ.
2. A span that ends just as another begins never makes a false peak.
3. If I book any part of an opening that I was offered, the load stays within capacity for the whole booking.
4. No overload is missed, and none is made up.
5. I'm never told that enough people are free when they aren't.
6. Bad input is refused, and never gives a wrong answer. A load is always refused for a bad or enormous number, or for an empty owner, so items are never merged because their owners are blank. A changing capacity is refused if and only if one of its levels is negative, the initial one included, or two changes disagree about a moment. I can always handle either refusal, and its reason is true, as is any position or moment that it names.
7. Wherever I put a meeting inside an option, everyone listed is free, and working if hours were given, for all of it. They include every required person and are enough, and the venue stays within capacity. So an option never runs across a time when one of its attendees or the venue isn't available, even between two of its meetings on a grid.
8. Every option's first and last starts are on the grid, which has every moment if I give none. With no limit, every start on the grid that will do belongs to exactly one option, which leaves out nobody who could attend at that start.
9. A limit never drops a better option for a worse one. Every option counts toward it, including each of those that a clash between two starts on a grid keeps apart.
10. Asking for the first few peaks or options never costs the contributors or the attendee lists of the rest.
11. Items with a weight of 0 never cost time for each peak, or for each span whose contributors I ask for.

## Other rules
### Loads and capacities
- An item with no length counts for nothing, but it's still refused for a negative weight or an empty owner.
- An item with a weight of 0 adds no load and contributes to no peak, but it does make its owner busy.
- A load that's always 0 has no steps unless a window is given.
- A negative level of a changing capacity is refused even if it would never be in force.

### Peaks
- An item that's hidden by a heavier one of the same owner is still a contributor, since it would count if that one were removed.
- A peak runs on through a handover that keeps the level, so its contributors needn't all be active at once.

### Openings and free time
- Time that's already overloaded is never an opening, even for a booking that would add nothing.
- An owner may be offered an opening over time that they've already booked.
- No opening, free stretch or meeting is empty, so asking for a length of 0 is the same as asking for 1.
- A participant who owns no items is always free, and so is one whose name is misspelled.
- Everyone is free throughout a span with no length, even in the middle of one of their items.

### Meetings
- Someone who is both required and optional is required, and counts once.
- A meeting that nobody can attend is still offered, if nobody is required and the number needed is 0.
- In working hours, one person's shifts join where they touch or overlap, and a shift counts whatever its weight. A shift with no owner counts for nobody.
- If working hours are given, someone with no shifts can't attend, so a misspelled or empty name isn't taken as free.
- A venue takes a meeting as it would a booking with no owner, even if an attendee owns one of its bookings. The meeting's weight doesn't depend on how many attend.
- A venue's bookings don't make their owners busy. Only the calendar does.
- An option ends where the people who can attend change, even if their number doesn't. But what happens between two starts on a grid to someone who isn't listed never ends one.
