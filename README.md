# atonce: How Many at Once
A Stet package that turns weighted spans, such as parked cars, calls or meetings, into a step-by-step profile of load. From that it finds peaks, overloads, the time spent at each level, openings for a new booking, stretches when enough people are free, and the best times for a meeting.

Add it to your program with `stet add PATH_TO_THIS_FOLDER local/atonce`, and then:

```stet
import local/atonce { Booking, Capacity, Item, Load, Span }

fn main() {
  load = Load.of([
    Item { start: 9, end: 12 },
    Item { start: 11, end: 14, weight: 2 },
    Item { start: 14, end: 15 },  // This begins as the last one ends, so they don't overlap.
  ])

  for peak in load.peaks() {
    // Prints "3 from 11 to 12, by items [0, 1]".
    Console.print("{peak.level} from {peak.start} to {peak.end}, by items {peak.contributors}")
  }

  day = Span { start: 8, end: 18 }
  for opening in load.openings(Capacity.fixed(2), Booking { length: 3 }, day) {
    // Prints "Room from 8 to 11" and "Room from 14 to 18".
    Console.print("Room from {opening.start} to {opening.end}")
  }
}
```

demo/main.stet uses more of it, on a day in a call center. Build that with `stet build demo/main.stet -o tmp/demo`, and run `tmp/demo`.

## Finding a meeting
```stet
import local/atonce { Capacity, Item, Load, Meeting, Span, Venue }

fn main() {
  calendar = Load.of([
    Item { start: 9, end: 10, owner: "Ann" },
    Item { start: 10, end: 12, owner: "Cy" },
    Item { start: 12, end: 13, owner: "Bo" },
  ])
  hours = Load.of([
    Item { start: 8, end: 17, owner: "Ann" },
    Item { start: 8, end: 17, owner: "Bo" },
    Item { start: 8, end: 15, owner: "Cy" },
  ])
  bookings = Load.of([Item { start: 15, end: 16 }])
  room = Venue { bookings, capacity: Capacity.fixed(1) }

  review = Meeting {
    required: Set.of(["Ann"]),
    optional: Set.of(["Bo", "Cy"]),
    length: 2,
    needed: 2,
  }

  day = Span { start: 8, end: 18 }
  for option in calendar.meeting_options(review, day, hours, room, limit: 2) {
    // Prints "13 to 15: Ann, Bo, Cy" and "10 to 12: Ann, Bo".
    Console.print("{option.start} to {option.end}: {option.attendees.join(", ")}")
  }
}
```

That's demo/meeting.stet. Only the `Meeting` and the window have to be given.

- A `Meeting` has `required` and `optional` people, a `length`, and the number `needed`, which includes the required ones and is 1 by default. It may have a `grid` too, as below.
- Someone can attend if they're free for the whole meeting. With `hours`, a load of shifts, they have to be working for all of it too.
- A `Venue` has a load of `bookings`, a `capacity`, and the `weight` that the meeting takes, which is 1 by default. It has to have room for the whole meeting.
- Each `MeetingOption` stands for a run of starts at which the same people can attend. The meeting fits anywhere from its `start` to its `end`, so options may overlap. Its `attendees` are the required and then the optional, each in the order given.
- Options with the most attendees come first, and then the earliest. If nothing will do, the list is empty.

A year of 200,000 items for 200 people, starting at any minute, has about 250,000 options. Listing them all takes about a second and 700 MB, so give a `limit` if you only want the best. To keep it that cheap, the attendees' names are borrowed from the `Meeting`. If they have to outlive it, copy them with `option.attendees.map(name => Text(name))`.

### Starting on the hour or the half hour
Give the `Meeting` a `grid`, in the same unit as your moments, and it will only start at multiples of that. In minutes:

```stet
calendar = Load.of([
  Item { start: 0, end: 67, owner: "Ann" },
  Item { start: 200, end: 240, owner: "Ann" },
])
review = Meeting { required: Set.of(["Ann"]), length: 45, grid: 30 }

for option in calendar.meeting_options(review, Span { start: 0, end: 300 }) {
  // Prints "90 to 195" and "240 to 285". With no grid, they'd be 67 to 200 and 240 to 300.
  Console.print("{option.start} to {option.end}")
}
```

- The grid is 1 by default, and 0 is the same as 1. Multiples are counted from moment 0 in both directions, and not from the window's start.
- An option's first start is its `start`, and its last is its `end` less the meeting's length. Both are on the grid, so the first option above offers 90, 120 and 150. A meeting needn't end on the grid.
- Its attendees are those who can attend at its starts on the grid, and a `limit` counts only the options on the grid.
- The meeting still fits anywhere in an option. So if the grid is longer than the meeting, an option also ends where an attendee or the venue isn't available between one meeting and the next. If Ann is busy from 15 to 30, a length of 15 on a grid of 30 gives 0 to 15 and then another option from 30.

## The calls
A moment is any Int, in a unit that you choose. A span includes its start but not its end. An `Item` has a `start`, an `end`, a `weight` (1 by default) and an optional `owner`. Where one owner's items overlap, only the heaviest counts.

If you don't know an item's owner, you must give it no owner, and then it counts in full. An empty owner is refused. Every other name is compared exactly, so a stand-in such as "unknown", or a single space, is one owner like any other: three cars that are parked together under that name count as one. A question may use an empty name, which owns nothing, so a booking in that name counts in full, and a participant of that name is always free.

| Call | What it returns |
|-|-|
| `Load.of(items)` | The load of items in any order. It fails if one ends before it starts, has a negative weight or has an empty owner, or if a total doesn't fit in an Int. |
| `load.steps(during)` | The flat steps, including those at level 0. |
| `load.level_at(moment)`, `load.highest_level(during)` | One level. |
| `load.extent()` | The shortest span outside which the level is 0. |
| `load.peaks(during, limit)` | Each stretch at the highest level, with its contributors as positions in `load.items`. If a large load often ties for its peak, as a full car park does, those lists can take gigabytes, so give a `limit` to get just the first few. |
| `load.contributors(span)` | The positions of the items that have weight during any span, such as an overload's. |
| `load.time_at_each_level(during)` | Each level that's reached, lowest first, with its total time. |
| `Capacity.fixed(level)` | A capacity that never changes. It panics if the level is negative. |
| `Capacity.changing(initial, changes)` | One that changes at given moments. It fails if a level is negative, including the initial one, or if two changes disagree about a moment. |
| `Capacity.from_load(shifts)` | One that follows another load, such as who is on duty. |
| `load.overloads(capacity, during)` | Each stretch above capacity, with its worst excess. |
| `load.openings(capacity, booking, during)` | Each stretch that can take a `Booking`, which has a `length`, a `weight` and an optional `owner`. It fits anywhere inside one. |
| `load.free_stretches(participants, needed, during, length)` | Each stretch in which at least `needed` of these owners are free at every moment. They may not be the same ones throughout. |
| `load.free_throughout(participants, during)` | Those who are free for the whole of a span, as a meeting needs, in the order given. |
| `load.meeting_options(meeting, during, hours, venue, limit)` | The times at which a `Meeting` can be held, best first, each with who can attend. |

`during` is a `Span`, and results are cut to fit it. The last four calls need one, and for the others it defaults to the load's extent. A `Span` can't end before it starts, and the numbers that you ask about, such as a booking's weight, are `Amount`s, which can't be negative. Making a bad one panics, so test outside input first.

A load never changes, so after a booking, build a new one. That takes n log n time, or about half a second for a million items. A query searches for its window, and only looks at the steps and items in it, so it's fine to ask about each day or each overload in turn. Items with a weight of 0 are kept apart, and only the questions about who is free look at them. So however many there are, they don't slow peaks, contributors or openings.

## What's proved
These hold for all inputs, whenever a call returns.

**Loads and capacities**
- Each step's level is the total weight that's active at every moment of it, with an owner counted once. The steps cover their window with no gap or overlap, and adjacent ones differ.
- The extent is the shortest span outside which the level is 0, or 0 to 0 if it's always 0.
- The levels that are reported are exactly those that are reached, lowest first and once each. A level's time is the number of moments at that level.
- A changing capacity is always at the level of its latest change, or at its initial level before the first. A fixed one never changes, and one that follows a load is always at that load's level.

**Peaks, overloads, openings and free stretches**
- They come in order, with no repeats, and each is as long as it can be within its window.
- A peak really has the window's highest load throughout, so a span that ends as another begins makes no false peak. If that level is 0 there are no peaks. Otherwise you get them all, or with a limit, exactly the first that many.
- The contributors to a peak or a span are exactly the items that have weight during it, in order and once each.
- No overload is missed or made up, and its excess is exactly how far above capacity it gets at its worst.
- An opening is long enough, and booking any part of it leaves the load within capacity for the whole booking. Every slot that would do is inside an opening.
- A free stretch is long enough, and has enough participants free at every moment. Every slot that would do is inside one.
- `free_throughout` returns exactly those who are free at every moment of the span, in the order given.
- A booking in an empty name counts in full, and a participant of that name is always free.

**Meetings**
- An option is inside the window, and its first and last starts are on the grid. With no grid, every moment is on it.
- Its attendees are free for all of it, and working if hours were given. Booking any part of it leaves the venue within capacity for the whole booking.
- The attendees include every required person, and are at least the number needed. They're listed once each, the required and then the optional, in the order given.
- Nobody who's invited is left out if they could attend at one of the option's starts on the grid.
- An option is as long as it can be with the same attendees, without crossing a time when one of them or the venue isn't available.
- Options come with the most attendees first, and then the earliest. With a limit, you get exactly the first that many.
- With no limit, every start on the grid at which the meeting could be held belongs to exactly one option.

**Bad input**
- Items are refused if and only if one ends before it starts, has a negative weight or has an empty owner, or a total doesn't fit in an Int.
- A changing capacity is refused if and only if one of its levels is negative, the initial one included, or two changes disagree about a moment.
- The reason for a refusal is true, as is any position or moment that it names. If there are several reasons, it may be any of them.
- No input makes `Load.of` or `Capacity.changing` panic, so you can always handle a refusal. That assumes that memory and the stack don't run out.
- No arithmetic overflows.

The proofs don't cover time or memory. A limit is meant to save the work of listing the other peaks' contributors and the other options' attendees. It's proved that the routines that make those lists are only asked for as many as are returned, but the saving itself is only tested. Likewise, it's proved that peaks, contributors and openings only search an index that has no items with a weight of 0, but the time that they take is only tested.

The proofs rest on the definition of load in inner/items.stet, which proved.stet checks against simpler rules, and on the claims of Stet's standard library.

## What's checked at run time
A `Span` that ends before it starts, or a negative `Amount`, such as a fixed capacity or a number in a question, panics as the caller makes it (tests/misuse.tests).

## What's only tested
- No query scans the load outside its window. test/narrow.stet fails if narrow queries are much slower on a large load than on a small one.
- A `limit` on peaks saves the work of gathering the others' contributors. test/limit.stet fails if the first of a car park's 100,000 peaks takes much longer than listing its steps.
- A `limit` on a meeting's options saves the work of listing the others' attendees. test/limit.stet fails if the first of about 200,000 takes much longer for 2,000 people than for 2.
- Items with a weight of 0 don't slow peaks, contributors or openings. test/weightless.stet fails if those take much longer with 20,000 such items than with none.
- The speed of finding a meeting. test/year.stet fails if a year's options, or those of a crowd of 100,000, take far longer than building their load. That includes a window with over 10^15 points of a grid.
- The speed of `Load.of` and of queries about a whole load. test/large.stet runs them on a million items, in shapes that would make a careless version quadratic.
- The wording of the seven error messages (tests/refusals.tests).

The answers are also compared with a slow model that looks at one moment at a time (tests/model.tests). That's done with and without a window, against changing capacities and shifts, and on moments and weights from the whole range of an Int (tests/wide.tests). Meetings are compared on grids too, on both sides of 0 (tests/drawn_meetings.tests). Loads are also drawn with any text for their owners (tests/refusals.tests).

NOTES.md lists the choices that were made where SPEC.md is silent.
