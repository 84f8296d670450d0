# atonce: How Many at Once
This Stet package tells you how much is happening at the same moment, as in a car park, a call center or a shared calendar. You give it a list of things that each last for a while, and it works out the load over time. From that it finds peaks, overloads, the time spent at each level, openings for a new booking, stretches when enough people are free, and the best times for a meeting.

## The words it uses
- A **moment** is any Int, in a unit that you choose, such as hours or minutes.
- A **span** runs from a `start` to an `end`. It includes its start but not its end, so two spans that only touch don't overlap. The span that you ask about is called the **window**.
- An **item** is something that takes up room for a span, such as a parked car or a call. Its `weight` says how much room, and is 1 by default.
- An item may have an **owner**, which is a name. Where one owner's items overlap, only the heaviest counts. An item with no owner always counts in full.
- The **level** at a moment is the total weight that counts then. A **load** is the level over time, as a series of flat **steps**, and a **capacity** is the highest level that's allowed at each moment.

## Getting started
In your program's folder, run `stet add PATH_TO_THIS_FOLDER local/atonce`. Then save this as src/main.stet, and run it with `stet run src/main.stet`. It builds a load, and finds its peak and the room that's left.

```stet
import local/atonce { Booking, Capacity, Item, Load, Span }

fn main() {
  load = Load.of([
    Item { start: 9, end: 12 },
    Item { start: 11, end: 14, weight: 2 },
    Item { start: 14, end: 15 },  // This begins as the last one ends, so they don't overlap.
  ])

  for peak in load.peaks() {
    // Prints "3 from 11 to 12, by items [0, 1]".
    Console.print("{peak.level} from {peak.start} to {peak.end}, by items {peak.contributors}")
  }

  day = Span { start: 8, end: 18 }
  for opening in load.openings(Capacity.fixed(2), Booking { length: 3 }, day) {
    // Prints "Room from 8 to 11" and "Room from 14 to 18".
    Console.print("Room from {opening.start} to {opening.end}")
  }
}
```

Each example on this page is also in demo/, so you can try this one from the package's own folder with `stet run demo/first.stet`. For a longer one, about a day in a call center, run `stet run demo/main.stet`.

## The calls
| Call | What it returns |
|-|-|
| `Load.of(items)` | The load of items in any order. |
| `load.steps(during)` | The flat steps, including those at level 0. |
| `load.level_at(moment)`, `load.highest_level(during)` | One level. |
| `load.extent()` | The shortest span outside which the level is 0, or 0 to 0 if it's always 0. |
| `load.peaks(during, limit)` | Each stretch at the window's highest level, with its contributors. If that level is 0, there are no peaks. |
| `load.contributors(span)` | The positions in `load.items` of the items that have weight during any span, such as an overload's, in order. |
| `load.time_at_each_level(during)` | Each level that's reached, lowest first, with its total time. |
| `Capacity.fixed(level)` | A capacity that never changes. |
| `Capacity.changing(initial, changes)` | One that's at the level of its latest change, or at its initial level before the first. |
| `Capacity.from_load(shifts)` | One that follows another load, such as who is on duty. |
| `load.overloads(capacity, during)` | Each stretch above capacity, with its worst excess. A load that's exactly at capacity isn't an overload. |
| `load.openings(capacity, booking, during)` | Each stretch that can take a `Booking`, which has a `length`, a `weight` and an optional `owner`. It fits anywhere inside one. |
| `load.free_stretches(participants, needed, during, length)` | Each stretch of at least this length in which at least `needed` of these owners are free at every moment. They may not be the same ones throughout. |
| `load.free_throughout(participants, during)` | Those who are free for the whole of a span, in the order given. |
| `load.meeting_options(meeting, during, hours, venue, limit)` | The times at which a `Meeting` can be held, best first, each with who can attend. |

`during` is the window, and results are cut to fit it. The last four calls need one, and for the others it defaults to the load's extent. A `limit` keeps just the first few results.

### Bad input
`Load.of` fails if an item ends before it starts, has a negative weight or has an empty owner, or if a total doesn't fit in an Int. `Capacity.changing` fails if a level is negative, including the initial one, or if two changes disagree about a moment. You can catch either failure. If there are several reasons for it, you may be given any of them.

Other mistakes panic, so test outside input first. A `Span` can't end before it starts. A fixed capacity and the numbers in a question, such as a booking's weight, are `Amount`s, which can't be negative.

If you don't know an item's owner, give it no owner. Names are compared exactly, so a stand-in such as "unknown", or a single space, is one owner like any other, and three cars that are parked together under that name count as one. A question may use an empty name, which owns nothing. So a booking in that name counts in full, and a participant of that name is always free.

### Large loads
A load never changes, so after a booking, build a new one. That takes n log n time, or about half a second for a million items. A query only looks at the steps and items in its window, so it's fine to ask about each day or each overload in turn. Items with a weight of 0 don't slow peaks, contributors or openings, since only the questions about who is free look at them.

Give a `limit` if you only want the first few peaks or the best few times for a meeting. If a large load often ties for its peak, as a full car park does, the lists of contributors can take gigabytes. A year of 200,000 items for 200 people has about 250,000 options for a meeting, and listing them all takes a second or two and 700 MB.

## Finding a meeting
A calendar is a load whose owners are people. This finds the two best times for a meeting, within working hours and in a room that has other bookings.

```stet
import local/atonce { Capacity, Item, Load, Meeting, Span, Venue }

fn main() {
  calendar = Load.of([
    Item { start: 9, end: 10, owner: "Ann" },
    Item { start: 10, end: 12, owner: "Cy" },
    Item { start: 12, end: 13, owner: "Bo" },
  ])
  hours = Load.of([
    Item { start: 8, end: 17, owner: "Ann" },
    Item { start: 8, end: 17, owner: "Bo" },
    Item { start: 8, end: 15, owner: "Cy" },
  ])
  bookings = Load.of([Item { start: 15, end: 16 }])
  room = Venue { bookings, capacity: Capacity.fixed(1) }

  review = Meeting {
    required: Set.of(["Ann"]),
    optional: Set.of(["Bo", "Cy"]),
    length: 2,
    needed: 2,
  }

  day = Span { start: 8, end: 18 }
  for option in calendar.meeting_options(review, day, hours, room, limit: 2) {
    // Prints "13 to 15: Ann, Bo, Cy" and "10 to 12: Ann, Bo".
    Console.print("{option.start} to {option.end}: {option.attendees.join(", ")}")
  }
}
```

Only the `Meeting` and the window have to be given.

- A `Meeting` has `required` and `optional` people, a `length`, and the number `needed`, which includes the required ones and is 1 by default.
- Someone can attend if they're free for the whole meeting. With `hours`, a load of shifts, they have to be working for all of it too.
- A `Venue` has a load of `bookings`, a `capacity`, and the `weight` that the meeting takes, which is 1 by default. It has to have room for the whole meeting.
- Each `MeetingOption` stands for a run of starts at which the same people can attend, and is as long as it can be. The meeting fits anywhere from its `start` to its `end`, so options may overlap.
- Options with the most attendees come first, and then the earliest. If nothing will do, the list is empty.
- An option's `attendees` are listed once each, the required and then the optional, in the order given. To save memory, their names are borrowed from the `Meeting`. If they have to outlive it, copy them with `option.attendees.map(name => Text(name))`.

### Starting on the hour or the half hour
Give the `Meeting` a `grid`, in the same unit as your moments, and it will only start at multiples of that. Here the moments are minutes.

```stet
import local/atonce { Item, Load, Meeting, Span }

fn main() {
  calendar =
    Load.of([Item { start: 0, end: 67, owner: "Ann" }, Item { start: 200, end: 240, owner: "Ann" }])
  review = Meeting { required: Set.of(["Ann"]), length: 45, grid: 30 }

  for option in calendar.meeting_options(review, Span { start: 0, end: 300 }) {
    // Prints "90 to 195" and "240 to 285". With no grid, they'd be 67 to 200 and 240 to 300.
    Console.print("{option.start} to {option.end}")
  }
}
```

- The grid is 1 by default, and 0 is the same as 1. Multiples are counted from moment 0 in both directions, and not from the window's start.
- An option's first start is its `start`, and its last is its `end` less the meeting's length. Both are on the grid, so the first option above offers 90, 120 and 150. A meeting needn't end on the grid.
- Its attendees are those who can attend at its starts on the grid, and a `limit` counts only the options on the grid.
- The meeting still fits anywhere in an option. So if the grid is longer than the meeting, an option also ends where an attendee or the venue isn't available between one meeting and the next. If Ann is busy from 15 to 30, a length of 15 on a grid of 30 gives 0 to 15 and then another option from 30.

## What's proved
These hold for all inputs, whenever a call returns.

- **Levels are right.** Each step's level is the total weight that's active throughout it, with an owner counted once. The steps cover their window with no gap or overlap, and adjacent ones differ. The extent, the time at each level and a capacity's level are as the table says.
- **Peaks are real.** A peak has the window's highest load throughout, so a span that ends as another begins makes no false peak. Its contributors are exactly the items that have weight during it.
- **No overload is missed or made up,** and its excess is exact.
- **Openings are safe to book.** Booking any part of one leaves the load within capacity for the whole booking.
- **Free time is really free.** A free stretch has enough people free at every moment, and `free_throughout` returns exactly those who are free for the whole span.
- **A meeting fits anywhere in its option.** The attendees are free, and working if hours were given, and the venue has room. They include every required person, are enough, and leave out no invited person who could attend at one of its starts on the grid.
- **Nothing is left out.** You get every peak and overload, and every opening and free stretch that's long enough, in order and each as long as it can be. Every start on the grid at which a meeting could be held belongs to exactly one option, and the options come best first. A limit gives exactly the first that many.
- **Refusals are right.** `Load.of` and `Capacity.changing` fail just when "Bad input" says, and the reason that they give is true. Neither panics, unless memory or the stack runs out. No arithmetic in the package overflows.

The proofs rest on the definition of load in inner/items.stet, which laws/definitions.stet checks against simpler rules, and on the claims of Stet's standard library. A backwards `Span` or a negative `Amount` isn't ruled out by a proof, but is checked whenever one is made.

## What's only tested
The proofs don't cover time or memory. The scripts in test/ check these:
- A query doesn't scan the load outside its window, even behind one very long item (narrow.stet).
- A limit saves the work of listing the other peaks' contributors and the other options' attendees (limit.stet).
- Items with a weight of 0 don't slow peaks, contributors or openings (weightless.stet).
- A million items are handled in shapes that would make a careless version quadratic (large.stet), and a meeting is found quickly in a busy year or for a crowd of 100,000 (year.stet).

The wording of the error messages is only tested too (tests/refusals.tests). The tests also compare the answers with a slow model that looks at one moment at a time (tests/model.tests), on moments and weights from the whole range of an Int.

## Working on the package
Run `stet prove --thorough` and then `stet test --thorough --scripts` to check a change. The public calls and their claims are in atonce.stet and its parts, and the code that they share is in inner/. proofs/ has the lemmas about meetings, and laws/ has the laws that proved.stet gathers.

NOTES.md lists the rules that must always hold, and the choices that neither SPEC.md nor this page gives.
