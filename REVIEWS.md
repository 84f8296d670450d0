# Reviews

## 2027-01-07, second review, at 428302c
No new bug. The review below compared answers with a model, so this one looked mostly at how callers build, hold and share a load.

Its two findings are still open. A negative initial capacity still panics, and README.md's table still says that the call fails, though "What's proved" now names the exception. The owner's choice about grids is still in NOTES.md.

### What was tried
All but the last were tried from a program that added the package.
- 4,200 drawn loads of 15 to 70,000 items, mostly at sizes beside a power of 2, against a new model. They were sorted, reversed or shuffled, with many ties, moments at the ends of an Int or 2^32 apart, and names with a NUL or a combining accent. Levels, peaks, contributors, time at each level, overloads, openings, free time and meetings all agreed. The meetings had a venue and a length of 1, with no grid or hours.
- The first 2,100 of those in a release, and the first 210 in a development build, in JavaScript and in Wasm. All agreed. Limits and numbers needed from 2^31 to the largest Int gave the right counts natively, in JavaScript and in Wasm.
- Booking part of the first opening and rebuilding the load, 257 times, under a capacity that drops to 0 and comes back. Nothing was overloaded.
- 400,000 rounds of queries on shared loads from several cores, with refused loads in between. The answers were those of one core, and memory stayed at about 15 MB.
- Replacing a load while it's in use. A capacity from it keeps its answers, and a `Venue` that borrows it no longer compiles. Nor do four ways of changing `load.items`.
- Passing 500,000 items as hours or bookings through an optional, a field, a list, a Map or a helper, in case that copied them. Each took under 7 ms for 1,000 narrow queries.
- A million items in seven orders that can upset a sort, and a million levels that are all multiples of 2^20, 2^32, 2^40 or 2^42. Each took under 0.3 s. On a million stays, some open-ended, asking about each day or each overload took about 30 ms in all.
- Asking about one person over a whole load costs as much as everyone's items in it. For each of 200 people in turn, on 500,000 items, that came to 3 to 4 s. README.md promises no better, so it isn't a bug.
- `stet prove deps` passes in the caller's project, where the saved proofs in proofs/found aren't copied.
- `stet prove --list-claims -v` calls the claims on the work that a limit saves "weak", saying that an empty answer would meet the function's claims. In a scratch copy, making `peaks` or `meeting_options` return nothing was refuted by its other claims, so that's no gap.

## 2027-01-07, at 744e024
One small bug, and one choice for the owner. No answer differed from what README.md and NOTES.md say.

### Bug: a negative initial capacity panics, where README.md says that it fails
- **Input:** `Capacity.changing(n, [CapacityChange { from: 9, level: 2 }])` with a `catch`, where n is -1 and is read at run time. A caller could get that from spaces less reservations.
- **Right answer:** a failure that the caller can catch. README.md's table says of this call, "It fails if a level is negative", and makes no exception for the initial level.
- **What it did:** the program ended with "not a valid Amount" and exit code 101, and the `catch` never ran. The same -1 as a change's level is caught, as "the capacity from 9 is negative".

It's small, since it gives no wrong answer, and `Capacity.fixed(-1)` panics by design. The fault may be in README.md's sentence.

### For the owner to decide: a grid that's longer than the meeting splits options
This is the open question in NOTES.md. Ann is busy from 30 to 60, and Bo from 120 to 150. Both are optional, the length is 30, the grid is 60, the window is 0 to 180, and the limit is 2.
- By the ticket's "as long as it can be", the options are 0 to 90 with Ann and Bo, and 120 to 150 with Ann.
- The program gives 0 to 30 and 60 to 90, both with Ann and Bo. The split uses up the limit, so the start at 120 isn't offered.

Half-hour meetings on the hour are enough to meet this. A daily meeting at the start of Ann's shift gives 365 options in a year, where the ticket's words give one. But the ticket's answer would break the earlier rule that a meeting fits anywhere in its option, so one of the two has to give.

### Gaps that could hurt, but that earlier tickets settled
Each behaves as it's described.
- With no hours, a required "ann" is offered a time when "Ann" is busy.
- Three cars that are all owned by "unknown" count as one, and don't overload two spaces.
- Ann is offered an opening over her own booking.
- A free stretch may have nobody who's free for all of it.

### What was tried
- 40,000 drawn cases, from a program that added the package, against a model written in Python for this review. They compared steps, peaks, contributors, time at each level, overloads, openings, free stretches, those who are free throughout, and meetings with grids, hours, venues and limits. They had ties, empty spans, weights of 0, totals that overflow, names that look alike, and moments, lengths and grids at the ends of an Int. All agreed, once the model split options as above.
- README.md's three examples, which print what it says, and attendees' names from a `Meeting` that's temporary or is changed afterward.
- A negative limit that's passed as an optional, and a grid or a `Span` that's made bad after it's built. Each panics, as it should.
- Loads of a million items that are identical, nested or open-ended, or have a million owners or levels. Each took under 0.6 s.
- A year's calendar for 200 people. All 244,560 options took 1.0 to 1.3 s and 700 MB, as README.md says. The best ten took under 0.2 s on each of eight grids, from 1 to the largest Int. The best option for 10,000 people with a million items took 0.7 s.
- Long items with a weight of 0 slow `peaks` down, though they're never listed. 100,000 peaks took 0.02 s with none, 0.8 s with 2,000 and 8.6 s with 20,000. That's an unlikely load, and a limit avoids it, so it isn't counted as a bug.
