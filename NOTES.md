# Notes

## Open questions about the spec
- **What does an owner weigh when their overlapping spans have different weights?** SPEC.md only says that they count once. We count the heaviest, since anything less could hide an overload.
- **Do "enough participants" have to be the same people for a whole stretch?** We take it that they don't: enough are free at each moment, as a call center needs. A meeting needs the same people, so a caller can also ask who is free for the whole of a span.
- **Is a peak any local high, or only the highest level?** We take the highest level in the window that's asked about, and return every stretch that reaches it.
- **Can a weight be negative?** We read "whole number" as 0 or more, and refuse the rest.

## Rules that must always hold
1. A step's level is the total weight that's active at every moment of it, and an owner's overlapping spans count once.
2. The steps have no gaps or overlaps, and adjacent steps always differ.
3. A span that ends just as another begins never makes a false peak.
4. If I book any part of an opening that I was offered, the load stays within capacity for the whole booking.
5. No overload is missed, and none is made up.
6. I'm never told that enough people are free when they aren't.
7. Bad or enormous numbers are refused, and never give a wrong answer.
