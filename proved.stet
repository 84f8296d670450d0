// Laws that are only here to be proved. Each of the parts in laws/ has one subject.

part laws/definitions, laws/refusals, laws/peaks, laws/openings, laws/meetings

import ./atonce { Amount, Booking, Capacity, CapacityChange, Item, Load, Meeting, Span, Venue }
import ./atonce { is_busy }
import ./inner/items { held_by, load_at }
