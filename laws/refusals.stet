// Bad records are refused, good ones never are, and neither ends a caller's program. These laws
// start from plain Ints, as a caller does, since a call's own claims say nothing of a value that
// its parameters' types turn away.

part of proved

pub fn is_capacity_refused(initial: Int, records: [(Int, Int)]) -> Bool {
  claim never panics
  claim result
    == (initial < 0 or any a in records {
      a.1 < 0 or any b in records { a.0 == b.0 and a.1 != b.1 }
    })

  changes = records.map(((from, level)) => CapacityChange { from, level })
  _ = Capacity.changing(initial, changes) catch _ { return true }
  false
}

pub fn is_load_refused(records: [(Int, Int, Int, Text?)]) -> Bool {
  spec given = records.map(((start, end, weight, owner)) => Item { start, end, weight, owner })

  // The only recursion is outline's, which halves its list each time.
  claim never panics except ["deep recursion"]
  claim result
    == ((any item in given { item.end < item.start or item.weight < 0 or item.owner == "" })
      or any moment: Int { load_at(given, moment) > Int.max_value() })

  items = records.map(((start, end, weight, owner)) => Item { start, end, weight, owner })
  _ = Load.of(items) catch _ { return true }
  false
}
