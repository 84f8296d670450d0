type Tick = Int where 0 <= it <= 40

fn scanned(items: [Item], span: Span) -> List<Size> {
  List.filled_by(items.size, at => Size(at)).filter(at => {
    List
      .filled_by(span.end - span.start, offset => span.start + offset)
      .any(moment => items[at].start <= moment < items[at].end)
  })
}

test "an item that only touches a span, or has no length, doesn't overlap it" {
  items = [(6, 9), (4, 4), (0, 20), (1, 3), (5, 7)].map(((start, end)) => Item { start, end })
  expect Index.of(items).overlapping(items, Span { start: 3, end: 6 }) == [2, 4]
  expect Index.of(items).overlapping(items, Span { start: 5, end: 5 }) == []
}

test "a long item is found behind any number of short ones" {
  (count, long) = (each(1..=33), each(0..33))
  items = List.filled_by(count, i => Item { start: i, end: if i == long { 99 } else { i + 1 } })
  span = Span { start: 50, end: 51 }
  expect Index.of(items).overlapping(items, span) == scanned(items, span)
}

test "a search finds what a scan does" (times: List<(Tick, Tick)>, from: Tick, to: Tick) {
  items = times.map(((a, b)) => Item { start: min(a, b), end: max(a, b) })
  span = Span { start: min(from, to), end: max(from, to) }
  expect Index.of(items).overlapping(items, span) == scanned(items, span)
}
