type Tick = Int where 0 <= it <= 40
type Weight = Int where 0 <= it <= 2

fn scanned(items: [Item], span: Span) -> List<Size> {
  List.filled_by(items.size, at => Size(at)).filter(at => {
    List
      .filled_by(span.end - span.start, offset => span.start + offset)
      .any(moment => items[at].start <= moment < items[at].end)
  })
}

test "an item that only touches a span, or has no length, doesn't overlap it" {
  items = [(6, 9), (4, 4), (0, 20), (1, 3), (5, 7)].map(((start, end)) => Item { start, end })
  expect Index.of(items, :weighted).overlapping(items, Span { start: 3, end: 6 }) == [2, 4]
  expect Index.of(items, :weighted).overlapping(items, Span { start: 5, end: 5 }) == []
}

test "a long item is found behind any number of short ones" {
  (count, long) = (each(1..=33), each(0..33))
  items = List.filled_by(count, i => Item { start: i, end: if i == long { 99 } else { i + 1 } })
  span = Span { start: 50, end: 51 }
  expect Index.of(items, :weighted).overlapping(items, span) == scanned(items, span)
}

test "a search finds the items of its kind that a scan does" (
  drawn: List<(Tick, Tick, Weight)>,
  from: Tick,
  to: Tick,
) {
  items = drawn.map(((a, b, weight)) => Item { start: min(a, b), end: max(a, b), weight })
  span = Span { start: min(from, to), end: max(from, to) }
  found = scanned(items, span)

  expect Index.of(items, :weighted).overlapping(items, span)
    == found.filter(at => items[at].weight != 0)
  expect Index.of(items, :weightless).overlapping(items, span)
    == found.filter(at => items[at].weight == 0)
}
