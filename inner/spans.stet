// Stretches of time. A moment is any Int, in whatever unit the caller chooses.

// The moments from start up to end, without end itself. So two spans that only touch don't overlap.
pub data Span { start: Int, end: Int } where start <= end

// A span over which a level stays the same.
pub data Step { start: Int, end: Int, level: Amount } where start < end

// A level, a weight, a capacity or a length of time.
pub type Amount = Int where it >= 0

pub const earliest = Int.min_value()
pub const latest = Int.max_value()
pub const all_time = Span { start: earliest, end: latest }

// A u64 holds the distance between any two moments, which an Int doesn't.
pub fn length_of(start: Int, end: Int) -> u64 {
  require start <= end
  claim result == end - start

  u64(i128(end) - start)
}
