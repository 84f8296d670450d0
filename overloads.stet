// Where a load is above its capacity.

part of atonce

// A stretch that's above capacity throughout. The excess is how far above it gets at its worst.
pub data Overload { start: Int, end: Int, excess: Int }

// Returns the stretches of a window that are above capacity, in order and each as long as it can
// be. A load that's exactly at capacity isn't an overload.
pub fn Load.overloads(self, capacity: Capacity, during: Span? = none) -> List<Overload> {
  spec window = during else @extent()

  // No overload is made up, and none is worse than it says.
  claim every overload in result {
    window.start <= overload.start < overload.end <= window.end
      and every moment in overload.start..overload.end {
        0 < load_at(@items, moment) - capacity.at(moment) <= overload.excess
      }
  }

  // It really is that bad at some moment.
  claim every overload in result {
    any moment in overload.start..overload.end {
      load_at(@items, moment) - capacity.at(moment) == overload.excess
    }
  }

  // The overloads are in order, with some time between them, so each is as long as it can be.
  claim every j in 0..result.size {
    every i in 0..j { result[i].end < result[j].start }
  }

  // No overload is missed.
  claim every moment in window.start..window.end {
    if load_at(@items, moment) > capacity.at(moment) {
      any overload in result { overload.start <= moment < overload.end }
    }
  }

  asked = during else @extent()
  excess = combine(@profile, capacity.profile, asked, (level, limit) => max(level - limit, 0))
  spans = stretches_where(@profile, capacity.profile, asked, (level, limit) => level > limit)
  spans.map(span => Overload {
    start: span.start,
    end: span.end,
    excess: excess.highest_during(span),
  })
}
