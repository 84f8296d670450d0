// Cuts time into the spans in which none of several profiles changes.

import ./profile { Profile }
import ./spans { Span, earliest, latest }

pub spec fn are_same_at(profiles: [Profile], a: Int, b: Int) -> Bool {
  every profile in profiles { profile.at(a) == profile.at(b) }
}

// Whether no profile changes from start up to end, and that couldn't be said of a longer span.
pub spec fn is_flat(profiles: [Profile], start: Int, end: Int) -> Bool {
  start < end
    and (every moment in start..end { are_same_at(profiles, moment, start) })
    and (start == earliest or not are_same_at(profiles, start - 1, start))
    and (end == latest or not are_same_at(profiles, end - 1, end))
}

// Cuts all of time wherever one of the profiles changes, and nowhere else.
pub fn flat_spans(profiles: [Profile]) -> List<Span> {
  claim every span in result { is_flat(profiles, span.start, span.end) }
  claim every j in 0..result.size {
    every i in 0..j { result[i].end <= result[j].start }
  }

  claim every moment in earliest..latest {
    any span in result { span.start <= moment < span.end }
  }

  cuts = cuts_of(profiles)
  prove cuts[0] == earliest and cuts[cuts.size - 1] == latest
  spans = List.filled_by(cuts.size - 1, i => Span { start: cuts[i], end: cuts[i + 1] })

  prove every span in spans {
    every moment in span.start..span.end { are_same_at(profiles, moment, span.start) }
  } by {
    same_until_a_change(profiles, span.start, moment)
  }

  spans
}

// Returns the two ends of time, and each moment at which one of the profiles changes, in order.
fn cuts_of(profiles: [Profile]) -> List<Int> {
  claim every j in 0..result.size {
    every i in 0..j { result[i] < result[j] }
  }

  claim result.has(earliest) and result.has(latest)
  claim every moment in earliest + 1..latest {
    result.has(moment) == not are_same_at(profiles, moment - 1, moment)
  }

  var cuts: List<Int> = [earliest, latest]
  for done, profile in profiles {
    invariant every moment in earliest + 1..latest {
      cuts.has(moment) == not are_same_at(profiles[..done], moment - 1, moment)
    }

    cuts.append(profile.changes())
  }

  cuts.sort_by_int(cut => cut)
  cuts.dedup()
  cuts
}

proof fn same_until_a_change(profiles: [Profile], start: Int, end: Int) {
  require start <= end
  require every moment in start + 1..=end { are_same_at(profiles, moment - 1, moment) }
  claim are_same_at(profiles, end, start)
  decreases end - start

  if start < end { same_until_a_change(profiles, start, end - 1) }
}
