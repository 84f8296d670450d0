// Adds up the time that a profile spends at each level.

import ./profile { Profile }
import ./spans { Span, length_of }

// The time is a u64 because two moments can be further apart than an Int can say.
pub data LevelTime { level: Int, time: u64 }

// How many of the moments from start up to end are at a level.
pub spec fn moments_at(profile: Profile, start: Int, end: Int, level: Int) -> Int {
  claim 0 <= result <= max(end - start, 0)

  range_list(start, end).count(moment => profile.at(moment) == level)
}

// Returns each level that's reached in a window, lowest first, with the time that's spent there.
pub fn time_at_each_level(profile: Profile, window: Span) -> List<LevelTime> {
  claim every row in result {
    row.time == moments_at(profile, window.start, window.end, row.level)
  }

  claim every j in 0..result.size {
    every i in 0..j { result[i].level < result[j].level }
  }

  claim every row in result { row.time > 0 }
  claim every moment in window.start..window.end {
    any row in result { row.level == profile.at(moment) }
  }

  var times = Map<Int, u64>()
  steps = profile.steps_during(window)
  spec var reached = window.start
  for done, step in steps {
    invariant reached == if done == 0 { window.start } else { steps[done - 1].end }
    invariant every i in 0..done { times.has(steps[i].level) }
    invariant every _, time in times { time > 0 }
    invariant window.start <= reached <= window.end
    invariant every level: Int {
      (times.get(level) else 0) == moments_at(profile, window.start, reached, level)
    }

    prove every level: Int {
      moments_at(profile, window.start, step.end, level)
        == moments_at(profile, window.start, step.start, level)
          + if level == step.level { step.end - step.start } else { 0 }
    } by {
      flat_step_adds_its_length(profile, window.start, step.start, step.end, step.level, level)
    }

    times.get_or_insert(step.level, 0) += length_of(step.start, step.end)
    spec reached = step.end
  }

  prove every moment in window.start..window.end { times.has(profile.at(moment)) }
  var rows = times.map((level, time) => LevelTime { level, time })
  prove every level, _ in times {
    any row in rows { row.level == level }
  }

  rows.sort_by_int(row => row.level)
  prove every level, _ in times {
    any row in rows { row.level == level }
  }

  rows
}

proof fn flat_step_adds_its_length(
  profile: Profile,
  origin: Int,
  start: Int,
  end: Int,
  held: Int,
  level: Int,
) {
  require origin <= start <= end
  require every moment in start..end { profile.at(moment) == held }
  claim moments_at(profile, origin, end, level)
    == moments_at(profile, origin, start, level) + if level == held { end - start } else { 0 }
  decreases end - start

  if start < end {
    flat_step_adds_its_length(profile, origin, start, end - 1, held, level)
  }
}
