// Ranks the runs of starts at which the same people could begin a meeting.
//
// Each person has a profile, which is 1 at the moments when they could start one and stay for all
// of it, and 0 elsewhere. starts.stet makes those.

import ./cuts { are_same_at, flat_spans, is_flat }
import ./grid { Grid, is_on_grid, point_after, point_before, trim_to_grid }
import ./profile { Profile }
import ./spans { Amount, Span, Step, earliest, latest }
import ./sweep

// The same people could start at each moment from start up to end, and there are this many of them.
pub data Run { start: Int, end: Int, count: Amount } where start < end

pub spec fn are_on_or_off(people: [Profile]) -> Bool {
  every person in people {
    every moment: Int { person.at(moment) <= 1 }
  }
}

pub spec fn count_at(people: [Profile], moment: Int) -> Int {
  people.count(person => person.at(moment) == 1)
}

pub spec fn is_enough(
  people: [Profile],
  required: Int,
  needed: Int,
  allowed: Profile,
  moment: Int,
) -> Bool {
  earliest <= moment < latest
    and allowed.at(moment) == 1
    and (every number, person in people { number >= required or person.at(moment) == 1 })
    and count_at(people, moment) >= needed
}

// Whether the same people are enough from one moment to another, including both.
pub spec fn is_steady(
  people: [Profile],
  required: Int,
  needed: Int,
  allowed: Profile,
  first: Int,
  last: Int,
) -> Bool {
  every moment in first..=last {
    is_enough(people, required, needed, allowed, moment) and are_same_at(people, moment, first)
  }
}

// Whether a run goes from one point of a grid to another, the same people are enough throughout,
// and it couldn't reach another point.
pub spec fn Run.is_whole(
  self,
  people: [Profile],
  required: Int,
  needed: Int,
  allowed: Profile,
  grid: Grid,
) -> Bool {
  is_on_grid(@start, grid)
    and is_on_grid(@end - 1, grid)
    and is_steady(people, required, needed, allowed, @start, @end - 1)
    and (every moment in @start..@end { @count == count_at(people, moment) })
    and not is_steady(people, required, needed, allowed, @start - grid, @start)
    and not is_steady(people, required, needed, allowed, @end - 1, @end - 1 + grid)
}

// Whether the runs with the most people come first, and then the earliest, and no two overlap.
pub spec fn are_ranked(runs: [Run]) -> Bool {
  every j in 0..runs.size {
    every i in 0..j {
      (runs[i].count > runs[j].count
          or (runs[i].count == runs[j].count and runs[i].start < runs[j].start))
        and (runs[i].end <= runs[j].start or runs[j].end <= runs[i].start)
    }
  }
}

// Returns the runs in which `allowed` is 1, the first `required` people could all start, and at
// least `needed` could in total. Those with the most people come first, and then the earliest. Each
// is trimmed to its points on a grid, and is left out if it has none.
pub fn ranked_runs(
  people: [Profile],
  required: Size,
  needed: Amount,
  allowed: Profile,
  grid: Grid,
) -> List<Run> {
  require required <= people.size
  proved require are_on_or_off(people)
  claim every run in result { run.is_whole(people, required, needed, allowed, grid) }
  claim are_ranked(result)
  claim every moment in earliest..latest {
    if is_on_grid(moment, grid) and is_enough(people, required, needed, allowed, moment) {
      any run in result { run.start <= moment < run.end }
    }
  }

  (of_required, of_all) = (headcount(people[..required]), headcount(people))
  prove every moment in earliest..latest {
    (of_required.at(moment) == required)
      == every number, person in people { number >= required or person.at(moment) == 1 }
  }

  spans = flat_spans(people + [allowed])
  var runs = List<Run>()
  for done, span in spans {
    invariant every run in runs { done > 0 and run.end <= spans[done - 1].end }
    invariant every j in 0..runs.size {
      every i in 0..j { runs[i].end <= runs[j].start }
    }

    invariant every i in 0..done {
      if is_enough(people, required, needed, allowed, spans[i].start)
          and point_after(spans[i].start, grid) < spans[i].end {
        any run in runs {
          run.start == point_after(spans[i].start, grid)
            and run.end - 1 == point_before(spans[i].end - 1, grid)
        }
      }
    }

    part = trim_to_grid(span, grid) else continue
    count = of_all.level_at(span.start)
    if count >= needed
        and of_required.level_at(span.start) == required
        and allowed.level_at(span.start) == 1 {
      run = Run { start: part.start, end: part.end, count }
      proof flat_run_is_whole(people, required, needed, allowed, grid, span, run)
      runs.push(run)
    }
  }

  prove every span in spans {
    every moment in span.start..span.end {
      if is_enough(people, required, needed, allowed, moment) {
        is_enough(people, required, needed, allowed, span.start)
      }
    }
  }

  // The sort is stable, so runs that tie stay in order of time.
  runs.sort_by_int(run => -run.count)
  runs
}

proof fn flat_run_is_whole(
  people: [Profile],
  required: Int,
  needed: Int,
  allowed: Profile,
  grid: Grid,
  span: Span,
  run: Run,
) {
  require is_flat(people + [allowed], span.start, span.end)
  require is_enough(people, required, needed, allowed, span.start),
    run.count == count_at(people, span.start)
  require run.start == point_after(span.start, grid),
    run.end - 1 == point_before(span.end - 1, grid)
  claim run.is_whole(people, required, needed, allowed, grid)
}

// Returns how many people could start at each moment.
fn headcount(people: [Profile]) -> Profile {
  proved require are_on_or_off(people)
  claim every moment in earliest..latest { result.at(moment) == count_at(people, moment) }

  var blocks = List<Step>()
  for person in people { blocks.append(person.nonzero_steps()) }

  // The total can't overflow, since it's at most the number of people.
  sweep.add_up(blocks) catch _ { never }
}
