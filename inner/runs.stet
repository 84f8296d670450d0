// Ranks the runs of starts at which the same people could begin a meeting.

import ./cuts { are_same_at, flat_spans, is_flat }
import ./grid { Grid, is_on_grid, point_after, point_before, trim_to_grid }
import ./profile { Profile }
import ./spans { Amount, Span, Step, earliest, latest }
import ./sweep

// The same people could start at each moment from start up to end, and there are this many of them.
pub data Run { start: Int, end: Int, count: Amount } where start < end

// When a meeting could start, and with whom. Each of the `people` has a profile that's 1 where they
// could start it and stay to its end, and 0 elsewhere. The first `required` of them have to come,
// and `needed` have to in all. `allowed` is 1 where the window and the venue let it start.
pub data Roster { people: List<Profile>, required: Size, needed: Amount, allowed: Profile }
  where required <= people.size

pub spec fn are_on_or_off(people: [Profile]) -> Bool {
  every person in people {
    every moment: Int { person.at(moment) <= 1 }
  }
}

pub spec fn count_at(people: [Profile], moment: Int) -> Int {
  people.count(person => person.at(moment) == 1)
}

// Whether a start is allowed, and has everyone who's required and enough people in all.
pub spec fn Roster.is_enough(self, moment: Int) -> Bool {
  earliest <= moment < latest
    and @allowed.at(moment) == 1
    and (every number, person in @people { number >= @required or person.at(moment) == 1 })
    and count_at(@people, moment) >= @needed
}

// Whether the same people are enough from one moment to another, including both.
pub spec fn Roster.is_steady(self, first: Int, last: Int) -> Bool {
  every moment in first..=last { @is_enough(moment) and are_same_at(@people, moment, first) }
}

// Whether a run goes from one point of a grid to another, the same people are enough throughout,
// and it couldn't reach another point.
pub spec fn Run.is_whole(self, roster: Roster, grid: Grid) -> Bool {
  is_on_grid(@start, grid)
    and is_on_grid(@end - 1, grid)
    and roster.is_steady(@start, @end - 1)
    and (every moment in @start..@end { @count == count_at(roster.people, moment) })
    and not roster.is_steady(@start - grid, @start)
    and not roster.is_steady(@end - 1, @end - 1 + grid)
}

// Whether the runs with the most people come first, and then the earliest, and no two overlap.
pub spec fn are_ranked(runs: [Run]) -> Bool {
  every j in 0..runs.size {
    every i in 0..j {
      (runs[i].count > runs[j].count
          or (runs[i].count == runs[j].count and runs[i].start < runs[j].start))
        and (runs[i].end <= runs[j].start or runs[j].end <= runs[i].start)
    }
  }
}

// Returns the runs that have enough people. Those with the most come first, and then the earliest.
// Each is trimmed to its points on a grid, and is left out if it has none.
pub fn Roster.ranked_runs(self, grid: Grid) -> List<Run> {
  proved require are_on_or_off(@people)
  claim every run in result { run.is_whole(self, grid) }
  claim are_ranked(result)
  claim every moment in earliest..latest {
    if is_on_grid(moment, grid) and @is_enough(moment) {
      any run in result { run.start <= moment < run.end }
    }
  }

  (of_required, of_all) = (headcount(@people[..@required]), headcount(@people))
  prove every moment in earliest..latest {
    (of_required.at(moment) == @required)
      == every number, person in @people { number >= @required or person.at(moment) == 1 }
  }

  spans = flat_spans(@people + [@allowed])
  var runs = List<Run>()
  for done, span in spans {
    invariant every run in runs { done > 0 and run.end <= spans[done - 1].end }
    invariant every j in 0..runs.size {
      every i in 0..j { runs[i].end <= runs[j].start }
    }

    invariant every i in 0..done {
      if @is_enough(spans[i].start) and point_after(spans[i].start, grid) < spans[i].end {
        any run in runs {
          run.start == point_after(spans[i].start, grid)
            and run.end - 1 == point_before(spans[i].end - 1, grid)
        }
      }
    }

    part = trim_to_grid(span, grid) else continue
    count = of_all.level_at(span.start)
    if count >= @needed
        and of_required.level_at(span.start) == @required
        and @allowed.level_at(span.start) == 1 {
      run = Run { start: part.start, end: part.end, count }
      proof flat_run_is_whole(self, grid, span, run)
      runs.push(run)
    }
  }

  prove every span in spans {
    every moment in span.start..span.end {
      if @is_enough(moment) { @is_enough(span.start) }
    }
  }

  // The sort is stable, so runs that tie stay in order of time.
  runs.sort_by_int(run => -run.count)
  runs
}

proof fn flat_run_is_whole(roster: Roster, grid: Grid, span: Span, run: Run) {
  require is_flat(roster.people + [roster.allowed], span.start, span.end)
  require roster.is_enough(span.start), run.count == count_at(roster.people, span.start)
  require run.start == point_after(span.start, grid),
    run.end - 1 == point_before(span.end - 1, grid)
  claim run.is_whole(roster, grid)
}

// Returns how many people could start at each moment.
fn headcount(people: [Profile]) -> Profile {
  proved require are_on_or_off(people)
  claim every moment in earliest..latest { result.at(moment) == count_at(people, moment) }

  var steps = List<Step>()
  for person in people { steps.append(person.nonzero_steps()) }

  // The total can't overflow, since it's at most the number of people.
  sweep.add_up(steps) catch _ { never }
}
