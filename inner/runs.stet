// Splits time into runs in which the same people are available, and ranks those that will do.
//
// Each person has a profile, which is 1 where they're available and 0 elsewhere.

import ./grid { Grid, is_on_grid, point_after, point_before, trim_to_grid }
import ./profile { Profile, total_at }
import ./spans { Amount, Span, Step, earliest, latest }
import ./sweep

// The same people are available from start up to end, and there are this many of them.
pub data Run { start: Int, end: Int, count: Amount } where start < end

pub spec fn are_on_or_off(people: [Profile]) -> Bool {
  every person in people {
    every moment: Int { person.at(moment) <= 1 }
  }
}

pub spec fn count_at(people: [Profile], moment: Int) -> Int {
  people.count(person => person.at(moment) == 1)
}

pub spec fn are_same_at(profiles: [Profile], a: Int, b: Int) -> Bool {
  every profile in profiles { profile.at(a) == profile.at(b) }
}

pub spec fn is_enough(
  people: [Profile],
  required: Int,
  needed: Int,
  allowed: Profile,
  moment: Int,
) -> Bool {
  earliest <= moment < latest
    and allowed.at(moment) == 1
    and (every number, person in people { number >= required or person.at(moment) == 1 })
    and count_at(people, moment) >= needed
}

// Whether the same people are enough from one moment to another, including both.
pub spec fn is_steady(
  people: [Profile],
  required: Int,
  needed: Int,
  allowed: Profile,
  first: Int,
  last: Int,
) -> Bool {
  every moment in first..=last {
    is_enough(people, required, needed, allowed, moment) and are_same_at(people, moment, first)
  }
}

// Whether a run goes from one point of a grid to another, the same people are enough throughout,
// and it couldn't reach another point.
pub spec fn Run.is_whole(
  self,
  people: [Profile],
  required: Int,
  needed: Int,
  allowed: Profile,
  grid: Grid,
) -> Bool {
  is_on_grid(@start, grid)
    and is_on_grid(@end - 1, grid)
    and is_steady(people, required, needed, allowed, @start, @end - 1)
    and (every moment in @start..@end { @count == count_at(people, moment) })
    and not is_steady(people, required, needed, allowed, @start - grid, @start)
    and not is_steady(people, required, needed, allowed, @end - 1, @end - 1 + grid)
}

// Whether the runs with the most people come first, and then the earliest, and no two overlap.
pub spec fn are_ranked(runs: [Run]) -> Bool {
  every j in 0..runs.size {
    every i in 0..j {
      (runs[i].count > runs[j].count
          or (runs[i].count == runs[j].count and runs[i].start < runs[j].start))
        and (runs[i].end <= runs[j].start or runs[j].end <= runs[i].start)
    }
  }
}

// Returns the runs in which `allowed` is 1, the first `required` people are all available, and at
// least `needed` are in total. Those with the most people come first, and then the earliest. Each
// is trimmed to its points on a grid, and is left out if it has none.
pub fn ranked_runs(
  people: [Profile],
  required: Size,
  needed: Amount,
  allowed: Profile,
  grid: Grid,
) -> List<Run> {
  require required <= people.size
  proved require are_on_or_off(people)
  claim every run in result { run.is_whole(people, required, needed, allowed, grid) }
  claim are_ranked(result)
  claim every moment in earliest..latest {
    if is_on_grid(moment, grid) and is_enough(people, required, needed, allowed, moment) {
      any run in result { run.start <= moment < run.end }
    }
  }

  (of_required, of_all) = (headcount(people[..required]), headcount(people))
  prove every moment in earliest..latest {
    (of_required.at(moment) == required)
      == every number, person in people { number >= required or person.at(moment) == 1 }
  }

  spans = flat_spans(people + [allowed])
  var runs = List<Run>()
  for done, span in spans {
    invariant every run in runs { done > 0 and run.end <= spans[done - 1].end }
    invariant every j in 0..runs.size {
      every i in 0..j { runs[i].end <= runs[j].start }
    }

    invariant every i in 0..done {
      if is_enough(people, required, needed, allowed, spans[i].start)
          and point_after(spans[i].start, grid) < spans[i].end {
        any run in runs {
          run.start == point_after(spans[i].start, grid)
            and run.end - 1 == point_before(spans[i].end - 1, grid)
        }
      }
    }

    part = trim_to_grid(span, grid) else continue
    count = of_all.level_at(span.start)
    if count >= needed
        and of_required.level_at(span.start) == required
        and allowed.level_at(span.start) == 1 {
      run = Run { start: part.start, end: part.end, count }
      proof flat_run_is_whole(people, required, needed, allowed, grid, span, run)
      runs.push(run)
    }
  }

  prove every span in spans {
    every moment in span.start..span.end {
      if is_enough(people, required, needed, allowed, moment) {
        is_enough(people, required, needed, allowed, span.start)
      }
    }
  }

  // The sort is stable, so runs that tie stay in order of time.
  runs.sort_by_int(run => -run.count)
  runs
}

proof fn flat_run_is_whole(
  people: [Profile],
  required: Int,
  needed: Int,
  allowed: Profile,
  grid: Grid,
  span: Span,
  run: Run,
) {
  require is_flat(people + [allowed], span.start, span.end)
  require is_enough(people, required, needed, allowed, span.start),
    run.count == count_at(people, span.start)
  require run.start == point_after(span.start, grid),
    run.end - 1 == point_before(span.end - 1, grid)
  claim run.is_whole(people, required, needed, allowed, grid)
}

// Returns how many people are available at each moment.
fn headcount(people: [Profile]) -> Profile {
  proved require are_on_or_off(people)
  claim every moment in earliest..latest { result.at(moment) == count_at(people, moment) }

  var blocks = List<Step>()
  for person in people { blocks.append(person.nonzero_steps()) }

  // The total can't overflow, since it's at most the number of people.
  sweep.add_up(blocks) catch _ { never }
}

// Whether no profile changes from start up to end, and that couldn't be said of a longer span.
spec fn is_flat(profiles: [Profile], start: Int, end: Int) -> Bool {
  start < end
    and (every moment in start..end { are_same_at(profiles, moment, start) })
    and (start == earliest or not are_same_at(profiles, start - 1, start))
    and (end == latest or not are_same_at(profiles, end - 1, end))
}

// Cuts all of time wherever one of the profiles changes, and nowhere else.
fn flat_spans(profiles: [Profile]) -> List<Span> {
  claim every span in result { is_flat(profiles, span.start, span.end) }
  claim every j in 0..result.size {
    every i in 0..j { result[i].end <= result[j].start }
  }

  claim every moment in earliest..latest {
    any span in result { span.start <= moment < span.end }
  }

  cuts = cuts_of(profiles)
  prove cuts[0] == earliest and cuts[cuts.size - 1] == latest
  spans = List.filled_by(cuts.size - 1, i => Span { start: cuts[i], end: cuts[i + 1] })

  prove every span in spans {
    every moment in span.start..span.end { are_same_at(profiles, moment, span.start) }
  } by {
    same_until_a_change(profiles, span.start, moment)
  }

  spans
}

// Returns the two ends of time, and each moment at which one of the profiles changes, in order.
fn cuts_of(profiles: [Profile]) -> List<Int> {
  claim every j in 0..result.size {
    every i in 0..j { result[i] < result[j] }
  }

  claim result.has(earliest) and result.has(latest)
  claim every moment in earliest + 1..latest {
    result.has(moment) == not are_same_at(profiles, moment - 1, moment)
  }

  var cuts: List<Int> = [earliest, latest]
  for done, profile in profiles {
    invariant every moment in earliest + 1..latest {
      cuts.has(moment) == not are_same_at(profiles[..done], moment - 1, moment)
    }

    cuts.append(profile.changes())
  }

  cuts.sort_by_int(cut => cut)
  cuts.dedup()
  cuts
}

proof fn same_until_a_change(profiles: [Profile], start: Int, end: Int) {
  require start <= end
  require every moment in start + 1..=end { are_same_at(profiles, moment - 1, moment) }
  claim are_same_at(profiles, end, start)
  decreases end - start

  if start < end { same_until_a_change(profiles, start, end - 1) }
}

pub spec fn names_at(people: [Profile], names: [Str], moment: Int) -> [Str] {
  if people.is_empty() or names.size < people.size { return [] }
  last = people.size - 1
  names_at(people[..last], names, moment)
    + if people[last].at(moment) != 0 { [names[last]] } else { [] }
}

// Returns the names of those who are available in each of some runs, in the order given. It goes
// through each person's own steps, so nobody costs anything in a run that they aren't in.
pub fn names_in(runs: [Run], people: [Profile], names: [Str]) -> List<List<Str>> {
  from names
  require names.size == people.size
  claim result.size == runs.size
  claim every at, run in runs { result[at] == names_at(people, names, run.start) }

  var by_time = List.filled_by(runs.size, at => Size(at))
  by_time.sort_by_int(at => runs[at].start)
  prove every at in by_time { at < runs.size }
  prove every j in 0..by_time.size {
    every i in 0..j { by_time[i] != by_time[j] }
  }

  starts = by_time.map(at => runs[at].start)

  var lists = List.filled(runs.size, List<Str>())
  for at, run in runs { lists[at].reserve(run.count) }
  for number, person in people {
    // Each list is complete for the people so far.
    invariant every at, run in runs { lists[at] == names_at(people[..number], names, run.start) }

    spec before = lists
    for done, step in person.steps {
      invariant every k, at in by_time {
        lists[at]
          == if done > 0 and starts[k] < person.steps[done - 1].end and person.at(starts[k]) != 0 {
            before[at] + [names[number]]
          } else {
            before[at]
          }
      }

      if step.level == 0 { continue }
      first = starts.partition_point(start => start < step.start)
      past = starts.partition_point(start => start < step.end)
      prove every k, start in starts { (first <= k < past) == (step.start <= start < step.end) }
      spec so_far = lists
      for i in first..past {
        invariant every k, at in by_time {
          lists[at] == if first <= k < i { so_far[at] + [names[number]] } else { so_far[at] }
        }

        lists[by_time[i]].push(names[number])
      }
    }

    prove every at, run in runs {
      lists[at] == if person.at(run.start) != 0 { before[at] + [names[number]] } else { before[at] }
    } by {
      prove by_time.has(at)
    }
  }

  lists
}
