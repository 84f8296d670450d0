// Splits time into runs in which the same people are available, and ranks those that will do.
//
// Each person has a profile, which is 1 where they're available and 0 elsewhere.

import ./profile { Profile }
import ./spans { Amount, Span, earliest, latest }
import ./sweep

// The same people are available from start up to end, and there are this many of them.
pub data Run { start: Int, end: Int, count: Amount } where start < end

// Returns the runs in which `allowed` is 1, the first `required` people are all available, and at
// least `needed` are in total. Those with the most people come first, and then the earliest.
pub fn ranked_runs(
  people: [Profile],
  required: Size,
  needed: Amount,
  allowed: Profile,
) -> List<Run> {
  require required <= people.size

  (of_required, of_all) = (headcount(people[..required]), headcount(people))
  var runs = flat_spans(people + [allowed])
    .map(span => Run { start: span.start, end: span.end, count: of_all.level_at(span.start) })
    .filter(run => {
      run.count >= needed
        and of_required.level_at(run.start) == required
        and allowed.level_at(run.start) == 1
    })

  // The sort is stable, so runs that tie stay in order of time.
  runs.sort_by_int(run => -run.count)
  runs
}

// Returns how many people are available at each moment.
fn headcount(people: [Profile]) -> Profile {
  // The total can't overflow, since it's at most the number of people.
  sweep.add_up(people.flat_map(person => person.nonzero_steps())) catch _ { never }
}

// Cuts all of time wherever one of the profiles changes, and nowhere else.
fn flat_spans(profiles: [Profile]) -> List<Span> {
  var cuts: List<Int> = [earliest, latest]
  for profile in profiles {
    for step in profile.steps { cuts.push(step.start) }
  }

  cuts.sort_by_int(cut => cut)
  cuts.dedup()
  List.filled_by(cuts.size - 1, i => Span { start: cuts[i], end: cuts[i + 1] })
}

// Returns the names of those who are available in each of some runs, in the order given. It goes
// through each person's own steps, so nobody costs anything in a run that they aren't in.
pub fn names_in(runs: [Run], people: [Profile], names: [Str]) -> List<List<Str>> {
  from names
  require names.size == people.size

  var by_time = List.filled_by(runs.size, at => Size(at))
  by_time.sort_by_int(at => runs[at].start)
  starts = by_time.map(at => runs[at].start)

  var lists = List.filled(runs.size, List<Str>())
  for at, run in runs { lists[at].reserve(run.count) }
  for number, person in people {
    for step in person.nonzero_steps() {
      first = starts.partition_point(start => start < step.start)
      past = starts.partition_point(start => start < step.end)
      for i in first..past { lists[by_time[i]].push(names[number]) }
    }
  }

  lists
}
