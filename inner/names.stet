// Lists the people in each run by name. It's the costly part of finding a meeting, so it's done
// last, and only for the runs that are returned.

import ./profile { Profile }
import ./runs { Run }

// The names of those who could start at a moment, in the order given.
pub spec fn names_at(people: [Profile], names: [Str], moment: Int) -> [Str] {
  if people.is_empty() or names.size < people.size { return [] }
  last = people.size - 1
  names_at(people[..last], names, moment)
    + if people[last].at(moment) != 0 { [names[last]] } else { [] }
}

// Returns the names of those who could start in each of some runs, in the order given. It goes
// through each person's own steps, so nobody costs anything in a run that they aren't in.
pub fn names_in(runs: [Run], people: [Profile], names: [Str]) -> List<List<Str>> {
  from names
  require names.size == people.size
  claim result.size == runs.size
  claim every at, run in runs { result[at] == names_at(people, names, run.start) }

  var by_time = List.filled_by(runs.size, at => Size(at))
  by_time.sort_by_int(at => runs[at].start)
  prove every at in by_time { at < runs.size }
  prove every j in 0..by_time.size {
    every i in 0..j { by_time[i] != by_time[j] }
  }

  starts = by_time.map(at => runs[at].start)

  var lists = List.filled(runs.size, List<Str>())
  for at, run in runs { lists[at].reserve(run.count) }
  for number, person in people {
    // Each list is complete for the people so far.
    invariant every at, run in runs { lists[at] == names_at(people[..number], names, run.start) }

    spec before = lists
    for done, step in person.steps {
      invariant every k, at in by_time {
        lists[at]
          == if done > 0 and starts[k] < person.steps[done - 1].end and person.at(starts[k]) != 0 {
            before[at] + [names[number]]
          } else {
            before[at]
          }
      }

      if step.level == 0 { continue }
      first = starts.partition_point(start => start < step.start)
      past = starts.partition_point(start => start < step.end)
      prove every k, start in starts { (first <= k < past) == (step.start <= start < step.end) }
      spec so_far = lists
      for i in first..past {
        invariant every k, at in by_time {
          lists[at] == if first <= k < i { so_far[at] + [names[number]] } else { so_far[at] }
        }

        lists[by_time[i]].push(names[number])
      }
    }

    prove every at, run in runs {
      lists[at] == if person.at(run.start) != 0 { before[at] + [names[number]] } else { before[at] }
    } by {
      prove by_time.has(at)
    }
  }

  lists
}
