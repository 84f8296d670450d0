// The outline of steps that hide each other, where the sweep would add them up.

import ./profile { Builder, Profile, combine, total_at }
import ./spans { Step, all_time, earliest, latest }

// The highest level of the steps that include a moment, or 0 if there are none.
pub spec fn highest_at(steps: [Step], moment: Int) -> Int {
  claim result >= 0

  last = steps.last() else return 0
  max(
    highest_at(steps[..steps.size - 1], moment),
    if last.start <= moment < last.end { last.level } else { 0 },
  )
}

// Merges the outlines of the two halves, which takes n log n time however the steps are nested.
pub fn outline(steps: [Step]) -> Profile {
  claim every moment in earliest..latest { result.at(moment) == highest_at(steps, moment) }
  decreases steps.size

  if steps.size > 1 {
    half = steps.size / 2
    prove every moment: Int {
      highest_at(steps, moment)
        == max(highest_at(steps[..half], moment), highest_at(steps[half..], moment))
    }

    return combine(outline(steps[..half]), outline(steps[half..]), all_time, (a, b) => max(a, b))
  }

  var builder = Builder.new()
  if steps is [step] {
    builder.hold(0, step.start)
    builder.hold(step.level, step.end)
  }

  builder.finish(0)
}

// The total level at a moment, if each group's steps hide each other but the groups add up.
pub spec fn outlines_at(groups: [List<Step>], moment: Int) -> Int {
  groups.sum(group => highest_at(group, moment))
}

// Adds the steps of each group's outline to a list, ready for the sweep to add up.
pub fn append_outlines(edit steps: List<Step>, groups: [List<Step>]) {
  claim every moment in earliest..latest {
    total_at(steps, moment) == total_at(old steps, moment) + outlines_at(groups, moment)
  }

  for done, group in groups {
    invariant every moment in earliest..latest {
      total_at(steps, moment) == total_at(old steps, moment) + outlines_at(groups[..done], moment)
    }

    steps.append(outline(group).nonzero_steps())
  }
}
