// A level that changes over time, kept as flat steps.

import ./spans { Amount, Span, Step, earliest, latest }

// The steps cover all of time, so no query has a special case for what comes before or after them.
pub type Profile { pub readonly steps: List<Step> }
  claim is_staircase(@steps, earliest, latest)

// Whether the steps run from start to end with no gap or overlap, and adjacent ones differ.
pub spec fn is_staircase(steps: [Step], start: Int, end: Int) -> Bool {
  (if steps.is_empty() {
    start == end
  } else {
    steps[0].start == start and steps[steps.size - 1].end == end
  })
    and (every i in 1..steps.size {
      steps[i - 1].end == steps[i].start and steps[i - 1].level != steps[i].level
    })
    and every j in 0..steps.size {
      every i in 0..j { steps[i].end <= steps[j].start }
    }
}

// The total level of the steps that include a moment.
pub spec fn total_at(steps: [Step], moment: Int) -> Int {
  steps.sum(step => if step.start <= moment < step.end { step.level } else { 0 })
}

pub spec fn Profile.at(self, moment: Int) -> Int {
  opaque

  claim 0 <= result <= Int.max_value()
  claim every step in @steps {
    if step.start <= moment < step.end { result == step.level }
  }

  total_at(@steps, moment)
}

// Builds a Profile from left to right.
pub type Builder { steps: List<Step> = [], pub readonly reached: Int = earliest }
  claim is_staircase(@steps, earliest, @reached)

pub spec fn Builder.at(self, moment: Int) -> Int { total_at(@steps, moment) }

pub fn Builder.new() -> Builder {
  claim result.reached == earliest

  Builder {}
}

// Keeps a level from the moment that has been reached until end.
pub fn Builder.hold(edit self, level: Amount, end: Int) {
  require end >= @reached
  claim @reached == end
  claim every moment in earliest..end {
    @at(moment) == if moment < old @reached { (old self).at(moment) } else { level }
  }

  if end == @reached { return }
  last = @steps.size - 1
  if last >= 0 and @steps[last].level == level {
    @steps[last].end = end
  } else {
    @steps.push(Step { start: @reached, end, level })
  }

  @reached = end
}

// Keeps a last level for the rest of time.
pub fn Builder.finish(take self, level: Amount) -> Profile {
  claim every moment in earliest..latest {
    result.at(moment) == if moment < old @reached { (old self).at(moment) } else { level }
  }

  @hold(level, latest)
  Profile { steps: take @steps }
}

// Makes a profile that's at one level for all of time.
pub fn Profile.flat(level: Amount) -> Profile {
  claim every moment in earliest..latest { result.at(moment) == level }

  Builder.new().finish(level)
}

// Returns the position of the step that includes a moment.
fn Profile.position_of(self, moment: Int) -> Size {
  require moment < latest
  claim result < @steps.size and @steps[result].start <= moment < @steps[result].end

  @steps.partition_point(step => step.end <= moment)
}

pub fn Profile.level_at(self, moment: Int) -> Int {
  claim result == @at(moment)

  // No span includes the latest moment, since it would have to end after it.
  if moment == latest { 0 } else { @steps[@position_of(moment)].level }
}

// Returns the steps in a window, with the first and last cut to fit it.
pub fn Profile.steps_during(self, window: Span) -> List<Step> {
  claim is_staircase(result, window.start, window.end)
  claim every step in result {
    every moment in step.start..step.end { step.level == @at(moment) }
  }

  claim every moment in window.start..window.end {
    any step in result { step.start <= moment < step.end }
  }

  if window.start == window.end { return [] }
  @steps[@position_of(window.start)..=@position_of(window.end - 1)].map(step => {
    Step { start: max(step.start, window.start), end: min(step.end, window.end), level: step.level }
  })
}

// Returns the highest level in a window, or 0 if the window is empty.
pub fn Profile.highest_during(self, window: Span) -> Int {
  claim every moment in window.start..window.end { @at(moment) <= result }
  claim if window.start == window.end {
    result == 0
  } else {
    any moment in window.start..window.end { @at(moment) == result }
  }

  steps = @steps_during(window)
  top = steps.max_by(step => step.level) else return 0
  prove @at(top.start) == top.level
  top.level
}

// Returns the steps whose level isn't 0.
pub fn Profile.nonzero_steps(self) -> List<Step> {
  claim every moment: Int { total_at(result, moment) == @at(moment) }

  @steps.filter(step => step.level != 0)
}

// Returns the earliest moment, and then each one at which the level changes.
pub fn Profile.changes(self) -> List<Int> {
  claim every moment in earliest + 1..latest {
    result.has(moment) == (@at(moment - 1) != @at(moment))
  }

  @steps.map(step => step.start)
}

// Returns the shortest span outside which the level is 0, or 0 to 0 if it's always 0.
pub fn Profile.extent(self) -> Span {
  claim every moment: Int { result.start <= moment < result.end or @at(moment) == 0 }
  claim result == Span { start: 0, end: 0 } or (@at(result.start) != 0 and @at(result.end - 1) != 0)

  first = @steps.first_where(step => step.level != 0) else return Span { start: 0, end: 0 }
  last = @steps.last_where(step => step.level != 0) else never
  Span { start: first.start, end: last.end }
}

// Makes the profile whose level in a window is rule(a's level, b's level), and is 0 outside it.
pub fn combine(
  a: Profile,
  b: Profile,
  window: Span,
  rule: pure fn(Amount, Amount) -> Amount,
) -> Profile {
  claim every moment in earliest..latest {
    result.at(moment)
      == if window.start <= moment < window.end { rule(a.at(moment), b.at(moment)) } else { 0 }
  }

  claim terminates

  if window.start == window.end { return Profile.flat(0) }
  var builder = Builder.new()
  builder.hold(0, window.start)
  var i = a.position_of(window.start), j = b.position_of(window.start)
  while builder.reached < window.end {
    invariant if builder.reached < window.end {
      i < a.steps.size
        and a.steps[i].start <= builder.reached < a.steps[i].end
        and j < b.steps.size
        and b.steps[j].start <= builder.reached < b.steps[j].end
    }

    invariant every moment in earliest..builder.reached {
      builder.at(moment)
        == if window.start <= moment { rule(a.at(moment), b.at(moment)) } else { 0 }
    }

    decreases window.end - builder.reached

    end = min(min(a.steps[i].end, b.steps[j].end), window.end)
    builder.hold(rule(a.steps[i].level, b.steps[j].level), end)
    if a.steps[i].end == end { i += 1 }
    if b.steps[j].end == end { j += 1 }
  }

  builder.finish(0)
}
