// Finds where two profiles pass a test.

import ./profile { Profile, combine }
import ./spans { Amount, Span, length_of }

// Returns the longest stretches of a window throughout which test(a's level, b's level) is true.
pub fn stretches_where(
  a: Profile,
  b: Profile,
  window: Span,
  test: pure fn(Amount, Amount) -> Bool,
) -> List<Span> {
  claim are_apart(result)
  claim every span in result {
    window.start <= span.start < span.end <= window.end
      and every moment in span.start..span.end { test(a.at(moment), b.at(moment)) }
  }

  claim every moment in window.start..window.end {
    if test(a.at(moment), b.at(moment)) {
      any span in result { span.start <= moment < span.end }
    }
  }

  // Neighbors at the same level are one step, so each step at 1 is as long as it can be.
  marks = combine(a, b, window, (x, y) => if test(x, y) { 1 } else { 0 })
  steps = marks.steps_during(window)
  var found = List<Span>()
  for done, step in steps {
    invariant every span in found {
      done > 0
        and (span.end < steps[done - 1].end
          or (span.end == steps[done - 1].end and steps[done - 1].level == 1))
    }

    invariant every moment in window.start..window.end {
      if done > 0 and moment < steps[done - 1].end and marks.at(moment) == 1 {
        any span in found { span.start <= moment < span.end }
      }
    }

    if step.level == 1 { found.push(Span { start: step.start, end: step.end }) }
  }

  found
}

// Returns those of the same stretches that last at least a given length.
pub fn long_stretches_where(
  a: Profile,
  b: Profile,
  window: Span,
  length: Amount,
  test: pure fn(Amount, Amount) -> Bool,
) -> List<Span> {
  claim are_apart(result)
  claim every span in result {
    window.start <= span.start < span.end <= window.end
      and span.end - span.start >= length
      and every moment in span.start..span.end { test(a.at(moment), b.at(moment)) }
  }

  claim every slot: Span {
    if window.start <= slot.start < slot.end <= window.end
        and slot.end - slot.start >= length
        and every moment in slot.start..slot.end { test(a.at(moment), b.at(moment)) } {
      any span in result { span.start <= slot.start and slot.end <= span.end }
    }
  }

  spans = stretches_where(a, b, window, test)
  prove every span in spans {
    span.end == window.end or not test(a.at(span.end), b.at(span.end))
  }

  prove every slot: Span {
    if window.start <= slot.start < slot.end <= window.end
        and every moment in slot.start..slot.end { test(a.at(moment), b.at(moment)) } {
      any span in spans { span.start <= slot.start and slot.end <= span.end }
    }
  } by {
    prove test(a.at(slot.start), b.at(slot.start))
  }

  spans.filter(span => length_of(span.start, span.end) >= length)
}

// Whether the spans are in order, with some time between each one and the next.
pub spec fn are_apart(spans: [Span]) -> Bool {
  every j in 0..spans.size {
    every i in 0..j { spans[i].end < spans[j].start }
  }
}
