// How many at once: turns weighted spans into a step-by-step profile of load.

pub module

import ./inner/spans

pub type Span = spans.Span
pub type Step = spans.Step
