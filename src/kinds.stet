// Knows the last step that each kind suits, so that a long series isn't searched for each retake.

import ./rules { is_suitable }
import ./series { Series }

// `last_steps` is only worked out when it's first needed, which for most histories is never.
pub type KindIndex { pub readonly series: read Series, last_steps: Map<Str, Size>? = none }

pub fn KindIndex.new(series: Series) -> KindIndex { KindIndex { series } }

// Whether the kind suits any step after `step`, skipped or not.
pub fn KindIndex.suits_step_after(edit self, step: Size, kind: Str) -> Bool {
  if @last_steps is none { @last_steps = last_steps_of(@series) }
  @last_steps?.get(kind) is some(last) and last > step
}

fn last_steps_of(series: Series) -> Map<Str, Size> {
  var last_steps = Map<Str, Size>()
  for number, step in series.steps {
    last_steps[step.kind] = number
    for kind in step.substitutes { last_steps[kind] = number }
  }

  last_steps
}
