// Knows the last step that each kind suits, so that a long series isn't searched for each retake.

import ./series { Series }
import ./specs/rules { is_suitable, suits_later_step }

// `last_steps` is only worked out when it's first needed, which for most histories is never.
pub type KindIndex { pub readonly series: read Series, last_steps: Map<Str, Size>? = none }
  claim if @last_steps is some(known) { are_last_steps(known, @series, @series.steps.size) }

pub fn KindIndex.new(series: Series) -> KindIndex { KindIndex { series } }

// Whether the kind suits any step after `step`, skipped or not.
pub fn KindIndex.suits_step_after(edit self, step: Size, kind: Text) -> Bool {
  claim identical(@series, old @series) and result == suits_later_step(@series, step, kind)

  if @last_steps is none { @last_steps = last_steps_of(@series) }
  @last_steps?.get(kind) is some(last) and last > step
}

fn last_steps_of(series: Series) -> Map<Str, Size> {
  claim are_last_steps(result, series, series.steps.size)

  var last_steps = Map<Str, Size>()
  for number, step in series.steps {
    invariant are_last_steps(last_steps, series, number)

    spec before = last_steps
    last_steps[step.kind] = number
    for done, kind in step.substitutes {
      invariant every other: Text {
        last_steps.get(other)
          == if other == step.kind or step.substitutes[..done].has(other) {
            number
          } else {
            before.get(other)
          }
      }

      last_steps[kind] = number
    }
  }

  last_steps
}

// Whether the map has each kind's last step, of the series' first `count`.
spec fn are_last_steps(last_steps: Map<Str, Size>, series: Series, count: Int) -> Bool {
  every kind: Text {
    last: Int = last_steps.get(kind) else -1
    (last == -1
        or (last < count and series.steps.get(last) is some(own) and is_suitable(own, kind)))
      and every number, step in series.steps {
        not (last < number < count and is_suitable(step, kind))
      }
  }
}
