// The series that a user defines.

import time { Date }
import ./condition { Condition }
import ./gap { Gap }

// Both gaps run from the last event that counts, so they don't apply to the first step that's done.
pub data Step {
  kind: Text,
  substitutes: List<Text> = [],
  min_gap: Gap = :days(0),
  max_gap: Gap? = none,
  if_early: IfEarly = :keep_wait,
  skip_if: Condition? = none,
}

// What an event that comes too early does. A restart counts the minimum gap from that event.
pub type IfEarly = keep_wait | restart_wait

// What happens to a series when a step misses its deadline.
pub type IfLate = end | start_over

pub type Series {
  pub readonly name: Text,
  pub readonly steps: List<Step>,
  pub readonly if_late: IfLate,
}
  // A step has at least one day to be done on, whatever date its gaps run from.
  claim every step in @steps {
    if step.max_gap is some(max_gap) {
      every start: Date { step.min_gap.fits_within(max_gap, start) }
    }
  }

pub type InvalidSeries = no_steps(series: Text) | min_exceeds_max(series: Text, step: Size)

InvalidSeries is Shown {
  fn text(self) -> Text {
    match self {
      :no_steps(series) => "{series} has no steps"
      :min_exceeds_max(series, step) =>
        "the minimum gap of steps[{step}] in {series} can be longer than its maximum"
    }
  }
}

pub fn Series.new(take name: Text, take steps: List<Step>, if_late: IfLate = :end) -> Series
    fails InvalidSeries {
  claim if succeeds {
    result.name == old name and result.steps == old steps and result.if_late == if_late
  }

  claim (fails :no_steps(_)) == (old steps).is_empty()

  // An empty series would be complete for everyone, and so would always be the best.
  if steps.is_empty() { fail :no_steps(name) }
  if steps.find_where(step => step.can_be_impossible()) is some(step) {
    fail :min_exceeds_max(name, step)
  }

  Series { name, steps, if_late }
}

pub fn Step.kinds(self) -> List<Text> { [@kind] + @substitutes }

pub fn Step.accepts(self, kind: Str) -> Bool { @kind == kind or @substitutes.has(kind) }

fn Step.can_be_impossible(self) -> Bool {
  @max_gap is some(max_gap) and @min_gap.can_exceed(max_gap)
}
