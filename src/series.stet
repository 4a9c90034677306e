// The series that a user defines.

import time { Date }
import ./condition { Condition }
import ./gap { Gap }

// Both gaps run from the last event that counts, so they don't apply to the first step that's done.
pub data Step {
  kind: Text,
  substitutes: List<Text> = [],
  min_gap: Gap = :days(0),
  max_gap: Gap? = none,
  if_early: IfEarly = :keep_wait,
  skip_if: Condition? = none,
  waits: List<Wait> = [],
  is_renewable: Bool = false,  // Whether a retake can take the place of the event that fills it.
}

// A further wait, which never restarts.
pub type Wait =
  | from_step(step: Size, gap: Gap)  // It doesn't apply if that step was skipped.
  | from_date(name: Text, gap: Gap)  // It applies even to the first step that's done.

// What an event that comes too early does. A restart counts the minimum gap from that event.
pub type IfEarly = keep_wait | restart_wait

// What happens to a series when a step misses its deadline.
pub type IfLate = end | start_over

pub type Series {
  pub readonly name: Text,
  pub readonly steps: List<Step>,
  pub readonly if_late: IfLate,

  // It runs from the attempt's first counted event, and its last day is allowed.
  pub readonly time_limit: Gap?,
}
  // A step's own gaps leave it at least one day, whatever date they run from.
  claim every step in @steps {
    if step.max_gap is some(max_gap) {
      every start: Date { step.min_gap.fits_within(max_gap, start) }
    }
  }

pub type InvalidSeries =
  | no_steps(series: Text)
  | min_exceeds_max(series: Text, step: Size)
  | wait_not_from_earlier_step(series: Text, step: Size)

InvalidSeries is Shown {
  fn text(self) -> Text {
    match self {
      :no_steps(series) => "{series} has no steps"
      :min_exceeds_max(series, step) =>
        "the minimum gap of steps[{step}] in {series} can be longer than its maximum"
      :wait_not_from_earlier_step(series, step) =>
        "steps[{step}] in {series} waits from a step that isn't earlier"
    }
  }
}

pub fn Series.new(
  take name: Text,
  take steps: List<Step>,
  if_late: IfLate = :end,
  time_limit: Gap? = none,
) -> Series fails InvalidSeries {
  claim if succeeds {
    result.name == old name
      and result.steps == old steps
      and result.if_late == if_late
      and result.time_limit == time_limit
  }

  claim (fails :no_steps(_)) == (old steps).is_empty()
  claim (fails :wait_not_from_earlier_step(_, _)) == any number, step in old steps {
    any wait in step.waits { wait is :from_step(from, _) and from >= number }
  }

  // An empty series would be complete for everyone, and so would always be the best.
  if steps.is_empty() { fail :no_steps(name) }
  for number, step in steps {
    if step.waits.any(wait => wait is :from_step(from, _) and from >= number) {
      fail :wait_not_from_earlier_step(name, number)
    }
  }

  if steps.find_where(step => step.can_be_impossible()) is some(step) {
    fail :min_exceeds_max(name, step)
  }

  Series { name, steps, if_late, time_limit }
}

// Whether each step only depends on the one before. Any day that counts then leads to a finish.
pub fn Series.is_plain(self) -> Bool {
  claim result == (@time_limit is none and every step in @steps { step.waits.size == 0 })

  @time_limit is none and @steps.all(step => step.waits.is_empty())
}

pub fn Step.kinds(self) -> List<Text> { [@kind] + @substitutes }

pub fn Step.accepts(self, kind: Str) -> Bool { @kind == kind or @substitutes.has(kind) }

fn Step.can_be_impossible(self) -> Bool {
  @max_gap is some(max_gap) and @min_gap.can_exceed(max_gap)
}
