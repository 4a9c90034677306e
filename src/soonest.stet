// Proves that no other timing of the remaining steps finishes before the plan does.

import time { Date }
import ./condition { only_kinds_matter }
import ./gap { later_start_ends_later }
import ./rules {
  first_unfilled, follows_series, is_completion, is_excused, is_next_step, is_on_time,
  wastes_no_day,
}
import ./series { Series }
import ./subject { Subject }
import ./tracker { Counted }

// Any other completion that begins no sooner has the same steps, and does none of them sooner.
pub proof fn plan_is_soonest(
  series: Series,
  subject: Subject,
  counted: [Counted],
  start: Date,
  plan: [Counted],
  rival: [Counted],
) {
  require is_completion(series, subject, counted, plan), wastes_no_day(series, start, plan)
  require is_completion(series, subject, counted, rival),
    every entry in rival { entry.date >= start }

  claim rival.size == plan.size and keeps_ahead(plan, rival, plan.size)

  shared = min(plan.size, rival.size)
  plan_keeps_ahead(series, subject, counted, start, plan, rival, shared)
  same_steps_are_excused(series, subject, counted, plan, rival, shared)
  if plan.size > shared {
    each_follows(series, subject, counted, plan, shared)
  } else if rival.size > shared {
    each_follows(series, subject, counted, rival, shared)
  }
}

pub spec fn keeps_ahead(plan: [Counted], rival: [Counted], count: Int) -> Bool {
  0 <= count <= min(plan.size, rival.size) and every index in 0..count {
    plan[index].step == rival[index].step
      and plan[index].kind == rival[index].kind
      and plan[index].date <= rival[index].date
  }
}

proof fn plan_keeps_ahead(
  series: Series,
  subject: Subject,
  counted: [Counted],
  start: Date,
  plan: [Counted],
  rival: [Counted],
  count: Int,
) {
  require is_completion(series, subject, counted, plan), wastes_no_day(series, start, plan)
  require is_completion(series, subject, counted, rival),
    every entry in rival { entry.date >= start }
  require 0 <= count <= min(plan.size, rival.size)

  claim keeps_ahead(plan, rival, count)

  if count == 0 { return }
  index = count - 1
  plan_keeps_ahead(series, subject, counted, start, plan, rival, index)
  same_steps_are_excused(series, subject, counted, plan, rival, index)
  each_follows(series, subject, counted, plan, index)
  each_follows(series, subject, counted, rival, index)
  if index > 0 {
    later_start_ends_later(series.steps[plan[index].step].min_gap, rival[index - 1].date)
  }
}

proof fn same_steps_are_excused(
  series: Series,
  subject: Subject,
  counted: [Counted],
  plan: [Counted],
  rival: [Counted],
  count: Int,
) {
  require keeps_ahead(plan, rival, count)

  claim first_unfilled(counted + plan[..count]) == first_unfilled(counted + rival[..count])
  claim every step in series.steps {
    is_excused(step, subject, counted + plan[..count])
      == is_excused(step, subject, counted + rival[..count])
  }

  prove every step in series.steps {
    is_excused(step, subject, counted + plan[..count])
      == is_excused(step, subject, counted + rival[..count])
  } by {
    if step.skip_if is some(condition) {
      only_kinds_matter(condition, subject.facts, counted + plan[..count], counted + rival[..count])
    }
  }
}

proof fn each_follows(
  series: Series,
  subject: Subject,
  counted: [Counted],
  rest: [Counted],
  index: Int,
) {
  require follows_series(series, subject, counted + rest), 0 <= index < rest.size

  claim is_next_step(series, subject, counted + rest[..index], rest[index].step)
    and is_on_time(series.steps[rest[index].step], counted + rest[..index], rest[index].date)

  earlier = rest[..rest.size - 1]
  if index < earlier.size { each_follows(series, subject, counted, earlier, index) }
}
