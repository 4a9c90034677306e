// What it means for events to follow a series. The claims are written in these terms, and nothing
// here is compiled.

import time { Date }
import ../event { Counted, Event, Verdict }
import ../series { Series, Step, Wait }
import ../subject { Subject }

// Whether each entry is an event of the history, and no two are the same event.
pub spec fn are_separate_events(counted: [Counted], history: [Event]) -> Bool {
  counted.all_distinct(entry => entry.event) and every entry in counted {
    history.get(entry.event) is some(event)
      and event.kind == entry.kind
      and event.date == entry.date
  }
}

// Whether the events that are marked as counting are exactly these, each for its own step.
pub spec fn marks_exactly(verdicts: [Verdict], counted: [Counted]) -> Bool {
  (every entry in counted { verdicts.get(entry.event) == :counts(entry.step) })
    and every position, verdict in verdicts {
      if verdict is :counts(_) {
        any entry in counted { entry.event == position }
      }
    }
}

pub spec fn follows_series(series: Series, subject: Subject, counted: [Counted]) -> Bool {
  last = counted.last() else return true
  earlier = counted[..counted.size - 1]
  follows_series(series, subject, earlier)
    and is_next_step(series, subject, earlier, last.step)
    and is_suitable(series.steps[last.step], last.kind)
    and is_on_time(series, subject, series.steps[last.step], earlier, last.date)
}

// Whether `step` comes after all that have been filled, with only excused steps in between, and
// isn't excused itself.
pub spec fn is_next_step(series: Series, subject: Subject, counted: [Counted], step: Int) -> Bool {
  first_unfilled(counted) <= step < series.steps.size
    and not is_excused(series.steps[step], subject, counted)
    and every passed in first_unfilled(counted)..step {
      is_excused(series.steps[passed], subject, counted)
    }
}

pub spec fn is_finished(series: Series, subject: Subject, counted: [Counted]) -> Bool {
  every step in first_unfilled(counted)..series.steps.size {
    is_excused(series.steps[step], subject, counted)
  }
}

// Whether `rest` finishes the series within its rules, using each remaining step's own kind.
pub spec fn is_completion(
  series: Series,
  subject: Subject,
  counted: [Counted],
  rest: [Counted],
) -> Bool {
  follows_series(series, subject, counted + rest)
    and is_finished(series, subject, counted + rest)
    and every entry in rest { series.steps.get(entry.step)?.kind == entry.kind }
}

// Whether `rest` is such a completion, and begins no sooner than `start`.
pub spec fn finishes_from(
  series: Series,
  subject: Subject,
  counted: [Counted],
  start: Date,
  rest: [Counted],
) -> Bool {
  is_completion(series, subject, counted, rest)
    and rest.first() is some(first)
    and first.date >= start
}

// Whether the two have the same steps and kinds, and `own` does none of them later.
pub spec fn keeps_ahead(own: [Counted], rival: [Counted]) -> Bool {
  own.size == rival.size and every index, entry in own {
    entry.step == rival[index].step
      and entry.kind == rival[index].kind
      and entry.date <= rival[index].date
  }
}

// Whether `skipped` has, in order, each unfilled step before the one that's needed next.
pub spec fn lists_skipped(
  series: Series,
  subject: Subject,
  counted: [Counted],
  skipped: [Size],
) -> Bool {
  skipped.strictly_sorted((a, b) => a < b)
    and (every step in skipped { step < series.steps.size })
    and every step in 0..series.steps.size {
      skipped.has(step) == is_passed_over(series, subject, counted, step)
    }
}

spec fn is_passed_over(series: Series, subject: Subject, counted: [Counted], step: Int) -> Bool {
  step < series.steps.size
    and (every entry in counted { entry.step != step })
    and every passed in first_unfilled(counted)..=step {
      is_excused(series.steps[passed], subject, counted)
    }
}

pub spec fn is_suitable(step: Step, kind: Text) -> Bool {
  kind == step.kind or any substitute in step.substitutes { kind == substitute }
}

pub spec fn suits_later_step(series: Series, step: Int, kind: Text) -> Bool {
  any number, later in series.steps { number > step and is_suitable(later, kind) }
}

pub spec fn is_on_time(
  series: Series,
  subject: Subject,
  step: Step,
  counted: [Counted],
  date: Date,
) -> Bool {
  are_waits_over(step, subject, counted, date) and not is_overdue(series, step, counted, date)
}

pub spec fn are_waits_over(step: Step, subject: Subject, counted: [Counted], date: Date) -> Bool {
  (if counted.last() is some(last) { step.min_gap.has_passed(last.date, date) })
    and every wait in step.waits { is_over(wait, subject, counted, date) }
}

pub spec fn is_over(wait: Wait, subject: Subject, counted: [Counted], date: Date) -> Bool {
  match wait {
    :from_step(step, gap) => every entry in counted {
      entry.step != step or gap.has_passed(entry.date, date)
    }
    :from_date(name, gap) => subject.dates.get(name) is some(start) and gap.has_passed(start, date)
  }
}

// Whether `end` is the first day on which all of the step's waits are over.
pub spec fn is_end_of_waits(step: Step, subject: Subject, counted: [Counted], end: Date) -> Bool {
  opaque

  every date: Date {
    are_waits_over(step, subject, counted, date) == (date >= end)
  }
}

pub spec fn is_overdue(series: Series, step: Step, counted: [Counted], date: Date) -> Bool {
  last = counted.last() else return false
  (step.max_gap is some(max_gap) and max_gap.is_exceeded(last.date, date))
    or (series.time_limit is some(limit) and limit.is_exceeded(counted[0].date, date))
}

// The last day for `step`. It has none if nothing has counted, or if that's past the year 9999.
pub spec fn deadline(series: Series, counted: [Counted], step: Int) -> Date? {
  own = (try series.steps.get(step)).max_gap?.after((try counted.last()).date)
  limit = series.time_limit?.after((try counted.first()).date) else return own
  min(limit, own else limit)
}

pub spec fn is_excused(step: Step, subject: Subject, counted: [Counted]) -> Bool {
  step.skip_if is some(condition) and condition.is_true(subject.facts, counted)
}

pub spec fn first_unfilled(counted: [Counted]) -> Int {
  if counted.last() is some(last) { last.step + 1 } else { 0 }
}

pub spec fn are_in_step_order(counted: [Counted]) -> Bool {
  every later in 0..counted.size {
    every earlier in 0..later { counted[earlier].step < counted[later].step }
  }
}

// Whether the entry at `at` is for the step that was due, and came on time.
pub spec fn follows_at(series: Series, subject: Subject, counted: [Counted], at: Int) -> Bool {
  entry = counted.get(at) else return false
  is_next_step(series, subject, counted[..at], entry.step)
    and is_suitable(series.steps[entry.step], entry.kind)
    and is_on_time(series, subject, series.steps[entry.step], counted[..at], entry.date)
}

pub proof fn each_follows(series: Series, subject: Subject, counted: [Counted]) {
  claim follows_series(series, subject, counted)
    == every at in 0..counted.size { follows_at(series, subject, counted, at) }

  if counted.is_empty() { return }
  earlier = counted[..counted.size - 1]
  each_follows(series, subject, earlier)
}

pub proof fn waits_stay_over(
  step: Step,
  subject: Subject,
  counted: [Counted],
  date: Date,
  later: Date,
) {
  require are_waits_over(step, subject, counted, date), date <= later

  claim are_waits_over(step, subject, counted, later)
}

// The last entry's step was due and its waits were over, and that's still so on any later day.
pub proof fn retake_follows(series: Series, subject: Subject, counted: [Counted], retake: Counted) {
  require follows_series(series, subject, counted), not counted.is_empty()

  spec earlier = counted[..counted.size - 1]
  spec older = counted[counted.size - 1]
  spec step = series.steps[older.step]

  claim if retake.step == older.step
      and retake.date >= older.date
      and is_suitable(step, retake.kind)
      and not is_overdue(series, step, earlier, retake.date) {
    follows_series(series, subject, earlier + [retake])
  }

  if retake.date >= older.date {
    waits_stay_over(step, subject, earlier, older.date, retake.date)
  }
}

pub proof fn plain_step_has_a_day(
  series: Series,
  subject: Subject,
  counted: [Counted],
  step: Size,
  end: Date,
) {
  require series.is_plain(), step < series.steps.size
  require is_end_of_waits(series.steps[step], subject, counted, end)

  claim not is_overdue(series, series.steps[step], counted, end)
}

pub proof fn dates_rise(series: Series, subject: Subject, counted: [Counted]) {
  require follows_series(series, subject, counted)

  claim every entry in counted { entry.date <= counted[counted.size - 1].date }

  if counted.size > 1 { dates_rise(series, subject, counted[..counted.size - 1]) }
}

pub proof fn steps_rise(series: Series, subject: Subject, counted: [Counted]) {
  require follows_series(series, subject, counted)

  claim every entry in counted { entry.step < first_unfilled(counted) }
  claim are_in_step_order(counted)

  if not counted.is_empty() { steps_rise(series, subject, counted[..counted.size - 1]) }
}

pub proof fn first_step_is_behind(series: Series, subject: Subject, counted: [Counted], step: Int) {
  require follows_series(series, subject, counted), not counted.is_empty()
  require step >= first_unfilled(counted)

  claim not is_next_step(series, subject, [], step)

  if counted.size > 1 {
    first_step_is_behind(series, subject, counted[..counted.size - 1], step)
  }
}

// Once an attempt has begun, the waits of its first step stay over for any new one.
pub proof fn first_step_need_not_wait(
  series: Series,
  subject: Subject,
  counted: [Counted],
  date: Date,
) {
  claim if follows_series(series, subject, counted)
      and counted.first() is some(first)
      and first.date <= date {
    is_next_step(series, subject, [], first.step)
      and are_waits_over(series.steps[first.step], subject, [], date)
  }

  if not follows_series(series, subject, counted) or counted.is_empty() or counted[0].date > date {
    return
  }
}
