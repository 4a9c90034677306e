// What it means for events to follow a series. The claims are written in these terms, and nothing
// here is compiled.

import time { Date }
import ./series { Series, Step }
import ./subject { Subject }
import ./tracker { Counted, Event, Verdict }

// Whether each entry is an event of the history, and no two are the same event.
pub spec fn are_separate_events(counted: [Counted], history: [Event]) -> Bool {
  counted.all_distinct(entry => entry.event) and every entry in counted {
    history.get(entry.event) is some(event)
      and event.kind == entry.kind
      and event.date == entry.date
  }
}

// Whether the events that are marked as counting are exactly these, each for its own step.
pub spec fn marks_exactly(verdicts: [Verdict], counted: [Counted]) -> Bool {
  (every entry in counted { verdicts.get(entry.event) == :counts(entry.step) })
    and every position, verdict in verdicts {
      if verdict is :counts(_) {
        any entry in counted { entry.event == position }
      }
    }
}

pub spec fn follows_series(series: Series, subject: Subject, counted: [Counted]) -> Bool {
  last = counted.last() else return true
  earlier = counted[..counted.size - 1]
  follows_series(series, subject, earlier)
    and is_next_step(series, subject, earlier, last.step)
    and is_suitable(series.steps[last.step], last.kind)
    and is_on_time(series.steps[last.step], earlier, last.date)
}

// Whether `step` comes after all that have been filled, with only excused steps in between, and
// isn't excused itself.
pub spec fn is_next_step(series: Series, subject: Subject, counted: [Counted], step: Int) -> Bool {
  first_unfilled(counted) <= step < series.steps.size
    and not is_excused(series.steps[step], subject, counted)
    and every passed in first_unfilled(counted)..step {
      is_excused(series.steps[passed], subject, counted)
    }
}

pub spec fn is_finished(series: Series, subject: Subject, counted: [Counted]) -> Bool {
  every step in first_unfilled(counted)..series.steps.size {
    is_excused(series.steps[step], subject, counted)
  }
}

// Whether `rest` finishes the series within its rules, using each remaining step's own kind.
pub spec fn is_completion(
  series: Series,
  subject: Subject,
  counted: [Counted],
  rest: [Counted],
) -> Bool {
  follows_series(series, subject, counted + rest)
    and is_finished(series, subject, counted + rest)
    and every entry in rest { series.steps.get(entry.step)?.kind == entry.kind }
}

// Whether the first of `rest` is on `start`, and each other is on the day that its wait ends.
pub spec fn wastes_no_day(series: Series, start: Date, rest: [Counted]) -> Bool {
  rest.first()?.date == start and every index in 1..rest.size {
    series.steps.get(rest[index].step)?.min_gap.after(rest[index - 1].date) == rest[index].date
  }
}

// Whether `skipped` has, in order, each unfilled step before the one that's needed next.
pub spec fn lists_skipped(
  series: Series,
  subject: Subject,
  counted: [Counted],
  skipped: [Size],
) -> Bool {
  skipped.strictly_sorted((a, b) => a < b)
    and (every step in skipped { step < series.steps.size })
    and every step in 0..series.steps.size {
      skipped.has(step) == is_passed_over(series, subject, counted, step)
    }
}

spec fn is_passed_over(series: Series, subject: Subject, counted: [Counted], step: Int) -> Bool {
  step < series.steps.size
    and (every entry in counted { entry.step != step })
    and every passed in first_unfilled(counted)..=step {
      is_excused(series.steps[passed], subject, counted)
    }
}

pub spec fn is_suitable(step: Step, kind: Text) -> Bool {
  kind == step.kind or any substitute in step.substitutes { kind == substitute }
}

pub spec fn is_on_time(step: Step, counted: [Counted], date: Date) -> Bool {
  last = counted.last() else return true
  step.min_gap.has_passed(last.date, date)
    and not (step.max_gap is some(max_gap) and max_gap.is_exceeded(last.date, date))
}

// The last day for `step`. It has none if nothing has counted, or if that's past the year 9999.
pub spec fn deadline(series: Series, counted: [Counted], step: Int) -> Date? {
  (try series.steps.get(step)).max_gap?.after((try counted.last()).date)
}

pub spec fn is_excused(step: Step, subject: Subject, counted: [Counted]) -> Bool {
  step.skip_if is some(condition) and condition.is_true(subject.facts, counted)
}

pub spec fn first_unfilled(counted: [Counted]) -> Int {
  if counted.last() is some(last) { last.step + 1 } else { 0 }
}

pub proof fn steps_rise(series: Series, subject: Subject, counted: [Counted]) {
  require follows_series(series, subject, counted)

  claim every entry in counted { entry.step < first_unfilled(counted) }
}

pub proof fn first_step_is_behind(series: Series, subject: Subject, counted: [Counted], step: Int) {
  require follows_series(series, subject, counted), not counted.is_empty()
  require step >= first_unfilled(counted)

  claim not is_next_step(series, subject, [], step)

  if counted.size > 1 {
    first_step_is_behind(series, subject, counted[..counted.size - 1], step)
  }
}
