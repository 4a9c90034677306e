// Works out which step is due after the events that count, and the days on which it would count.
// The tracker asks this of a history, and the plan asks it of the steps that remain.

import time { Date }
import ./event { Counted, Event }
import ./gap { Gap }
import ./series { Series }
import ./specs/rules {
  are_in_step_order, are_waits_over, deadline, is_end_of_waits, is_finished, is_next_step, is_over,
  is_overdue, is_suitable,
}
import ./subject { MissingDate, Subject }

// The days on which a step would count, including both ends. There may be none.
// `restart_end` is when its minimum gap ends, if an early event has restarted that.
pub data Window { step: Size, earliest: Date, latest: Date?, restart_end: Date? = none }

pub fn Window.from(self, today: Date) -> Window {
  Window { ..self, earliest: max(@earliest, today) }
}

pub data PastYear9999 { series: Text, step: Size }

PastYear9999 is Shown {
  fn text(self) -> Text {
    "the wait for steps[{@step}] in {@series} ends after the year 9999"
  }
}

// The earliest date of a step that has nothing to wait for.
const first_date = Date { year: 0, month: 1, day: 1 }

pub fn next_required_step(series: Series, subject: Subject, counted: [Counted]) -> Size? {
  claim if result is some(step) {
    is_next_step(series, subject, counted, step)
  } else {
    is_finished(series, subject, counted)
  }

  start = if counted.last() is some(last) { last.step + 1 } else { 0 }
  for step in start..series.steps.size {
    is_skipped =
      series.steps[step].skip_if is some(condition) and condition.holds(subject.facts, counted)
    if not is_skipped { return step }
  }

  none
}

// The first day on which the step's minimum gap and all of its further waits are over.
pub fn end_of_waits(series: Series, subject: Subject, counted: [Counted], step: Size) -> Date {
  proved require step < series.steps.size and are_in_step_order(counted)

  claim if succeeds {
    is_end_of_waits(series.steps[step], subject, counted, result)
  }

  claim if succeeds { are_waits_over(series.steps[step], subject, counted, result) }
  claim if fails {
    every date: Date {
      not are_waits_over(series.steps[step], subject, counted, date)
    }
  }

  claim if fails MissingDate { .. } { subject.lacks_date_for(series) }

  var end = first_date
  if counted.last() is some(last) {
    end = end_of_wait(series, step, series.steps[step].min_gap, last.date)
  }

  spec own_end = end
  for done, wait in series.steps[step].waits {
    invariant every date: Date {
      (date >= end)
        == (date >= own_end and every earlier in series.steps[step].waits[..done] {
          is_over(earlier, subject, counted, date)
        })
    }

    (start, gap) = match wait {
      :from_step(earlier, gap) => (counted[position_of(counted, earlier) else continue].date, gap)
      :from_date(name, gap) => (subject.date(name, series), gap)
    }

    prove every date: Date {
      is_over(wait, subject, counted, date) == gap.has_passed(start, date)
    }

    end = max(end, end_of_wait(series, step, gap, start))
  }

  end
}

pub fn end_of_wait(series: Series, step: Size, gap: Gap, start: Date) -> Date {
  gap.after(start) else fail PastYear9999 { series: series.name, step }
}

// The sooner of the step's own deadline and the time limit. An attempt's first step has neither.
pub fn last_day_for(series: Series, counted: [Counted], step: Size) -> Date? {
  proved require step < series.steps.size

  claim result == deadline(series, counted, step)

  last = try counted.last()

  // No date can miss a deadline that's past the year 9999, so that's as good as none.
  own = series.steps[step].max_gap?.after(last.date)
  limit = series.time_limit?.after(counted[0].date)
  if own is some(day) { min(day, limit else day) } else { limit }
}

// Where the entry that fills `step` is, or none if that step was skipped.
pub fn position_of(counted: [Counted], step: Size) -> Size? {
  proved require are_in_step_order(counted)

  claim if result is some(at) { at < counted.size }
  claim every at, entry in counted { (entry.step == step) == (result == at) }

  position = counted.partition_point(entry => entry.step < step)
  if counted.get(position)?.step == step { position } else { none }
}

pub spec fn Window.has_a_day(self) -> Bool { @earliest <= (@latest else @earliest) }

pub spec fn Window.has_closed_by(self, date: Date) -> Bool {
  @latest is some(latest) and date > latest
}

pub spec fn Window.suits(self, series: Series, event: Event) -> Bool {
  series.steps.get(@step) is some(step) and is_suitable(step, event.kind)
}

pub spec fn Window.includes(self, series: Series, event: Event) -> Bool {
  @suits(series, event) and @earliest <= event.date and not @has_closed_by(event.date)
}

pub spec fn Window.respects_gaps(
  self,
  series: Series,
  subject: Subject,
  counted: [Counted],
) -> Bool {
  series.steps.get(@step) is some(step)
    and are_waits_over(step, subject, counted, @earliest)
    and @latest == deadline(series, counted, @step)
    and (@restart_end else @earliest) <= @earliest
    and (if series.is_plain() { @has_a_day() })
    and every entry in counted {
      entry.date <= (@restart_end else @earliest) and entry.date <= (@latest else entry.date)
    }
}

// Whether the event is a retake that counts, while this is the window of the step that's due.
pub spec fn Window.is_renewed_by(self, series: Series, counted: [Counted], event: Event) -> Bool {
  counted.last() is some(last)
    and series.steps.get(last.step) is some(step)
    and is_suitable(step, event.kind)
    and not @suits(series, event)
    and @lets_renew(series, counted, event.date)
}

pub spec fn Window.lets_renew(self, series: Series, counted: [Counted], date: Date) -> Bool {
  counted.last() is some(last)
    and series.steps.get(last.step) is some(step)
    and step.is_renewable
    and date > last.date
    and date >= (@restart_end else date)
    and not is_overdue(series, step, counted[..counted.size - 1], date)
}
