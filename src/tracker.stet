// Follows one series through a history, an event at a time.

import time { Date }
import ./series { Series }

pub data Event { kind: Text, date: Date }

// An event that counts. `step` is its position in the series, and `event` in the history.
pub data Counted { step: Size, event: Size, kind: Text, date: Date }

pub type Verdict =
  | counts(step: Size)
  // `earliest` is the date that this event should have waited for.
  | too_early(step: Size, earliest: Date, restarted_wait: Bool)
  | extra(ExtraReason)

pub type ExtraReason =
  | not_due  // The step that was due doesn't accept this kind.
  | series_over

// The days on which a step can be done.
pub data Window { step: Size, earliest: Date }

pub type Stage = due(Window) | complete

pub data PastYear9999 { series: Text, step: Size }

PastYear9999 is Shown {
  fn text(self) -> Text {
    "the wait for steps[{@step}] in {@series} ends after the year 9999"
  }
}

// The earliest date of a step that has nothing to wait for.
const first_date = Date { year: 0, month: 1, day: 1 }

pub type Tracker {
  pub readonly series: read Series,
  pub readonly counted: List<Counted> = [],
  pub readonly stage: Stage,
}

pub fn Tracker.new(series: Series) -> Tracker { Tracker { series, stage: stage_after(series, []) } }

// Judges the event that has this position in the history. Events are recorded in order of date.
pub fn Tracker.record(edit self, event: Event, position: Size) -> Verdict {
  :due(window) = @stage else return :extra(:series_over)
  if not @series.steps[window.step].accepts(event.kind) { return :extra(:not_due) }

  if event.date < window.earliest {
    restarted_wait = @series.steps[window.step].if_early is :restart_wait
    if restarted_wait { @restart_wait(window, event.date) }
    return :too_early(window.step, window.earliest, restarted_wait)
  }

  @count(Counted { step: window.step, event: position, kind: event.kind, date: event.date })
  :counts(window.step)
}

fn Tracker.count(edit self, take entry: Counted) {
  @counted.push(entry)
  @stage = stage_after(@series, @counted)
}

fn Tracker.restart_wait(edit self, window: Window, start: Date) {
  @stage = :due(Window { ..window, earliest: end_of_wait(@series, window.step, start) })
}

fn stage_after(series: Series, counted: [Counted]) -> Stage {
  last = counted.last() else return :due(Window { step: 0, earliest: first_date })
  step = last.step + 1
  if step == series.steps.size { return :complete }

  :due(Window { step, earliest: end_of_wait(series, step, last.date) })
}

fn end_of_wait(series: Series, step: Size, start: Date) -> Date {
  series.steps[step].min_gap.after(start) else fail PastYear9999 { series: series.name, step }
}
