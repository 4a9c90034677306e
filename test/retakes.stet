// Assesses 200,000 events under ten series of renewable steps, with a retake on every day.

import time { Date }
import whichsteps { Event, Series, Step }
import ./support/stopwatch { assess_within }

const event_count = 200_000
const step_count = 50

// Each run takes under a second. Searching a crowded day again for each event would take minutes,
// so this leaves room for a slow machine.
const time_limit = 20s

// The first day fills every step but the last. Each later day ends with a retake of the one before.
fn check(events_per_day: Size) {
  steps = List.filled_by(step_count, step => Step {
    kind: "{step}",
    substitutes: ["{step} online"],
    max_gap: :years(1000),
    is_renewable: true,
  })

  alternatives = List.filled_by(10, number => Series("Series {number}", steps))
  start = Date { year: 2027, month: 3, day: 1 }
  var history = steps[..step_count - 1].map(step => Event { kind: step.kind, date: start })
  days = event_count / events_per_day
  for day in 1..=days {
    date = start.plus_days(day) else panic("that day isn't on the calendar")
    history.grow_by(events_per_day - 1, Event { kind: "tour", date })
    history.push(Event { kind: "{step_count - 2} online", date })
  }

  label = "{events_per_day} events a day"
  assessment =
    assess_within(time_limit, label, alternatives, history, history[history.size - 1].date)
  for found in assessment.progress {
    if found.verdicts.count(verdict => verdict is :extra(:replaced)) != days {
      panic("each day's retake should have replaced an event")
    }
  }
}

// Each day has an event for the step that's due, and then a retake of the step before, which goes
// first. Copying or searching the series for each of those would take minutes.
fn check_long_series() {
  steps = List.filled_by(event_count / 2, step => Step { kind: "{step}", is_renewable: true })
  start = Date { year: 2027, month: 3, day: 1 }
  var history: List<Event> = [Event { kind: "0", date: start }]
  for day in 1..steps.size {
    date = start.plus_days(day) else panic("that day isn't on the calendar")
    history.extend([Event { kind: "{day}", date }, Event { kind: "{day - 1}", date }])
  }

  alternatives = List.filled(10, Series("Long", steps))
  label = "{steps.size} steps, each with a retake"
  assessment =
    assess_within(time_limit, label, alternatives, history, history[history.size - 1].date)
  for found in assessment.progress {
    if found.verdicts.count(verdict => verdict is :extra(:replaced)) != steps.size - 1 {
      panic("each day's retake should have gone first")
    }
  }
}

fn main() {
  for events_per_day in [1, 20, event_count] { check(events_per_day) }
  check_long_series()
}
