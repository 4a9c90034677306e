// Assesses 200,000 events under ten series, with the ones that count listed last and newest first.

import time { Date }
import whichsteps { Event, Series, Step }
import ./support/stopwatch { assess_within }

const event_count = 200_000

// Each run takes under a second. Searching the day again for each step takes minutes on the
// longest series, so this leaves room for a slow machine.
const time_limit = 20s

fn check(step_count: Size, events_per_day: Size) {
  steps =
    List.filled_by(step_count, step => Step { kind: "{step}", substitutes: ["{step} online"] })
  alternatives = List.filled_by(10, number => Series("Series {number}", steps))
  start = Date { year: 2027, month: 3, day: 1 }
  history = List.filled_by(event_count, position => Event {
    kind: "{event_count - 1 - position}",
    date: start.plus_days(position / events_per_day) else panic("that day isn't on the calendar"),
  })

  label = "{step_count} steps, {events_per_day} events a day"
  assessment =
    assess_within(time_limit, label, alternatives, history, history[event_count - 1].date)
  if assessment.progress.any(found => found.counted.size != min(step_count, events_per_day)) {
    panic("each of the last day's events should have filled its step")
  }
}

fn main() {
  for events_per_day in [1, 20, event_count] { check(50, events_per_day) }
  check(20_000, event_count)
}
