import time { Date }
import ./progress { NextStep, Progress, Status, judge }
import ./series { Series }
import ./tracker { Event }

pub fn date(text: Str) -> Date { Date.read(text) else panic("that isn't a date") }

// Numbers the days from 1 January 2027, which is day 0.
pub fn day(number: Int) -> Date {
  date("2027-01-01").plus_days(number) else panic("that day isn't on the calendar")
}

// Reads a history of kinds with day numbers or dates, such as "class 0, exam 2027-01-15".
pub fn events(history: Str) -> List<Event> {
  if history.is_empty() { return [] }

  history.split(',').map(entry => {
    (kind, rest) = entry.trim().cut(' ')
    when = rest else panic("an event needs a day")
    Event { kind, date: if when.to_int() is some(number) { day(number) } else { date(when) } }
  })
}

// Judges a history on the day of its latest event.
pub fn judged(series: Series, history: Str) -> Progress {
  today = events(history).map(event => event.date).max() else panic("the history is empty")
  judge(series, events(history), today)
}

pub fn offer(step: Size, kind: Str, earliest: Str, latest: Str? = none) -> Status {
  :open(NextStep {
    step,
    kinds: [kind],
    earliest: date(earliest),
    latest: latest.map(text => date(text)),
  })
}
