import time { Date }
import ./progress { Progress, judge }
import ./series { Series }
import ./tracker { Event }

pub fn date(text: Str) -> Date { Date.read(text) else panic("that isn't a date") }

// Numbers the days from 1 January 2027, which is day 0.
pub fn day(number: Int) -> Date {
  date("2027-01-01").plus_days(number) else panic("that day isn't on the calendar")
}

// Reads a history of kinds and day numbers, such as "class 0, exam 14".
pub fn events(history: Str) -> List<Event> {
  if history.is_empty() { return [] }

  history.split(',').map(entry => {
    (kind, number) = entry.trim().cut(' ')
    Event { kind, date: day(number?.to_int() else panic("an event needs a day")) }
  })
}

// Judges a history on the day of its latest event.
pub fn judged(series: Series, history: Str) -> Progress {
  today = events(history).map(event => event.date).max() else panic("the history is empty")
  judge(series, events(history), today)
}
