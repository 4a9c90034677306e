// What the tests share for writing histories and results briefly.

import time { Date }
import ./event { Event, Verdict }
import ./progress { NextStep, Progress, Status, judge }
import ./series { IfLate, Series, Step }
import /whichsteps { assess }

pub const replaced = Verdict.extra(:replaced)

// Reads a date such as "2027-01-15", or a day number such as "day 14".
pub fn date(text: Str) -> Date {
  if text.strip_prefix("day ")?.to_int() is some(number) { return day(number) }
  Date.read(text) else panic("that isn't a date")
}

// Numbers the days from 1 January 2027, which is day 0.
pub fn day(number: Int) -> Date {
  Date { year: 2027, month: 1, day: 1 }.plus_days(number)
    else panic("that day isn't on the calendar")
}

// Reads a history of kinds with day numbers or dates, such as "class 0, exam 2027-01-15".
pub fn events(history: Str) -> List<Event> {
  if history.is_empty() { return [] }

  history.split(',').map(entry => {
    (kind, rest) = entry.trim().cut(' ')
    when = rest else panic("an event needs a day")
    Event { kind, date: if when.to_int() is some(number) { day(number) } else { date(when) } }
  })
}

pub fn born(birth: Date) -> Map<Text, Date> { Map.of_pairs([("birth", birth)]) }

pub fn progress_of(series: Series, history: Str, today: Str, birth: Str? = none) -> Progress {
  dates = if birth is some(text) { born(date(text)) } else { Map<Text, Date>() }
  assess([series], events(history), date(today), dates: dates).progress[0]
}

// Judges a history on the day of its latest event.
pub fn judged(series: Series, history: Str) -> Progress {
  today = events(history).map(event => event.date).max() else panic("the history is empty")
  judge(series, events(history), today)
}

// `kinds` is one kind, or several, as in "class or webinar".
pub fn offer(step: Size, kinds: Str, earliest: Str, latest: Str? = none) -> Status {
  :open(NextStep {
    step,
    kinds: kinds.split_text(" or ").map(kind => copy kind),
    earliest: date(earliest),
    latest: latest.map(text => date(text)),
  })
}

// A renewable class or webinar, and then an exam after 2 weeks and within 3 months.
pub fn taught(if_late: IfLate = :end) -> Series {
  class = Step { kind: "class", substitutes: ["webinar"], is_renewable: true }
  exam = Step { kind: "exam", min_gap: :weeks(2), max_gap: :months(3) }
  Series("Taught", [class, exam], if_late)
}
