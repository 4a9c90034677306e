import time { Date }

pub fn date(text: Str) -> Date { Date.read(text) else panic("that isn't a date") }

// Numbers the days from 1 January 2027, which is day 0.
pub fn day(number: Int) -> Date {
  date("2027-01-01").plus_days(number) else panic("that day isn't on the calendar")
}
