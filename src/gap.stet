// Lengths of time on the calendar.

part proofs/gaps_repeat

import time { Date, DayNumber }

// Months and years keep the day of the month, or take the last day of a month that's too short.
pub type Gap = days(Size) | weeks(Size) | months(Size) | years(Size)

// Weeks are days and years are months, but a month has no fixed number of days.
type Length = days(Int) | months(Int)

// The Gregorian calendar repeats itself after this long.
const years_in_cycle = 400
const days_in_cycle = 146_097

// The numbers of the calendar's first and last days.
pub const first_day = -719_528
pub const last_day = 2_932_896

fn Gap.length(self) -> Length {
  match self {
    :days(count) => :days(count)
    :weeks(count) => :days(count * 7)
    :months(count) => :months(count)
    :years(count) => :months(count * 12)
  }
}

// Returns the date that's this long after `start`, or none if that's past the year 9999.
pub fn Gap.after(self, start: Date) -> Date? {
  claim if result is some(end) { end >= start }
  claim every date: Date {
    @has_passed(start, date) == (result is some(end) and date >= end)
  }

  claim every date: Date {
    @is_exceeded(start, date) == (result is some(end) and date > end)
  }

  match @length() {
    :days(count) => start.plus_days(count)
    :months(count) => start.plus_months(count)
  }
}

// This is `after` for day numbers. An end past the year 9999 is the day after `last_day`.
pub fn Gap.end_day(self, start: DayNumber) -> Int {
  claim result == @reach(start)

  match @length() {
    :days(count) => min(start + count, last_day + 1)
    :months(count) => {
      end = Date.from_day_number(start).plus_months(count) else return last_day + 1
      end.day_number()
    }
  }
}

// The first day from which this gap lasts until `end`, or longer.
pub fn Gap.first_start(self, end: DayNumber) -> Int {
  claim first_day <= result <= end
  claim every start: DayNumber { (start >= result) == (@reach(start) >= end) }

  match @length() {
    :days(count) => max(end - count, first_day)
    :months(count) => {
      date = Date.from_day_number(end)
      start = date.plus_months(-count) else return first_day

      // No day of a month that's too short will do. A month from 28 February is only 28 March.
      start.day_number() + if start.day < date.day { 1 } else { 0 }
    }
  }
}

// Starting this many days later always ends the gap just as many days later.
pub fn Gap.period(self) -> Int {
  if @length() is :days(_) { 1 } else { days_in_cycle }
}

// If one end of the gap is on `day`, it can move this many days later and keep the gap's length.
pub fn Gap.steady_days(self, day: DayNumber) -> Size {
  if @length() is :days(_) { return last_day - day }

  // Every month has a 28th.
  max(28 - Date.from_day_number(day).day, 0)
}

// Whether there's a date from which this gap ends later than `other` does. For example, 30 days
// can exceed a month, and 4 weeks can't.
pub fn Gap.can_exceed(self, other: Gap) -> Bool {
  claim result or every start: Date { @fits_within(other, start) }

  match (@length(), other.length()) {
    (:days(own), :days(others)) | (:months(own), :months(others)) => return own > others
    else => {}
  }

  // Counted from any other day, a run of months is no longer or shorter than it can be from a 1st.
  for year in 0..years_in_cycle {
    invariant fits_in_cycle(self, other, year * 12)

    for month in 1..13 {
      invariant fits_in_cycle(self, other, year * 12 + month - 1)

      start = Date { year, month, day: 1 }
      other_end = other.after(start) else continue
      end = @after(start) else return true
      if end > other_end { return true }
    }
  }

  prove every start: Date { @fits_within(other, start) } by { cycle_is_enough(self, other, start) }
  false
}

// Whether this gap ends no later than `other`, if that ends by the year 9999.
pub spec fn Gap.fits_within(self, other: Gap, start: Date) -> Bool {
  if other.after(start) is some(latest) { @after(start) is some(end) and end <= latest }
}

// The number of the day that the gap ends on, or of the day after `last_day` if that's sooner.
pub spec fn Gap.reach(self, start: DayNumber) -> Int {
  opaque

  claim start <= result <= last_day + 1

  end = @after(time.date_of_epoch_day(start)) else return last_day + 1
  time.epoch_day(end)
}

// Whether `date` is at least this long after `start`.
pub spec fn Gap.has_passed(self, start: Date, date: Date) -> Bool { @overrun(start, date) >= 0 }

// Whether `date` is more than this long after `start`.
pub spec fn Gap.is_exceeded(self, start: Date, date: Date) -> Bool { @overrun(start, date) > 0 }

// This is negative before the gap's last day, zero on it, and positive after it.
spec fn Gap.overrun(self, start: Date, date: Date) -> Int {
  opaque

  days = time.epoch_day(date) - time.epoch_day(start)
  months = (date.year - start.year) * 12 + date.month - start.month
  days_into_month = date.day - min(start.day, time.month_length(date.year, date.month))
  match self {
    :days(count) => days - count
    :weeks(count) => days - 7 * count
    :months(count) => if months == count { days_into_month } else { months - count }
    :years(count) => if months == 12 * count { days_into_month } else { months - 12 * count }
  }
}

pub proof fn reach_agrees_with_dates(gap: Gap, start: Date, date: Date) {
  claim gap.has_passed(start, date) == (gap.reach(start.day_number()) <= date.day_number())
  claim gap.is_exceeded(start, date) == (gap.reach(start.day_number()) < date.day_number())
}

pub proof fn later_start_reaches_further(gap: Gap, start: DayNumber, later: DayNumber) {
  claim if start <= later { gap.reach(start) <= gap.reach(later) }
}

pub proof fn length_is_steady(gap: Gap, day: DayNumber, delay: Int) {
  require 0 <= delay <= gap.steady_days(day), day + delay <= last_day

  claim gap.reach(day + delay) == min(gap.reach(day) + delay, last_day + 1)
  claim if gap.first_start(day) > first_day {
    gap.first_start(day + delay) == gap.first_start(day) + delay
  }

  if gap.length() is :days(_) or delay == 0 { return }
  date = time.date_of_epoch_day(day)
  prove time.date_of_epoch_day(day + delay) == Date { ..date, day: date.day + delay }
}
