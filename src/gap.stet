// Lengths of time on the calendar.

import time { Date }

// Months and years keep the day of the month, or take the last day of a month that's too short.
pub type Gap = days(Size) | weeks(Size) | months(Size) | years(Size)

// Weeks are days and years are months, but a month has no fixed number of days.
type Length = days(Int) | months(Int)

// The Gregorian calendar repeats itself after this long.
const years_in_cycle = 400

fn Gap.length(self) -> Length {
  match self {
    :days(count) => :days(count)
    :weeks(count) => :days(count * 7)
    :months(count) => :months(count)
    :years(count) => :months(count * 12)
  }
}

// Returns the date that's this long after `start`, or none if that's past the year 9999.
pub fn Gap.after(self, start: Date) -> Date? {
  match @length() {
    :days(count) => start.plus_days(count)
    :months(count) => start.plus_months(count)
  }
}

// Whether there's a date from which this gap ends later than `other` does. For example, 30 days
// can exceed a month, and 4 weeks can't.
pub fn Gap.can_exceed(self, other: Gap) -> Bool {
  match (@length(), other.length()) {
    (:days(own), :days(others)) | (:months(own), :months(others)) => return own > others
    else => {}
  }

  // Counted from any other day, a run of months is no longer or shorter than it can be from a 1st.
  for year in 0..years_in_cycle {
    for month in 1..=12 {
      start = Date { year, month, day: 1 }
      other_end = other.after(start) else continue
      end = @after(start) else return true
      if end > other_end { return true }
    }
  }

  false
}
