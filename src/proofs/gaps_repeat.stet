// Proves that gaps repeat with the calendar's cycle, so that comparing two from the 1st of each
// month of one cycle is enough.

part of gap

const months_in_cycle = years_in_cycle * 12
const months_in_calendar = 10_000 * 12

// Months are numbered from January of the year 0.
spec fn month_number(date: Date) -> Int { date.year * 12 + date.month - 1 }

spec fn first_of(month: Int) -> Date {
  Date { year: month.floor_mod(months_in_cycle) / 12, month: month.floor_mod(12) + 1, day: 1 }
}

// The day that a month starts on, even if it's past the year 9999.
spec fn month_start(month: Int) -> Int {
  opaque

  time.epoch_day(first_of(month)) + days_in_cycle * month.floor_div(months_in_cycle)
}

proof fn day_in_month(date: Date) {
  claim time.epoch_day(date) == month_start(month_number(date)) + date.day - 1
  claim month_start(month_number(date) + 1)
    == month_start(month_number(date)) + time.month_length(date.year, date.month)
}

proof fn runs_repeat(month: Int, months: Int) {
  require month >= 0, months >= 0

  spec early = month % months_in_cycle

  claim month_start(month + months) - month_start(month)
    == month_start(early + months) - month_start(early)
  claim month_start(early) <= month_start(month)
}

proof fn past_the_calendar(month: Int, date: Date) {
  claim if month >= months_in_calendar { month_start(month) > time.epoch_day(date) }
}

spec fn fits_in_cycle(gap: Gap, other: Gap, months: Int) -> Bool {
  every month in 0..months { gap.fits_within(other, first_of(month)) }
}

proof fn cycle_is_enough(gap: Gap, other: Gap, start: Date) {
  require fits_in_cycle(gap, other, months_in_cycle),
    (gap.length() is :days(_)) != (other.length() is :days(_))

  claim gap.fits_within(other, start)

  latest = other.after(start) else return
  month = month_number(start)
  day_in_month(start)
  day_in_month(latest)
  match (gap.length(), other.length()) {
    (:days(days), :months(months)) => {
      days_fit_in_run(gap, other, month, days, months)

      // If the last month is too short for the day, the run is as long as from the next 1st.
      if latest.day < start.day { days_fit_in_run(gap, other, month + 1, days, months) }
    }
    (:months(months), :days(days)) => {
      early = month % months_in_cycle
      runs_repeat(month, months)
      from_first(early)
      prove gap.fits_within(other, first_of(early))
      prove other.after(first_of(early)) is not none
      early_end = gap.after(first_of(early)) else return
      day_in_month(early_end)
      prove month_start(month + months) <= month_start(month) + days
      past_the_calendar(month + months, latest)
      if gap.after(start) is some(end) { day_in_month(end) }
    }
    else => {}
  }
}

proof fn from_first(month: Int) {
  require 0 <= month < months_in_cycle

  claim month_number(first_of(month)) == month
    and time.epoch_day(first_of(month)) == month_start(month)
}

proof fn days_fit_in_run(gap: Gap, other: Gap, month: Int, days: Int, months: Int) {
  require fits_in_cycle(gap, other, months_in_cycle)
  require gap.length() is :days(own) and own == days,
    other.length() is :months(others) and others == months
  require 0 <= month, month + months < months_in_calendar

  claim month_start(month) + days <= month_start(month + months)

  early = month % months_in_cycle
  runs_repeat(month, months)
  from_first(early)
  if other.after(first_of(early)) is some(end) { day_in_month(end) }
}

// Whether starting `period` days later always ends the gap just as many days later.
pub spec fn Gap.repeats_after(self, period: Int) -> Bool {
  period == days_in_cycle or period == @period()
}

pub proof fn reach_repeats(gap: Gap, start: DayNumber, period: Int) {
  require gap.repeats_after(period), start + period <= last_day

  claim gap.reach(start + period) == min(gap.reach(start) + period, last_day + 1)

  if gap.length() is :days(_) { return }
  date = time.date_of_epoch_day(start)
  past_the_last_cycle(date)
  later = a_cycle_later(date)
  prove time.date_of_epoch_day(start + period) == later
  end = gap.after(date) else return
  if end.year + years_in_cycle <= 9999 { prove gap.after(later) == a_cycle_later(end) }
}

proof fn past_the_last_cycle(date: Date) {
  claim (date.year + years_in_cycle > 9999) == (time.epoch_day(date) + days_in_cycle > last_day)
}

spec fn a_cycle_later(date: Date) -> Date {
  require date.year + years_in_cycle <= 9999

  claim time.epoch_day(result) == time.epoch_day(date) + days_in_cycle

  Date { ..date, year: date.year + years_in_cycle }
}
