// Times series that nobody could finish. The hardest miss by just a day, and have a gap in months,
// so that every start in the calendar's 400-year cycle has to be ruled out.

import time { Date }
import whichsteps { Series, Step, Wait }
import ./support/stopwatch { assess_within }

// Each has to take under a second, and takes a small part of that.
const time_limit = 1s

fn check(series: Series) {
  today = Date { year: 2027, month: 1, day: 8 }
  assessment = assess_within(time_limit, series.name, [series], [], today)
  if assessment.progress[0].status != :stuck(0, none) { panic("it should be stuck from the start") }
}

// Three steps, from the one numbered `first`. The last is due within 60 days of the first.
fn clash(first: Size) -> List<Step> {
  [
    Step { kind: "class" },
    Step { kind: "class", max_gap: :days(30), waits: [:from_step(first, :months(1))] },
    Step { kind: "class", max_gap: :days(30), waits: [:from_step(first, :days(61))] },
  ]
}

// A month after the step before, and as many months after each step that's not in the first clash.
fn waiting_for_all(number: Size) -> Step {
  var waits = List<Wait>()
  for earlier in 2..number - 1 { waits.push(:from_step(earlier, :months(number - earlier))) }
  Step { kind: "class", min_gap: :months(1), waits }
}

fn main() {
  class = Step { kind: "class" }
  check(
    Series(
      "7 months within 6",
      [class, Step { ..class, min_gap: :months(7) }],
      time_limit: :months(6),
    )
  )

  daily = Step { ..class, min_gap: :days(1), max_gap: :days(1) }
  check(Series("20,000 days, one too many", List.filled(20_000, daily), time_limit: :days(19_998)))
  check(Series("20,000 days within 30 years", List.filled(20_000, daily), time_limit: :years(30)))

  late = Step { ..daily, waits: [:from_step(0, :days(50))] }
  check(Series("50 steps, a day short", List.filled(49, daily) + [late], time_limit: :years(1)))

  monthly = Step { ..class, min_gap: :months(1), max_gap: :months(2) }
  check(Series("50 months within 4 years", List.filled(50, monthly), time_limit: :years(4)))
  months = List.filled(24, monthly)
  short = Step { ..class, max_gap: :months(1), waits: [:from_step(23, :days(32))] }
  check(Series("a day short, among 48 months", months + [short] + months))

  year_and_day = [class, Step { ..class, min_gap: :years(1) }] + List.filled(47, class) + [daily]
  check(Series("a year and a day, within a year", year_and_day, time_limit: :years(1)))

  // The second step needs a start around February, and the third needs two longer months.
  short_month = Step { ..class, max_gap: :days(28), waits: [:from_step(0, :months(1))] }
  long_months = Step { ..class, max_gap: :months(1), waits: [:from_step(0, :days(61))] }
  check(
    Series("two waits that only fit apart", [class, short_month, long_months] + months + months)
  )

  check(Series("a clash, then 357 months", clash(0) + List.filled(357, monthly)))
  check(Series("a clash, then 19,997 days", clash(0) + List.filled(19_997, daily)))
  among = List.filled(180, monthly) + clash(180) + List.filled(177, monthly)
  check(Series("a clash among 357 months", among))
  waiting = List.filled_by(47, index => waiting_for_all(index + 3))
  check(Series("a clash, then 47 steps that wait for each other", clash(0) + waiting))

  // Two waits seldom fit together, and a third only matters on the days that they do.
  after_month = Step { ..class, max_gap: :days(31), waits: [:from_step(0, :months(1))] }
  february = Step { ..class, max_gap: :days(29), waits: [:from_step(1, :months(1))] }
  waits: List<Wait> = [:from_step(2, :months(1)), :from_step(0, :days(91))]
  rare = [class, after_month, february, Step { ..class, max_gap: :days(30), waits }]
  check(Series("a wait that seldom pushes, then 10,000 days", rare + List.filled(10_000, daily)))

  // Here every step is in the clash.
  check(Series("2,193 days within 6 years", List.filled(2194, daily), time_limit: :years(6)))
  over = List.filled(360, monthly) + [Step { ..class, min_gap: :days(4) }]
  check(Series("359 months and 4 days, within 359 months", over, time_limit: :months(359)))
}
