// The cases that README.md shows, or warns of.

import whichsteps { FutureEvent, Lapse, MissingDate, Planned, Progress, Series, Step, Wait, assess }
import /src/helpers { born, date, events, judged, offer, progress_of, replaced }

const of_age = Wait.from_date("birth", :years(17))

fn license() -> Series {
  steps: List<Step> = [
    Step { kind: "class", substitutes: ["webinar"], is_renewable: true },
    Step { kind: "practice", min_gap: :weeks(1) },
    Step { kind: "exam", min_gap: :weeks(2), waits: [of_age] },
  ]

  Series("License", steps, time_limit: :months(6))
}

test "a retake brings a minimum age within the time limit" {
  dates = born(date("2010-09-01"))
  history = events("class 2027-01-04, webinar 2027-03-15")
  stuck = assess([license()], history[..1], history[0].date, dates: dates)
  expect stuck.progress[0].status == :stuck(1, date("2027-07-04")) and stuck.best() is none

  renewed = assess([license()], history, history[1].date, dates: dates)
  best = try renewed.best()
  expect best.verdicts == [replaced, :counts(0)]
  expect best.status == offer(1, "practice", "2027-03-22", "2027-09-01")
  expect best.plan == [
    Planned { step: 1, kind: "practice", date: date("2027-03-22") },
    Planned { step: 2, kind: "exam", date: date("2027-09-01") },
  ]
}

test "two series may share a name" {
  alternatives = [4, 2].map(weeks => {
    Series("Course", [Step { kind: "class" }, Step { kind: "exam", min_gap: :weeks(weeks) }])
  })

  assessment = assess(alternatives, events("class 2027-01-04"), date("2027-01-04"))
  expect assessment.progress.map(found => found.series) == ["Course", "Course"]
  expect assessment.progress[0].finish() == date("2027-02-01")
  expect assessment.progress[1].finish() == date("2027-01-18")
  expect assessment.best()?.finish() == date("2027-01-18")
}

test "a missing date is reported before a future event" {
  history = "class 2027-01-09"
  expect progress_of(license(), history, "2027-01-08") fails MissingDate {
    series: "License",
    name: "birth",
  }

  expect progress_of(license(), history, "2027-01-08", birth: "2010-09-01") fails FutureEvent {
    event: 0,
    date: date("2027-01-09"),
  }
}

// A test on 8 January, for someone who's 14 and is excused from the theory.
fn excused_test(waits: List<Wait>) -> Progress {
  theory = Step { kind: "theory", skip_if: :fact("excused"), waits: [of_age] }
  series = Series("Driving", [theory, Step { kind: "test", waits }])
  dates = born(date("2012-02-29"))
  assess([series], events("test 2027-01-08"), date("2027-01-08"), ["excused"], dates).progress[0]
}

test "a skipped step's minimum age goes with it" {
  found = excused_test(waits: [])
  expect found.verdicts == [:counts(1)] and found.status == :complete
}

test "someone born on 29 February comes of age on the 28th" {
  found = excused_test(waits: [of_age])
  expect found.verdicts == [:too_early(1, date("2029-02-28"), restarted_wait: false)]
  expect found.status == offer(1, "test", "2029-02-28")
}

test "a retake can put the next step past the time limit" {
  steps: List<Step> = [
    Step { kind: "class" },
    Step { kind: "practice", is_renewable: true },
    Step { kind: "exam", min_gap: :weeks(2) },
  ]

  series = Series("Course", steps, time_limit: :months(6))
  history = "class 2027-01-04, practice 2027-02-01, exam 2027-07-01"
  expect progress_of(series, history, "2027-07-05").status == :complete

  found = progress_of(series, "{history}, practice 2027-06-25", "2027-07-05")
  expect found.verdicts
    == [:counts(0), replaced, :too_early(2, date("2027-07-09"), restarted_wait: false), :counts(1)]
  expect found.status == :ended
  expect found.lapses
    == [Lapse { step: 2, earliest: date("2027-07-09"), latest: date("2027-07-04") }]
}

test "a new attempt never reuses an expired event" {
  shifts = List.filled(3, Step { kind: "shift", min_gap: :days(1) })
  series = Series("Shifts", shifts, if_late: :start_over, time_limit: :months(1))
  found = judged(series, "shift 2027-01-04, shift 2027-02-03, shift 2027-02-05, shift 2027-02-06")
  expect found.verdicts == [:extra(:expired), :extra(:expired), :counts(0), :counts(1)]
  expect found.status == offer(2, "shift", "2027-02-07", "2027-03-05")
}

test "months drift at the end of a month" {
  checks = List.filled(3, Step { kind: "check", min_gap: :months(1), max_gap: :months(1) })
  found = judged(Series("Checks", checks), "check 2027-01-31, check 2027-02-28, check 2027-03-31")
  expect found.verdicts == [:counts(0), :counts(1), :too_late(2, date("2027-03-28"))]
  expect found.status == :ended
}
