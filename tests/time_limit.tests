// A limit on the whole attempt.

import whichsteps { Gap, IfEarly, Lapse, PastYear9999, Series, Step, assess }
import /src/helpers { date, day, events, judged, offer, progress_of }

fn course(if_early: IfEarly = :keep_wait) -> Series {
  exam = Step { kind: "exam", min_gap: :weeks(2), if_early }
  steps: List<Step> = [Step { kind: "class" }, Step { kind: "practice" }, exam]
  Series("Course", steps, if_late: :start_over, time_limit: :months(6))
}

fn exam_lapse(earliest: Str) -> Lapse {
  Lapse { step: 2, earliest: date(earliest), latest: date("2027-07-04") }
}

test "the offer ends on the last day that leaves room for the remaining steps" {
  found = progress_of(course(), "class 2027-01-04", "2027-02-01")
  expect found.status == offer(1, "practice", "2027-02-01", "2027-06-20")
  expect found.finish() == date("2027-02-15")
  expect progress_of(course(), "class 2027-01-04", "2027-06-20").status
    == offer(1, "practice", "2027-06-20", "2027-06-20")
}

test "the offer spans days that count but can't finish, if months differ in length" {
  steps: List<Step> = [
    Step { kind: "class" },
    Step { kind: "practice", max_gap: :days(110) },
    Step { kind: "exam", max_gap: :months(1), waits: [:from_step(1, :days(31))] },
  ]

  series = Series("Course", steps)
  expect judged(series, "class 2027-01-01").status
    == offer(1, "practice", "2027-01-01", "2027-03-30")
  expect judged(series, "class 2027-01-01, practice 2027-02-10").status
    == :stuck(2, date("2027-03-10"))
}

test "a series is stuck once its remaining steps no longer fit" {
  assessment = assess([course()], events("class 2027-01-04"), date("2027-06-21"))
  expect assessment.progress[0].status == :stuck(1, date("2027-07-04"))
    and assessment.best() is none
}

test "a stuck series' events count as usual, and it lapses when the time limit passes" {
  history = "class 2027-01-04, practice 2027-06-25"
  stuck = progress_of(course(), history, each("2027-06-25", "2027-07-04"))
  expect stuck.verdicts == [:counts(0), :counts(1)]
    and stuck.status == :stuck(2, date("2027-07-04"))

  lapsed = progress_of(course(), history, "2027-07-05")
  expect lapsed.verdicts == [:extra(:expired), :extra(:expired)]
  expect lapsed.lapses == [exam_lapse("2027-07-09")]
  expect lapsed.status == offer(0, "class", "2027-07-05") and lapsed.finish() == date("2027-07-19")
}

test "a restart that passes the time limit lapses the step at once" {
  found = judged(course(:restart_wait), "class 2027-01-04, practice 2027-06-15, exam 2027-06-25")
  expect found.verdicts[2] == :too_early(2, date("2027-06-29"), restarted_wait: true)
  expect found.lapses == [exam_lapse("2027-07-09")]
  expect found.status == offer(0, "class", "2027-07-09")
}

test "a restart of a step that had no day lapses nothing, but holds back the next attempt" {
  history = "class 2027-01-04, practice 2027-06-25, exam 2027-06-28"
  stuck = judged(course(:restart_wait), history)
  expect stuck.verdicts[2] == :too_early(2, date("2027-07-09"), restarted_wait: true)
  expect stuck.status == :stuck(2, date("2027-07-04")) and stuck.lapses.is_empty()

  lapsed = progress_of(course(:restart_wait), history, "2027-07-05")
  expect lapsed.lapses == [exam_lapse("2027-07-12")]
  expect lapsed.status == offer(0, "class", "2027-07-12")
}

test "a step's deadline is the sooner of its own and the time limit, with the last day allowed" {
  (max_gap, time_limit) = each((Gap.days(10), Gap.days(20)), (:days(20), :days(15)))
  steps: List<Step> = [Step { kind: "a" }, Step { kind: "b" }, Step { kind: "c", max_gap }]
  series = Series("Course", steps, time_limit: time_limit)
  expect judged(series, "a 0, b 5, c 15").status == :complete
  expect judged(series, "a 0, b 5, c 16").verdicts[2] == :too_late(2, day(15))
}

test "the time limit begins again with a new attempt" {
  history = "class 2027-01-04, class 2027-08-01, practice 2028-01-01, exam 2028-02-01"
  expect judged(course(), history).status == :complete
}

test "the first step is put off so that the time limit reaches a minimum age" {
  exam = Step { kind: "exam", waits: [:from_date("birth", :years(17))] }
  series = Series("Course", [Step { kind: "class" }, exam], time_limit: :months(6))
  expect progress_of(series, "", "2027-01-01", birth: "2013-08-31").status
    == offer(0, "class", "2030-03-01")
}

fn impossible() -> Series {
  steps: List<Step> = [Step { kind: "class" }, Step { kind: "exam", min_gap: :months(7) }]
  Series("Impossible", steps, time_limit: :months(6))
}

test "a series that nobody could finish is stuck from the start, and another is the best" {
  assessment = assess([impossible(), course()], [], day(0))
  expect assessment.progress[0].status == :stuck(0, none) and assessment.best()?.series == "Course"
}

test "being stuck doesn't fail at the calendar's end, but a wait that passes it does" {
  expect progress_of(impossible(), "", "9999-05-31").status == :stuck(0, none)
  expect progress_of(impossible(), "", "9999-06-01") fails PastYear9999 { step: 1, .. }
}
