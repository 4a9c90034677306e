// A retake of a renewable step takes the place of the event that filled it.

import whichsteps { IfLate, Lapse, PastYear9999, Series, Step, assess }
import /src/helpers { date, day, events, judged, offer, progress_of, replaced, taught }

const class = Step { kind: "class", substitutes: ["webinar"], is_renewable: true }
const exam = Step { kind: "exam", min_gap: :weeks(2), max_gap: :months(3) }

test "the next step's gaps run from the retake" {
  history = "class 2027-01-05, class 2027-03-30"
  found = judged(taught(), history)
  expect found.verdicts == [replaced, :counts(0)]
  expect found.counted.map(entry => entry.event) == [1]
  expect found.status == offer(1, "exam", "2027-04-13", "2027-06-30")
  expect judged(taught(), "{history}, exam 2027-04-20").status == :complete
}

test "a step isn't renewable unless it says so" {
  series = Series("Taught", [Step { kind: "class" }, exam])
  expect judged(series, "class 2027-01-05, class 2027-03-30, exam 2027-04-20").verdicts
    == [:counts(0), :extra(:not_due), :too_late(1, date("2027-04-05"))]
}

test "a step can be renewed again, even if that makes the next one too early" {
  found =
    judged(taught(), "class 2027-01-05, webinar 2027-02-01, class 2027-03-01, exam 2027-03-08")
  expect found.verdicts
    == [replaced, replaced, :counts(0), :too_early(1, date("2027-03-15"), restarted_wait: false)]
  expect found.status == offer(1, "exam", "2027-03-15", "2027-06-01")
}

test "a repeat on the same day isn't a retake" {
  expect judged(taught(), "class 2027-01-05, class 2027-01-05").verdicts
    == [:counts(0), :extra(:not_due)]
  expect judged(taught(), "class 0, class 1, class 1").verdicts
    == [replaced, :counts(0), :extra(:not_due)]
}

test "a retake doesn't reopen a complete series" {
  series = Series("Taught", [class, Step { ..exam, is_renewable: each(false, true) }])
  found = judged(series, "class 2027-01-05, exam 2027-01-19, {each("class", "exam")} 2027-02-01")
  expect found.verdicts == [:counts(0), :counts(1), :extra(:series_over)]
  expect found.finish() == date("2027-01-19")
}

test "a retake counts through the next step's deadline, and doesn't reopen a series after it" {
  expect judged(taught(), "class 2027-01-05, class 2027-04-05").verdicts == [replaced, :counts(0)]

  found = judged(taught(), "class 2027-01-05, class 2027-04-06")
  expect found.verdicts == [:counts(0), :extra(:series_over)] and found.status == :ended
}

test "a repeat after a lapse begins a new attempt, and the lapse stands" {
  found = judged(taught(:start_over), "class 2027-01-05, class 2027-04-06")
  expect found.verdicts == [:extra(:expired), :counts(0)] and found.lapses.size == 1
}

test "a replaced event keeps its verdict when the series starts over" {
  found = progress_of(taught(:start_over), "class 2027-01-05, class 2027-03-30", "2027-07-01")
  expect found.verdicts == [replaced, :extra(:expired)]
  expect found.lapses
    == [Lapse { step: 1, earliest: date("2027-04-13"), latest: date("2027-06-30") }]
  expect found.status == offer(0, "class or webinar", "2027-07-01")
}

test "a series that only a retake could save is stuck until there is one" {
  series = Series("License", [
    Step { kind: "theory", is_renewable: true },
    Step { kind: "test", max_gap: :years(2), waits: [:from_date("birth", :years(17))] },
  ])

  birth = "2012-09-01"
  expect progress_of(series, "theory 2027-01-04", "2027-01-04", birth).status
    == :stuck(1, date("2029-01-04"))
  expect progress_of(series, "theory 2027-01-04, theory 2027-10-01", "2027-10-01", birth).status
    == offer(1, "test", "2029-09-01", "2029-10-01")
}

fn limited() -> Series {
  practice = Step { kind: "practice", is_renewable: true }
  steps: List<Step> = [class, practice, Step { kind: "exam", min_gap: :weeks(2) }]
  Series("Limited", steps, time_limit: :months(6))
}

test "the time limit runs from a retake of the first step" {
  expect judged(limited(), "class 2027-01-04, class 2027-03-01").status
    == offer(1, "practice", "2027-03-01", "2027-08-18")
}

test "only the last step filled can be renewed, and a later one leaves the time limit alone" {
  found = judged(
    limited(),
    "class 2027-01-04, practice 2027-02-01, class 2027-03-01, practice 2027-04-01",
  )
  expect found.verdicts == [:counts(0), replaced, :extra(:not_due), :counts(1)]
  expect found.status == offer(2, "exam", "2027-04-15", "2027-07-04")
}

test "an event that suits the step that's due isn't a retake" {
  series = Series("Doses", [
    Step { kind: "dose", is_renewable: true },
    Step { kind: "dose", min_gap: :weeks(4) },
  ])

  expect judged(series, "dose 2027-01-04, dose 2027-01-18").verdicts
    == [:counts(0), :too_early(1, date("2027-02-01"), restarted_wait: false)]
}

fn with_lab() -> Series {
  lab = Step { kind: "lab", skip_if: :counted("class", at_least: 1) }
  Series("With a lab", [class, lab, Step { kind: "exam" }])
}

test "a retake's kind can earn a skip" {
  expect judged(with_lab(), "webinar 2027-01-04").status == offer(1, "lab", "2027-01-04")

  found = judged(with_lab(), "webinar 2027-01-04, class 2027-01-11")
  expect found.verdicts == [replaced, :counts(0)] and found.skipped == [1]
  expect found.status == offer(2, "exam", "2027-01-11")
}

test "a retake's kind can lose a skip" {
  found = judged(with_lab(), "class 2027-01-04, webinar 2027-01-11")
  expect found.skipped.is_empty() and found.status == offer(1, "lab", "2027-01-11")
}

test "a retake that skips all that's left completes the series" {
  found = judged(Series("Short", with_lab().steps[..2]), "webinar 3, class 10")
  expect found.status == :complete and found.finish() == day(10)
}

test "a further wait runs from the retake, and the best series follows" {
  waiting = Step { kind: "exam", waits: [:from_step(0, :days(30))] }
  alternatives = [
    Series("Renewed", [class, Step { kind: "practice" }, waiting]),
    Series("Fixed", [Step { kind: "class" }, Step { kind: "exam", min_gap: :days(35) }]),
  ]

  expect assess(alternatives, events("class 0"), day(10)).best()?.series == "Renewed"

  assessment = assess(alternatives, events("class 0, class 10"), day(10))
  expect assessment.progress[0].plan.map(planned => planned.date) == [day(10), day(40)]
  expect assessment.best()?.series == "Fixed"
}

test "a retake can take the next wait off the calendar" {
  expect judged(taught(), "class 9999-12-01, class 9999-12-18") fails PastYear9999 { step: 1, .. }
}

test "a retake doesn't count after its own step's deadline" {
  practice = Step { kind: "practice", max_gap: :days(10), is_renewable: true }
  series = Series("Course", [class, practice, Step { kind: "exam", max_gap: :days(30) }])
  found = judged(series, "class 0, practice 5, practice 10, practice 11")
  expect found.verdicts == [:counts(0), replaced, :counts(1), :extra(:not_due)]
  expect found.status is :open(next) and next.latest == day(40)
}

test "the first step that's done has no deadline for a retake to miss" {
  waived = Step { kind: "briefing", skip_if: :fact("briefed") }
  series = Series("Course", [waived, Step { ..class, max_gap: :days(1) }, exam])
  expect assess([series], events("class 0, class 9"), day(9), ["briefed"]).progress[0].verdicts
    == [replaced, :counts(1)]
}

fn restarting(if_late: IfLate = :end) -> Series {
  strict = Step { kind: "exam", min_gap: :days(10), max_gap: :days(15), if_early: :restart_wait }
  Series("Restarting", [class, strict], if_late)
}

test "a retake doesn't count until a restarted wait is over" {
  found = judged(restarting(), "class 0, exam 3, class 12")
  expect found.verdicts[2] == :extra(:not_due)
  expect found.status is :open(next) and next.earliest == day(13) and next.latest == day(15)

  renewed = judged(restarting(), "class 0, exam 3, class 13")
  expect renewed.verdicts == [replaced, :too_early(1, day(10), restarted_wait: true), :counts(0)]
  expect renewed.status is :open(later) and later.earliest == day(23) and later.latest == day(28)
}

test "only the restarted wait holds back a retake, and not a further wait" {
  slow = Step { ..exam, if_early: :restart_wait, waits: [:from_step(0, :days(40))] }
  found = judged(Series("Course", [class, slow]), "class 0, exam 3, class 17")
  expect found.verdicts[2] == :counts(0) and found.finish() == day(57)
}

test "a retake doesn't undo the lapse that a restart caused" {
  history = "class 0, exam 6, class 7"
  ended = judged(restarting(), history)
  expect ended.verdicts[2] == :extra(:series_over) and ended.status == :ended

  held = judged(restarting(:start_over), history)
  expect held.verdicts[2] == :too_early(0, day(16), restarted_wait: false)
  expect held.status == offer(0, "class or webinar", "day 16")
}

test "an offered event counts even if it's listed before the retake that made it due" {
  expect judged(with_lab(), "webinar 3, exam 10, class 10").verdicts
    == [replaced, :counts(2), :counts(0)]
}

test "the first listed of a day's retakes counts, whichever of the step's kinds that is" {
  kinds = each(["class", "webinar"], ["webinar", "class"])
  expect judged(taught(), "class 0, tour 5, {kinds[0]} 5, {kinds[1]} 5").verdicts
    == [replaced, :extra(:not_due), :counts(0), :extra(:not_due)]
}

test "a retake goes before an early event of its day, even one that suits both steps" {
  early = each("class", "webinar")
  retake = if early == "class" { "webinar" } else { "class" }
  series = Series("Course", [class, Step { ..exam, substitutes: [early] }])
  expect judged(series, "class 0, {early} 5, {retake} 5").verdicts
    == [replaced, :too_early(1, day(19), restarted_wait: false), :counts(0)]
}

test "a restart on the day of a retake is held to the new deadline" {
  found = judged(restarting(each(IfLate.end, :start_over)), "class 0, exam 6, class 6")
  expect found.verdicts == [replaced, :too_early(1, day(16), restarted_wait: true), :counts(0)]
  expect found.lapses.is_empty() and found.finish() == day(16)
}
