// Waits from an earlier step, and the plans that they put off.

import whichsteps { Gap, IfEarly, Lapse, Series, Step, assess }
import /src/helpers { date, day, events, judged, offer }

fn doses(if_early: IfEarly = :keep_wait, max_gap: Gap? = none) -> Series {
  Series("Doses", [
    Step { kind: "dose" },
    Step { kind: "dose", min_gap: :weeks(4) },
    Step {
      kind: "dose",
      min_gap: :weeks(8),
      max_gap,
      if_early,
      waits: [:from_step(0, :weeks(16))],
    },
  ])
}

const two_doses = "dose 2027-01-04, dose 2027-02-01"

test "a step is too early until its wait from an earlier step is over" {
  expect judged(doses(), two_doses).status == offer(2, "dose", "2027-04-26")

  found = judged(doses(), "{two_doses}, dose 2027-03-29")
  expect found.verdicts[2] == :too_early(2, date("2027-04-26"), restarted_wait: false)
  expect found.status == offer(2, "dose", "2027-04-26")
  expect judged(doses(), "{two_doses}, dose 2027-04-26").status == :complete
}

test "an event that's only early for a further wait restarts the minimum gap" {
  found = judged(doses(:restart_wait), "{two_doses}, dose 2027-03-29")
  expect found.verdicts[2] == :too_early(2, date("2027-04-26"), restarted_wait: true)
  expect found.status == offer(2, "dose", "2027-05-24")
}

test "a restart neither moves a further wait nor cuts it short" {
  found = judged(doses(:restart_wait), "{two_doses}, dose 2027-02-02")
  expect found.verdicts[2] == :too_early(2, date("2027-04-26"), restarted_wait: true)
  expect found.status == offer(2, "dose", "2027-04-26")
}

test "a step is put off so that the next can meet both its wait and its deadline" {
  found = judged(doses(max_gap: :weeks(10)), "dose 2027-01-04")
  expect found.status == offer(1, "dose", "2027-02-15")
  expect found.plan.map(planned => planned.date) == [date("2027-02-15"), date("2027-04-26")]

  checked = Series("Checked", [Step { kind: "dose" }, Step { kind: "check", min_gap: :weeks(14) }])
  alternatives = [doses(max_gap: :weeks(10)), checked]
  assessment = assess(alternatives, events("dose 2027-01-04"), date("2027-01-04"))
  best = try assessment.best()
  expect best.series == "Checked" and best.finish() == date("2027-04-12")
}

test "an event before the offer still counts, and leaves the series stuck" {
  assessment = assess([doses(max_gap: :weeks(10))], events(two_doses), date("2027-02-01"))
  found = assessment.progress[0]
  expect found.verdicts == [:counts(0), :counts(1)]
  expect found.status == :stuck(2, date("2027-04-12")) and found.lapses.is_empty()
  expect found.plan.is_empty() and found.finish() is none and assessment.best() is none
}

test "a step with no day lapses when its deadline passes, and is too late from then on" {
  series = doses(max_gap: :weeks(10))
  found = judged(series, "{two_doses}, dose 2027-04-12, dose 2027-04-13")
  expect found.verdicts[2..]
    == [:too_early(2, date("2027-04-26"), restarted_wait: false), :too_late(2, date("2027-04-12"))]
  expect found.status == :ended
  expect found.lapses
    == [Lapse { step: 2, earliest: date("2027-04-26"), latest: date("2027-04-12") }]
}

fn course(exam_waits_from: Size) -> Series {
  Series("Course", [
    Step { kind: "class", skip_if: :fact("licensed") },
    Step { kind: "practice" },
    Step { kind: "exam", waits: [:from_step(exam_waits_from, :weeks(8))] },
  ])
}

test "a wait from a step that was skipped doesn't apply" {
  history = events("class 2027-01-04, practice 2027-01-05")
  today = date("2027-01-05")
  expect assess([course(0)], history, today).progress[0].status == offer(2, "exam", "2027-03-01")

  found = assess([course(0)], history, today, ["licensed"]).progress[0]
  expect found.verdicts[0] == :extra(:not_due) and found.status == offer(2, "exam", "2027-01-05")
}

test "a wait from a step that isn't earlier is refused" {
  expect course(each(2, 3)) fails :wait_not_from_earlier_step("Course", 2)
}

test "a wait runs from the event that fills the step in this attempt" {
  exam = Step { kind: "exam", max_gap: :days(20), waits: [:from_step(0, :days(10))] }
  series = Series("Course", [Step { kind: "class" }, exam], :start_over)
  expect judged(series, "class 0, class 30, exam 35").verdicts[2]
    == :too_early(1, day(40), restarted_wait: false)
}

test "only the restarted wait holds back a new attempt, even if a further wait is longer" {
  exam = Step {
    kind: "exam",
    min_gap: :days(10),
    max_gap: :days(20),
    if_early: :restart_wait,
    waits: [:from_step(0, :days(50))],
  }

  series = Series("Course", [Step { kind: "class" }, exam], :start_over)
  expect judged(series, "class 0, class 21").verdicts[1] == :counts(0)

  found = judged(series, "class 0, exam 15, class 24, class 25")
  expect found.verdicts[2..] == [:too_early(0, day(25), restarted_wait: false), :counts(0)]
  expect found.lapses == [Lapse { step: 1, earliest: day(50), latest: day(20) }]
}

test "two waits that only fit around February put off a long series until then" {
  first: List<Step> = [
    Step { kind: "check" },
    Step { kind: "check", max_gap: :days(30), waits: [:from_step(0, :months(1))] },
    Step { kind: "check", max_gap: :days(30), waits: [:from_step(0, :days(60))] },
  ]

  monthly = Step { kind: "check", min_gap: :months(1), max_gap: :months(2) }
  series = Series("Checks", first + List.filled(357, monthly))
  found = assess([series], [], date("2027-01-08")).progress[0]
  expect found.status == offer(0, "check", "2027-01-29")
  expect found.plan[..3].map(planned => planned.date)
    == ["2027-01-29", "2027-02-28", "2027-03-30"].map(text => date(text))
  expect found.finish() == date("2056-12-28")
}
