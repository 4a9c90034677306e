// What follows when a restarted wait passes the deadline, and the series starts over.

import whichsteps { Lapse, Series, Step, assess }
import /src/helpers { day, events, judged, offer }

const repeat = Step {
  kind: "dose",
  min_gap: :days(10),
  max_gap: :days(15),
  if_early: :restart_wait,
}

fn doses() -> Series {
  Series("Doses", [Step { kind: "dose" }, repeat], :start_over)
}

fn course() -> Series {
  Series("Course", [Step { kind: "class" }, Step { ..repeat, kind: "exam" }], :start_over)
}

fn lapse() -> Lapse { Lapse { step: 1, earliest: day(17), latest: day(16) } }

test "a new attempt waits until the restarted wait is over" {
  found = judged(doses(), "dose 1, dose 7")
  expect found.verdicts == [:extra(:expired), :too_early(1, day(11), restarted_wait: true)]
  expect found.lapses == [lapse()]
  expect found.status == offer(0, "dose", "day 17")
  expect found.plan.map(planned => planned.date) == [day(17), day(27)]
}

test "the best series is chosen with that wait in mind" {
  checked = Series("Checked", [Step { kind: "dose" }, Step { kind: "check", min_gap: :days(20) }])
  assessment = assess([doses(), checked], events("dose 1, dose 7"), day(7))
  best = try assessment.best()
  expect best.series == "Checked" and best.finish() == day(21)
}

test "an event that suits both the first step and the missed one restarts the wait again" {
  found = judged(doses(), "dose 1, dose 7, dose 8")
  expect found.verdicts[2] == :too_early(0, day(17), restarted_wait: true)
  expect found.lapses == [lapse()]
  expect found.status == offer(0, "dose", "day 18") and found.finish() == day(28)
}

test "the new attempt can begin on the day that the wait ends" {
  found = judged(doses(), "dose 1, dose 7, dose 17")
  expect found.verdicts[2] == :counts(0) and found.status == offer(1, "dose", "day 27", "day 32")
}

test "an event that suits only one of those steps restarts nothing" {
  found = judged(course(), "class 1, exam 7, class 9, exam 10")
  expect found.verdicts[2..] == [
    :too_early(0, day(17), restarted_wait: false),
    :too_early(1, day(17), restarted_wait: false),
  ]

  expect found.status == offer(0, "class", "day 17") and found.finish() == day(27)
}

test "another restart goes by the missed step's gap and kinds, and leaves the lapse's dates alone" {
  class = Step { kind: "class", substitutes: ["mock"], min_gap: :days(99), if_early: :restart_wait }
  exam = Step { ..repeat, kind: "exam", substitutes: ["mock"] }
  series = Series("Course", [class, exam], :start_over)
  found = judged(series, "class 1, exam 7, mock 8, class 9, exam 10, exam 17, mock 17")
  expect found.verdicts[2..] == [
    :too_early(0, day(17), restarted_wait: true),
    :too_early(0, day(18), restarted_wait: false),
    :too_early(1, day(17), restarted_wait: false),
    :too_late(1, day(16)),
    :too_early(0, day(18), restarted_wait: true),
  ]

  expect found.lapses == [lapse()] and found.status is :open(next) and next.earliest == day(27)
}

test "the step that waits is the first that isn't skipped" {
  waived = Step { kind: "briefing", skip_if: :fact("briefed") }
  series = Series("Doses", [waived, Step { kind: "dose" }, repeat], :start_over)
  found = assess([series], events("dose 1, dose 7, dose 8"), day(8), ["briefed"]).progress[0]
  expect found.verdicts[2] == :too_early(1, day(17), restarted_wait: true)
  expect found.status == offer(1, "dose", "day 18")
}

test "a deadline that simply passes holds nothing back" {
  found = judged(doses(), "dose 1, dose 20")
  expect found.verdicts == [:extra(:expired), :counts(0)]
  expect found.status == offer(1, "dose", "day 30", "day 35")
}
