import ./helpers { date, day, events, offer }
import ./series { IfLate, Step }

fn course(if_late: IfLate = :end) -> Series {
  Series(
    "Course",
    [
      Step { kind: "class" },
      Step {
        kind: "practice",
        substitutes: ["simulator"],
        min_gap: :days(10),
        max_gap: :days(20),
        if_early: :restart_wait,
      },
      Step { kind: "exam", min_gap: :weeks(1) },
    ],
    if_late,
  )
}

test "with no history, the first step is offered today" {
  progress = judge(course(), [], day(5))
  expect progress.status == offer(0, "class", "day 5")
  expect progress.plan == [
    Planned { step: 0, kind: "class", date: day(5) },
    Planned { step: 1, kind: "practice", date: day(15) },
    Planned { step: 2, kind: "exam", date: day(22) },
  ]

  expect progress.finish() == day(22)
}

test "the window never opens in the past, and closes after its last day" {
  history = events("class 0")
  expect judge(course(), history, day(0)).status
    == offer(1, "practice or simulator", "day 10", "day 20")
  expect judge(course(), history, day(20)).status
    == offer(1, "practice or simulator", "day 20", "day 20")

  missed = judge(course(), history, day(21))
  expect missed.status == :ended and missed.plan.is_empty() and missed.finish() is none
  expect missed.lapses == [Lapse { step: 1, earliest: day(10), latest: day(20) }]
  expect missed.verdicts == [:counts(0)]
}

test "a restarted wait puts off the window and the finish" {
  progress = judge(course(), events("class 0, simulator 4"), day(4))
  expect progress.status == offer(1, "practice or simulator", "day 14", "day 20")
    and progress.finish() == day(21)
}

test "starting over expires what had counted" {
  progress = judge(course(:start_over), events("class 0, practice 21"), day(30))
  expect progress.verdicts == [:extra(:expired), :too_late(1, day(20))]
  expect progress.status is :open(NextStep { step: 0, .. }) and progress.counted.is_empty()
  expect progress.finish() == day(47)
}

test "verdicts line up with a history that isn't sorted" {
  progress = judge(course(), events("exam 17, practice 10, exam 16, class 0"), day(99))
  expect progress.verdicts
    == [:counts(2), :counts(1), :too_early(2, day(17), restarted_wait: false), :counts(0)]
  expect progress.counted.map(entry => entry.event) == [3, 1, 0]
  expect progress.status == :complete and progress.finish() == day(17)
}

test "an event after today is refused" {
  expect judge(course(), events("class 0, practice 10"), day(9)) fails FutureEvent { event: 1, .. }
}

test "at the end of the calendar, a deadline is left out and a wait is a failure" {
  start = date("9999-12-14")
  progress = judge(course(), [Event { kind: "class", date: start }], start)
  expect progress.status is :open(NextStep { latest: none, .. })
  expect progress.finish() == date("9999-12-31")
  expect judge(course(), [], date("9999-12-15")) fails PastYear9999 { step: 2, .. }
}
