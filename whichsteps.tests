import ./src/helpers { day, events, offer }

fn repeated(name: Str, kind: Str, count: Size, days_apart: Size) -> Series {
  Series(name, List.filled(count, Step { kind, min_gap: :days(days_apart), max_gap: :days(60) }))
}

fn best_name(alternatives: [Series], history: Str, today: Int) -> Text? {
  assessment = assess(alternatives, events(history), day(today))
  (try assessment.best()).series
}

test "each series judges the same events for itself" {
  assessment = assess(
    [repeated("Slow", "class", 2, 30), repeated("Fast", "class", 3, 7)],
    events("class 0, class 7"),
    day(7),
  )
  expect assessment.progress[0].verdicts
    == [:counts(0), :too_early(1, day(30), restarted_wait: false)]
  expect assessment.progress[1].verdicts == [:counts(0), :counts(1)]
}

test "the soonest finish wins, even with more steps to do" {
  alternatives = [repeated("Two", "class", 2, 30), repeated("Three", "class", 3, 7)]
  expect best_name(alternatives, "class 0", 22) == "Three"
  expect best_name(alternatives, "class 0", 24) == "Two"
}

test "a tie goes to the fewest steps left, and then to the first series" {
  alternatives = [
    repeated("Three", "class", 3, 7),
    repeated("Two", "class", 2, 14),
    repeated("Twin", "class", 2, 14),
  ]
  expect best_name(alternatives, "", 0) == "Two"
}

test "a complete series beats one that could finish today, and the first completed stays best" {
  alternatives = [repeated("Exam", "exam", 1, 0), repeated("Class", "class", 1, 0)]
  expect best_name(alternatives, "class 5", 5) == "Class"
  expect best_name(alternatives, "class 5, exam 6", 9) == "Class"
}

test "a series that has ended is never the best" {
  alternatives = [repeated("Class", "class", 2, 1), repeated("Exam", "exam", 9, 50)]
  expect best_name(alternatives, "class 0", 61) == "Exam"
  expect best_name(alternatives, "class 0, exam 0", 61) is none
  expect best_name([], "class 0", 0) is none
}

fn course() -> Series {
  Series("Course", [
    Step { kind: "class", substitutes: ["intensive"], skip_if: :fact("licensed") },
    Step { kind: "practice", min_gap: :days(5), skip_if: :counted("intensive", at_least: 1) },
    Step { kind: "exam", min_gap: :days(10), max_gap: :days(20) },
  ])
}

test "when the first step is skipped, the next has no wait" {
  found = assess([course()], events("class 0"), day(1), facts: ["licensed"]).progress[0]
  expect found.skipped == [0] and found.verdicts == [:extra(:not_due)]
  expect found.status == offer(1, "practice", "day 1")
}

test "after a skipped step, the gaps run from the last event that counts" {
  found = assess([course()], events("intensive 0"), day(1)).progress[0]
  expect found.skipped == [1]
  expect found.status == offer(2, "exam", "day 10", "day 20")
}

test "the skipped steps are those before where the series stands, whatever its status" {
  optional = Step { kind: "tour", skip_if: :fact("returning") }
  exam = Step { kind: "exam", max_gap: :days(5) }
  steps: List<Step> = [optional, Step { kind: "class" }, optional, exam, optional]
  (if_late, history, today, status, skipped) = each(
    (IfLate.end, "", 0, "open", List<Size>.filled(1, 0)),
    (:end, "class 0", 5, "open", [0, 2]),
    (:end, "class 0", 6, "ended", [0, 2]),
    (:start_over, "class 0", 6, "open", [0]),
    (:end, "class 0, exam 5", 6, "complete", [0, 2, 4]),
  )

  series = Series("Induction", steps, if_late)
  found = assess([series], events(history), day(today), ["returning"]).progress[0]
  expect found.status.name == status and found.skipped == skipped
}

test "the plan leaves out the steps that it will skip, but doesn't assume a substitute" {
  refresher = Step { kind: "refresher", skip_if: :counted("class", at_least: 1) }
  assessment = assess([course(), Series("Short", [Step { kind: "class" }, refresher])], [], day(0))
  expect assessment.progress.map(found => found.plan.size) == [3, 1]
}

test "a series whose steps are all skipped is complete, and is the best" {
  waived = Series("Waived", [Step { kind: "exam", skip_if: :fact("licensed") }])
  done = repeated("Class", "class", 1, 0)
  assessment = assess(each([done, waived], [waived, done]), events("class 0"), day(0), ["licensed"])
  best = try assessment.best()
  expect best.series == "Waived" and best.status == :complete and best.finish() is none
}

test "of two series whose steps are all skipped, the first is the best" {
  steps: List<Step> = [Step { kind: "exam", skip_if: :fact("licensed") }]
  assessment = assess([Series("First", steps), Series("Second", steps)], [], day(0), ["licensed"])
  expect assessment.best()?.series == "First"
}

test "the finish is that of the attempt under way, even if giving it up would be quicker" {
  series = Series(
    "Course",
    [
      Step { kind: "class", substitutes: ["webinar"] },
      Step { kind: "exam", max_gap: :days(5) },
      Step { kind: "placement", min_gap: :days(90), skip_if: :counted("class", at_least: 1) },
    ],
    if_late: :start_over,
  )

  expect assess([series], events("webinar 0"), day(0)).progress[0].finish() == day(90)
  expect assess([series], events("webinar 0"), day(6)).progress[0].finish() == day(6)
}

test "an event after today is refused, if there's a series to judge it under" {
  history = events("class 0, class 9")
  expect assess([course()], history, day(8)) fails FutureEvent { event: 1, date: day(9) }
  expect assess([], history, day(8)).progress.is_empty()
}

test "repeating a step doesn't buy time for the next one" {
  steps: List<Step> = [Step { kind: "class" }, Step { kind: "exam", max_gap: :days(30) }]
  series = Series("Course", steps, each(IfLate.end, :start_over))
  expect assess([series], events("class 25, exam 40"), day(40)).progress[0].status == :complete

  found = assess([series], events("class 0, class 25, exam 40"), day(40)).progress[0]
  expect found.verdicts[1..] == [:extra(:not_due), :too_late(1, day(30))]
}

test "a fact that skips a step which was done can undo a complete series" {
  series = Series("Course", [
    Step { kind: "class" },
    Step { kind: "practice", skip_if: :fact("experienced") },
    Step { kind: "exam", max_gap: :days(30) },
  ])

  history = events("class 0, practice 25, exam 50")
  expect assess([series], history, day(60)).progress[0].status == :complete
  expect assess([series], history, day(60), ["experienced"]).progress[0].status == :ended
}

test "a later waiver leaves a completion standing if the series is also given without the skip" {
  practice = Step { kind: "practice" }
  waivable = Step { ..practice, skip_if: :fact("experienced") }
  exam = Step { kind: "exam", max_gap: :days(30) }
  alternatives = [
    Series("Waivable", [Step { kind: "class" }, waivable, exam]),
    Series("Full", [Step { kind: "class" }, practice, exam]),
  ]

  assessment =
    assess(alternatives, events("class 0, practice 25, exam 50"), day(60), ["experienced"])
  best = try assessment.best()
  expect best.series == "Full" and best.status == :complete
}

test "the best series doesn't foresee a skip that a substitute would earn" {
  alternatives = [course(), repeated("Exams", "exam", 2, 12)]
  expect best_name(alternatives, "", 0) == "Exams"
  expect best_name(alternatives, "intensive 0", 0) == "Course"
}
