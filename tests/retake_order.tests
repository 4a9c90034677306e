// Which goes first, when a retake and an event for the step that's due would each count on one day.

import whichsteps { Gap, Progress, Series, Step, Verdict, assess }
import /src/helpers { date, events, judged, offer, replaced, taught }

const class = Step { kind: "class", is_renewable: true }
const practice = Step { kind: "practice", is_renewable: true }
const exam = Step { kind: "exam", min_gap: :weeks(2) }

// Runs the test on every listing of the history. The verdicts are put back in the order given.
fn in_any_order(series: Series, history: Str) -> Progress {
  given = events(history)
  var order = List<Size>()
  for position in 0..given.size { order.insert(each(0..=position), position) }
  found = assess([series], order.map(position => given[position]), given[given.size - 1].date)
  var progress = copy found.progress[0]
  for listed, position in order {
    progress.verdicts[position] = found.progress[0].verdicts[listed]
  }

  progress
}

test "a retake goes first if the event would still count, so following the plan completes it" {
  course = Series("Course", [class, practice, exam], time_limit: :months(6))
  history = "class 2027-01-04, class 2027-06-25, practice 2027-06-25"
  if each(false, true) {
    found = in_any_order(course, "{history}, exam 2027-07-09")
    expect found.verdicts == [replaced, :counts(0), :counts(1), :counts(2)]
    expect found.status == :complete and found.finish() == date("2027-07-09")
  } else {
    expect in_any_order(course, history).status == offer(2, "exam", "2027-07-09", "2027-12-25")
  }
}

fn again(gap: Gap) -> Series {
  Series("Again", [practice, Step { kind: "test", min_gap: gap }, Step { kind: "practice" }])
}

test "an event for a later step isn't taken as a retake that puts off the step that's due" {
  found =
    in_any_order(again(:weeks(1)), "practice 2027-01-08, test 2027-01-15, practice 2027-01-15")
  expect found.verdicts == [:counts(0), :counts(1), :counts(2)]
  expect found.status == :complete and found.finish() == date("2027-01-15")
}

test "an event goes first if the retake would make it too early" {
  found = in_any_order(taught(), "class 2027-01-05, class 2027-02-01, exam 2027-02-01")
  expect found.verdicts == [:counts(0), :extra(:series_over), :counts(1)]
  expect found.status == :complete
}

test "a retake goes first if the event is too early anyway" {
  found = in_any_order(taught(), "class 2027-01-05, class 2027-01-12, exam 2027-01-12")
  expect found.verdicts
    == [replaced, :counts(0), :too_early(1, date("2027-01-26"), restarted_wait: false)]
  expect found.status == offer(1, "exam", "2027-01-26", "2027-04-12")
}

test "the first listed goes first if the retake suits a later step" {
  series = again(:days(0))
  expect judged(series, "practice 2027-01-04, test 2027-01-08, practice 2027-01-08").status
    == :complete

  found = judged(series, "practice 2027-01-04, practice 2027-01-08, test 2027-01-08")
  expect found.verdicts == [replaced, :counts(0), :counts(1)]
  expect found.status == offer(2, "practice", "2027-01-08")
}

test "the first listed goes first if the retake would make another step due" {
  lab = Step { kind: "lab", min_gap: :months(2), skip_if: :counted("class", at_least: 1) }
  series = Series("With a lab", [Step { ..class, substitutes: ["webinar"] }, lab, exam])
  passed = judged(series, "class 2027-01-04, exam 2027-01-25, webinar 2027-01-25")
  expect passed.verdicts == [:counts(0), :counts(2), :extra(:series_over)]
  expect passed.status == :complete

  found = judged(series, "class 2027-01-04, webinar 2027-01-25, exam 2027-01-25")
  expect found.verdicts == [replaced, :counts(0), :extra(:not_due)]
  expect found.status == offer(1, "lab", "2027-03-25")
}

test "a retake goes first even if it makes a step after the one that's due too early" {
  waiting = Step { kind: "exam", waits: [:from_step(0, :weeks(2))] }
  found = in_any_order(
    Series("Course", [class, Step { kind: "practice" }, waiting]),
    "class 2027-01-04, class 2027-02-01, practice 2027-02-01, exam 2027-02-01",
  )
  expect found.verdicts
    == [replaced, :counts(0), :counts(1), :too_early(2, date("2027-02-15"), restarted_wait: false)]
  expect found.status == offer(2, "exam", "2027-02-15")
}

test "a further wait from the retake can make the event too early, unless it's no time at all" {
  (gap, verdict) = each((Gap.days(1), Verdict.extra(:series_over)), (:months(0), :counts(0)))
  series = Series("Course", [class, Step { kind: "exam", waits: [:from_step(0, gap)] }])
  expect in_any_order(series, "class 0, class 5, exam 5").verdicts[1..] == [verdict, :counts(1)]
}

test "an event goes first if the retake would take its wait off the calendar" {
  expect in_any_order(taught(), "class 9999-12-01, class 9999-12-18, exam 9999-12-18").status
    == :complete
}

test "a skipped step is a later step too, before or after the one that's due" {
  skipped = Step { kind: "review", substitutes: ["class"], skip_if: :none_of([]) }
  quiz = Step { kind: "quiz" }
  series = Series("Course", each([class, skipped, quiz], [class, quiz, skipped]))
  expect judged(series, "class 0, quiz 5, class 5").verdicts[2] == :extra(:series_over)
  expect judged(series, "class 0, class 5, quiz 5").verdicts[1] == :counts(0)
}

test "the first listed retake that wins goes first, even if another is listed before it" {
  series = Series("Course", [
    Step { ..class, substitutes: ["webinar", "video", "book"] },
    Step { kind: "quiz" },
    Step { kind: "webinar" },
  ])

  expect judged(series, "class 0, quiz 5, webinar 5, book 5, video 5").verdicts
    == [replaced, :counts(1), :counts(2), :counts(0), :extra(:series_over)]
}
