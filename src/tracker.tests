import ./due { PastYear9999 }
import ./helpers { date, day, events }
import ./series { Step }

fn verdicts(series: Series, history: Str) -> List<Verdict> {
  var tracker = Tracker(series), found = List<Verdict>()
  for position, event in events(history) { found.push(tracker.record(event, position)) }
  found
}

const class = Step { kind: "class", substitutes: ["webinar"] }
const exam = Step { kind: "exam", min_gap: :days(10) }

test "a step counts from the day that its minimum gap ends" {
  expect verdicts(Series("Course", [class, exam]), "class 0, exam 9, exam 10")
    == [:counts(0), :too_early(1, day(10), restarted_wait: false), :counts(1)]
}

test "each early event restarts the wait, if its step says so" {
  series = Series("Course", [class, Step { ..exam, if_early: :restart_wait }])
  expect verdicts(series, "class 0, exam 9, exam 10, exam 20") == [
    :counts(0),
    :too_early(1, day(10), restarted_wait: true),
    :too_early(1, day(19), restarted_wait: true),
    :counts(1),
  ]
}

test "a substitute fills a step" {
  expect verdicts(Series("Course", [class, exam]), "webinar 0") == [:counts(0)]
}

test "the first step has nothing to wait for" {
  expect verdicts(Series("Course", [exam, exam]), "exam 0") == [:counts(0)]
}

test "two steps with no gap between them still take two events" {
  expect verdicts(Series("Course", [class, class]), "class 0, class 0") == [:counts(0), :counts(1)]
}

test "an event that isn't needed is extra, and leaves the wait alone" {
  series = Series("Course", [class, Step { ..exam, if_early: :restart_wait }])
  expect verdicts(series, "exam 0, class 1, class 5, exam 11, exam 30")
    == [:extra(:not_due), :counts(0), :extra(:not_due), :counts(1), :extra(:series_over)]
}

test "a wait that runs off the calendar is a failure" {
  series = Series("Course", [class, exam])
  var tracker = Tracker(series)
  expect tracker.record(Event { kind: "class", date: date("9999-12-25") }, 0) fails PastYear9999 {
    series: "Course",
    step: 1,
  }
}

const timed_exam = Step { ..exam, max_gap: :days(15) }

test "a step counts through the day that its maximum gap ends" {
  expect verdicts(Series("Course", [class, timed_exam]), "class 0, exam 15")
    == [:counts(0), :counts(1)]
}

test "a missed deadline ends the series" {
  expect verdicts(Series("Course", [class, timed_exam]), "class 0, exam 16, class 17, exam 27")
    == [:counts(0), :too_late(1, day(15)), :extra(:series_over), :too_late(1, day(15))]
}

test "a series can start over after a missed deadline" {
  series = Series("Course", [class, timed_exam], if_late: :start_over)
  expect verdicts(series, "class 0, exam 16, class 17, exam 27, exam 28")
    == [:counts(0), :too_late(1, day(15)), :counts(0), :counts(1), :extra(:series_over)]
}

test "a late event begins the new attempt if it suits the first step" {
  series = Series("Course", [timed_exam, timed_exam], if_late: :start_over)
  expect verdicts(series, "exam 0, exam 16, exam 26") == [:counts(0), :counts(0), :counts(1)]
}

test "a restarted wait doesn't move the deadline" {
  series = Series("Course", [class, Step { ..timed_exam, if_early: :restart_wait }])
  expect verdicts(series, "class 0, exam 5, exam 15")[2] == :counts(1)
  expect verdicts(series, "class 0, exam 5, exam 16")[2] == :too_late(1, day(15))
}

test "a wait that's restarted past the deadline misses it at once" {
  steps: List<Step> = [class, Step { ..timed_exam, if_early: :restart_wait }]
  expect verdicts(Series("Course", steps), "class 0, exam 6, exam 15, exam 16")[1..] == [
    :too_early(1, day(10), restarted_wait: true),
    :too_early(1, day(16), restarted_wait: false),
    :too_late(1, day(15)),
  ]

  expect verdicts(Series("Course", steps, :start_over), "class 0, exam 6, class 15, class 16")[2..]
    == [:too_early(0, day(16), restarted_wait: false), :counts(0)]
}
