import ./helpers { date, day, events }
import ./series { Step }

fn verdicts(series: Series, history: Str) -> List<Verdict> {
  var tracker = Tracker(series), found = List<Verdict>()
  for position, event in events(history) { found.push(tracker.record(event, position)) }
  found
}

const class = Step { kind: "class", substitutes: ["webinar"] }
const exam = Step { kind: "exam", min_gap: :days(10) }

test "a step counts from the day that its minimum gap ends" {
  expect verdicts(Series("Course", [class, exam]), "class 0, exam 9, exam 10")
    == [:counts(0), :too_early(1, day(10), restarted_wait: false), :counts(1)]
}

test "each early event restarts the wait, if its step says so" {
  series = Series("Course", [class, Step { ..exam, if_early: :restart_wait }])
  expect verdicts(series, "class 0, exam 9, exam 10, exam 20") == [
    :counts(0),
    :too_early(1, day(10), restarted_wait: true),
    :too_early(1, day(19), restarted_wait: true),
    :counts(1),
  ]
}

test "a substitute fills a step" {
  expect verdicts(Series("Course", [class, exam]), "webinar 0") == [:counts(0)]
}

test "the first step has nothing to wait for" {
  expect verdicts(Series("Course", [exam, exam]), "exam 0") == [:counts(0)]
}

test "two steps with no gap between them still take two events" {
  expect verdicts(Series("Course", [class, class]), "class 0, class 0") == [:counts(0), :counts(1)]
}

test "an event that isn't needed is extra, and leaves the wait alone" {
  series = Series("Course", [class, Step { ..exam, if_early: :restart_wait }])
  expect verdicts(series, "exam 0, class 1, class 5, exam 11, exam 30")
    == [:extra(:not_due), :counts(0), :extra(:not_due), :counts(1), :extra(:series_over)]
}

test "a wait that runs off the calendar is a failure" {
  series = Series("Course", [class, exam])
  var tracker = Tracker(series)
  expect tracker.record(Event { kind: "class", date: date("9999-12-25") }, 0) fails PastYear9999 {
    series: "Course",
    step: 1,
  }
}
