// How the events of one day are fitted to the steps.

import whichsteps { Series, Step }
import /src/helpers { day, judged, offer }

test "a day's events count even if they're listed newest first" {
  series = Series("Course", [Step { kind: "theory" }, Step { kind: "practice" }])
  found = judged(series, "practice 1, theory 1")
  expect found.verdicts == [:counts(1), :counts(0)]
  expect found.status == :complete and found.finish() == day(1)
}

test "the events that can't count are judged after those that can" {
  exam = Step { kind: "exam", min_gap: :days(10), max_gap: :days(15), if_early: :restart_wait }
  found = judged(Series("Course", [Step { kind: "class" }, exam], :start_over), "exam 1, class 1")
  expect found.verdicts == [:too_early(1, day(11), restarted_wait: true), :counts(0)]
  expect found.status == offer(1, "exam", "day 11", "day 16")
}

test "the first listed takes a step, even if the other choice would get further" {
  class = Step { kind: "class", substitutes: ["webinar"] }
  series = Series("Course", [class, Step { kind: "webinar" }])
  expect judged(series, "class 1, webinar 1").status == :complete

  found = judged(series, "webinar 1, class 1")
  expect found.verdicts == [:counts(0), :extra(:not_due)]
  expect found.status == offer(1, "webinar", "day 1")
}

test "the first listed takes a step, whichever of its kinds that is" {
  exam = Step { kind: "exam", substitutes: ["oral", "essay"] }
  series = Series("Course", [Step { kind: "class" }, exam])
  kinds =
    each(["exam", "oral"], ["oral", "exam"], ["oral", "essay"], ["essay", "oral"], ["oral", "oral"])
  expect judged(series, "tour 1, {kinds[0]} 1, {kinds[1]} 1, class 1").verdicts
    == [:extra(:series_over), :counts(1), :extra(:series_over), :counts(0)]
}

test "a minimum gap of a day makes a step follow another" {
  series = Series("Course", [Step { kind: "theory" }, Step { kind: "practice", min_gap: :days(1) }])
  expect judged(series, "practice 1, theory 1").verdicts
    == [:too_early(1, day(2), restarted_wait: false), :counts(0)]
}

test "a day's events are fitted to a new attempt if the deadline has passed" {
  steps: List<Step> = [Step { kind: "theory" }, Step { kind: "practice", max_gap: :days(3) }]
  expect judged(Series("Course", steps, :start_over), "practice 9, theory 9, theory 1").verdicts
    == [:counts(1), :counts(0), :extra(:expired)]
}

test "the plan doesn't foresee that one of today's substitutes will take a step" {
  series = Series("Course", [
    Step { kind: "theory" },
    Step { kind: "practice", substitutes: ["simulator"] },
    Step { kind: "exam", min_gap: :days(10), skip_if: :counted("practice", at_least: 1) },
  ])

  expect judged(series, "simulator 1").finish() == day(1)
  expect judged(series, "simulator 1, theory 1, practice 1").finish() == day(11)
  expect judged(series, "theory 1, practice 1, simulator 1").status == :complete
}
