// A program that uses the package. There are two ways to a forklift certificate, and a trainee
// wants to know what to book next.

import time { Date }
import whichsteps { Event, Progress, Series, Step, Verdict, assess }

fn routes() -> List<Series> {
  theory = Step { kind: "theory", substitutes: ["webinar"], skip_if: :fact("licensed abroad") }
  practice = Step {
    kind: "practice",
    substitutes: ["simulator"],
    min_gap: :weeks(2),
    if_early: :restart_wait,
  }

  exam = Step { kind: "exam", min_gap: :weeks(1), max_gap: :months(2) }
  daily_practice = Step { kind: "practice", min_gap: :days(1), max_gap: :days(3) }

  [
    Series("Standard", [theory, practice, practice, exam], if_late: :start_over),
    Series("Intensive", [theory, daily_practice, daily_practice, daily_practice, exam]),
  ]
}

// The package numbers steps from 0, and people number them from 1.
fn describe(verdict: Verdict) -> Text {
  match verdict {
    :counts(step) => "counts as step {step + 1}"
    :too_early(step, earliest, restarted_wait) => {
      effect = if restarted_wait { "restarted" } else { "didn't restart" }
      "too early for step {step + 1} (from {earliest}), and {effect} the wait"
    }
    :too_late(step, latest) => "too late for step {step + 1} (by {latest})"
    :extra(:not_due | :series_over) => "extra"
    :extra(:expired) => "expired when the series started over"
    :extra(:replaced) => "replaced by a retake"
  }
}

fn advice(best: Progress) -> Text {
  :open(next) = best.status else return "{best.series} is complete."
  finish = best.finish() else panic("an open series has a plan")
  deadline = if next.latest is some(latest) { " to {latest}" } else { "" }
  "Book {next.kinds.join(" or ")} from {next.earliest}{deadline}. {best.series} can finish on {finish}."
}

fn main() {
  history = [
    Event { kind: "webinar", date: Date { year: 2027, month: 1, day: 4 } },
    Event { kind: "practice", date: Date { year: 2027, month: 1, day: 6 } },
    Event { kind: "practice", date: Date { year: 2027, month: 1, day: 20 } },
    Event { kind: "theory", date: Date { year: 2027, month: 1, day: 25 } },
    Event { kind: "simulator", date: Date { year: 2027, month: 2, day: 5 } },
  ]

  assessment = assess(routes(), history, Date { year: 2027, month: 2, day: 8 })
  for progress in assessment.progress {
    Console.print("{progress.series} ({progress.status.name})")
    for position, event in history {
      Console.print("  {event.date} {event.kind}: {describe(progress.verdicts[position])}")
    }
  }

  Console.print(if assessment.best() is some(best) { advice(best) } else { "No route is left." })
}
