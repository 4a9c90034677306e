// The rules that span several of the package's calls.

import time { Date }
import ./src/due { Window }
import ./src/plan { as_counted }
import ./src/progress { due_window, looks_ahead }
import ./src/specs/rules { finishes_from, keeps_ahead }
import ./src/subject { Subject }
import ./whichsteps { Counted, Event, Progress, Series, assess }

// No series can finish before the one that's picked, however its remaining steps are timed, if
// they're done with their own kinds. A best series with no finish date was skipped altogether.
pub proof fn best_cannot_be_beaten(
  alternatives: [Series],
  history: [Event],
  today: Date,
  facts: [Text],
  dates: Map<Text, Date>,
  other: Size,
  rest: List<Counted>,
) {
  require other < alternatives.size
  require assess(alternatives, history, today, facts, dates) returns found
    and due_window(alternatives[other], history, today, Subject { facts, dates }) is some(window)
    and finishes_from(
      alternatives[other],
      Subject { facts, dates },
      found.progress[other].counted,
      window.earliest,
      rest,
    )

  claim assess(alternatives, history, today, facts, dates).best() is some(best)
    and rest.last() is some(last)
    and if best.finish() is some(finish) {
      finish <= last.date
    } else {
      best.status is :complete and best.counted.is_empty()
    }

  progress = assess(alternatives, history, today, facts, dates).progress[other]
  subject = Subject { facts, dates }
  due = due_window(alternatives[other], history, today, subject) else return
  plan_is_soonest(progress, alternatives[other], subject, due, rest)

  // So this series' own plan finishes no later, and the best finishes no later than that.
  prove progress.finish() is some(own) and own <= rest[rest.size - 1].date
}

proof fn plan_is_soonest(
  progress: Progress,
  series: Series,
  subject: Subject,
  window: Window,
  rest: List<Counted>,
) {
  require looks_ahead(progress.status, progress.plan, series, subject, progress.counted, window)
  require finishes_from(series, subject, progress.counted, window.earliest, rest)

  claim progress.status is :open(_) and keeps_ahead(as_counted(progress.plan), rest)
}
