// The rules that span several of the package's calls.

import time { Date }
import ./src/plan { as_counted }
import ./src/rules { is_completion }
import ./src/soonest { plan_is_soonest }
import ./src/subject { Subject }
import ./whichsteps { Counted, Event, Series, assess }

// No series can finish before the one that's picked, however its remaining steps are timed, if
// they're done with their own kinds. A best series with no finish date was skipped altogether.
pub proof fn best_cannot_be_beaten(
  alternatives: [Series],
  history: [Event],
  today: Date,
  facts: [Text],
  dates: Map<Text, Date>,
  other: Size,
  rest: [Counted],
) {
  require other < alternatives.size
  require assess(alternatives, history, today, facts, dates) returns found
    and found.progress[other].status is :open(next)
    and is_completion(
      alternatives[other],
      Subject { facts, dates },
      found.progress[other].counted,
      rest,
    )
    and every entry in rest { entry.date >= next.earliest }

  claim assess(alternatives, history, today, facts, dates).best() is some(best)
    and rest.last() is some(last)
    and if best.finish() is some(finish) {
      finish <= last.date
    } else {
      best.status is :complete and best.counted.is_empty()
    }

  progress = assess(alternatives, history, today, facts, dates).progress[other]
  :open(offer) = progress.status else return
  plan_is_soonest(
    alternatives[other],
    Subject { facts, dates },
    progress.counted,
    offer.earliest,
    as_counted(progress.plan),
    rest,
  )
}
