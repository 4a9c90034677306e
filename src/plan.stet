// Looks ahead from where a series stands to its finish, doing each step with its own kind.

import time { Date }
import ./series { Series }
import ./subject { Subject }
import ./timing { Link, last_workable_day, soonest_timing }
import ./tracker { Counted, Window, end_of_waits, next_required_step, position_of }

pub data Planned { step: Size, kind: Text, date: Date }

// `plan` gives each remaining step its earliest date in any timing that finishes the attempt.
// `latest` is the first step's last date in any, or none if that step has no deadline.
pub data Outlook { plan: List<Planned>, latest: Date? }

// Returns none if no timing finishes the attempt. `window` is that of the step that's due.
pub fn look_ahead(
  series: Series,
  subject: Subject,
  counted: [Counted],
  window: Window,
  today: Date,
) -> Outlook? {
  attempt = draft(series, subject, counted, window.step, window.first_day_from(today))
  next = counted.size
  if series.is_plain() {
    return Outlook {
      plan: attempt[next..].map(entry => planned(entry, entry.date)),
      latest: window.latest,
    }
  }

  links = links_of(series, attempt, next)
  days = try soonest_timing(links, attempt.map(entry => entry.date.day_number()), fixed: next)
  plan = List.filled_by(attempt.size - next, index => {
    planned(attempt[next + index], Date.from_day_number(days[next + index]))
  })

  deadline = window.latest else return Outlook { plan, latest: none }
  latest = last_workable_day(links, days, next, deadline.day_number())
  Outlook { plan, latest: Date.from_day_number(latest) }
}

fn planned(entry: Counted, date: Date) -> Planned {
  Planned { step: entry.step, kind: entry.kind, date }
}

// The whole attempt, with each remaining step as soon as its waits are over, whatever deadlines
// that misses. No condition looks at dates, so every other timing has the same steps.
fn draft(
  series: Series,
  subject: Subject,
  counted: [Counted],
  first: Size,
  start: Date,
) -> List<Counted> {
  var attempt = copy counted, step = first, date = start
  loop {
    attempt.push(Counted { step, event: planned_position, kind: series.steps[step].kind, date })
    step = next_required_step(series, subject, attempt) else return attempt
    date = end_of_waits(series, subject, attempt, step)
  }
}

// What ties the attempt's entries, from `next` on, to earlier ones. The waits go forward and the
// deadlines come back, so that one round carries a delay along a whole chain of either. A wait
// from a named date needs no link, since the draft keeps it and no day moves earlier.
fn links_of(series: Series, attempt: [Counted], next: Size) -> List<Link> {
  var waits = List<Link>(), deadlines = List<Link>()
  for at in max(next, 1)..attempt.size {
    step = series.steps[attempt[at].step]
    waits.push(Link { kind: :wait, gap: step.min_gap, leader: at - 1, follower: at })
    for wait in step.waits {
      if wait is :from_step(earlier, gap) and position_of(attempt[..at], earlier) is some(leader) {
        waits.push(Link { kind: :wait, gap, leader, follower: at })
      }
    }

    if step.max_gap is some(gap) {
      deadlines.push(Link { kind: :deadline, gap, leader: at, follower: at - 1 })
    }
  }

  // No step comes after the last, so it's enough for that one to be within the time limit.
  if series.time_limit is some(gap) {
    deadlines.push(Link { kind: :deadline, gap, leader: attempt.size - 1, follower: 0 })
  }

  waits + deadlines.reversed()
}

// A planned event isn't in the history, and nothing reads the position that it's given.
const planned_position = 0

pub spec fn as_counted(plan: [Planned]) -> [Counted] {
  plan.map(entry => Counted {
    step: entry.step,
    event: planned_position,
    kind: entry.kind,
    date: entry.date,
  })
}
