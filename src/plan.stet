// Looks ahead from where a series stands to its finish, doing each step with its own kind.

part proofs/plan_is_best

import time { Date, DayNumber }
import ./due { Window, end_of_waits, next_required_step, position_of }
import ./event { Counted }
import ./gap { reach_agrees_with_dates }
import ./proofs/draft_is_soonest {
  draft_is_soonest, is_draft, is_drafted, is_rival, same_steps_are_due,
}
import ./series { Series, Wait }
import ./specs/rules {
  are_in_step_order, are_waits_over, deadline, each_follows, finishes_from, follows_at,
  follows_series, is_next_step, is_on_time, is_over, is_overdue, keeps_ahead, plain_step_has_a_day,
  steps_rise,
}
import ./subject { MissingDate, Subject }
import ./timing { Link, is_no_later, is_timing, last_workable_day, soonest_timing }

pub data Planned { step: Size, kind: Text, date: Date }

// `plan` gives each remaining step its earliest date in any timing that finishes the attempt.
// `latest` is the first step's last date in any, or none if that step has no deadline.
pub data Outlook { plan: List<Planned>, latest: Date? }

// Returns none if no timing finishes the attempt. `window` has the days, from today on, on which
// the step that's due would count.
pub fn look_ahead(
  series: Series,
  subject: Subject,
  counted: [Counted],
  window: Window,
) -> Outlook? {
  proved require is_due(series, subject, counted, window)

  claim if succeeds { is_outlook(result, series, subject, counted, window) }
  claim if fails MissingDate { .. } { subject.lacks_date_for(series) }

  attempt = draft(series, subject, counted, window.step, window.earliest)
  next = counted.size
  if series.is_plain() {
    plan = attempt[next..].map(entry => planned(entry, entry.date))
    proof plain_draft_is_outlook(series, subject, counted, window, attempt, Outlook {
      plan,
      latest: window.latest,
    })

    return Outlook { plan, latest: window.latest }
  }

  links = links_of(series, attempt, next)
  floor = attempt.map(entry => entry.date.day_number())
  soonest = soonest_timing(links, floor, fixed: next)
  proof soonest_timing_is_best(series, subject, counted, window, attempt, links, floor, soonest)
  days = try soonest
  plan = List.filled_by(attempt.size - next, index => {
    planned(attempt[next + index], Date.from_day_number(days[next + index]))
  })

  prove as_counted(plan) == retimed(attempt, days)[next..]
  last_day = window.latest else return Outlook { plan, latest: none }
  latest = last_workable_day(links, days, next, last_day.day_number())
  proof last_workable_day_is_last(
    series, subject, counted, window, attempt, links, floor, days, latest,
  )
  Outlook { plan, latest: Date.from_day_number(latest) }
}

fn planned(entry: Counted, date: Date) -> Planned {
  Planned { step: entry.step, kind: entry.kind, date }
}

// The whole attempt, with each remaining step as soon as its waits are over, whatever deadlines
// that misses. No condition looks at dates, so every other timing has the same steps.
fn draft(
  series: Series,
  subject: Subject,
  counted: [Counted],
  first: Size,
  start: Date,
) -> List<Counted> {
  proved require follows_series(series, subject, counted)
    and is_next_step(series, subject, counted, first)
  proved require are_waits_over(series.steps[first], subject, counted, start)

  claim if fails MissingDate { .. } { subject.lacks_date_for(series) }
  claim if succeeds {
    is_draft(series, subject, result, counted.size) and resumes(result, counted, first, start)
  }

  proof steps_rise(series, subject, counted)
  var attempt = copy counted, step = first, date = start
  loop {
    decreases series.steps.size - step

    // No entry so far waits longer than it has to, which is why no timing can be sooner.
    invariant every at in counted.size..attempt.size {
      is_drafted(series, subject, attempt, counted.size, at)
    }

    spec before = attempt
    attempt.push(Counted { step, event: planned_position, kind: series.steps[step].kind, date })
    proof draft_grows(series, subject, before, attempt, counted.size)
    step = next_required_step(series, subject, attempt) else return attempt
    date = end_of_waits(series, subject, attempt, step)
  }
}

// What ties the attempt's entries, from `next` on, to earlier ones. The waits go forward and the
// deadlines come back, so that one round carries a delay along a whole chain of either. A wait
// from a named date needs no link, since the draft keeps it and no day moves earlier.
fn links_of(series: Series, attempt: [Counted], next: Size) -> List<Link> {
  proved require next < attempt.size and are_in_step_order(attempt)
  proved require every at in next..attempt.size { attempt[at].step < series.steps.size }

  claim every link: Link { result.has(link) == is_link_of(series, attempt, next, link) }

  var waits = List<Link>(), deadlines = List<Link>()
  for at in max(next, 1)..attempt.size {
    invariant every link: Link {
      waits.has(link) == (is_wait_of(series, attempt, next, link) and link.follower < at)
    }

    invariant every link: Link {
      deadlines.has(link) == (is_max_gap_of(series, attempt, next, link) and link.leader < at)
    }

    step = series.steps[attempt[at].step]
    waits.push(Link { kind: :wait, gap: step.min_gap, leader: at - 1, follower: at })
    spec before = waits
    for done, wait in step.waits {
      invariant every link: Link {
        waits.has(link)
          == (before.has(link)
            or (link.follower == at and is_among(step.waits[..done], attempt, link)))
      }

      if wait is :from_step(earlier, gap) and position_of(attempt[..at], earlier) is some(leader) {
        waits.push(Link { kind: :wait, gap, leader, follower: at })
      }
    }

    if step.max_gap is some(gap) {
      deadlines.push(Link { kind: :deadline, gap, leader: at, follower: at - 1 })
    }
  }

  // No step comes after the last, so it's enough for that one to be within the time limit.
  if series.time_limit is some(gap) {
    deadlines.push(Link { kind: :deadline, gap, leader: attempt.size - 1, follower: 0 })
  }

  waits + deadlines.reversed()
}

// A planned event isn't in the history, and nothing reads the position that it's given.
const planned_position = 0

pub spec fn as_counted(plan: [Planned]) -> [Counted] {
  plan.map(entry => Counted {
    step: entry.step,
    event: planned_position,
    kind: entry.kind,
    date: entry.date,
  })
}

// Whether `window` is for the step that's due, and only has days on which that would count.
pub spec fn is_due(series: Series, subject: Subject, counted: [Counted], window: Window) -> Bool {
  follows_series(series, subject, counted)
    and is_next_step(series, subject, counted, window.step)
    and are_waits_over(series.steps[window.step], subject, counted, window.earliest)
    and window.latest == deadline(series, counted, window.step)
    and if series.is_plain() { window.earliest <= (window.latest else window.earliest) }
}

// There's an outlook exactly if some timing finishes from the window's first day on, and then it
// has the bounds of them all.
pub spec fn is_outlook(
  outlook: Outlook?,
  series: Series,
  subject: Subject,
  counted: [Counted],
  window: Window,
) -> Bool {
  opaque

  if outlook is some(ahead) {
    is_plan(as_counted(ahead.plan), series, subject, counted, window)
      and is_last_start(ahead.latest, series, subject, counted, window)
  } else {
    not series.is_plain() and every rest: List<Counted> {
      not finishes_from(series, subject, counted, window.earliest, rest)
    }
  }
}

// Whether `plan` finishes the attempt, and no timing that does so has any step sooner.
pub spec fn is_plan(
  plan: [Counted],
  series: Series,
  subject: Subject,
  counted: [Counted],
  window: Window,
) -> Bool {
  finishes_from(series, subject, counted, window.earliest, plan)
    and plan[0].step == window.step
    and plan[0].date <= (window.latest else plan[0].date)
    and (if series.is_plain() { plan[0].date == window.earliest })
    and every rest: List<Counted> {
      if finishes_from(series, subject, counted, window.earliest, rest) { keeps_ahead(plan, rest) }
    }
}

// Whether `latest` is the last day that any timing begins on. It's the deadline itself for a plain
// series, or if there's none.
pub spec fn is_last_start(
  latest: Date?,
  series: Series,
  subject: Subject,
  counted: [Counted],
  window: Window,
) -> Bool {
  if series.is_plain() or window.latest is none { return latest == window.latest }
  last = latest else return false
  last <= (window.latest else last)
    and (any rest: List<Counted> {
      finishes_from(series, subject, counted, window.earliest, rest) and rest[0].date == last
    })
    and every rest: List<Counted> {
      if finishes_from(series, subject, counted, window.earliest, rest) { rest[0].date <= last }
    }
}
