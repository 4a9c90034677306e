// Judges a dated history against alternative series of steps, picks the series that finishes
// soonest, and gives the next step's window.

pub module

import time { Date }
import ./src/condition
import ./src/due
import ./src/event
import ./src/gap
import ./src/plan
import ./src/progress { judge }
import ./src/series
import ./src/subject { Subject, no_dates }

// What the user defines.
pub type Series = series.Series
pub type Step = series.Step
pub type Wait = series.Wait
pub type Gap = gap.Gap
pub type Condition = condition.Condition
pub type IfEarly = series.IfEarly
pub type IfLate = series.IfLate
pub type Event = event.Event

// What an assessment holds.
pub type Progress = progress.Progress
pub type Status = progress.Status
pub type NextStep = progress.NextStep
pub type Planned = plan.Planned
pub type Verdict = event.Verdict
pub type ExtraReason = event.ExtraReason
pub type Counted = event.Counted
pub type Lapse = event.Lapse

// Failures.
pub type InvalidSeries = series.InvalidSeries
pub type FutureEvent = progress.FutureEvent
pub type MissingDate = subject.MissingDate
pub type PastYear9999 = due.PastYear9999

// `progress` has an entry for each series, in the order that they were given.
pub data Assessment { progress: List<Progress> }

// Judges a history under each series, as of `today`. The history can be in any order, but where a
// kind suits two steps or a step has substitutes, the listing of a day can matter, so add new
// events at the end. `facts` says what's true of the subject, for the conditions that skip steps,
// and `dates` has the named dates that steps wait from.
pub fn assess(
  alternatives: [Series],
  history: [Event],
  today: Date,
  facts: [Text] = [],
  dates: Map<Text, Date> = no_dates,
) -> Assessment fails FutureEvent | MissingDate | PastYear9999 {
  // Only a condition that's nested deeply enough to fill the stack can stop it.
  claim never panics except ["deep recursion"]
  claim terminates

  // Any date that a series names has to be given.
  spec lacks_date =
    alternatives.any(alternative => Subject { facts, dates }.lacks_date_for(alternative))
  claim (fails MissingDate { .. }) == lacks_date

  // No series is judged on an event that's still to come.
  claim (fails FutureEvent { .. })
    == (not lacks_date and not alternatives.is_empty() and history.any(event => event.date > today))

  // So each of judge's claims holds for each series.
  claim if succeeds {
    result.progress.size == alternatives.size and every index, alternative in alternatives {
      result.progress[index] == judge(alternative, history, today, Subject { facts, dates })
    }
  }

  given = Subject { facts, dates }
  given.check_dates(alternatives)
  Assessment {
    progress: alternatives.map(alternative => judge(alternative, history, today, given)),
  }
}

// Returns the series that finished first or can finish soonest, or none if each is stuck or has
// ended. A tie goes to the one with the fewest steps left, and then to the one that was given
// first.
pub fn Assessment.best(self) -> read Progress? {
  claim (result is none) == @progress.all(other => other.status is :stuck(_, _) | :ended)
  claim if result is some(chosen) {
    @progress.has(chosen) and chosen.status is :open(_) | :complete
  }

  claim if result is some(chosen) {
    every other in @progress { not finishes_before(other, chosen) }
  }

  // It outranks every series before it, and none after it outranks it.
  claim if result is some(chosen) {
    any at in 0..@progress.size { @progress[at] == chosen and is_first_best(@progress, at) }
  }

  var best: read Progress? = none
  spec var best_at = 0
  for at, candidate in @progress {
    invariant if best is some(leader) {
      0 <= best_at < at
        and @progress[best_at] == leader
        and leader.status is :open(_) | :complete
        and is_first_best(@progress[..at], best_at)
    } else {
      every other in @progress[..at] { other.status is :stuck(_, _) | :ended }
    }

    if candidate.status is :stuck(_, _) | :ended { continue }
    if best is some(leader) and not is_ahead(candidate, leader) { continue }
    best = candidate
    spec best_at = at
  }

  best
}

// A series with no finish date had every step skipped, and nothing is sooner than that.
fn is_ahead(a: Progress, b: Progress) -> Bool {
  b_finish = b.finish() else return false
  a_finish = a.finish() else return true
  (a_finish, a.plan.size) < (b_finish, b.plan.size)
}

spec fn finishes_before(a: Progress, b: Progress) -> Bool {
  b_finish = b.finish() else return false
  a_finish = a.finish() else return a.status is :complete
  a_finish < b_finish
}

spec fn is_first_best(progress: [Progress], best: Int) -> Bool {
  chosen = progress.get(best) else return false
  every at, other in progress {
    if other.status is :open(_) | :complete {
      if at < best { outranks(chosen, other) } else { not outranks(other, chosen) }
    }
  }
}

spec fn outranks(a: Progress, b: Progress) -> Bool {
  b_finish = b.finish() else return false
  a_finish = a.finish() else return true
  a_finish < b_finish or (a_finish == b_finish and a.plan.size < b.plan.size)
}
