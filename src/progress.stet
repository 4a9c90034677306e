// Judges a whole history under one series, and looks ahead to its finish.

part turns, specs/replayed, specs/run, proofs/restarts, proofs/retakes
part proofs/added_event/offers, proofs/added_event/one_day, proofs/added_event/insertion
part proofs/added_event/later_turns, proofs/added_event/in_window, proofs/added_event/outside_window

import time { Date }
import ./backlog { Backlog }
import ./condition { only_kinds_matter }
import ./due { PastYear9999, Window }
import ./event { Counted, Event, Lapse, Verdict }
import ./kind_index { KindIndex }
import ./plan { Outlook, Planned, as_counted, is_last_start, is_outlook, is_plan, look_ahead }
import ./proofs/draft_is_soonest { same_steps_are_due }
import ./series { Series, Step }
import ./specs/rules {
  are_separate_events, are_waits_over, deadline, first_step_is_behind, first_unfilled,
  follows_series, is_end_of_waits, is_excused, is_finished, is_next_step, is_suitable, keeps_ahead,
  lists_skipped, marks_exactly, steps_rise, suits_later_step, waits_stay_over,
}
import ./subject { MissingDate, Subject }
import ./tracker { RetakeEffect, Tracker, advanced }

// Where a subject stands in one series.
pub data Progress {
  series: Text,
  status: Status,
  verdicts: List<Verdict>,  // One for each event, in the order that the history gave them.
  counted: List<Counted>,   // In the order of the steps.
  skipped: List<Size>,      // The steps that have been passed over so far.
  lapses: List<Lapse>,
  plan: List<Planned>,  // Each step that remains, done with its own kind on its earliest date.
}

pub type Status =
  | open(NextStep)
  | stuck(step: Size, latest: Date?)  // This step is due, but no timing finishes the attempt.
  | complete
  | ended

// An event of any of these kinds counts on any day from `earliest` through `latest`. Those are the
// first and last days from which the attempt can finish, so other days may count too.
pub data NextStep { step: Size, kinds: List<Text>, earliest: Date, latest: Date? }

pub data FutureEvent { event: Size, date: Date }

FutureEvent is Shown {
  fn text(self) -> Text { "history[{@event}] is dated {@date}, which is after today" }
}

// The date of the last step, whether it's done or planned. It's none if the series is stuck or has
// ended, or if every step was skipped.
pub fn Progress.finish(self) -> Date? {
  match @status {
    :open(_) => @plan.last()?.date
    :complete => @counted.last()?.date
    :stuck(_, _) | :ended => none
  }
}

pub fn judge(
  series: Series,
  history: [Event],
  today: Date,
  subject: Subject = Subject {},
) -> Progress fails FutureEvent | MissingDate | PastYear9999 {
  claim (fails FutureEvent { .. }) == history.any(event => event.date > today)
  claim if fails MissingDate { .. } { subject.lacks_date_for(series) }
  claim never panics except ["deep recursion"]
  claim terminates
  claim if succeeds { result.series == series.name }

  // What counts is in order, of a suitable kind, and neither early nor late.
  claim if succeeds { follows_series(series, subject, result.counted) }
  claim if succeeds and result.status is :complete { is_finished(series, subject, result.counted) }
  claim if succeeds {
    lists_skipped(series, subject, result.counted, result.skipped)
  }

  // An event fills at most one step, and its verdict says which.
  claim if succeeds { are_separate_events(result.counted, history) }
  claim if succeeds {
    result.verdicts.size == history.size and marks_exactly(result.verdicts, result.counted)
  }

  // Every other verdict reaches the result too, with its dates and whether it restarted the wait.
  claim if succeeds {
    replay_of(series, history, subject) is some(run)
      and run.is_replay_of(series, subject, history)
      and reports_each(result.verdicts, run.order, run.judged)
  }

  // An event is marked as replaced exactly if a retake took its place, in any attempt.
  claim if succeeds {
    replay_of(series, history, subject) is some(run)
      and marks_replaced(result.verdicts, run.tracker.replaced)
  }

  // If a step is due, the plan and the offer look ahead from the days on which it would count.
  // proofs/restarts.stet says when the first of those is.
  claim if succeeds {
    if due_window(series, history, today, subject) is some(window) {
      is_next_step(series, subject, result.counted, window.step)
        and today <= window.earliest
        and today <= (window.latest else today)
        and window.latest == deadline(series, result.counted, window.step)
        and looks_ahead(result.status, result.plan, series, subject, result.counted, window)
    } else {
      result.status is :complete | :ended and result.plan.is_empty()
    }
  }

  // A series only ends if it's defined to, and its next step has no day left before its deadline.
  claim if succeeds and result.status is :ended {
    series.if_late is :end
      and result.lapses.last() is some(lapse)
      and is_next_step(series, subject, result.counted, lapse.step)
      and deadline(series, result.counted, lapse.step) == lapse.latest
      and max(today, lapse.earliest) > lapse.latest
  }

  // The finish is the date of the last step, done or planned.
  claim if succeeds {
    result.finish()
      == if result.status is :stuck(_, _) | :ended {
        none
      } else {
        (result.counted + as_counted(result.plan)).last()?.date
      }
  }

  // The rest of the result is where the history has led. The proofs in proofs/ build on this.
  claim if succeeds {
    replay_of(series, history, subject) is some(run)
      and identical(run.tracker.series, series)
      and identical(run.tracker.subject, subject)
      and advanced(run.tracker, today) returns _
      and result.reports(run.tracker, today)
  }

  // A mistyped year would otherwise complete a series with a step that nobody has done.
  if history.find_where(event => event.date > today) is some(event) {
    fail FutureEvent { event, date: history[event].date }
  }

  Replay { order, judged, tracker: reached } = replay(series, history, subject)

  // No event is marked as counting until it's known not to have expired.
  var verdicts = List.filled(history.size, Verdict.extra(:expired))
  for turn, position in order {
    invariant reports_each(verdicts, order[..turn], judged[..turn])
    invariant every later in turn..order.size { verdicts[order[later]] is :extra(:expired) }
    invariant every verdict in verdicts { verdict is not :counts(_) | :extra(:replaced) }

    if judged[turn] is not :counts(_) { verdicts[position] = judged[turn] }
  }

  for done, position in reached.replaced {
    invariant reports_each(verdicts, order, judged)
    invariant marks_replaced(verdicts, reached.replaced[..done])

    verdicts[position] = :extra(:replaced)
  }

  // Of the other events that filled a step, those that a fresh start has dropped stay expired.
  var tracker = reached
  tracker.advance_to(today)
  for done, entry in tracker.counted {
    invariant marks_exactly(verdicts, tracker.counted[..done])

    verdicts[entry.event] = :counts(entry.step)
  }

  (status, plan) = status_and_plan(tracker, today)
  Progress {
    series: series.name,
    status,
    verdicts,
    counted: tracker.counted,
    skipped: tracker.skipped(),
    lapses: tracker.lapses,
    plan,
  }
}

// The events' positions in the order that they were judged, each one's verdict at the time, and
// where they led.
type Replay { order: List<Size>, judged: List<Verdict>, tracker: Tracker }

// A date doesn't say what came first within a day. So each turn goes to one of the day's events
// that would count, and only if none would, to the first listed that's left.
fn replay(series: Series, history: [Event], subject: Subject) -> Replay {
  // Each event is judged once, in its turn, as things stood then.
  claim if succeeds { result.is_replay_of(series, subject, history) }
  claim if fails MissingDate { .. } { subject.lacks_date_for(series) }

  claim if succeeds {
    identical(result.tracker.series, series)
      and identical(result.tracker.subject, subject)
      and result.tracker.is_sound()
      and are_separate_events(result.tracker.counted, history)
      and is_up_to_date(result.tracker, history, result.order)
      and agrees_with(result.tracker.counted, result.order, result.judged)
      and were_replaced(result.tracker, result.order, result.judged)
  }

  var tracker = Tracker(series, subject), backlog = Backlog(history), kinds = KindIndex(series)
  var order = List<Size>(), judged = List<Verdict>()
  while backlog.first() is some(first) {
    decreases backlog.size()
    invariant identical(backlog.history, history) and judged.size == order.size
    invariant identical(tracker.series, series)
      and identical(tracker.subject, subject)
      and tracker.is_sound()
    invariant identical(kinds.series, series)
    invariant is_ordering(order, history) and order.size + backlog.size() == history.size
    invariant every position in 0..history.size { backlog.has(position) != order.has(position) }
    invariant every position, event in history {
      if backlog.has(position) {
        every earlier in order { history[earlier].date <= event.date }
      }
    }

    invariant are_separate_events(tracker.counted, history)
    invariant every entry in tracker.counted { order.has(entry.event) }
    invariant is_up_to_date(tracker, history, order)
    invariant agrees_with(tracker.counted, order, judged)
    invariant were_replaced(tracker, order, judged)
    invariant identical(replayed(series, subject, history, order), some(tracker))
    invariant verdicts_due(series, subject, history, order) == some(judged[..])
    invariant takes_turns(series, subject, history, order)

    date = history[first].date
    tracker.advance_to(date)
    position = first_to_count(edit tracker, edit kinds, backlog, date) else first
    prove history[position].date == date
    proof choice_is_next_event(tracker, backlog, order, position)
    backlog.remove(position)
    order.push(position)
    judged.push(tracker.record(history[position], position))
  }

  Replay { order, judged, tracker }
}

fn status_and_plan(tracker: Tracker, today: Date) -> (Status, List<Planned>) {
  proved require tracker.is_sound()
  proved require if tracker.stage is :due(window) { not window.has_closed_by(today) }

  claim if fails MissingDate { .. } { tracker.subject.lacks_date_for(tracker.series) }
  claim if succeeds {
    match tracker.stage {
      :due(window) => looks_ahead(
        result.0,
        result.1,
        tracker.series,
        tracker.subject,
        tracker.counted,
        window.from(today),
      )
      :complete => result.0 is :complete and result.1.is_empty()
      :ended => result.0 is :ended and result.1.is_empty()
    }
  }

  window = match tracker.stage {
    :due(window) => window
    :complete => return (:complete, [])
    :ended => return (:ended, [])
  }

  step = window.step
  proof waits_stay_over(
    tracker.series.steps[step],
    tracker.subject,
    tracker.counted,
    window.earliest,
    window.from(today).earliest,
  )
  ahead = look_ahead(tracker.series, tracker.subject, tracker.counted, window.from(today))
  Outlook { plan, latest } = take ahead else return (:stuck(step, window.latest), [])
  kinds = tracker.series.steps[step].kinds()
  (:open(NextStep { step, kinds, earliest: plan[0].date, latest }), plan)
}

// The series is stuck if no timing finishes from `window`. Otherwise the plan is the soonest that
// does, and the offer runs from its first date through the last date that any begins on.
pub spec fn looks_ahead(
  status: Status,
  plan: [Planned],
  series: Series,
  subject: Subject,
  counted: [Counted],
  window: Window,
) -> Bool {
  opaque

  claim if result {
    if status is :open(next) {
      next.step == window.step
        and plan.first()?.date == next.earliest
        and window.earliest <= next.earliest
        and (if window.latest is some(latest) { next.latest is some(last) and last <= latest })
        and series.steps.get(next.step) is some(step)
        and next.kinds == [step.kind] + step.substitutes
    } else {
      status is :stuck(_, _) and plan.is_empty()
    }
  }

  match status {
    :open(next) => next.step == window.step
      and series.steps.get(next.step) is some(step)
      and next.kinds == [step.kind] + step.substitutes
      and plan.first()?.date == next.earliest
      and next.earliest <= (next.latest else next.earliest)
      and is_plan(as_counted(plan), series, subject, counted, window)
      and is_last_start(next.latest, series, subject, counted, window)
    :stuck(step, latest) => step == window.step
      and latest == window.latest
      and plan.is_empty()
      and is_outlook(none, series, subject, counted, window)
    :complete | :ended => false
  }
}
