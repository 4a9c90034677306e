// Proves what becomes of one event that's added for the step that's due. The claims are here, and
// the argument is in the other files of this folder, whose lemmas only use those listed earlier.
//
// It compares the short replay, of the history, with the long one, which has the added event too.
// A turn is the judging of one event. The added event "changes a turn" if it goes before the retake
// that had that turn in the short replay.
//
// 1. one_day.stet: Once none of a day's events would count, judging them lets nothing new count. An
//    event that has counted still does at the end of its day.
// 2. insertion.stet: The two replays keep in step until the added event's own turn, or one that it
//    changes.
// 3. later_turns.stet: Any events that are left at its turn are from today. If none would count,
//    then by 1 and 2, the window was open at that turn just if it's open in the offer.
// 4. in_window.stet: So an event in the window counts, if it changes no turn. If it does change
//    one, it takes that turn, or the next after a retake that leaves it counting.
// 5. outside_window.stet: An event outside the window has the last turn. So it meets the tracker
//    that made the offer, which finds it too early or too late.

part of progress

// A suitable event on a day of the offered window counts, wherever it's listed in the history.
pub proof fn offer_is_honored(
  series: Series,
  history: [Event],
  today: Date,
  subject: Subject,
  event: Event,
  at: Size,
  extended: [Event],
) {
  require at <= history.size, extended == history[..at] + [event] + history[at..]
  require judge(series, history, today, subject) returns before
    and before.status is :open(next)
    and next.includes(event)
  require judge(series, extended, event.date, subject) returns _

  spec earlier = judge(series, history, today, subject)
  spec later = judge(series, extended, event.date, subject)

  claim later.verdicts[at] is :counts(_)

  // If it's listed last, it fills the offered step, and not an earlier one of the same day.
  claim if at == history.size {
    earlier.status is :open(offer) and later.verdicts[at] == :counts(offer.step)
  }

  timely_event_counts(series, history, today, subject, event, at, extended)
}

// So does any that meets its step's waits and deadline, even outside the offer or in a stuck
// series.
pub proof fn timely_event_counts(
  series: Series,
  history: [Event],
  today: Date,
  subject: Subject,
  event: Event,
  at: Size,
  extended: [Event],
) {
  require at <= history.size, extended == history[..at] + [event] + history[at..]
  require judge(series, history, today, subject) returns _
  require due_window(series, history, today, subject) is some(window)
    and window.includes(series, event)
  require judge(series, extended, event.date, subject) returns _

  spec later = judge(series, extended, event.date, subject)

  claim later.verdicts[at] is :counts(_)

  // If it's listed last, it fills the step that was due, and not an earlier one of the same day.
  claim if at == history.size {
    due_window(series, history, today, subject) is some(offer)
      and later.verdicts[at] == :counts(offer.step)
  }

  offered = due_window(series, history, today, subject) else return
  prove is_insertion(history, at, extended) and extended[at] == event
  prove replay_of(series, extended, subject) is some(run) and run.order.has(at)
  added = insertion_of(series, subject, history, at, extended) else return
  event_in_window_counts(added, today, offered)
  count_stands_for_the_day(added.long, added.turn, extended.size, event.date)
}

// Until its step's waits are over, and through its deadline, the event is too early. Its verdict
// says whether it restarted the wait, and if it didn't, nothing changes. There are two exceptions:
// an event that's only early because of a retake on its own day, and one that may itself be a
// retake, on the day of the restart that lapsed its attempt.
pub proof fn early_event_is_reported(
  series: Series,
  history: [Event],
  today: Date,
  subject: Subject,
  event: Event,
  extended: [Event],
) {
  require extended == history + [event]
  require judge(series, history, today, subject) returns _
  require due_window(series, history, today, subject) is some(window)
    and window.suits(series, event)
    and today <= event.date < window.earliest
    and not window.has_closed_by(event.date)
  require not is_made_early_by_retake(series, history, subject, event)
  require not judge(series, history, today, subject).may_take_as_retake(event, series, history)
  require judge(series, extended, event.date, subject) returns _

  spec earlier = judge(series, history, today, subject)
  spec later = judge(series, extended, event.date, subject)

  claim due_window(series, history, today, subject) is some(offer)
    and later.verdicts[history.size] is :too_early(step, earliest, restarted_wait)
    and step == offer.step
    and earliest == offer.earliest
    and restarted_wait == earlier.is_restarted_by(event, series, offer)
    and if restarted_wait {
      later.waits_from(
        due_window(series, extended, event.date, subject),
        event.date,
        series,
        earlier,
        offer,
      )
    } else {
      later.status == earlier.status
    }

  added_event_is_judged_last(series, history, today, subject, event, extended)
  due = due_window(series, history, today, subject) else return
  if earlier.is_restarted_by(event, series, due) { return }
  prove due_window(series, extended, event.date, subject) == due
    and later.counted == earlier.counted
  status_follows_from_window(earlier, later, series, subject, due)
}

// Whether the event would have filled a step, had a retake of its own day not made it too early.
spec fn is_made_early_by_retake(
  series: Series,
  history: [Event],
  subject: Subject,
  event: Event,
) -> Bool {
  run_of(series, history, subject) is some(run)
    and any turn in 0..run.turns() { run.is_changed_on(turn, event, at: run.turns()) }
}

// A day's retakes are judged before its early events. So if one of those made the series start
// over, a retake on that same day can still renew the attempt before.
spec fn Progress.may_take_as_retake(self, event: Event, series: Series, history: [Event]) -> Bool {
  @counted.is_empty()
    and (any step in series.steps { step.is_renewable and is_suitable(step, event.kind) })
    and @lapses.last() is some(lapse)
    and any position, other in history {
      other.date == event.date
        and @verdicts.get(position) is some(verdict)
        and says_restarted(verdict, lapse.step)
    }
}

// The step whose minimum gap an early event may restart. For a new attempt, that's the missed one.
spec fn Progress.waiting_step(self, offer: Window) -> Size {
  if @counted.is_empty() and @lapses.last() is some(missed) { missed.step } else { offer.step }
}

spec fn Progress.is_restarted_by(self, event: Event, series: Series, offer: Window) -> Bool {
  step = series.steps.get(@waiting_step(offer)) else return false
  if @counted.is_empty() and not @lapses.is_empty() {
    is_suitable(step, event.kind)
  } else {
    step.if_early is :restart_wait
  }
}

// Whether the minimum gap for `earlier`'s window runs from `start` in the one that's due `now`. If
// that took away its last day, it has lapsed, and any new attempt waits for it.
spec fn Progress.waits_from(
  self,
  now: Window?,
  start: Date,
  series: Series,
  earlier: Progress,
  offer: Window,
) -> Bool {
  restart_end =
    series.steps.get(earlier.waiting_step(offer))?.min_gap.after(start) else return false
  earliest = max(offer.earliest, restart_end)
  if offer.latest is some(latest) and offer.has_a_day() and earliest > latest {
    return @lapses == earlier.lapses + [Lapse { step: offer.step, earliest, latest }]
      and if now is some(next) { next.earliest == earliest and next.latest is none }
  }

  now == Window { ..offer, earliest, restart_end } and @lapses == earlier.lapses
}

// After its step's deadline, the event is too late, unless it's taken for a new attempt's first.
pub proof fn late_event_is_reported(
  series: Series,
  history: [Event],
  today: Date,
  subject: Subject,
  event: Event,
  extended: [Event],
) {
  require extended == history + [event]
  require judge(series, history, today, subject) returns _
  require due_window(series, history, today, subject) is some(window)
    and window.suits(series, event)
    and window.has_closed_by(event.date)
  require judge(series, extended, event.date, subject) returns _

  spec later = judge(series, extended, event.date, subject)

  claim due_window(series, history, today, subject) is some(offer)
    and later.has_missed(offer, history.size, series)

  added_event_is_judged_last(series, history, today, subject, event, extended)
}

// A new attempt is only held back if the missed step had no day, and its wait had restarted.
spec fn Progress.has_missed(self, offer: Window, position: Int, series: Series) -> Bool {
  latest = offer.latest else return false
  verdict = @verdicts.get(position) else return false
  match verdict {
    :counts(_) => series.if_late is :start_over and @counted.size == 1
    :too_early(_, earliest, _) =>
      series.if_late is :start_over and offer.restart_end == earliest and not offer.has_a_day()
    else => verdict == :too_late(offer.step, latest)
  }
}

spec fn NextStep.includes(self, event: Event) -> Bool {
  @kinds.has(event.kind) and @earliest <= event.date and event.date <= (@latest else event.date)
}
