// Proves what a retake does to a result, in terms of the series, the history and the result.

part of progress

// A step is filled by one event at most, and a replaced event fills none.
pub proof fn step_is_filled_once(series: Series, history: [Event], today: Date, subject: Subject) {
  require judge(series, history, today, subject) returns _

  spec progress = judge(series, history, today, subject)

  claim progress.counted.all_distinct(entry => entry.step)
  claim every position, verdict in progress.verdicts {
    every other in 0..position {
      not (verdict is :counts(_) and progress.verdicts[other] == verdict)
    }
  }

  claim every entry in progress.counted { progress.verdicts[entry.event] is not :extra(:replaced) }

  steps_rise(series, subject, progress.counted)
}

// Nothing is replaced in a series with no renewable step.
pub proof fn only_renewable_steps_are_renewed(
  series: Series,
  history: [Event],
  today: Date,
  subject: Subject,
) {
  require judge(series, history, today, subject) returns _
  require every step in series.steps { not step.is_renewable }

  claim every verdict in judge(series, history, today, subject).verdicts {
    verdict is not :extra(:replaced)
  }

  run = replay_of(series, history, subject) else return
  replay_replaces_nothing(series, subject, history, run, history.size)
}

proof fn replay_replaces_nothing(
  series: Series,
  subject: Subject,
  history: [Event],
  run: Replay,
  turns: Size,
) {
  require run.is_replay_of(series, subject, history), turns <= history.size
  require every step in series.steps { not step.is_renewable }

  claim if replayed(series, subject, history, run.order[..turns]) is some(tracker) {
    tracker.replaced.is_empty()
  }

  if turns == 0 { return }
  replay_replaces_nothing(series, subject, history, run, turns - 1)
  turn_is_taken(series, subject, history, run.order, run.judged, turns - 1)
}

// A retake that's added on a day with no other event takes the older event's place, and nothing
// else that had counted or lapsed changes. The claims of `judge` then say what follows from
// `counted`.
pub proof fn retake_renews_step(
  series: Series,
  history: [Event],
  subject: Subject,
  event: Event,
  extended: [Event],
) {
  require extended == history + [event], every other in history { other.date < event.date }
  require judge(series, history, event.date, subject) returns before
    and due_window(series, history, event.date, subject) is some(window)
    and window.is_renewed_by(series, before.counted, event)
  require judge(series, extended, event.date, subject) returns _

  spec earlier = judge(series, history, event.date, subject)
  spec later = judge(series, extended, event.date, subject)

  claim earlier.counted.last() is some(older)
    and later.verdicts[older.event] is :extra(:replaced)
    and later.verdicts[history.size] == :counts(older.step)
    and later.counted
      == earlier.counted[..earlier.counted.size - 1]
        + [Counted { step: older.step, event: history.size, kind: event.kind, date: event.date }]
    and later.lapses == earlier.lapses

  at = history.size
  prove is_insertion(history, at, extended) and extended[at] == event
  prove replay_of(series, extended, subject) is some(run) and run.order.has(at)
  added = insertion_of(series, subject, history, at, extended) else return
  (short, long) = (added.short.replay, added.long.replay)
  latest_event_is_last(added)
  take_turn(added.long, at)
  prove long.order[..at + 1] == long.order
  reached = added.long.after(at) else return
  now = advanced(reached, event.date) else return
  prove earlier.reports(short.tracker, event.date)
  offering = advanced(short.tracker, event.date) else return
  advance_keeps_alike(short.tracker, reached, at, event.date, event.date)
  prove every entry in offering.counted { entry.event < at }
  prove now.counted == offering.counted
  prove now.is_renewed_by(event)
  prove identical(advanced(long.tracker, event.date), some(long.tracker))
  prove later.reports(long.tracker, event.date)
}

proof fn latest_event_is_last(added: Insertion) {
  require added.is_listed_last()
  require every other in added.short.history { other.date < added.event().date }

  claim added.turn == added.at
  claim added.long.after(added.at) is some(reached)
    and reached.is_sound()
    and are_alike(added.short.replay.tracker, reached, added.at)

  // Otherwise an event of an earlier day would be judged after it.
  if added.turn < added.at {
    prove added.long.event(added.at) == added.short.history[added.long.position(added.at)]
  }

  replays_keep_in_step(added, added.at)
}
