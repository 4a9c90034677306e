// Proves what a retake does to a result, in terms of the series, the history and the result.

part of progress

// A step is filled by one event at most, and a replaced event fills none.
pub proof fn step_is_filled_once(series: Series, history: [Event], today: Date, subject: Subject) {
  require judge(series, history, today, subject) returns _

  spec progress = judge(series, history, today, subject)

  claim progress.counted.all_distinct(entry => entry.step)
  claim every position, verdict in progress.verdicts {
    every other in 0..position {
      not (verdict is :counts(_) and progress.verdicts[other] == verdict)
    }
  }

  claim every entry in progress.counted { progress.verdicts[entry.event] is not :extra(:replaced) }

  steps_rise(series, subject, progress.counted)
}

// Nothing is replaced in a series with no renewable step.
pub proof fn only_renewable_steps_are_renewed(
  series: Series,
  history: [Event],
  today: Date,
  subject: Subject,
) {
  require judge(series, history, today, subject) returns _
  require every step in series.steps { not step.is_renewable }

  claim every verdict in judge(series, history, today, subject).verdicts {
    verdict is not :extra(:replaced)
  }

  run = replay_of(series, history, subject) else return
  replay_replaces_nothing(series, subject, history, run, history.size)
}

proof fn replay_replaces_nothing(
  series: Series,
  subject: Subject,
  history: [Event],
  run: Replay,
  turns: Size,
) {
  require run.is_replay_of(series, subject, history), turns <= history.size
  require every step in series.steps { not step.is_renewable }

  claim if replayed(series, subject, history, run.order[..turns]) is some(tracker) {
    tracker.replaced.is_empty()
  }

  if turns == 0 { return }
  replay_replaces_nothing(series, subject, history, run, turns - 1)
  turn_is_taken(series, subject, history, run.order, run.judged, turns - 1)
}

// A retake that's added on a day with no other event takes the older event's place, and nothing
// else that had counted or lapsed changes. The claims of `judge` then say what follows from
// `counted`.
pub proof fn retake_renews_step(
  series: Series,
  history: [Event],
  subject: Subject,
  event: Event,
  extended: [Event],
) {
  require extended == history + [event], every other in history { other.date < event.date }
  require judge(series, history, event.date, subject) returns before
    and due_window(series, history, event.date, subject) is some(window)
    and window.is_renewed_by(series, before.counted, event)
  require judge(series, extended, event.date, subject) returns _

  spec earlier = judge(series, history, event.date, subject)
  spec later = judge(series, extended, event.date, subject)

  claim earlier.counted.last() is some(older)
    and later.verdicts[older.event] is :extra(:replaced)
    and later.verdicts[history.size] == :counts(older.step)
    and later.counted
      == earlier.counted[..earlier.counted.size - 1]
        + [Counted { step: older.step, event: history.size, kind: event.kind, date: event.date }]
    and later.lapses == earlier.lapses

  short = replay_of(series, history, subject) else return
  long = replay_of(series, extended, subject) else return
  at = history.size
  latest_event_is_last(series, subject, history, extended, short, long)
  turn_is_taken(series, subject, extended, long.order, long.judged, at)
  prove long.order[..at + 1] == long.order
  reached = replayed(series, subject, extended, long.order[..at]) else return
  now = advanced(reached, event.date) else return
  prove earlier.reports(short.tracker, event.date)
  offering = advanced(short.tracker, event.date) else return
  advance_keeps_alike(short.tracker, reached, at, event.date, event.date)
  prove every entry in offering.counted { entry.event < at }
  prove now.counted == offering.counted
  prove now.is_renewed_by(event)
  prove identical(advanced(long.tracker, event.date), some(long.tracker))
  prove later.reports(long.tracker, event.date)
}

proof fn latest_event_is_last(
  series: Series,
  subject: Subject,
  history: [Event],
  extended: [Event],
  short: Replay,
  long: Replay,
) {
  require extended.size == history.size + 1, extended[..history.size] == history
  require every other in history { other.date < extended[history.size].date }
  require short.is_replay_of(series, subject, history), long.is_replay_of(series, subject, extended)

  claim long.order[history.size] == history.size
  claim replayed(series, subject, extended, long.order[..history.size]) is some(reached)
    and reached.is_sound()
    and are_alike(short.tracker, reached, history.size)

  at = history.size
  prove long.order.has(at)
  replays_keep_in_step(series, subject, history, extended, at, short, long, at)
}
