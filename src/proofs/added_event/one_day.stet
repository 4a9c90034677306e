// Proves what the later turns of a day can't change, within one replay.

part of progress

spec fn is_open_on(tracker: Tracker, date: Date) -> Bool {
  tracker.stage is :due(window) and window.earliest <= date
}

spec fn says_restarted(verdict: Verdict, step: Size) -> Bool {
  verdict is :too_early(own, _, true) and own == step
}

// Whether `step` is still due, or was lapsed on `date` by a restart on one of the turns before
// `end`.
spec fn waits_or_has_lapsed(
  tracker: Tracker,
  step: Size,
  history: [Event],
  run: Replay,
  end: Size,
  date: Date,
) -> Bool {
  if tracker.stage is :due(window) and not tracker.counted.is_empty() { return window.step == step }
  tracker.lapses.last()?.step == step and any turn, position in run.order {
    turn < end
      and history.get(position)?.date == date
      and run.judged.get(turn) is some(verdict)
      and says_restarted(verdict, step)
  }
}

spec fn opens_nothing_new(now: Tracker, initial: Tracker, date: Date) -> Bool {
  if is_open_on(initial, date) { return identical(now, initial) }
  not is_open_on(now, date)
    and if now.is_renewable_on(date) {
      initial.is_renewable_on(date)
        and identical(now.series, initial.series)
        and now.counted == initial.counted
        and now.stage is :due(window)
        and initial.stage is :due(first)
        and window.step == first.step
    }
}

// Once none of a day's events would count, judging them can't open or close a window that day, or
// let a retake count.
proof fn uncounted_events_open_nothing(
  series: Series,
  subject: Subject,
  history: [Event],
  run: Replay,
  start: Size,
  end: Size,
  initial: Tracker,
  date: Date,
) {
  require run.is_replay_of(series, subject, history), start <= end <= history.size
  require replayed(series, subject, history, run.order[..start]) is some(tracker)
    and identical(advanced(tracker, date), some(initial))
  require every turn in start..end {
    history[run.order[turn]].date == date and not initial.would_count(history[run.order[turn]])
  }

  claim if replayed(series, subject, history, run.order[..end]) is some(reached)
      and advanced(reached, date) is some(now) {
    opens_nothing_new(now, initial, date)
      and if initial.stage is :due(window) and not initial.counted.is_empty() {
        waits_or_has_lapsed(now, window.step, history, run, end, date)
      }
  }

  if end == start { return }
  turn = end - 1
  uncounted_events_open_nothing(series, subject, history, run, start, turn, initial, date)
  turn_is_taken(series, subject, history, run.order, run.judged, turn)
  previous = replayed(series, subject, history, run.order[..turn]) else return
  before = advanced(previous, date) else return
  after = replayed(series, subject, history, run.order[..end]) else return
  replay_has_begun_waiting(series, subject, history, run, turn, date)
  uncounted_event_opens_nothing(initial, before, after, history[run.order[turn]], run.order[turn])
}

proof fn uncounted_event_opens_nothing(
  initial: Tracker,
  before: Tracker,
  after: Tracker,
  event: Event,
  position: Size,
) {
  require opens_nothing_new(before, initial, event.date), not initial.would_count(event)
  require is_recording(before, event, position, after), has_begun_waiting(before, event.date)

  claim not before.would_count(event) and opens_nothing_new(after, initial, event.date)
  claim identical(advanced(after, event.date), some(after))

  prove not before.would_count(event)
}

// Whether the event counts, and the next step's gaps run from its date.
spec fn has_just_counted(tracker: Tracker, position: Size, step: Size, date: Date) -> Bool {
  (any entry in tracker.counted { entry.event == position and entry.step == step })
    and tracker.counted.last()?.date == date
    and tracker.is_sound()
}

// Nothing that's judged later on the same day can make an event that counts expire.
proof fn count_stands_for_the_day(
  series: Series,
  subject: Subject,
  history: [Event],
  run: Replay,
  counting: Size,
  end: Size,
  date: Date,
) {
  require run.is_replay_of(series, subject, history), counting < end <= history.size
  require run.judged[counting] is :counts(_), history[run.order[counting]].date == date
  require every event in history { event.date <= date }

  claim replayed(series, subject, history, run.order[..end]) is some(reached)
    and run.judged[counting] is :counts(step)
    and has_just_counted(reached, run.order[counting], step, date)

  turn = end - 1
  turn_is_taken(series, subject, history, run.order, run.judged, turn)
  if turn == counting { return }
  count_stands_for_the_day(series, subject, history, run, counting, turn, date)
  prove history[run.order[turn]].date == date
  previous = replayed(series, subject, history, run.order[..turn]) else return
  before = advanced(previous, date) else return
  after = replayed(series, subject, history, run.order[..end]) else return
  :counts(filled) = run.judged[counting] else return
  recording_keeps_count(
    previous,
    before,
    after,
    history[run.order[turn]],
    run.order[turn],
    run.order[counting],
    filled,
  )
}

proof fn recording_keeps_count(
  previous: Tracker,
  before: Tracker,
  after: Tracker,
  event: Event,
  position: Size,
  counting: Size,
  step: Size,
) {
  require has_just_counted(previous, counting, step, event.date)
  require identical(advanced(previous, event.date), some(before))
  require is_recording(before, event, position, after)

  claim has_just_counted(after, counting, step, event.date)
}
