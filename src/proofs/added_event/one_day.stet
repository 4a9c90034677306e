// Proves what the later turns of a day can't change, within one replay.

part of progress

spec fn is_open_on(tracker: Tracker, date: Date) -> Bool {
  tracker.stage is :due(window) and window.earliest <= date
}

spec fn says_restarted(verdict: Verdict, step: Size) -> Bool {
  verdict is :too_early(own, _, true) and own == step
}

// Whether `step` is still due, or was lapsed on `date` by a restart on one of the turns before
// `end`.
spec fn waits_or_has_lapsed(tracker: Tracker, step: Size, run: Run, end: Size, date: Date) -> Bool {
  if tracker.stage is :due(window) and not tracker.counted.is_empty() { return window.step == step }
  tracker.lapses.last()?.step == step and any turn in 0..run.turns() {
    turn < end and run.event(turn).date == date and says_restarted(run.verdict(turn), step)
  }
}

// Whether nothing could count on `date` that couldn't under `initial`, and an open window still is.
spec fn opens_nothing_new(now: Tracker, initial: Tracker, date: Date) -> Bool {
  if is_open_on(initial, date) { return identical(now, initial) }
  not is_open_on(now, date)
    and if now.is_renewable_on(date) {
      initial.is_renewable_on(date)
        and identical(now.series, initial.series)
        and now.counted == initial.counted
        and now.stage is :due(window)
        and initial.stage is :due(first)
        and window.step == first.step
    }
}

// Once none of a day's events would count, judging them can't open or close a window that day, or
// let a retake count.
proof fn uncounted_events_open_nothing(
  run: Run,
  start: Size,
  end: Size,
  initial: Tracker,
  date: Date,
) {
  require start <= end <= run.turns(), identical(run.advanced_after(start, date), some(initial))
  require every turn in start..end {
    run.event(turn).date == date and not initial.would_count(run.event(turn))
  }

  claim if run.advanced_after(end, date) is some(now) {
    opens_nothing_new(now, initial, date)
      and if initial.stage is :due(window) and not initial.counted.is_empty() {
        waits_or_has_lapsed(now, window.step, run, end, date)
      }
  }

  if end == start { return }
  turn = end - 1
  uncounted_events_open_nothing(run, start, turn, initial, date)
  take_turn(run, turn)
  before = run.advanced_after(turn, date) else return
  after = run.after(end) else return
  replay_has_begun_waiting(run.series, run.subject, run.history, run.replay, turn, date)
  uncounted_event_opens_nothing(initial, before, after, run.event(turn), run.position(turn))
}

proof fn uncounted_event_opens_nothing(
  initial: Tracker,
  before: Tracker,
  after: Tracker,
  event: Event,
  position: Size,
) {
  require opens_nothing_new(before, initial, event.date), not initial.would_count(event)
  require is_recording(before, event, position, after), has_begun_waiting(before, event.date)

  claim not before.would_count(event) and opens_nothing_new(after, initial, event.date)
  claim identical(advanced(after, event.date), some(after))

  prove not before.would_count(event)
}

// Whether the event counts, and the next step's gaps run from its date.
spec fn has_just_counted(tracker: Tracker, position: Size, step: Size, date: Date) -> Bool {
  (any entry in tracker.counted { entry.event == position and entry.step == step })
    and tracker.counted.last()?.date == date
    and tracker.is_sound()
}

// Nothing that's judged later on the same day can make an event that counts expire.
proof fn count_stands_for_the_day(run: Run, counting: Size, end: Size, date: Date) {
  require counting < end <= run.turns()
  require run.verdict(counting) is :counts(_), run.event(counting).date == date
  require every event in run.history { event.date <= date }

  claim run.after(end) is some(reached)
    and run.verdict(counting) is :counts(step)
    and has_just_counted(reached, run.position(counting), step, date)

  turn = end - 1
  take_turn(run, turn)
  if turn == counting { return }
  count_stands_for_the_day(run, counting, turn, date)
  prove run.event(turn).date == date
  previous = run.after(turn) else return
  before = advanced(previous, date) else return
  after = run.after(end) else return
  :counts(filled) = run.verdict(counting) else return
  recording_keeps_count(
    previous,
    before,
    after,
    run.event(turn),
    run.position(turn),
    run.position(counting),
    filled,
  )
}

proof fn recording_keeps_count(
  previous: Tracker,
  before: Tracker,
  after: Tracker,
  event: Event,
  position: Size,
  counting: Size,
  step: Size,
) {
  require has_just_counted(previous, counting, step, event.date)
  require identical(advanced(previous, event.date), some(before))
  require is_recording(before, event, position, after)

  claim has_just_counted(after, counting, step, event.date)
}
