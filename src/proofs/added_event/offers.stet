// Proves what becomes of an event that answers an offer, by comparing two calls of `judge`.

part of progress

// A suitable event on a day of the offered window counts, wherever it's listed in the history.
pub proof fn offer_is_honored(
  series: Series,
  history: [Event],
  today: Date,
  subject: Subject,
  event: Event,
  at: Size,
  extended: [Event],
) {
  require at <= history.size, extended == history[..at] + [event] + history[at..]
  require judge(series, history, today, subject) returns before
    and before.status is :open(next)
    and next.includes(event)
  require judge(series, extended, event.date, subject) returns _

  spec earlier = judge(series, history, today, subject)
  spec later = judge(series, extended, event.date, subject)

  claim later.verdicts[at] is :counts(_)

  // If it's listed last, it fills the offered step, and not an earlier one of the same day.
  claim if at == history.size {
    earlier.status is :open(offer) and later.verdicts[at] == :counts(offer.step)
  }

  timely_event_counts(series, history, today, subject, event, at, extended)
}

// So does any that meets its step's waits and deadline, even outside the offer or in a stuck
// series.
pub proof fn timely_event_counts(
  series: Series,
  history: [Event],
  today: Date,
  subject: Subject,
  event: Event,
  at: Size,
  extended: [Event],
) {
  require at <= history.size, extended == history[..at] + [event] + history[at..]
  require judge(series, history, today, subject) returns _
  require due_window(series, history, today, subject) is some(window)
    and window.includes(series, event)
  require judge(series, extended, event.date, subject) returns _

  spec later = judge(series, extended, event.date, subject)

  claim later.verdicts[at] is :counts(_)

  // If it's listed last, it fills the step that was due, and not an earlier one of the same day.
  claim if at == history.size {
    due_window(series, history, today, subject) is some(offer)
      and later.verdicts[at] == :counts(offer.step)
  }

  short = replay_of(series, history, subject) else return
  long = replay_of(series, extended, subject) else return
  offered = due_window(series, history, today, subject) else return
  prove is_insertion(history, at, extended) and extended[at] == event
  prove long.order.has(at)
  turn = long.order.find(at) else return
  event_in_window_counts(series, subject, history, extended, at, short, long, turn, today, offered)
  count_stands_for_the_day(series, subject, extended, long, turn, extended.size, event.date)
}

// Until its step's waits are over, and through its deadline, the event is too early. Its verdict
// says whether it restarted the wait, and if it didn't, nothing changes. There are two exceptions:
// an event that's only early because of a retake on its own day, and one that may itself be a
// retake, on the day of the restart that lapsed its attempt.
pub proof fn early_event_is_reported(
  series: Series,
  history: [Event],
  today: Date,
  subject: Subject,
  event: Event,
  extended: [Event],
) {
  require extended == history + [event]
  require judge(series, history, today, subject) returns _
  require due_window(series, history, today, subject) is some(window)
    and window.suits(series, event)
    and today <= event.date < window.earliest
    and not window.has_closed_by(event.date)
  require not is_made_early_by_retake(series, history, subject, event)
  require not judge(series, history, today, subject).may_take_as_retake(event, series, history)
  require judge(series, extended, event.date, subject) returns _

  spec earlier = judge(series, history, today, subject)
  spec later = judge(series, extended, event.date, subject)

  claim due_window(series, history, today, subject) is some(offer)
    and later.verdicts[history.size] is :too_early(step, earliest, restarted_wait)
    and step == offer.step
    and earliest == offer.earliest
    and restarted_wait == earlier.is_restarted_by(event, series, offer)
    and if restarted_wait {
      later.waits_from(
        due_window(series, extended, event.date, subject),
        event.date,
        series,
        earlier,
        offer,
      )
    } else {
      later.status == earlier.status
    }

  added_event_is_judged_last(series, history, today, subject, event, extended)
  due = due_window(series, history, today, subject) else return
  if earlier.is_restarted_by(event, series, due) { return }
  prove due_window(series, extended, event.date, subject) == due
    and later.counted == earlier.counted
  status_follows_from_window(earlier, later, series, subject, due)
}

// Whether the event would have filled a step, had a retake of its own day not made it too early.
spec fn is_made_early_by_retake(
  series: Series,
  history: [Event],
  subject: Subject,
  event: Event,
) -> Bool {
  replay_of(series, history, subject) is some(run) and any turn in 0..run.order.size {
    changes_turn(series, subject, history, run.order, turn, event, history.size)
  }
}

// A day's retakes are judged before its early events. So if one of those made the series start
// over, a retake on that same day can still renew the attempt before.
spec fn Progress.may_take_as_retake(self, event: Event, series: Series, history: [Event]) -> Bool {
  @counted.is_empty()
    and (any step in series.steps { step.is_renewable and is_suitable(step, event.kind) })
    and @lapses.last() is some(lapse)
    and any position, other in history {
      other.date == event.date
        and @verdicts.get(position) is some(verdict)
        and says_restarted(verdict, lapse.step)
    }
}

spec fn says_restarted(verdict: Verdict, step: Size) -> Bool {
  verdict is :too_early(own, _, true) and own == step
}

proof fn status_follows_from_window(
  a: Progress,
  b: Progress,
  series: Series,
  subject: Subject,
  window: Window,
) {
  require looks_ahead(a.status, a.plan, series, subject, a.counted, window)
  require looks_ahead(b.status, b.plan, series, subject, a.counted, window)

  claim a.status == b.status
}

// The step whose minimum gap an early event may restart. For a new attempt, that's the missed one.
spec fn Progress.waiting_step(self, offer: Window) -> Size {
  if @counted.is_empty() and @lapses.last() is some(missed) { missed.step } else { offer.step }
}

spec fn Progress.is_restarted_by(self, event: Event, series: Series, offer: Window) -> Bool {
  step = series.steps.get(@waiting_step(offer)) else return false
  if @counted.is_empty() and not @lapses.is_empty() {
    is_suitable(step, event.kind)
  } else {
    step.if_early is :restart_wait
  }
}

// Whether the minimum gap for `earlier`'s window runs from `start` in the one that's due `now`. If
// that took away its last day, it has lapsed, and any new attempt waits for it.
spec fn Progress.waits_from(
  self,
  now: Window?,
  start: Date,
  series: Series,
  earlier: Progress,
  offer: Window,
) -> Bool {
  restart_end =
    series.steps.get(earlier.waiting_step(offer))?.min_gap.after(start) else return false
  earliest = max(offer.earliest, restart_end)
  if offer.latest is some(latest) and offer.has_a_day() and earliest > latest {
    return @lapses == earlier.lapses + [Lapse { step: offer.step, earliest, latest }]
      and if now is some(next) { next.earliest == earliest and next.latest is none }
  }

  now == Window { ..offer, earliest, restart_end } and @lapses == earlier.lapses
}

// After its step's deadline, the event is too late, unless it's taken for a new attempt's first.
pub proof fn late_event_is_reported(
  series: Series,
  history: [Event],
  today: Date,
  subject: Subject,
  event: Event,
  extended: [Event],
) {
  require extended == history + [event]
  require judge(series, history, today, subject) returns _
  require due_window(series, history, today, subject) is some(window)
    and window.suits(series, event)
    and window.has_closed_by(event.date)
  require judge(series, extended, event.date, subject) returns _

  spec later = judge(series, extended, event.date, subject)

  claim due_window(series, history, today, subject) is some(offer)
    and later.has_missed(offer, history.size, series)

  added_event_is_judged_last(series, history, today, subject, event, extended)
}

// A new attempt is only held back if the missed step had no day, and its wait had restarted.
spec fn Progress.has_missed(self, offer: Window, position: Int, series: Series) -> Bool {
  latest = offer.latest else return false
  verdict = @verdicts.get(position) else return false
  match verdict {
    :counts(_) => series.if_late is :start_over and @counted.size == 1
    :too_early(_, earliest, _) =>
      series.if_late is :start_over and offer.restart_end == earliest and not offer.has_a_day()
    else => verdict == :too_late(offer.step, latest)
  }
}

// If the event is outside the window, the second call reaches the first call's tracker, and then
// records it.
proof fn added_event_is_judged_last(
  series: Series,
  history: [Event],
  today: Date,
  subject: Subject,
  event: Event,
  extended: [Event],
) {
  require extended == history + [event], today <= event.date
  require judge(series, history, today, subject) returns _
  require judge(series, extended, event.date, subject) returns _

  spec earlier = judge(series, history, today, subject)
  spec later = judge(series, extended, event.date, subject)

  claim if due_window(series, history, today, subject) is some(offer)
      and offer.suits(series, event)
      and not offer.includes(series, event)
      and not is_made_early_by_retake(series, history, subject, event)
      and not earlier.may_take_as_retake(event, series, history) {
    later.turns_away(
      due_window(series, extended, event.date, subject),
      event,
      history.size,
      series,
      earlier,
      offer,
    )
  }

  offered = due_window(series, history, today, subject) else return
  if not offered.suits(series, event) or offered.includes(series, event) { return }
  if earlier.may_take_as_retake(event, series, history) { return }
  if is_made_early_by_retake(series, history, subject, event) { return }
  short = replay_of(series, history, subject) else return
  long = replay_of(series, extended, subject) else return
  at = history.size
  prove is_insertion(history, at, extended) and extended[at] == event
  prove long.order.has(at)
  turn = long.order.find(at) else return
  event_outside_window_is_last(
    series, subject, history, extended, short, long, turn, today, offered, earlier,
  )
  turn_is_taken(series, subject, extended, long.order, long.judged, at)
  replays_keep_in_step(series, subject, history, extended, at, short, long, at)
  prove short.order[..at] == short.order and long.order[..at + 1] == long.order
  reached = replayed(series, subject, extended, long.order[..at]) else return
  before = advanced(reached, event.date) else return
  prove is_report_of(later.verdicts[at], before.verdict_for(event))
  tracker_turns_away(
    short.tracker, reached, before, long.tracker, today, offered, event, at, earlier, later,
  )
}

// The claims about an early and a late event together, for the one at `position`.
spec fn Progress.turns_away(
  self,
  now: Window?,
  event: Event,
  position: Int,
  series: Series,
  earlier: Progress,
  offer: Window,
) -> Bool {
  if offer.has_closed_by(event.date) { return @has_missed(offer, position, series) }

  restarts = earlier.is_restarted_by(event, series, offer)
  @verdicts.get(position) == :too_early(offer.step, offer.earliest, restarts)
    and if restarts {
      @waits_from(now, event.date, series, earlier, offer)
    } else {
      now == offer and have_same_entries(earlier.counted, @counted, position)
    }
}

// `tracker` is where the first call ended. The second call had `reached` the same, advanced to
// `before`, and recorded the event.
proof fn tracker_turns_away(
  tracker: Tracker,
  reached: Tracker,
  before: Tracker,
  after: Tracker,
  today: Date,
  offer: Window,
  event: Event,
  position: Size,
  earlier: Progress,
  later: Progress,
) {
  require earlier.reports(tracker, today), advanced(tracker, today) is not none
  require advanced(tracker, today) is some(now) and window_of(now, today) == offer,
    today <= event.date
  require offer.suits(tracker.series, event),
    not offer.includes(tracker.series, event),
    position < later.verdicts.size
  require reached.is_sound(), are_alike(tracker, reached, position)
  require identical(advanced(reached, event.date), some(before))
  require is_recording(before, event, position, after)
  require is_report_of(later.verdicts[position], before.verdict_for(event))
  require advanced(after, event.date) is not none, later.reports(after, event.date)
  require marks_exactly(later.verdicts, later.counted)

  claim advanced(after, event.date) is some(last)
    and later.turns_away(
      window_of(last, event.date),
      event,
      position,
      tracker.series,
      earlier,
      offer,
    )

  offering = advanced(tracker, today) else return
  prove identical(advanced(after, event.date), some(after))
  if not offer.has_closed_by(event.date) {
    advance_keeps_alike(tracker, reached, position, today, event.date)
    prove are_alike(offering, before, position)
    prove before.waiting_step() == earlier.waiting_step(offer)
    prove before.verdict_for(event) is :too_early(_, _, _)
  } else {
    prove identical(offering, tracker)
    prove before.verdict_for(event) is not :extra(_)
  }
}

spec fn NextStep.includes(self, event: Event) -> Bool {
  @kinds.has(event.kind) and @earliest <= event.date and event.date <= (@latest else event.date)
}

// What the proofs below know of the two calls. The added event's turn is `turn`.
spec fn answers_offer(
  series: Series,
  subject: Subject,
  history: [Event],
  extended: [Event],
  at: Size,
  short: Replay,
  long: Replay,
  turn: Size,
  today: Date,
  offer: Window,
) -> Bool {
  is_insertion(history, at, extended)
    and short.is_replay_of(series, subject, history)
    and long.is_replay_of(series, subject, extended)
    and identical(short.tracker.series, series)
    and long.order.get(turn) == at
    and (every event in history { event.date <= today })
    and today <= extended[at].date
    and offer.suits(series, extended[at])
}

proof fn event_in_window_counts(
  series: Series,
  subject: Subject,
  history: [Event],
  extended: [Event],
  at: Size,
  short: Replay,
  long: Replay,
  turn: Size,
  today: Date,
  offer: Window,
) {
  require answers_offer(series, subject, history, extended, at, short, long, turn, today, offer)
  require advanced(short.tracker, today) is some(offering) and window_of(offering, today) == offer
  require offer.includes(series, extended[at])

  claim long.judged[turn] is :counts(step) and if at == history.size { step == offer.step }

  event = extended[at]
  if at == history.size {
    prove every other in 0..history.size {
      not changes_turn(series, subject, history, short.order, other, event, at)
    } by {
      event_in_window_is_not_made_early(series, subject, history, short, other, today, offer, event)
    }
  } else {
    event_counts_if_it_changes_a_turn(
      series, subject, history, extended, at, short, long, turn, today, offer, turn,
    )
    if long.judged[turn] is :counts(_) { return }
  }

  turn_is_taken(series, subject, extended, long.order, long.judged, turn)
  replays_keep_in_step(series, subject, history, extended, at, short, long, turn)
  a = replayed(series, subject, history, short.order[..turn]) else return
  b = replayed(series, subject, extended, long.order[..turn]) else return
  before = advanced(b, event.date) else return
  offering = advanced(short.tracker, today) else return
  prove long.judged[turn] == before.verdict_for(event)
  if turn == history.size {
    advance_keeps_alike(a, b, at, today, event.date)
    prove are_alike(offering, before, at)
    return
  }

  // If the event comes before some that are left, either it counts or none of them does.
  if before.would_count(event) and at < history.size { return }
  rest_changes_no_offer(series, subject, history, extended, at, short, long, turn, today, offer)
}

proof fn event_outside_window_is_last(
  series: Series,
  subject: Subject,
  history: [Event],
  extended: [Event],
  short: Replay,
  long: Replay,
  turn: Size,
  today: Date,
  offer: Window,
  earlier: Progress,
) {
  require earlier.reports(short.tracker, today),
    reports_each(earlier.verdicts, short.order, short.judged)
  require answers_offer(
    series, subject, history, extended, history.size, short, long, turn, today, offer,
  )
  require advanced(short.tracker, today) is some(offering) and window_of(offering, today) == offer
  require not offer.includes(series, extended[history.size])
  require not earlier.may_take_as_retake(extended[history.size], series, history)
  require every other in 0..history.size {
    not changes_turn(
      series,
      subject,
      history,
      short.order,
      other,
      extended[history.size],
      history.size,
    )
  }

  claim turn == history.size

  if turn == history.size { return }
  turn_is_taken(series, subject, extended, long.order, long.judged, turn)
  rest_changes_no_offer(
    series, subject, history, extended, history.size, short, long, turn, today, offer,
  )
  last = long.order[history.size]
  prove last < history.size and not long.order[..turn].has(last)
  prove extended[shifted(last, history.size)] == history[last]
  reached = replayed(series, subject, extended, long.order[..turn]) else return
  before = advanced(reached, today) else return
  prove before.would_count(extended[history.size])
  prove before.is_renewed_by(extended[history.size])
  offering = advanced(short.tracker, today) else return
  prove identical(before.series, series)
  prove offering.counted.is_empty()
  prove earlier.may_take_as_retake(extended[history.size], series, history)
}

// If the added event's turn comes before those of other events, they're all from today. If none of
// them would count, the offer is open today just if the window was at that turn.
proof fn rest_changes_no_offer(
  series: Series,
  subject: Subject,
  history: [Event],
  extended: [Event],
  at: Size,
  short: Replay,
  long: Replay,
  turn: Size,
  today: Date,
  offer: Window,
) {
  require answers_offer(series, subject, history, extended, at, short, long, turn, today, offer)
  require advanced(short.tracker, today) is some(now) and window_of(now, today) == offer
  require turn < history.size
  require every other in 0..history.size {
    if other < turn or at == history.size {
      not changes_turn(series, subject, history, short.order, other, extended[at], at)
    }
  }

  claim extended[at].date == today
  claim if replayed(series, subject, extended, long.order[..turn]) is some(reached)
      and advanced(reached, today) is some(before)
      and advanced(short.tracker, today) is some(offering)
      and (at == history.size or not before.would_count(extended[at])) {
    if is_open_on(before, today) {
      are_alike(offering, before, at)
    } else {
      not is_open_on(offering, today)
    }
  }

  // If it's listed last, the step that was due at its turn still is, unless a restart lapsed it.
  claim if replayed(series, subject, extended, long.order[..turn]) is some(reached)
      and advanced(reached, today) is some(before)
      and advanced(short.tracker, today) is some(offering)
      and at == history.size
      and before.stage is :due(window)
      and not before.counted.is_empty() {
    waits_or_has_lapsed(offering, window.step, history, short, history.size, today)
  }

  turn_is_taken(series, subject, extended, long.order, long.judged, turn)
  turn_is_taken(series, subject, history, short.order, short.judged, turn)
  replays_keep_in_step(series, subject, history, extended, at, short, long, turn)
  a = replayed(series, subject, history, short.order[..turn]) else return
  b = replayed(series, subject, extended, long.order[..turn]) else return
  b_now = advanced(b, extended[at].date) else return
  if at == history.size {
    last_listed_event_waits(series, subject, history, extended, short, long, turn, today, offer)
  }

  prove every later in turn..history.size {
    history[short.order[later]].date == extended[at].date
      and if at == history.size or not b_now.would_count(extended[at]) {
        not b_now.would_count(history[short.order[later]])
      }
  } by {
    spec position = short.order[later]
    prove not long.order[..turn].has(position + if position < at { 0 } else { 1 })
    prove extended[shifted(position, at)] == history[position]
  }

  prove history[short.order[turn]].date == today and extended[at].date == today
  if at < history.size and b_now.would_count(extended[at]) { return }
  a_now = advanced(a, today) else return
  advance_keeps_alike(a, b, at, today, today)

  // Whether an event would count doesn't depend on where the earlier ones were listed.
  prove every event in history { a_now.would_count(event) == b_now.would_count(event) } by {
    alike_trackers_agree(a_now, b_now, at, event)
  }

  prove short.order[..history.size] == short.order
  uncounted_events_open_nothing(series, subject, history, short, turn, history.size, a_now, today)
}

// Whether `step` is still due, or was lapsed on `date` by a restart on one of the turns before
// `end`.
spec fn waits_or_has_lapsed(
  tracker: Tracker,
  step: Size,
  history: [Event],
  run: Replay,
  end: Size,
  date: Date,
) -> Bool {
  if tracker.stage is :due(window) and not tracker.counted.is_empty() { return window.step == step }
  tracker.lapses.last()?.step == step and any turn, position in run.order {
    turn < end
      and history.get(position)?.date == date
      and run.judged.get(turn) is some(verdict)
      and says_restarted(verdict, step)
  }
}

spec fn is_open_on(tracker: Tracker, date: Date) -> Bool {
  tracker.stage is :due(window) and window.earliest <= date
}

// Once none of a day's events would count, judging them can't open or close a window that day, or
// let a retake count.
proof fn uncounted_events_open_nothing(
  series: Series,
  subject: Subject,
  history: [Event],
  run: Replay,
  start: Size,
  end: Size,
  initial: Tracker,
  date: Date,
) {
  require run.is_replay_of(series, subject, history), start <= end <= history.size
  require replayed(series, subject, history, run.order[..start]) is some(tracker)
    and identical(advanced(tracker, date), some(initial))
  require every turn in start..end {
    history[run.order[turn]].date == date and not initial.would_count(history[run.order[turn]])
  }

  claim if replayed(series, subject, history, run.order[..end]) is some(reached)
      and advanced(reached, date) is some(now) {
    opens_nothing_new(now, initial, date)
      and if initial.stage is :due(window) and not initial.counted.is_empty() {
        waits_or_has_lapsed(now, window.step, history, run, end, date)
      }
  }

  if end == start { return }
  turn = end - 1
  uncounted_events_open_nothing(series, subject, history, run, start, turn, initial, date)
  turn_is_taken(series, subject, history, run.order, run.judged, turn)
  previous = replayed(series, subject, history, run.order[..turn]) else return
  before = advanced(previous, date) else return
  after = replayed(series, subject, history, run.order[..end]) else return
  replay_has_begun_waiting(series, subject, history, run, turn, date)
  uncounted_event_opens_nothing(initial, before, after, history[run.order[turn]], run.order[turn])
}

spec fn opens_nothing_new(now: Tracker, initial: Tracker, date: Date) -> Bool {
  if is_open_on(initial, date) { return identical(now, initial) }
  not is_open_on(now, date)
    and if now.is_renewable_on(date) {
      initial.is_renewable_on(date)
        and identical(now.series, initial.series)
        and now.counted == initial.counted
        and now.stage is :due(window)
        and initial.stage is :due(first)
        and window.step == first.step
    }
}

proof fn uncounted_event_opens_nothing(
  initial: Tracker,
  before: Tracker,
  after: Tracker,
  event: Event,
  position: Size,
) {
  require opens_nothing_new(before, initial, event.date), not initial.would_count(event)
  require is_recording(before, event, position, after), has_begun_waiting(before, event.date)

  claim not before.would_count(event) and opens_nothing_new(after, initial, event.date)
  claim identical(advanced(after, event.date), some(after))

  prove not before.would_count(event)
}

// Nothing that's judged later on the same day can make an event that counts expire.
proof fn count_stands_for_the_day(
  series: Series,
  subject: Subject,
  history: [Event],
  run: Replay,
  counting: Size,
  end: Size,
  date: Date,
) {
  require run.is_replay_of(series, subject, history), counting < end <= history.size
  require run.judged[counting] is :counts(_), history[run.order[counting]].date == date
  require every event in history { event.date <= date }

  claim replayed(series, subject, history, run.order[..end]) is some(reached)
    and run.judged[counting] is :counts(step)
    and has_just_counted(reached, run.order[counting], step, date)

  turn = end - 1
  turn_is_taken(series, subject, history, run.order, run.judged, turn)
  if turn == counting { return }
  count_stands_for_the_day(series, subject, history, run, counting, turn, date)
  prove history[run.order[turn]].date == date
  previous = replayed(series, subject, history, run.order[..turn]) else return
  before = advanced(previous, date) else return
  after = replayed(series, subject, history, run.order[..end]) else return
  :counts(filled) = run.judged[counting] else return
  recording_keeps_count(
    previous,
    before,
    after,
    history[run.order[turn]],
    run.order[turn],
    run.order[counting],
    filled,
  )
}

proof fn recording_keeps_count(
  previous: Tracker,
  before: Tracker,
  after: Tracker,
  event: Event,
  position: Size,
  counting: Size,
  step: Size,
) {
  require has_just_counted(previous, counting, step, event.date)
  require identical(advanced(previous, event.date), some(before))
  require is_recording(before, event, position, after)

  claim has_just_counted(after, counting, step, event.date)
}

// Whether the event counts, and the next step's gaps run from its date.
spec fn has_just_counted(tracker: Tracker, position: Size, step: Size, date: Date) -> Bool {
  (any entry in tracker.counted { entry.event == position and entry.step == step })
    and tracker.counted.last()?.date == date
    and tracker.is_sound()
}
