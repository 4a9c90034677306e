// Compares the replay of a history with that of one which has another event inserted at `at`. They
// keep in step until that event's turn, unless it goes before a retake.

part of progress

// Where an event of the shorter history is in the longer.
spec fn shifted(position: Int, at: Int) -> Int {
  if position < at { position } else { position + 1 }
}

spec fn is_insertion(history: [Event], at: Int, extended: [Event]) -> Bool {
  0 <= at <= history.size
    and extended.size == history.size + 1
    and every position, event in history { extended[shifted(position, at)] == event }
}

// Whether the trackers differ only in the positions of their events.
spec fn are_alike(a: Tracker, b: Tracker, at: Int) -> Bool {
  identical(a.series, b.series)
    and identical(a.subject, b.subject)
    and a.stage == b.stage
    and a.lapses == b.lapses
    and have_same_entries(a.counted, b.counted, at)
}

spec fn have_same_entries(a: [Counted], b: [Counted], at: Int) -> Bool {
  a.size == b.size and every index, entry in a {
    b[index].step == entry.step
      and b[index].kind == entry.kind
      and b[index].date == entry.date
      and b[index].event == shifted(entry.event, at)
  }
}

// Whether `event` and `retake` would each count, and the order within a day puts `event` first.
spec fn goes_before_retake(
  tracker: Tracker,
  event: Event,
  retake: Event,
  is_listed_first: Bool,
) -> Bool {
  retake.date == event.date
    and tracker.is_renewed_by(retake)
    and tracker.is_filled_by(event)
    and not tracker.lets_go_first(retake, is_listed_first)
}

// Whether `event`, once it's inserted at `at`, goes before the retake that had this turn.
spec fn changes_turn(
  series: Series,
  subject: Subject,
  history: [Event],
  order: [Size],
  turn: Size,
  event: Event,
  at: Size,
) -> Bool {
  order.get(turn) is some(position)
    and history.get(position) is some(retake)
    and replayed(series, subject, history, order[..turn]) is some(tracker)
    and advanced(tracker, retake.date) is some(now)
    and goes_before_retake(now, event, retake, position < at)
}

proof fn replays_keep_in_step(
  series: Series,
  subject: Subject,
  history: [Event],
  extended: [Event],
  at: Size,
  short: Replay,
  long: Replay,
  turns: Size,
) {
  require is_insertion(history, at, extended), turns <= history.size
  require short.is_replay_of(series, subject, history), long.is_replay_of(series, subject, extended)
  require every turn in 0..turns {
    long.order[turn] != at
      and not changes_turn(series, subject, history, short.order, turn, extended[at], at)
  }

  claim every turn in 0..turns { long.order[turn] == shifted(short.order[turn], at) }
  claim replayed(series, subject, history, short.order[..turns]) is some(a)
    and replayed(series, subject, extended, long.order[..turns]) is some(b)
    and a.is_sound()
    and b.is_sound()
    and are_alike(a, b, at)

  if turns == 0 { return }

  turn = turns - 1
  replays_keep_in_step(series, subject, history, extended, at, short, long, turn)
  turn_is_taken(series, subject, history, short.order, short.judged, turn)
  turn_is_taken(series, subject, extended, long.order, long.judged, turn)
  own = short.order[turn]
  other = long.order[turn]
  a = replayed(series, subject, history, short.order[..turn]) else return
  b = replayed(series, subject, extended, long.order[..turn]) else return
  a_now = advanced(a, history[own].date) else return
  b_now = advanced(b, extended[other].date) else return
  next_events_match(
    history,
    extended,
    at,
    a_now,
    b_now,
    short.order[..turn],
    long.order[..turn],
    own,
    other,
  )
  advance_keeps_alike(a, b, at, history[own].date, history[own].date)
  a_after = replayed(series, subject, history, short.order[..turns]) else return
  b_after = replayed(series, subject, extended, long.order[..turns]) else return
  recording_keeps_alike(a_now, b_now, a_after, b_after, history[own], own, other, at)
}

proof fn next_events_match(
  history: [Event],
  extended: [Event],
  at: Size,
  a: Tracker,
  b: Tracker,
  short: [Size],
  long: [Size],
  own: Size,
  other: Size,
) {
  require is_insertion(history, at, extended), other != at, short.size == long.size
  require every turn in 0..short.size { long[turn] == shifted(short[turn], at) }
  require is_next_event(a, history, short, own), is_next_event(b, extended, long, other)

  claim history[own].date == extended[other].date
  claim if are_alike(a, b, at) and not goes_before_retake(a, extended[at], history[own], own < at) {
    other == shifted(own, at)
  }

  spec source = if other < at { other } else { other - 1 }
  prove history[source] == extended[other] and not short.has(source)
  if not are_alike(a, b, at) { return }
  ranks_match(history, extended, at, a, b, short, long, own)
  ranks_match(history, extended, at, a, b, short, long, source)
}

// The inserted event changes no other's rank, except that of a retake which it goes before.
proof fn ranks_match(
  history: [Event],
  extended: [Event],
  at: Size,
  a: Tracker,
  b: Tracker,
  short: [Size],
  long: [Size],
  position: Size,
) {
  require is_insertion(history, at, extended), are_alike(a, b, at), position < history.size
  require short.size == long.size,
    every turn in 0..short.size { long[turn] == shifted(short[turn], at) }

  claim rank(b, extended, long, shifted(position, at))
    == if goes_before_retake(a, extended[at], history[position], position < at) {
      Rank.other
    } else {
      rank(a, history, short, position)
    }

  alike_trackers_agree(a, b, at, history[position])
  prove not long.has(at)

  prove every other, event in extended {
    if other != at {
      spec source = if other < at { other } else { other - 1 }
      history[source] == event and short.has(source) == long.has(other)
    }
  }
}

// Waiting longer changes nothing more, unless it passes a deadline.
proof fn advance_keeps_alike(a: Tracker, b: Tracker, at: Size, date: Date, later: Date) {
  require a.is_sound(), b.is_sound(), are_alike(a, b, at), date <= later

  claim if advanced(a, date) is some(a_now)
      and advanced(b, later) is some(b_now)
      and (date == later or if a_now.stage is :due(window) { not window.has_closed_by(later) }) {
    are_alike(a_now, b_now, at)
  }
}

proof fn alike_trackers_agree(a: Tracker, b: Tracker, at: Size, event: Event) {
  require are_alike(a, b, at)

  claim a.would_count(event) == b.would_count(event)
  claim a.is_renewed_by(event) == b.is_renewed_by(event)
    and a.retake_effect(event) == b.retake_effect(event)

  :due(window) = a.stage else return
  positions_change_no_effect(
    a.series,
    a.subject,
    a.counted_with(event),
    b.counted_with(event),
    window.step,
    event.date,
  )
}

proof fn recording_keeps_alike(
  a: Tracker,
  b: Tracker,
  a_after: Tracker,
  b_after: Tracker,
  event: Event,
  own: Size,
  other: Size,
  at: Size,
) {
  require are_alike(a, b, at), other == shifted(own, at)
  require is_recording(a, event, own, a_after), is_recording(b, event, other, b_after)

  claim are_alike(a_after, b_after, at)

  prove a.verdict_for(event) == b.verdict_for(event)
  prove have_same_entries(a_after.counted, b_after.counted, at)
  prove every step in a.series.steps {
    is_excused(step, a.subject, a_after.counted) == is_excused(step, a.subject, b_after.counted)
  } by {
    if step.skip_if is some(condition) {
      only_kinds_matter(condition, a.subject.facts, a_after.counted, b_after.counted)
    }
  }

  prove first_unfilled(a_after.counted) == first_unfilled(b_after.counted)

  if a.verdict_for(event) is :counts(_)
      and a_after.stage is :due(a_window)
      and b_after.stage is :due(b_window) {
    same_waits_end_together(
      a.series.steps[a_window.step],
      a.subject,
      a_after.counted,
      b_after.counted,
      at,
      a_window.earliest,
      b_window.earliest,
    )
  }
}

proof fn same_waits_end_together(
  step: Step,
  subject: Subject,
  a: [Counted],
  b: [Counted],
  at: Size,
  a_end: Date,
  b_end: Date,
) {
  require have_same_entries(a, b, at)
  require is_end_of_waits(step, subject, a, a_end), is_end_of_waits(step, subject, b, b_end)

  claim a_end == b_end
}
