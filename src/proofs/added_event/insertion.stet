// Compares the replay of a history with that of one which has another event inserted. They keep in
// step until that event's turn, unless it goes before a retake.

part of progress

// The two replays. The added event is at `at` in the long one's history, and has the turn `turn`.
spec type Insertion { short: Run, long: Run, at: Size, turn: Size }
  claim is_insertion(@short.history, @at, @long.history) and @long.replay.order.get(@turn) == @at
  claim identical(@short.series, @long.series) and identical(@short.subject, @long.subject)

spec fn insertion_of(
  series: Series,
  subject: Subject,
  history: [Event],
  at: Size,
  extended: [Event],
) -> Insertion? {
  short = try run_of(series, history, subject)
  long = try run_of(series, extended, subject)
  if not is_insertion(history, at, extended) { return none }
  Insertion { short, long, at, turn: try long.replay.order.find(at) }
}

spec fn Insertion.event(self) -> Event { @long.history[@at] }

spec fn Insertion.is_listed_last(self) -> Bool { @at == @short.turns() }

spec fn Insertion.changes_turn(self, turn: Size) -> Bool {
  require turn < @short.turns()

  @short.is_changed_on(turn, @event(), @at)
}

// Whether the added event changes none of the first `turns`.
spec fn Insertion.changes_no_turn(self, turns: Size) -> Bool {
  require turns <= @short.turns()

  every turn in 0..turns { not @changes_turn(turn) }
}

// Whether the same events had the first `turns` of both replays.
spec fn Insertion.is_in_step(self, turns: Size) -> Bool {
  turns <= @short.turns()
    and every turn in 0..turns { @long.position(turn) == shifted(@short.position(turn), @at) }
}

// Whether the replays are in step until `turn`, whose events are picked by the trackers `a` and
// `b`.
spec fn Insertion.reaches(self, turn: Size, a: Tracker, b: Tracker) -> Bool {
  turn < @short.turns()
    and @is_in_step(turn)
    and is_next_event(a, @short.history, @short.taken(turn), @short.position(turn))
    and is_next_event(b, @long.history, @long.taken(turn), @long.position(turn))
}

// Where an event of the shorter history is in the longer.
spec fn shifted(position: Int, at: Int) -> Int {
  if position < at { position } else { position + 1 }
}

// Where any but the added event of the longer history is in the shorter.
spec fn unshifted(position: Int, at: Int) -> Int {
  if position < at { position } else { position - 1 }
}

spec fn is_insertion(history: [Event], at: Int, extended: [Event]) -> Bool {
  0 <= at <= history.size
    and extended.size == history.size + 1
    and every position, event in history { extended[shifted(position, at)] == event }
}

// Whether the trackers differ only in the positions of their events.
spec fn are_alike(a: Tracker, b: Tracker, at: Int) -> Bool {
  identical(a.series, b.series)
    and identical(a.subject, b.subject)
    and a.stage == b.stage
    and a.lapses == b.lapses
    and have_same_entries(a.counted, b.counted, at)
}

spec fn have_same_entries(a: [Counted], b: [Counted], at: Int) -> Bool {
  a.size == b.size and every index, entry in a {
    b[index].step == entry.step
      and b[index].kind == entry.kind
      and b[index].date == entry.date
      and b[index].event == shifted(entry.event, at)
  }
}

// Whether `event` and `retake` would each count, and the order within a day puts `event` first.
spec fn goes_before_retake(
  tracker: Tracker,
  event: Event,
  retake: Event,
  is_listed_first: Bool,
) -> Bool {
  retake.date == event.date
    and tracker.is_renewed_by(retake)
    and tracker.is_filled_by(event)
    and not tracker.lets_go_first(retake, is_listed_first)
}

// Whether `event`, once it's inserted at `at`, goes before the retake that had this turn.
spec fn Run.is_changed_on(self, turn: Size, event: Event, at: Size) -> Bool {
  require turn < @turns()

  retake = @event(turn)
  @advanced_after(turn, retake.date) is some(now)
    and goes_before_retake(now, event, retake, @position(turn) < at)
}

proof fn replays_keep_in_step(added: Insertion, turns: Size) {
  require turns <= added.turn, added.changes_no_turn(turns)

  claim added.is_in_step(turns)
  claim added.short.after(turns) is some(a)
    and added.long.after(turns) is some(b)
    and a.is_sound()
    and b.is_sound()
    and are_alike(a, b, added.at)

  Insertion { short, long, at, .. } = added
  if turns == 0 {
    take_turn(long, 0)
    prove identical(short.after(0), started(short.series, short.subject))
    prove identical(long.after(0), started(long.series, long.subject))
    prove identical(short.after(0), long.after(0))
    return
  }

  turn = turns - 1
  replays_keep_in_step(added, turn)
  take_turn(short, turn)
  take_turn(long, turn)
  event = short.event(turn)
  a = short.after(turn) else return
  b = long.after(turn) else return
  a_now = advanced(a, event.date) else return
  b_now = advanced(b, long.event(turn).date) else return
  next_events_match(added, turn, a_now, b_now)
  advance_keeps_alike(a, b, at, event.date, event.date)
  a_after = short.after(turns) else return
  b_after = long.after(turns) else return
  recording_keeps_alike(
    a_now,
    b_now,
    a_after,
    b_after,
    event,
    short.position(turn),
    long.position(turn),
    at,
  )
}

// While the replays are in step, an event other than the added one is left in both or in neither.
proof fn same_events_are_left(added: Insertion, turns: Size) {
  require added.is_in_step(turns)

  claim not added.long.taken(turns).has(added.at)
  claim every position, event in added.long.history {
    if position != added.at {
      spec source = unshifted(position, added.at)
      added.short.history[source] == event
        and added.short.taken(turns).has(source) == added.long.taken(turns).has(position)
    }
  }
}

proof fn next_events_match(added: Insertion, turn: Size, a: Tracker, b: Tracker) {
  require added.reaches(turn, a, b), turn != added.turn

  spec own = added.short.position(turn)
  spec other = added.long.position(turn)

  claim added.short.event(turn).date == added.long.event(turn).date
  claim if are_alike(a, b, added.at)
      and not goes_before_retake(a, added.event(), added.short.event(turn), own < added.at) {
    other == shifted(own, added.at)
  }

  same_events_are_left(added, turn)
  prove other != added.at
  if not are_alike(a, b, added.at) { return }
  ranks_match(added, turn, a, b, own)
  ranks_match(added, turn, a, b, unshifted(other, added.at))
}

// The inserted event changes no other's rank, except that of a retake which it goes before.
proof fn ranks_match(added: Insertion, turn: Size, a: Tracker, b: Tracker, position: Size) {
  require added.is_in_step(turn), are_alike(a, b, added.at), position < added.short.turns()

  spec history = added.short.history

  claim rank(b, added.long.history, added.long.taken(turn), shifted(position, added.at))
    == if goes_before_retake(a, added.event(), history[position], position < added.at) {
      Rank.other
    } else {
      rank(a, history, added.short.taken(turn), position)
    }

  alike_trackers_agree(a, b, added.at, history[position])
  same_events_are_left(added, turn)
}

// Waiting longer changes nothing more, unless it passes a deadline.
proof fn advance_keeps_alike(a: Tracker, b: Tracker, at: Size, date: Date, later: Date) {
  require a.is_sound(), b.is_sound(), are_alike(a, b, at), date <= later

  claim if advanced(a, date) is some(a_now)
      and advanced(b, later) is some(b_now)
      and (date == later or if a_now.stage is :due(window) { not window.has_closed_by(later) }) {
    are_alike(a_now, b_now, at)
  }
}

proof fn alike_trackers_agree(a: Tracker, b: Tracker, at: Size, event: Event) {
  require are_alike(a, b, at)

  claim a.would_count(event) == b.would_count(event)
  claim a.is_renewed_by(event) == b.is_renewed_by(event)
    and a.retake_effect(event) == b.retake_effect(event)

  :due(window) = a.stage else return
  positions_change_no_effect(
    a.series,
    a.subject,
    a.counted_with(event),
    b.counted_with(event),
    window.step,
    event.date,
  )
}

proof fn recording_keeps_alike(
  a: Tracker,
  b: Tracker,
  a_after: Tracker,
  b_after: Tracker,
  event: Event,
  own: Size,
  other: Size,
  at: Size,
) {
  require are_alike(a, b, at), other == shifted(own, at)
  require is_recording(a, event, own, a_after), is_recording(b, event, other, b_after)

  claim are_alike(a_after, b_after, at)

  prove a.verdict_for(event) == b.verdict_for(event)
  prove have_same_entries(a_after.counted, b_after.counted, at)
  prove every step in a.series.steps {
    is_excused(step, a.subject, a_after.counted) == is_excused(step, a.subject, b_after.counted)
  } by {
    if step.skip_if is some(condition) {
      only_kinds_matter(condition, a.subject.facts, a_after.counted, b_after.counted)
    }
  }

  prove first_unfilled(a_after.counted) == first_unfilled(b_after.counted)

  if a.verdict_for(event) is :counts(_)
      and a_after.stage is :due(a_window)
      and b_after.stage is :due(b_window) {
    same_waits_end_together(
      a.series.steps[a_window.step],
      a.subject,
      a_after.counted,
      b_after.counted,
      at,
      a_window.earliest,
      b_window.earliest,
    )
  }
}

proof fn same_waits_end_together(
  step: Step,
  subject: Subject,
  a: [Counted],
  b: [Counted],
  at: Size,
  a_end: Date,
  b_end: Date,
) {
  require have_same_entries(a, b, at)
  require is_end_of_waits(step, subject, a, a_end), is_end_of_waits(step, subject, b, b_end)

  claim a_end == b_end
}
