// Proves that the offer still says how things stood on the added event's turn, even if other events
// are judged after it.

part of progress

// What the proofs below know of the two calls. The added event's turn is `turn`.
spec fn answers_offer(
  series: Series,
  subject: Subject,
  history: [Event],
  extended: [Event],
  at: Size,
  short: Replay,
  long: Replay,
  turn: Size,
  today: Date,
  offer: Window,
) -> Bool {
  is_insertion(history, at, extended)
    and short.is_replay_of(series, subject, history)
    and long.is_replay_of(series, subject, extended)
    and identical(short.tracker.series, series)
    and long.order.get(turn) == at
    and (every event in history { event.date <= today })
    and today <= extended[at].date
    and offer.suits(series, extended[at])
}

// If the added event's turn comes before those of other events, they're all from today. If none of
// them would count, the offer is open today just if the window was at that turn.
proof fn rest_changes_no_offer(
  series: Series,
  subject: Subject,
  history: [Event],
  extended: [Event],
  at: Size,
  short: Replay,
  long: Replay,
  turn: Size,
  today: Date,
  offer: Window,
) {
  require answers_offer(series, subject, history, extended, at, short, long, turn, today, offer)
  require advanced(short.tracker, today) is some(now) and window_of(now, today) == offer
  require turn < history.size
  require every other in 0..history.size {
    if other < turn or at == history.size {
      not changes_turn(series, subject, history, short.order, other, extended[at], at)
    }
  }

  claim extended[at].date == today
  claim if replayed(series, subject, extended, long.order[..turn]) is some(reached)
      and advanced(reached, today) is some(before)
      and advanced(short.tracker, today) is some(offering)
      and (at == history.size or not before.would_count(extended[at])) {
    if is_open_on(before, today) {
      are_alike(offering, before, at)
    } else {
      not is_open_on(offering, today)
    }
  }

  // If it's listed last, the step that was due at its turn still is, unless a restart lapsed it.
  claim if replayed(series, subject, extended, long.order[..turn]) is some(reached)
      and advanced(reached, today) is some(before)
      and advanced(short.tracker, today) is some(offering)
      and at == history.size
      and before.stage is :due(window)
      and not before.counted.is_empty() {
    waits_or_has_lapsed(offering, window.step, history, short, history.size, today)
  }

  turn_is_taken(series, subject, extended, long.order, long.judged, turn)
  turn_is_taken(series, subject, history, short.order, short.judged, turn)
  replays_keep_in_step(series, subject, history, extended, at, short, long, turn)
  a = replayed(series, subject, history, short.order[..turn]) else return
  b = replayed(series, subject, extended, long.order[..turn]) else return
  b_now = advanced(b, extended[at].date) else return
  if at == history.size {
    last_listed_event_waits(series, subject, history, extended, short, long, turn, today, offer)
  }

  prove every later in turn..history.size {
    history[short.order[later]].date == extended[at].date
      and if at == history.size or not b_now.would_count(extended[at]) {
        not b_now.would_count(history[short.order[later]])
      }
  } by {
    spec position = short.order[later]
    prove not long.order[..turn].has(position + if position < at { 0 } else { 1 })
    prove extended[shifted(position, at)] == history[position]
  }

  prove history[short.order[turn]].date == today and extended[at].date == today
  if at < history.size and b_now.would_count(extended[at]) { return }
  a_now = advanced(a, today) else return
  advance_keeps_alike(a, b, at, today, today)

  // Whether an event would count doesn't depend on where the earlier ones were listed.
  prove every event in history { a_now.would_count(event) == b_now.would_count(event) } by {
    alike_trackers_agree(a_now, b_now, at, event)
  }

  prove short.order[..history.size] == short.order
  uncounted_events_open_nothing(series, subject, history, short, turn, history.size, a_now, today)
}

// An event that's listed last, and suits the step that's due once the rest are judged, isn't judged
// while any of those would count. If it's a retake at that point, it suits a later step.
proof fn last_listed_event_waits(
  series: Series,
  subject: Subject,
  history: [Event],
  extended: [Event],
  short: Replay,
  long: Replay,
  turn: Size,
  today: Date,
  offer: Window,
) {
  require answers_offer(
    series, subject, history, extended, history.size, short, long, turn, today, offer,
  )
  require advanced(short.tracker, today) is some(now) and window_of(now, today) == offer
  require turn < history.size
  require every other in 0..history.size {
    not changes_turn(
      series,
      subject,
      history,
      short.order,
      other,
      extended[history.size],
      history.size,
    )
  }

  claim if replayed(series, subject, extended, long.order[..turn]) is some(reached)
      and advanced(reached, today) is some(before) {
    every later in turn..history.size { not before.would_count(history[short.order[later]]) }
  }

  at = history.size
  event = extended[at]
  turn_is_taken(series, subject, extended, long.order, long.judged, turn)
  turn_is_taken(series, subject, history, short.order, short.judged, turn)
  replays_keep_in_step(series, subject, history, extended, at, short, long, turn)
  own = short.order[turn]
  prove extended[shifted(own, at)] == history[own] and not long.order[..turn].has(own)
  prove history[own].date == today and event.date == today
  a = replayed(series, subject, history, short.order[..turn]) else return
  b = replayed(series, subject, extended, long.order[..turn]) else return
  a_now = advanced(a, today) else return
  b_now = advanced(b, today) else return
  advance_keeps_alike(a, b, at, today, today)
  if not a_now.would_count(history[own]) {
    prove every later in turn..history.size {
      not b_now.would_count(history[short.order[later]])
    } by {
      prove not short.order[..turn].has(short.order[later])
        and history[short.order[later]].date == today
      alike_trackers_agree(a_now, b_now, at, history[short.order[later]])
    }

    return
  }

  last_listed_retake_suits_no_later_step(
    history,
    extended,
    a_now,
    b_now,
    short.order[..turn],
    long.order[..turn],
    own,
  )
  count_stands_for_the_day(series, subject, history, short, turn, history.size, today)
  prove short.order[..history.size] == short.order
  steps_rise(short.tracker.series, short.tracker.subject, short.tracker.counted)
  prove identical(advanced(short.tracker, today), some(short.tracker))

  // So the event suits a later step after all.
  prove offer.step >= first_unfilled(b_now.counted)
}

proof fn last_listed_retake_suits_no_later_step(
  history: [Event],
  extended: [Event],
  a: Tracker,
  b: Tracker,
  short: [Size],
  long: [Size],
  own: Size,
) {
  spec at = history.size

  require is_insertion(history, history.size, extended), are_alike(a, b, history.size)
  require short.size == long.size,
    every turn in 0..short.size { long[turn] == shifted(short[turn], history.size) }
  require is_next_event(a, history, short, own), is_next_event(b, extended, long, history.size)
  require history[own].date == extended[history.size].date, a.would_count(history[own])
  require not goes_before_retake(a, extended[history.size], history[own], true)

  claim a.is_filled_by(history[own])
  claim b.counted.last() is some(last)
    and not suits_later_step(b.series, last.step, extended[at].kind)

  ranks_match(history, extended, at, a, b, short, long, own)
}
