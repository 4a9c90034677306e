// Proves that an added event in the window counts on its turn, even on a day with retakes.

part of progress

proof fn event_in_window_counts(
  series: Series,
  subject: Subject,
  history: [Event],
  extended: [Event],
  at: Size,
  short: Replay,
  long: Replay,
  turn: Size,
  today: Date,
  offer: Window,
) {
  require answers_offer(series, subject, history, extended, at, short, long, turn, today, offer)
  require advanced(short.tracker, today) is some(offering) and window_of(offering, today) == offer
  require offer.includes(series, extended[at])

  claim long.judged[turn] is :counts(step) and if at == history.size { step == offer.step }

  event = extended[at]
  if at == history.size {
    prove every other in 0..history.size {
      not changes_turn(series, subject, history, short.order, other, event, at)
    } by {
      event_in_window_is_not_made_early(series, subject, history, short, other, today, offer, event)
    }
  } else {
    event_counts_if_it_changes_a_turn(
      series, subject, history, extended, at, short, long, turn, today, offer, turn,
    )
    if long.judged[turn] is :counts(_) { return }
  }

  turn_is_taken(series, subject, extended, long.order, long.judged, turn)
  replays_keep_in_step(series, subject, history, extended, at, short, long, turn)
  a = replayed(series, subject, history, short.order[..turn]) else return
  b = replayed(series, subject, extended, long.order[..turn]) else return
  before = advanced(b, event.date) else return
  offering = advanced(short.tracker, today) else return
  prove long.judged[turn] == before.verdict_for(event)
  if turn == history.size {
    advance_keeps_alike(a, b, at, today, event.date)
    prove are_alike(offering, before, at)
    return
  }

  // If the event comes before some that are left, either it counts or none of them does.
  if before.would_count(event) and at < history.size { return }
  rest_changes_no_offer(series, subject, history, extended, at, short, long, turn, today, offer)
}

// A retake that makes an event too early leaves nothing on offer for that day.
proof fn event_in_window_is_not_made_early(
  series: Series,
  subject: Subject,
  history: [Event],
  run: Replay,
  turn: Size,
  today: Date,
  offer: Window,
  event: Event,
) {
  require run.is_replay_of(series, subject, history), turn < history.size
  require advanced(run.tracker, today) is some(offering) and window_of(offering, today) == offer
  require every other in history { other.date <= today }
  require offer.includes(series, event)

  claim not changes_turn(series, subject, history, run.order, turn, event, history.size)

  if not changes_turn(series, subject, history, run.order, turn, event, history.size) { return }
  turn_is_taken(series, subject, history, run.order, run.judged, turn)
  retake = history[run.order[turn]]
  prove retake.date == today and event.date == today
  previous = replayed(series, subject, history, run.order[..turn]) else return
  before = advanced(previous, today) else return
  after = replayed(series, subject, history, run.order[..turn + 1]) else return
  retake_has_its_effect(before, retake, run.order[turn], after)
  prove after.counted.last()?.date == today and not is_open_on(after, today)
  prove identical(advanced(after, today), some(after))
  prove run.order[..history.size] == run.order
  uncounted_events_open_nothing(series, subject, history, run, turn + 1, history.size, after, today)
}

// If an event in the window goes before the retake of one of the first `turns`, and doesn't have
// that turn itself, the turn goes to a retake that leaves it next.
proof fn event_counts_if_it_changes_a_turn(
  series: Series,
  subject: Subject,
  history: [Event],
  extended: [Event],
  at: Size,
  short: Replay,
  long: Replay,
  turn: Size,
  today: Date,
  offer: Window,
  turns: Size,
) {
  require answers_offer(series, subject, history, extended, at, short, long, turn, today, offer)
  require advanced(short.tracker, today) is some(offering) and window_of(offering, today) == offer
  require offer.includes(series, extended[at]), turns <= turn

  claim long.judged[turn] is :counts(_) or every other in 0..turns {
    not changes_turn(series, subject, history, short.order, other, extended[at], at)
  }

  if turns == 0 { return }
  changed = turns - 1
  event = extended[at]
  event_counts_if_it_changes_a_turn(
    series, subject, history, extended, at, short, long, turn, today, offer, changed,
  )
  if long.judged[turn] is :counts(_) { return }
  if not changes_turn(series, subject, history, short.order, changed, event, at) { return }
  event_in_window_is_not_made_early(series, subject, history, short, changed, today, offer, event)
  replays_keep_in_step(series, subject, history, extended, at, short, long, changed)
  turn_is_taken(series, subject, history, short.order, short.judged, changed)
  turn_is_taken(series, subject, extended, long.order, long.judged, changed)
  a = replayed(series, subject, history, short.order[..changed]) else return
  b = replayed(series, subject, extended, long.order[..changed]) else return
  own = short.order[changed]
  other = long.order[changed]
  prove other != at and not long.order[..changed].has(at)
  prove extended[shifted(own, at)] == history[own]
    and not long.order[..changed].has(shifted(own, at))
  prove extended[other].date == event.date by {
    spec source = if other < at { other } else { other - 1 }
    prove history[source] == extended[other] and not short.order[..changed].has(source)
  }

  a_now = advanced(a, event.date) else return
  b_now = advanced(b, event.date) else return
  advance_keeps_alike(a, b, at, event.date, event.date)
  other_retake_wins(
    history,
    extended,
    at,
    a_now,
    b_now,
    short.order[..changed],
    long.order[..changed],
    own,
    other,
  )
  first_filling_follows_retake(series, subject, extended, long, changed, turn)
}

// The retake at `own` only went first for being listed first. So the inserted event is the first
// listed that would fill the step, and whatever goes before it leaves it counting.
proof fn other_retake_wins(
  history: [Event],
  extended: [Event],
  at: Size,
  a: Tracker,
  b: Tracker,
  short: [Size],
  long: [Size],
  own: Size,
  other: Size,
) {
  require is_insertion(history, at, extended), other != at, are_alike(a, b, at)
  require short.size == long.size,
    every turn in 0..short.size { long[turn] == shifted(short[turn], at) }
  require is_next_event(a, history, short, own), is_next_event(b, extended, long, other)
  require goes_before_retake(a, extended[at], history[own], own < at),
    a.lets_go_first(history[own], true)

  claim is_first_filling(b, extended, long, at)
  claim b.is_renewed_by(extended[other]) and b.retake_effect(extended[other]) is :still_counts

  prove rank(a, history, short, own) is :winning_retake
  prove every earlier in 0..at {
    history[earlier] == extended[earlier] and short.has(earlier) == long.has(earlier)
  }

  spec source = if other < at { other } else { other - 1 }
  ranks_match(history, extended, at, a, b, short, long, source)

  // A retake that's listed after the event can only win by leaving it counting.
  prove other > at
}

spec fn is_first_filling(
  tracker: Tracker,
  history: [Event],
  earlier: [Size],
  position: Size,
) -> Bool {
  event = history.get(position) else return false
  tracker.is_filled_by(event) and every other, rival in history {
    if other < position and not earlier.has(other) and rival.date == event.date {
      not tracker.is_filled_by(rival)
    }
  }
}

proof fn first_filling_follows_retake(
  series: Series,
  subject: Subject,
  history: [Event],
  run: Replay,
  renewing: Size,
  turn: Size,
) {
  require run.is_replay_of(series, subject, history), renewing < turn < history.size
  require history[run.order[renewing]].date == history[run.order[turn]].date
  require replayed(series, subject, history, run.order[..renewing]) is some(tracker)
    and advanced(tracker, history[run.order[turn]].date) is some(now)
    and is_first_filling(now, history, run.order[..renewing], run.order[turn])
    and now.is_renewed_by(history[run.order[renewing]])
    and now.retake_effect(history[run.order[renewing]]) is :still_counts

  claim run.judged[turn] is :counts(_)

  event = history[run.order[turn]]
  next = renewing + 1
  turn_is_taken(series, subject, history, run.order, run.judged, renewing)
  turn_is_taken(series, subject, history, run.order, run.judged, next)
  previous = replayed(series, subject, history, run.order[..renewing]) else return
  before = advanced(previous, event.date) else return
  after = replayed(series, subject, history, run.order[..next]) else return
  retake_has_its_effect(before, history[run.order[renewing]], run.order[renewing], after)
  prove history[run.order[next]].date == event.date
  prove after.counted.last()?.date == event.date and after.is_filled_by(event)
  prove identical(advanced(after, event.date), some(after))
  prove not run.order[..next].has(run.order[turn])
    and not run.order[..renewing].has(run.order[next])
  prove after.is_filled_by(history[run.order[next]])
    and before.is_filled_by(history[run.order[next]])
  prove run.order[next] == run.order[turn]
}
