// Proves that an added event in the window counts on its turn, even on a day with retakes.

part of progress

proof fn event_in_window_counts(added: Insertion, today: Date, offer: Window) {
  require added.answers(today, offer), offer.includes(added.short.series, added.event())

  claim added.long.verdict(added.turn) is :counts(step)
    and if added.is_listed_last() { step == offer.step }

  Insertion { short, long, at, turn } = added
  event = added.event()
  if added.is_listed_last() {
    prove every other in 0..short.turns() { not added.changes_turn(other) } by {
      event_in_window_is_not_made_early(short, other, today, offer, event)
    }
  } else {
    event_counts_if_it_changes_a_turn(added, today, offer, turn)
    if long.verdict(turn) is :counts(_) { return }
  }

  take_turn(long, turn)
  replays_keep_in_step(added, turn)
  a = short.after(turn) else return
  b = long.after(turn) else return
  before = advanced(b, event.date) else return
  offering = advanced(short.replay.tracker, today) else return
  prove long.verdict(turn) == before.verdict_for(event)
  if turn == short.turns() {
    advance_keeps_alike(a, b, at, today, event.date)
    prove are_alike(offering, before, at)
    return
  }

  // If the event comes before some that are left, either it counts or none of them does.
  if before.would_count(event) and not added.is_listed_last() { return }
  rest_changes_no_offer(added, today, offer)
}

// A retake that makes an event too early leaves nothing on offer for that day.
proof fn event_in_window_is_not_made_early(
  run: Run,
  turn: Size,
  today: Date,
  offer: Window,
  event: Event,
) {
  require turn < run.turns(), run.offers(today, offer), offer.includes(run.series, event)

  claim not run.is_changed_on(turn, event, at: run.turns())

  if not run.is_changed_on(turn, event, at: run.turns()) { return }
  take_turn(run, turn)
  retake = run.event(turn)
  prove retake.date == today and event.date == today
  before = run.advanced_after(turn, today) else return
  after = run.after(turn + 1) else return
  retake_has_its_effect(before, retake, run.position(turn), after)
  prove after.counted.last()?.date == today and not is_open_on(after, today)
  prove identical(advanced(after, today), some(after))
  prove run.taken(run.turns()) == run.replay.order
  uncounted_events_open_nothing(run, turn + 1, run.turns(), after, today)
}

// If an event in the window goes before the retake of one of the first `turns`, and doesn't have
// that turn itself, the turn goes to a retake that leaves it next.
proof fn event_counts_if_it_changes_a_turn(
  added: Insertion,
  today: Date,
  offer: Window,
  turns: Size,
) {
  require added.answers(today, offer), offer.includes(added.short.series, added.event())
  require turns <= added.turn

  claim added.long.verdict(added.turn) is :counts(_) or added.changes_no_turn(turns)

  if turns == 0 { return }
  Insertion { short, long, at, .. } = added
  changed = turns - 1
  event = added.event()
  event_counts_if_it_changes_a_turn(added, today, offer, changed)
  if long.verdict(added.turn) is :counts(_) or not added.changes_turn(changed) { return }
  event_in_window_is_not_made_early(short, changed, today, offer, event)
  replays_keep_in_step(added, changed)
  take_turn(short, changed)
  take_turn(long, changed)
  a = short.after(changed) else return
  b = long.after(changed) else return
  a_now = advanced(a, event.date) else return
  b_now = advanced(b, long.event(changed).date) else return
  next_events_match(added, changed, a_now, b_now)
  advance_keeps_alike(a, b, at, event.date, event.date)
  other_retake_wins(added, changed, a_now, b_now)
  first_filling_follows_retake(long, changed, added.turn)
}

// The short replay's retake only went first for being listed first. So the added event is the first
// listed that would fill the step, and whatever goes before it leaves it counting.
proof fn other_retake_wins(added: Insertion, turn: Size, a: Tracker, b: Tracker) {
  require added.reaches(turn, a, b), turn != added.turn, are_alike(a, b, added.at)

  spec retake = added.short.event(turn)
  spec winner = added.long.event(turn)

  require goes_before_retake(a, added.event(), retake, added.short.position(turn) < added.at)
  require a.lets_go_first(retake, true)

  claim is_first_filling(b, added.long.history, added.long.taken(turn), added.at)
  claim b.is_renewed_by(winner) and b.retake_effect(winner) is :still_counts

  Insertion { short, long, at, .. } = added
  prove rank(a, short.history, short.taken(turn), short.position(turn)) is :winning_retake
  same_events_are_left(added, turn)
  prove long.position(turn) != at
  ranks_match(added, turn, a, b, unshifted(long.position(turn), at))

  // A retake that's listed after the event can only win by leaving it counting.
  prove long.position(turn) > at
}

spec fn is_first_filling(
  tracker: Tracker,
  history: [Event],
  earlier: [Size],
  position: Size,
) -> Bool {
  event = history.get(position) else return false
  tracker.is_filled_by(event) and every other, rival in history {
    if other < position and not earlier.has(other) and rival.date == event.date {
      not tracker.is_filled_by(rival)
    }
  }
}

proof fn first_filling_follows_retake(run: Run, renewing: Size, turn: Size) {
  require renewing < turn < run.turns(), run.event(renewing).date == run.event(turn).date
  require run.advanced_after(renewing, run.event(turn).date) is some(now)
    and is_first_filling(now, run.history, run.taken(renewing), run.position(turn))
    and now.is_renewed_by(run.event(renewing))
    and now.retake_effect(run.event(renewing)) is :still_counts

  claim run.verdict(turn) is :counts(_)

  event = run.event(turn)
  next = renewing + 1
  take_turn(run, renewing)
  take_turn(run, next)
  before = run.advanced_after(renewing, event.date) else return
  after = run.after(next) else return
  retake_has_its_effect(before, run.event(renewing), run.position(renewing), after)
  prove run.event(next).date == event.date
  prove after.counted.last()?.date == event.date and after.is_filled_by(event)
  prove identical(advanced(after, event.date), some(after))
  prove not run.taken(next).has(run.position(turn))
    and not run.taken(renewing).has(run.position(next))
  prove after.is_filled_by(run.event(next)) and before.is_filled_by(run.event(next))
  prove run.position(next) == run.position(turn)
}
