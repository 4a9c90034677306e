// Proves that the offer still says how things stood on the added event's turn, even if other events
// are judged after it.

part of progress

// Whether the added event suits the step that the short replay offers `today`, and isn't earlier.
spec fn Insertion.answers(self, today: Date, offer: Window) -> Bool {
  @short.offers(today, offer) and today <= @event().date and offer.suits(@short.series, @event())
}

// If the added event's turn comes before those of other events, they're all from today. If none of
// them would count, the offer is open today just if the window was at that turn.
proof fn rest_changes_no_offer(added: Insertion, today: Date, offer: Window) {
  require added.answers(today, offer), added.turn < added.short.turns()
  require added.changes_no_turn(
    if added.is_listed_last() { added.short.turns() } else { added.turn }
  )

  claim added.event().date == today
  claim if added.long.advanced_after(added.turn, today) is some(before)
      and advanced(added.short.replay.tracker, today) is some(offering)
      and (added.is_listed_last() or not before.would_count(added.event())) {
    if is_open_on(before, today) {
      are_alike(offering, before, added.at)
    } else {
      not is_open_on(offering, today)
    }
  }

  // If it's listed last, the step that was due at its turn still is, unless a restart lapsed it.
  claim if added.long.advanced_after(added.turn, today) is some(before)
      and advanced(added.short.replay.tracker, today) is some(offering)
      and added.is_listed_last()
      and before.stage is :due(window)
      and not before.counted.is_empty() {
    waits_or_has_lapsed(offering, window.step, added.short, added.short.turns(), today)
  }

  Insertion { short, long, at, turn } = added
  event = added.event()
  take_turn(long, turn)
  take_turn(short, turn)
  replays_keep_in_step(added, turn)
  a = short.after(turn) else return
  b = long.after(turn) else return
  b_now = advanced(b, event.date) else return
  if added.is_listed_last() { last_listed_event_waits(added, today, offer) }

  prove every later in turn..short.turns() {
    short.event(later).date == event.date
      and if added.is_listed_last() or not b_now.would_count(event) {
        not b_now.would_count(short.event(later))
      }
  } by {
    spec position = shifted(short.position(later), at)
    prove not long.taken(turn).has(position)
    prove long.history[position] == short.event(later)
  }

  prove short.event(turn).date == today and event.date == today
  if not added.is_listed_last() and b_now.would_count(event) { return }
  a_now = advanced(a, today) else return
  advance_keeps_alike(a, b, at, today, today)

  // Whether an event would count doesn't depend on where the earlier ones were listed.
  prove every other in short.history { a_now.would_count(other) == b_now.would_count(other) } by {
    alike_trackers_agree(a_now, b_now, at, other)
  }

  prove short.taken(short.turns()) == short.replay.order
  uncounted_events_open_nothing(short, turn, short.turns(), a_now, today)
}

// An event that's listed last, and suits the step that's due once the rest are judged, isn't judged
// while any of those would count. If it's a retake at that point, it suits a later step.
proof fn last_listed_event_waits(added: Insertion, today: Date, offer: Window) {
  require added.answers(today, offer), added.is_listed_last(), added.turn < added.short.turns()
  require added.changes_no_turn(added.short.turns())

  claim if added.long.advanced_after(added.turn, today) is some(before) {
    every later in added.turn..added.short.turns() {
      not before.would_count(added.short.event(later))
    }
  }

  Insertion { short, long, at, turn } = added
  take_turn(long, turn)
  take_turn(short, turn)
  replays_keep_in_step(added, turn)
  own = short.position(turn)
  prove long.history[shifted(own, at)] == short.event(turn) and not long.taken(turn).has(own)
  prove short.event(turn).date == today and added.event().date == today
  a = short.after(turn) else return
  b = long.after(turn) else return
  a_now = advanced(a, today) else return
  b_now = advanced(b, today) else return
  advance_keeps_alike(a, b, at, today, today)
  if not a_now.would_count(short.event(turn)) {
    prove every later in turn..short.turns() { not b_now.would_count(short.event(later)) } by {
      prove not short.taken(turn).has(short.position(later)) and short.event(later).date == today
      alike_trackers_agree(a_now, b_now, at, short.event(later))
    }

    return
  }

  last_listed_retake_suits_no_later_step(added, a_now, b_now)
  count_stands_for_the_day(short, turn, short.turns(), today)
  prove short.taken(short.turns()) == short.replay.order
  reached = short.replay.tracker
  steps_rise(reached.series, reached.subject, reached.counted)
  prove identical(advanced(reached, today), some(reached))

  // So the event suits a later step after all.
  prove offer.step >= first_unfilled(b_now.counted)
}

proof fn last_listed_retake_suits_no_later_step(added: Insertion, a: Tracker, b: Tracker) {
  require added.is_listed_last(), added.reaches(added.turn, a, b), are_alike(a, b, added.at)

  spec own = added.short.event(added.turn)

  require own.date == added.event().date, a.would_count(own)
  require not goes_before_retake(a, added.event(), own, true)

  claim a.is_filled_by(own)
  claim b.counted.last() is some(last)
    and not suits_later_step(b.series, last.step, added.event().kind)

  ranks_match(added, added.turn, a, b, added.short.position(added.turn))
}
