// Proves that an added event before or after the window is judged last, and is turned away.

part of progress

// If the event is outside the window, the second call reaches the first call's tracker, and then
// records it.
proof fn added_event_is_judged_last(
  series: Series,
  history: [Event],
  today: Date,
  subject: Subject,
  event: Event,
  extended: [Event],
) {
  require extended == history + [event], today <= event.date
  require judge(series, history, today, subject) returns _
  require judge(series, extended, event.date, subject) returns _

  spec earlier = judge(series, history, today, subject)
  spec later = judge(series, extended, event.date, subject)

  claim if due_window(series, history, today, subject) is some(offer)
      and offer.suits(series, event)
      and not offer.includes(series, event)
      and not is_made_early_by_retake(series, history, subject, event)
      and not earlier.may_take_as_retake(event, series, history) {
    later.turns_away(
      due_window(series, extended, event.date, subject),
      event,
      history.size,
      series,
      earlier,
      offer,
    )
  }

  offered = due_window(series, history, today, subject) else return
  if not offered.suits(series, event) or offered.includes(series, event) { return }
  if earlier.may_take_as_retake(event, series, history) { return }
  if is_made_early_by_retake(series, history, subject, event) { return }
  at = history.size
  prove is_insertion(history, at, extended) and extended[at] == event
  prove replay_of(series, extended, subject) is some(run) and run.order.has(at)
  added = insertion_of(series, subject, history, at, extended) else return
  Insertion { short, long, .. } = added
  event_outside_window_is_last(added, today, offered, earlier)
  take_turn(long, at)
  replays_keep_in_step(added, at)
  prove short.taken(at) == short.replay.order and long.taken(at + 1) == long.replay.order
  reached = long.after(at) else return
  before = advanced(reached, event.date) else return
  prove is_report_of(later.verdicts[at], before.verdict_for(event))
  tracker_turns_away(
    short.replay.tracker, reached, before, long.replay.tracker, today, offered, event, at, earlier,
    later,
  )
}

// The claims about an early and a late event together, for the one at `position`.
spec fn Progress.turns_away(
  self,
  now: Window?,
  event: Event,
  position: Int,
  series: Series,
  earlier: Progress,
  offer: Window,
) -> Bool {
  if offer.has_closed_by(event.date) { return @has_missed(offer, position, series) }

  restarts = earlier.is_restarted_by(event, series, offer)
  @verdicts.get(position) == :too_early(offer.step, offer.earliest, restarts)
    and if restarts {
      @waits_from(now, event.date, series, earlier, offer)
    } else {
      now == offer and have_same_entries(earlier.counted, @counted, position)
    }
}

proof fn event_outside_window_is_last(
  added: Insertion,
  today: Date,
  offer: Window,
  earlier: Progress,
) {
  spec short = added.short
  spec event = added.event()

  require earlier.reports(short.replay.tracker, today)
  require reports_each(earlier.verdicts, short.replay.order, short.replay.judged)
  require added.answers(today, offer), not offer.includes(short.series, event)
  require added.is_listed_last(), added.changes_no_turn(short.turns())
  require not earlier.may_take_as_retake(event, short.series, short.history)

  claim added.turn == short.turns()

  Insertion { long, at, turn, .. } = added
  if turn == at { return }
  take_turn(long, turn)
  rest_changes_no_offer(added, today, offer)
  last = long.position(at)
  prove last < at and not long.taken(turn).has(last)
  prove long.history[shifted(last, at)] == short.history[last]
  before = long.advanced_after(turn, today) else return
  prove before.would_count(event)
  prove before.is_renewed_by(event)
  offering = advanced(short.replay.tracker, today) else return
  prove identical(before.series, short.series)
  prove offering.counted.is_empty()
  prove earlier.may_take_as_retake(event, short.series, short.history)
}

// `tracker` is where the first call ended. The second call had `reached` the same, advanced to
// `before`, and recorded the event.
proof fn tracker_turns_away(
  tracker: Tracker,
  reached: Tracker,
  before: Tracker,
  after: Tracker,
  today: Date,
  offer: Window,
  event: Event,
  position: Size,
  earlier: Progress,
  later: Progress,
) {
  require earlier.reports(tracker, today), advanced(tracker, today) is not none
  require advanced(tracker, today) is some(now) and window_of(now, today) == offer,
    today <= event.date
  require offer.suits(tracker.series, event),
    not offer.includes(tracker.series, event),
    position < later.verdicts.size
  require reached.is_sound(), are_alike(tracker, reached, position)
  require identical(advanced(reached, event.date), some(before))
  require is_recording(before, event, position, after)
  require is_report_of(later.verdicts[position], before.verdict_for(event))
  require advanced(after, event.date) is not none, later.reports(after, event.date)
  require marks_exactly(later.verdicts, later.counted)

  claim advanced(after, event.date) is some(last)
    and later.turns_away(
      window_of(last, event.date),
      event,
      position,
      tracker.series,
      earlier,
      offer,
    )

  offering = advanced(tracker, today) else return
  prove identical(advanced(after, event.date), some(after))
  if not offer.has_closed_by(event.date) {
    advance_keeps_alike(tracker, reached, position, today, event.date)
    prove are_alike(offering, before, position)
    prove before.waiting_step() == earlier.waiting_step(offer)
    prove before.verdict_for(event) is :too_early(_, _, _)
  } else {
    prove identical(offering, tracker)
    prove before.verdict_for(event) is not :extra(_)
  }
}

proof fn status_follows_from_window(
  a: Progress,
  b: Progress,
  series: Series,
  subject: Subject,
  window: Window,
) {
  require looks_ahead(a.status, a.plan, series, subject, a.counted, window)
  require looks_ahead(b.status, b.plan, series, subject, a.counted, window)

  claim a.status == b.status
}
