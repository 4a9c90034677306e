// Proves what becomes of an event that answers an offer, by comparing two calls of `judge`.

part of progress

// If a suitable event is added to the history on a day of the offered window, it counts.
pub proof fn offer_is_honored(
  series: Series,
  history: [Event],
  today: Date,
  facts: [Text],
  event: Event,
  extended: [Event],
) {
  require extended == history + [event]
  require judge(series, history, today, facts) returns before
    and before.status is :open(next)
    and next.invites(event)
  require judge(series, extended, event.date, facts) returns _

  claim judge(series, history, today, facts).status is :open(offer)
    and judge(series, extended, event.date, facts).verdicts[history.size] == :counts(offer.step)

  added_event_is_judged_last(series, history, today, facts, event, extended)
}

// No day before the offered window would count. The event is too early, and its verdict says
// whether it restarted the wait.
pub proof fn early_event_is_reported(
  series: Series,
  history: [Event],
  today: Date,
  facts: [Text],
  event: Event,
  extended: [Event],
) {
  require extended == history + [event]
  require judge(series, history, today, facts) returns before
    and before.status is :open(next)
    and next.kinds.has(event.kind)
    and today <= event.date < next.earliest
  require judge(series, extended, event.date, facts) returns _

  spec earlier = judge(series, history, today, facts)
  spec later = judge(series, extended, event.date, facts)

  claim earlier.status is :open(offer)
    and later.verdicts[history.size] is :too_early(step, earliest, restarted_wait)
    and step == offer.step
    and earliest == offer.earliest
    and restarted_wait == (series.steps[step].if_early is :restart_wait)
    and if restarted_wait {
      later.waits_from(event.date, series, offer)
    } else {
      later.status == earlier.status
    }

  added_event_is_judged_last(series, history, today, facts, event, extended)
}

// Whether the offer's wait now runs from `start`, or has lapsed if that leaves it no day.
spec fn Progress.waits_from(self, start: Date, series: Series, offer: NextStep) -> Bool {
  earliest = series.steps.get(offer.step)?.min_gap.after(start) else return false
  if offer.latest is some(latest) and earliest > latest {
    return @lapses.last() == Lapse { step: offer.step, earliest, latest }
  }

  @status == :open(NextStep { ..offer, earliest })
}

// After the offered window, the event is too late. It can only count by beginning a new attempt.
pub proof fn late_event_is_reported(
  series: Series,
  history: [Event],
  today: Date,
  facts: [Text],
  event: Event,
  extended: [Event],
) {
  require extended == history + [event]
  require judge(series, history, today, facts) returns before
    and before.status is :open(next)
    and next.kinds.has(event.kind)
    and event.date > (next.latest else event.date)
  require judge(series, extended, event.date, facts) returns _

  spec later = judge(series, extended, event.date, facts)

  claim judge(series, history, today, facts).status is :open(offer)
    and offer.latest is some(latest)
    and match later.verdicts[history.size] {
      :counts(_) => series.if_late is :start_over and later.counted.size == 1
      else => later.verdicts[history.size] == :too_late(offer.step, latest)
    }

  added_event_is_judged_last(series, history, today, facts, event, extended)
}

// The second call reaches the first call's tracker, and then records one more event.
proof fn added_event_is_judged_last(
  series: Series,
  history: [Event],
  today: Date,
  facts: [Text],
  event: Event,
  extended: [Event],
) {
  require extended == history + [event], today <= event.date
  require judge(series, history, today, facts) returns _
  require judge(series, extended, event.date, facts) returns _

  spec earlier = judge(series, history, today, facts)
  spec later = judge(series, extended, event.date, facts)

  claim if earlier.status is :open(offer) and offer.kinds.has(event.kind) {
    later.answers(series, offer, event, history.size)
  }

  order = in_date_order(history)
  latest_event_is_last(history, event, extended, order, in_date_order(extended))
  replay_ignores_unused_event(series, facts, history, event, order)
  prove in_date_order(extended)[..order.size] == order
  tracker = replayed(series, facts, history, order) else return
  prove identical(replayed(series, facts, extended, order), some(tracker))
  prove identical(
    replayed(series, facts, extended, in_date_order(extended)),
    recorded(tracker, event, history.size),
  )
  prove in_date_order(extended)[order.size] == history.size
  :open(offered) = earlier.status else return
  if not offered.kinds.has(event.kind) { return }
  after = recorded(tracker, event, history.size) else return
  prove later.reports(after, event.date)
  prove advanced(after, event.date) is not none
  prove advanced(tracker, event.date) is some(now)
    and is_report_of(later.verdicts[history.size], now.verdict_for(event))
  tracker_answers(tracker, today, offered, event, history.size, later)
}

// The three public claims together, for the event at `position`.
spec fn Progress.answers(
  self,
  series: Series,
  offer: NextStep,
  event: Event,
  position: Int,
) -> Bool {
  verdict = @verdicts.get(position) else return false
  step = series.steps.get(offer.step) else return false
  if event.date < offer.earliest {
    restarts = step.if_early is :restart_wait
    verdict == :too_early(offer.step, offer.earliest, restarts)
      and if restarts { @waits_from(event.date, series, offer) } else { @status == :open(offer) }
  } else if offer.latest is some(latest) and event.date > latest {
    verdict == :too_late(offer.step, latest)
      or (verdict is :counts(_) and series.if_late is :start_over and @counted.size == 1)
  } else {
    verdict == :counts(offer.step)
  }
}

proof fn tracker_answers(
  tracker: Tracker,
  today: Date,
  offer: NextStep,
  event: Event,
  position: Size,
  later: Progress,
) {
  require tracker.is_sound(), tracker.has_nothing_after(today), today <= event.date
  require advanced(tracker, today) is some(offering) and offer.is_open_in(offering, today)
  require offer.kinds.has(event.kind), position < later.verdicts.size
  require advanced(tracker, event.date) is some(now)
    and is_report_of(later.verdicts[position], now.verdict_for(event))
  require recorded(tracker, event, position) is some(after)
    and advanced(after, event.date) is not none
    and later.reports(after, event.date)
  require marks_exactly(later.verdicts, later.counted)

  claim later.answers(tracker.series, offer, event, position)

  // These steps make the proof much quicker.
  before = advanced(tracker, event.date) else return
  reached = recorded(tracker, event, position) else return
  prove reached.shows_effect(before, event, position, before.verdict_for(event))
  prove identical(advanced(reached, event.date), some(reached))
  if event.date < offer.earliest {
    prove identical(advanced(tracker, today), some(before))
    prove before.verdict_for(event) is :too_early(_, _, _)
  } else if event.date > (offer.latest else event.date) {
    prove before.verdict_for(event) is :too_late(_, _) | :counts(_)
  } else {
    prove identical(advanced(tracker, today), some(before))
  }
}

spec fn NextStep.invites(self, event: Event) -> Bool {
  @kinds.has(event.kind) and @earliest <= event.date and event.date <= (@latest else event.date)
}

proof fn latest_event_is_last(
  history: [Event],
  event: Event,
  extended: [Event],
  order: [Size],
  extended_order: [Size],
) {
  require extended == history + [event], every earlier in history { earlier.date <= event.date }
  require is_date_order(order, history), is_date_order(extended_order, extended)

  claim extended_order == order + [history.size]

  prove every position in extended_order { position == history.size or order.has(position) }
  prove every position in order + [history.size] { extended_order.has(position) }

  same_members_sorted(
    extended_order,
    order + [history.size],
    (a, b) => comes_before(extended, a, b),
  )
}

proof fn replay_ignores_unused_event(
  series: Series,
  facts: [Text],
  history: [Event],
  event: Event,
  order: [Size],
) {
  require every position in order { position < history.size }

  claim identical(
    replayed(series, facts, history + [event], order),
    replayed(series, facts, history, order),
  )

  if not order.is_empty() {
    replay_ignores_unused_event(series, facts, history, event, order[..order.size - 1])
  }
}
