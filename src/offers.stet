// Proves what becomes of an event that answers an offer, by comparing two calls of `judge`.

part of progress

// If a suitable event is added to the history on a day of the offered window, it counts.
pub proof fn offer_is_honored(
  series: Series,
  history: [Event],
  today: Date,
  facts: [Text],
  event: Event,
  extended: [Event],
) {
  require extended == history + [event]
  require judge(series, history, today, facts) returns before
    and before.status is :open(next)
    and next.invites(event)
  require judge(series, extended, event.date, facts) returns _

  claim judge(series, history, today, facts).status is :open(offer)
    and judge(series, extended, event.date, facts).verdicts[history.size] == :counts(offer.step)

  order = in_date_order(history)
  prove today <= event.date
  latest_event_is_last(history, event, extended, order, in_date_order(extended))
  replay_ignores_unused_event(series, facts, history, event, order)
  prove in_date_order(extended)[..order.size] == order
  tracker = replayed(series, facts, history, order) else return
  prove identical(replayed(series, facts, extended, order), some(tracker))
  prove identical(
    replayed(series, facts, extended, in_date_order(extended)),
    recorded(tracker, event, history.size),
  )
  earlier = judge(series, history, today, facts)
  later = judge(series, extended, event.date, facts)
  :open(offered) = earlier.status else return
  invited_event_counts(tracker, today, offered, event, history.size)
  prove later.counted.last() is some(entry)
    and entry.step == offered.step
    and entry.event == history.size
}

proof fn invited_event_counts(
  tracker: Tracker,
  today: Date,
  next: NextStep,
  event: Event,
  position: Size,
) {
  require tracker.is_sound(), tracker.has_nothing_after(today), today <= event.date
  require advanced(tracker, today) is some(now) and next.is_open_in(now) and next.invites(event)

  claim if recorded(tracker, event, position) is some(after)
      and advanced(after, event.date) is some(final) {
    final.counted.last() is some(entry) and entry.step == next.step and entry.event == position
  }
}

spec fn NextStep.invites(self, event: Event) -> Bool {
  @kinds.has(event.kind) and @earliest <= event.date and event.date <= (@latest else event.date)
}

proof fn latest_event_is_last(
  history: [Event],
  event: Event,
  extended: [Event],
  order: [Size],
  extended_order: [Size],
) {
  require extended == history + [event], every earlier in history { earlier.date <= event.date }
  require is_date_order(order, history), is_date_order(extended_order, extended)

  claim extended_order == order + [history.size]

  prove every position in extended_order { position == history.size or order.has(position) }
  prove every position in order + [history.size] { extended_order.has(position) }

  same_members_sorted(
    extended_order,
    order + [history.size],
    (a, b) => comes_before(extended, a, b),
  )
}

proof fn replay_ignores_unused_event(
  series: Series,
  facts: [Text],
  history: [Event],
  event: Event,
  order: [Size],
) {
  require every position in order { position < history.size }

  claim identical(
    replayed(series, facts, history + [event], order),
    replayed(series, facts, history, order),
  )

  if not order.is_empty() {
    replay_ignores_unused_event(series, facts, history, event, order[..order.size - 1])
  }
}
