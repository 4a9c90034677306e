// Names the tracker that each part of a history leads to, so that claims can say how every event
// was judged, and can compare two calls of `judge`.

part of progress

// This is `replay` in a form that a claim can call. It's opaque so that a claim which says that it
// has a result tells other proofs that the call returns.
spec fn replay_of(series: Series, history: [Event], subject: Subject) -> Replay? {
  opaque

  tried_replay(series, history, subject)
}

// The step that's due today, and the days from then on on which it would count.
pub spec fn due_window(series: Series, history: [Event], today: Date, subject: Subject) -> Window? {
  window_of(try advanced((try replay_of(series, history, subject)).tracker, today), today)
}

spec fn window_of(tracker: Tracker, today: Date) -> Window? {
  :due(window) = tracker.stage else return none
  window.from(today)
}

fn tried_replay(series: Series, history: [Event], subject: Subject) -> Replay? {
  replay(series, history, subject) catch _ { none }
}

spec fn Replay.is_replay_of(self, series: Series, subject: Subject, history: [Event]) -> Bool {
  @order.size == history.size
    and @judged.size == history.size
    and is_ordering(@order, history)
    and (every position in 0..history.size { @order.has(position) })
    and takes_turns(series, subject, history, @order)
    and verdicts_due(series, subject, history, @order) == some(@judged[..])
    and identical(replayed(series, subject, history, @order), some(@tracker))
}

spec fn replayed(series: Series, subject: Subject, history: [Event], order: [Size]) -> Tracker? {
  claim if result is some(reached) { identical(reached.series, series) }

  position = order.last() else return started(series, subject)
  event = try history.get(position)
  tracker =
    try advanced(try replayed(series, subject, history, order[..order.size - 1]), event.date)
  if not (tracker.is_sound() and tracker.has_nothing_after(event.date)) { return none }
  recorded(tracker, event, position)
}

fn started(series: Series, subject: Subject) -> Tracker? {
  Tracker(series, subject) catch _ { none }
}

fn recorded(take tracker: Tracker, event: Event, position: Size) -> Tracker? {
  proved require tracker.is_sound() and tracker.has_nothing_after(event.date)

  _ = tracker.record(event, position) catch _ { return none }
  tracker
}

// Whether `order` has separate events of the history, by date.
spec fn is_ordering(order: [Size], history: [Event]) -> Bool {
  (every position in order { position < history.size })
    and order.all_distinct(position => position)
    and every turn in 0..order.size {
      every earlier in 0..turn { history[order[earlier]].date <= history[order[turn]].date }
    }
}

// Whether each event of `order` was the one to judge after those before it.
spec fn takes_turns(series: Series, subject: Subject, history: [Event], order: [Size]) -> Bool {
  position = order.last() else return true
  earlier = order[..order.size - 1]
  takes_turns(series, subject, history, earlier)
    and history.get(position) is some(event)
    and replayed(series, subject, history, earlier) is some(tracker)
    and advanced(tracker, event.date) is some(now)
    and is_next_event(now, history, earlier, position)
}

// Whether the tracker has no lapse that's later than the last event of `order`.
spec fn is_up_to_date(tracker: Tracker, history: [Event], order: [Size]) -> Bool {
  position = order.last() else return tracker.lapses.is_empty()
  history.get(position) is some(event) and tracker.has_no_lapse_after(event.date)
}

// Whether each entry's event was judged to count for its step.
spec fn agrees_with(counted: [Counted], order: [Size], judged: [Verdict]) -> Bool {
  every entry in counted {
    every turn, position in order {
      if position == entry.event { judged.get(turn) == :counts(entry.step) }
    }
  }
}

// Whether each replaced event was judged to count, and no longer fills a step. No event is judged
// to be replaced on its own turn.
spec fn were_replaced(tracker: Tracker, order: [Size], judged: [Verdict]) -> Bool {
  (every verdict in judged { verdict is not :extra(:replaced) })
    and (every entry in tracker.counted { not tracker.replaced.has(entry.event) })
    and every older in tracker.replaced {
      order.has(older) and every turn, position in order {
        if position == older { judged.get(turn) is some(:counts(_)) }
      }
    }
}

// The verdict that each event of `order` was due, after the events before it.
spec fn verdicts_due(
  series: Series,
  subject: Subject,
  history: [Event],
  order: [Size],
) -> [Verdict]? {
  position = order.last() else return []
  earlier = order[..order.size - 1]
  event = try history.get(position)
  tracker = try advanced(try replayed(series, subject, history, earlier), event.date)
  (try verdicts_due(series, subject, history, earlier)) + [tracker.verdict_for(event)]
}

// Whether each event has the verdict that it was due. If that was to count, it may since have
// expired or been replaced.
spec fn reports_each(verdicts: [Verdict], order: [Size], due: [Verdict]) -> Bool {
  due.size == order.size and every turn, position in order {
    verdicts.get(position) is some(verdict) and is_report_of(verdict, due[turn])
  }
}

spec fn marks_replaced(verdicts: [Verdict], replaced: [Size]) -> Bool {
  every position, verdict in verdicts { (verdict is :extra(:replaced)) == replaced.has(position) }
}

spec fn is_report_of(verdict: Verdict, due: Verdict) -> Bool {
  verdict == due or (due is :counts(_) and verdict is :extra(:expired | :replaced))
}

// What a Progress tells us about the tracker as it was after the history's last event.
spec fn Progress.reports(self, tracker: Tracker, today: Date) -> Bool {
  tracker.is_sound()
    and tracker.has_nothing_after(today)
    and advanced(tracker, today) is some(now)
    and @counted == now.counted
    and @lapses == now.lapses
    and match @status {
      :open(_) | :stuck(_, _) => now.stage is :due(_)
      :complete => now.stage is :complete
      :ended => now.stage is :ended
    }
}

// Whether `after` is what recording the event made of `before`, which had advanced to its date.
spec fn is_recording(before: Tracker, event: Event, position: Size, after: Tracker) -> Bool {
  before.is_sound()
    and before.has_nothing_after(event.date)
    and (if before.stage is :due(window) { not window.has_closed_by(event.date) })
    and after.is_sound()
    and identical(after.series, before.series)
    and identical(after.subject, before.subject)
    and after.has_recorded(before, event, position, before.verdict_for(event))
}

// What happened on one turn of a replay.
proof fn turn_is_taken(
  series: Series,
  subject: Subject,
  history: [Event],
  order: [Size],
  judged: [Verdict],
  turn: Size,
) {
  require turn < order.size, takes_turns(series, subject, history, order)
  require replayed(series, subject, history, order) is not none
  require verdicts_due(series, subject, history, order) == some(judged), judged.size == order.size

  claim history.get(order[turn]) is some(event)
    and replayed(series, subject, history, order[..turn]) is some(tracker)
    and advanced(tracker, event.date) returns _
    and advanced(tracker, event.date) is some(before)
    and replayed(series, subject, history, order[..turn + 1]) is some(after)
    and is_next_event(before, history, order[..turn], order[turn])
    and is_recording(before, event, order[turn], after)
    and judged[turn] == before.verdict_for(event)

  last = order.size - 1
  if turn < last {
    turn_is_taken(series, subject, history, order[..last], judged[..last], turn)
    prove order[..last][..turn] == order[..turn] and order[..last][..turn + 1] == order[..turn + 1]
  } else {
    prove order[..turn + 1] == order
  }
}
