// Names the tracker that each part of a history leads to, so that claims can say how every event
// was judged, and can compare two calls of `judge`.

part of progress

spec fn replayed(series: Series, facts: [Text], history: [Event], order: [Size]) -> Tracker? {
  position = order.last() else return started(series, facts)
  tracker = try replayed(series, facts, history, order[..order.size - 1])
  event = try history.get(position)
  if not (tracker.is_sound() and tracker.has_nothing_after(event.date)) { return none }
  recorded(tracker, event, position)
}

fn started(series: Series, facts: [Text]) -> Tracker? {
  Tracker(series, facts) catch _ { none }
}

fn recorded(take tracker: Tracker, event: Event, position: Size) -> Tracker? {
  proved require tracker.is_sound() and tracker.has_nothing_after(event.date)

  _ = tracker.record(event, position) catch _ { return none }
  tracker
}

// The verdict that each event of `order` was due, after the events before it.
spec fn verdicts_due(series: Series, facts: [Text], history: [Event], order: [Size]) -> [Verdict]? {
  position = order.last() else return []
  earlier = order[..order.size - 1]
  event = try history.get(position)
  tracker = try advanced(try replayed(series, facts, history, earlier), event.date)
  (try verdicts_due(series, facts, history, earlier)) + [tracker.verdict_for(event)]
}

// Whether each event has the verdict that it was due. If that was to count, it may have expired.
spec fn reports_each(verdicts: [Verdict], order: [Size], due: [Verdict]) -> Bool {
  due.size == order.size and every turn, position in order {
    verdicts.get(position) is some(verdict) and is_report_of(verdict, due[turn])
  }
}

spec fn is_report_of(verdict: Verdict, due: Verdict) -> Bool {
  verdict == due or (due is :counts(_) and verdict is :extra(:expired))
}

// What a Progress tells us about the tracker as it was after the history's last event.
spec fn Progress.reports(self, tracker: Tracker, today: Date) -> Bool {
  tracker.is_sound()
    and tracker.has_nothing_after(today)
    and advanced(tracker, today) is some(now)
    and @counted == now.counted
    and @lapses == now.lapses
    and match @status {
      :open(next) => next.is_open_in(now, today)
      :complete => now.stage is :complete
      :ended => now.stage is :ended
    }
}

spec fn NextStep.is_open_in(self, tracker: Tracker, today: Date) -> Bool {
  :due(window) = tracker.stage else return false
  step = tracker.series.steps.get(window.step) else return false
  @step == window.step
    and @earliest == max(window.earliest, today)
    and @latest == window.latest
    and @kinds == [step.kind] + step.substitutes
}
