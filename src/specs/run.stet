// Keeps a replay together with its series, subject and history, so that a proof can name its turns.

part of progress

spec type Run { series: Series, subject: Subject, history: [Event], replay: Replay }
  claim @replay.is_replay_of(@series, @subject, @history)

spec fn run_of(series: Series, history: [Event], subject: Subject) -> Run? {
  replay = try replay_of(series, history, subject)
  if not replay.is_replay_of(series, subject, history) { return none }
  Run { series, subject, history, replay }
}

spec fn Run.turns(self) -> Size { @replay.order.size }

// Where the event that had this turn is in the history.
spec fn Run.position(self, turn: Size) -> Size {
  require turn < @turns()

  @replay.order[turn]
}

spec fn Run.event(self, turn: Size) -> Event {
  require turn < @turns()

  @history[@position(turn)]
}

spec fn Run.verdict(self, turn: Size) -> Verdict {
  require turn < @turns()

  @replay.judged[turn]
}

// The positions of the events that had the first `turns`.
spec fn Run.taken(self, turns: Size) -> [Size] {
  require turns <= @turns()

  @replay.order[..turns]
}

spec fn Run.after(self, turns: Size) -> Tracker? {
  require turns <= @turns()

  replayed(@series, @subject, @history, @taken(turns))
}

// The tracker after the first `turns`, once it has advanced to `date`.
spec fn Run.advanced_after(self, turns: Size, date: Date) -> Tracker? {
  require turns <= @turns()

  advanced(try @after(turns), date)
}

// Whether the history is over by `today`, and leaves this window for the step that's due.
spec fn Run.offers(self, today: Date, offer: Window) -> Bool {
  (every event in @history { event.date <= today })
    and advanced(@replay.tracker, today) is some(offering)
    and window_of(offering, today) == offer
}

// This is `turn_is_taken` for a Run.
proof fn take_turn(run: Run, turn: Size) {
  require turn < run.turns()

  claim run.after(turn) is some(tracker)
    and advanced(tracker, run.event(turn).date) returns _
    and advanced(tracker, run.event(turn).date) is some(before)
    and run.after(turn + 1) is some(after)
    and is_next_event(before, run.history, run.taken(turn), run.position(turn))
    and is_recording(before, run.event(turn), run.position(turn), after)
    and run.verdict(turn) == before.verdict_for(run.event(turn))

  turn_is_taken(run.series, run.subject, run.history, run.replay.order, run.replay.judged, turn)
}
