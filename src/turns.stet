// Chooses which of a day's events is judged next.

part of progress

// The first listed of the day's events that would fill the step that's due, unless a retake goes
// before it. If several retakes do, it's the first listed of those.
fn first_to_count(
  edit tracker: Tracker,
  edit kinds: KindIndex,
  backlog: Backlog,
  date: Date,
) -> Size? {
  proved require tracker.is_sound() and identical(kinds.series, tracker.series)
  proved require backlog.first() is some(first) and backlog.history[first].date == date

  claim identical(tracker, old tracker) and identical(kinds.series, old kinds.series)
  claim if result is some(found) {
    is_first_to_count(tracker, backlog, found)
  } else {
    has_none_to_count(tracker, backlog)
  }

  :due(window) = tracker.stage else return none
  due = tracker.series.steps[window.step]
  filling = if date >= window.earliest { backlog.first_for(due) } else { none }
  last = tracker.step_to_renew(date) else return filling
  retake = backlog.first_for_only(tracker.series.steps[last], due) else return filling
  rival = filling else return retake
  first_to_win(edit tracker, edit kinds, backlog, date, rival) else rival
}

// The first listed of the day's retakes that go before `rival`, which would fill the step that's
// due.
fn first_to_win(
  edit tracker: Tracker,
  edit kinds: KindIndex,
  backlog: Backlog,
  date: Date,
  rival: Size,
) -> Size? {
  proved require tracker.is_sound() and identical(kinds.series, tracker.series)
  proved require backlog.first() is some(first) and backlog.history[first].date == date
  proved require tracker.is_renewable_on(date)

  claim identical(tracker, old tracker) and identical(kinds.series, old kinds.series)
  claim if result is some(found) { beats(tracker, backlog, found, rival) }
  claim every other in 0..backlog.history.size {
    if beats(tracker, backlog, other, rival) { result is some(found) and found <= other }
  }

  :due(window) = tracker.stage else panic("a retake only counts while a step is due")
  last = tracker.counted[tracker.counted.size - 1].step
  own_kinds = tracker.series.steps[last].kinds()

  // Retakes of one kind only differ in where they're listed, so it's enough to try the first.
  var winner: Size? = none
  for done, kind in own_kinds {
    invariant identical(tracker, old tracker) and identical(kinds.series, old kinds.series)
    invariant every other, event in backlog.history {
      if own_kinds[..done].has(event.kind) and beats(tracker, backlog, other, rival) {
        winner is some(found) and found <= other
      }
    }

    retake = backlog.first_of(kind, date) else continue
    if tracker.series.steps[window.step].accepts(kind) { continue }
    wins = match tracker.try_retake(backlog.history[retake]) {
      :too_early => false
      :still_counts => retake < rival or not kinds.suits_step_after(last, kind)
      :step_not_due => retake < rival
    }

    if wins { winner = min(retake, winner else retake) }
  }

  winner
}

// Whether the event at `position` is one of the day's retakes, and goes before the one at `rival`.
spec fn beats(tracker: Tracker, backlog: Backlog, position: Int, rival: Int) -> Bool {
  backlog.has_next(position)
    and backlog.history.get(position) is some(retake)
    and tracker.is_renewed_by(retake)
    and tracker.lets_go_first(retake, position < rival)
}

// Whether it's one of the day's retakes, and goes before each event that would fill a step.
spec fn beats_all(tracker: Tracker, backlog: Backlog, position: Int) -> Bool {
  backlog.has_next(position)
    and backlog.history.get(position) is some(retake)
    and tracker.is_renewed_by(retake)
    and every rival, event in backlog.history {
      if backlog.has_next(rival) and tracker.is_filled_by(event) {
        tracker.lets_go_first(retake, position < rival)
      }
    }
}

spec fn is_first_to_count(tracker: Tracker, backlog: Backlog, found: Int) -> Bool {
  if beats_all(tracker, backlog, found) {
    return every other in 0..found { not beats_all(tracker, backlog, other) }
  }

  backlog.has_next(found)
    and backlog.history.get(found) is some(own)
    and tracker.is_filled_by(own)
    and every other, event in backlog.history {
      not beats_all(tracker, backlog, other)
        and if backlog.has_next(other) and tracker.is_filled_by(event) { found <= other }
    }
}

spec fn has_none_to_count(tracker: Tracker, backlog: Backlog) -> Bool {
  every other, event in backlog.history {
    not (backlog.has_next(other) and tracker.would_count(event))
  }
}

proof fn choice_is_next_event(tracker: Tracker, backlog: Backlog, earlier: [Size], position: Size) {
  require every other in 0..backlog.history.size { backlog.has(other) != earlier.has(other) }
  require is_first_to_count(tracker, backlog, position)
    or (has_none_to_count(tracker, backlog) and backlog.first() == position)

  claim is_next_event(tracker, backlog.history, earlier, position)
}

// The effect that a retake was foreseen to have is the one that it has.
proof fn retake_has_its_effect(before: Tracker, retake: Event, position: Size, after: Tracker) {
  require is_recording(before, retake, position, after), before.is_renewed_by(retake)

  claim before.stage is :due(window)
    and before.retake_effect(retake)
      == if after.stage is :due(next) and next.step == window.step {
        if next.earliest <= retake.date { RetakeEffect.still_counts } else { :too_early }
      } else {
        :step_not_due
      }

  :due(window) = before.stage else return
  positions_change_no_effect(
    before.series,
    before.subject,
    before.counted_with(retake),
    after.counted,
    window.step,
    retake.date,
  )
}

proof fn positions_change_no_effect(
  series: Series,
  subject: Subject,
  a: [Counted],
  b: [Counted],
  step: Size,
  date: Date,
) {
  require keeps_ahead(a, b), keeps_ahead(b, a)

  claim is_next_step(series, subject, a, step) == is_next_step(series, subject, b, step)
  claim if series.steps.get(step) is some(own) {
    are_waits_over(own, subject, a, date) == are_waits_over(own, subject, b, date)
  }

  same_steps_are_due(series, subject, a, b)
}
