// Chooses which of a day's events is judged next.

part of progress

// The first listed of the day's events that would fill the step that's due, unless a retake goes
// before it. If several retakes do, it's the first listed of those.
fn first_to_count(
  edit tracker: Tracker,
  edit kinds: KindIndex,
  backlog: Backlog,
  date: Date,
) -> Size? {
  proved require tracker.is_sound() and identical(kinds.series, tracker.series)
  proved require backlog.first() is some(first) and backlog.history[first].date == date

  claim identical(tracker, old tracker) and identical(kinds.series, old kinds.series)
  claim if result is some(found) {
    is_first_to_count(tracker, backlog, found)
  } else {
    has_none_to_count(tracker, backlog)
  }

  :due(window) = tracker.stage else return none
  due = tracker.series.steps[window.step]
  filling = if date >= window.earliest { backlog.first_for(due) } else { none }
  last = tracker.step_to_renew(date) else return filling
  first_winning_retake(edit tracker, edit kinds, backlog, date, last, filling) else filling
}

// The first listed of the day's retakes of the step `last` that go before `rival`, which is the
// first listed event that would fill the step that's due. If there's no rival, any retake does.
fn first_winning_retake(
  edit tracker: Tracker,
  edit kinds: KindIndex,
  backlog: Backlog,
  date: Date,
  last: Size,
  rival: Size?,
) -> Size? {
  proved require tracker.is_sound() and identical(kinds.series, tracker.series)
  proved require backlog.first() is some(first) and backlog.history[first].date == date
  proved require tracker.is_renewable_on(date) and tracker.counted.last()?.step == last

  claim identical(tracker, old tracker) and identical(kinds.series, old kinds.series)
  claim if result is some(found) { beats(tracker, backlog, found, rival) }
  claim every other in 0..backlog.history.size {
    if beats(tracker, backlog, other, rival) { result is some(found) and found <= other }
  }

  :due(window) = tracker.stage else panic("a retake only counts while a step is due")
  step = tracker.series.steps[last]
  due = tracker.series.steps[window.step]

  // Retakes of one kind only differ in where they're listed, so it's enough to try the first.
  var winner: Size? = none
  if not due.accepts(step.kind)
      and backlog.first_of(step.kind, date) is some(retake)
      and goes_first(edit tracker, edit kinds, backlog, retake, rival) {
    winner = retake
  }

  for done, kind in step.substitutes {
    invariant identical(tracker, old tracker) and identical(kinds.series, old kinds.series)
    invariant every other, event in backlog.history {
      if (event.kind == step.kind or step.substitutes[..done].has(event.kind))
          and beats(tracker, backlog, other, rival) {
        winner is some(found) and found <= other
      }
    }

    if backlog.first_of(kind, date) is some(retake)
        and not due.accepts(kind)
        and goes_first(edit tracker, edit kinds, backlog, retake, rival) {
      winner = min(retake, winner else retake)
    }
  }

  winner
}

// Whether the retake at `position` goes before the event at `rival`, if there is one.
fn goes_first(
  edit tracker: Tracker,
  edit kinds: KindIndex,
  backlog: Backlog,
  position: Size,
  rival: Size?,
) -> Bool {
  proved require tracker.is_sound() and identical(kinds.series, tracker.series)
  proved require backlog.has_next(position) and tracker.is_renewed_by(backlog.history[position])

  claim identical(tracker, old tracker) and identical(kinds.series, old kinds.series)
  claim result == beats(tracker, backlog, position, rival)

  other = rival else return true
  retake = backlog.history[position]
  last = tracker.counted[tracker.counted.size - 1].step
  match tracker.try_retake(retake) {
    :too_early => false
    :still_counts => position < other or not kinds.suits_step_after(last, retake.kind)
    :step_not_due => position < other
  }
}

// The order within a day. Events of one rank go in the order that they're listed.
spec type Rank =
  | winning_retake  // It goes before each event that's left on its day and would fill a step.
  | fills_due_step
  | other

spec fn rank(tracker: Tracker, history: [Event], earlier: [Size], position: Int) -> Rank {
  opaque

  claim if history.get(position) is some(event) {
    (result is :fills_due_step) == tracker.is_filled_by(event)
      and if result is :winning_retake { tracker.is_renewed_by(event) }
  }

  event = history.get(position) else return :other
  if tracker.is_filled_by(event) { return :fills_due_step }
  wins = tracker.is_renewed_by(event) and every other, rival in history {
    if not earlier.has(other) and rival.date == event.date and tracker.is_filled_by(rival) {
      tracker.lets_go_first(event, position < other)
    }
  }

  if wins { :winning_retake } else { :other }
}

// Of the events that are left, none is on an earlier day. Within the day, it's the first listed of
// the first rank. So if any of them would count, it does.
spec fn is_next_event(tracker: Tracker, history: [Event], earlier: [Size], position: Size) -> Bool {
  event = history.get(position) else return false
  not earlier.has(position) and every other, rival in history {
    if not earlier.has(other) {
      event.date <= rival.date
        and if event.date == rival.date {
          (Int(rank(tracker, history, earlier, position)), position)
              <= (Int(rank(tracker, history, earlier, other)), other)
            and if tracker.would_count(rival) { tracker.would_count(event) }
        }
    }
  }
}

// Whether the event at `position` is one of the day's retakes, and goes before any at `rival`.
spec fn beats(tracker: Tracker, backlog: Backlog, position: Int, rival: Size?) -> Bool {
  backlog.has_next(position)
    and backlog.history.get(position) is some(retake)
    and tracker.is_renewed_by(retake)
    and if rival is some(other) { tracker.lets_go_first(retake, position < other) }
}

// Whether it's one of the day's retakes, and goes before each event that would fill a step.
spec fn beats_all(tracker: Tracker, backlog: Backlog, position: Int) -> Bool {
  backlog.has_next(position)
    and backlog.history.get(position) is some(retake)
    and tracker.is_renewed_by(retake)
    and every rival, event in backlog.history {
      if backlog.has_next(rival) and tracker.is_filled_by(event) {
        tracker.lets_go_first(retake, position < rival)
      }
    }
}

spec fn is_first_to_count(tracker: Tracker, backlog: Backlog, found: Int) -> Bool {
  if beats_all(tracker, backlog, found) {
    return every other in 0..found { not beats_all(tracker, backlog, other) }
  }

  backlog.has_next(found)
    and backlog.history.get(found) is some(own)
    and tracker.is_filled_by(own)
    and every other, event in backlog.history {
      not beats_all(tracker, backlog, other)
        and if backlog.has_next(other) and tracker.is_filled_by(event) { found <= other }
    }
}

spec fn has_none_to_count(tracker: Tracker, backlog: Backlog) -> Bool {
  every other, event in backlog.history {
    not (backlog.has_next(other) and tracker.would_count(event))
  }
}

proof fn choice_is_next_event(tracker: Tracker, backlog: Backlog, earlier: [Size], position: Size) {
  require every other in 0..backlog.history.size { backlog.has(other) != earlier.has(other) }
  require is_first_to_count(tracker, backlog, position)
    or (has_none_to_count(tracker, backlog) and backlog.first() == position)

  claim is_next_event(tracker, backlog.history, earlier, position)
}

// The effect that a retake was foreseen to have is the one that it has.
proof fn retake_has_its_effect(before: Tracker, retake: Event, position: Size, after: Tracker) {
  require is_recording(before, retake, position, after), before.is_renewed_by(retake)

  claim before.stage is :due(window)
    and before.retake_effect(retake)
      == if after.stage is :due(next) and next.step == window.step {
        if next.earliest <= retake.date { RetakeEffect.still_counts } else { :too_early }
      } else {
        :step_not_due
      }

  :due(window) = before.stage else return
  positions_change_no_effect(
    before.series,
    before.subject,
    before.counted_with(retake),
    after.counted,
    window.step,
    retake.date,
  )
}

proof fn positions_change_no_effect(
  series: Series,
  subject: Subject,
  a: [Counted],
  b: [Counted],
  step: Size,
  date: Date,
) {
  require keeps_ahead(a, b), keeps_ahead(b, a)

  claim is_next_step(series, subject, a, step) == is_next_step(series, subject, b, step)
  claim if series.steps.get(step) is some(own) {
    are_waits_over(own, subject, a, date) == are_waits_over(own, subject, b, date)
  }

  same_steps_are_due(series, subject, a, b)
}
