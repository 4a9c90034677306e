// Proves that the restarts which a result reports are the ones that took effect. The public claims
// say so, and when the step that's due opens, in terms of the series, the history and the result.

part of progress

pub proof fn reported_restarts_take_effect(
  series: Series,
  history: [Event],
  today: Date,
  subject: Subject,
) {
  require judge(series, history, today, subject) returns _

  spec progress = judge(series, history, today, subject)

  // Once a wait is said to have restarted, no further event counts until it's over, in any attempt.
  claim every position, event in history {
    if progress.verdicts[position] is :too_early(step, earliest, true) {
      end_of_restart(series, subject, progress.lapses, step, earliest, event.date) is some(end)
        and (every entry in progress.counted {
          entry.date >= end or (entry.date <= event.date and entry.step < step)
        })
        and every other, verdict in progress.verdicts {
          if has_counted(verdict) { not (event.date < history[other].date < end) }
        }
    }
  }

  // The step that's due would count from the first day, from today on, by which every wait is over.
  claim if due_window(series, history, today, subject) is some(next) {
    every date: Date {
      (date >= next.earliest)
        == (date >= today
          and are_waits_over(series.steps[next.step], subject, progress.counted, date)
          and every position, event in history {
            respects_restart(
              series,
              subject,
              progress.lapses,
              event,
              progress.verdicts[position],
              date,
            )
          })
    }
  }

  run = replay_of(series, history, subject) else return
  prove progress.reports(run.tracker, today)
  now = advanced(run.tracker, today) else return
  prove run.order[..history.size] == run.order
  replay_keeps_waits(series, subject, history, run, progress.verdicts, history.size, today)
  prove every position in 0..history.size { run.order.has(position) }
  prove every position in 0..history.size {
    honors_restart(now, history, run.order, progress.verdicts, position)
  }

  :due(window) = now.stage else return
  prove every date: Date {
    if date >= window.earliest {
      are_waits_over(series.steps[window.step], subject, progress.counted, date)
    }
  } by {
    waits_stay_over(series.steps[window.step], subject, progress.counted, window.earliest, date)
  }
}

// When the wait ends that an event on `start` restarted, by being too early for `step`. For a
// new attempt's first step, it's that of the step which was missed.
spec fn end_of_restart(
  series: Series,
  subject: Subject,
  lapses: [Lapse],
  step: Size,
  earliest: Date,
  start: Date,
) -> Date? {
  if not is_next_step(series, subject, [], step) {
    return series.steps.get(step)?.min_gap.after(start)
  }

  series.steps.get(last_missed_before(lapses, earliest) else step)?.min_gap.after(start)
}

spec fn last_missed_before(lapses: [Lapse], date: Date) -> Size? {
  last = try lapses.last()
  if last.latest < date { last.step } else { last_missed_before(lapses[..lapses.size - 1], date) }
}

// If the verdict says that `event` restarted a wait, whether that's over by `date`.
spec fn respects_restart(
  series: Series,
  subject: Subject,
  lapses: [Lapse],
  event: Event,
  verdict: Verdict,
  date: Date,
) -> Bool {
  if verdict is :too_early(step, earliest, true) {
    end_of_restart(series, subject, lapses, step, earliest, event.date) is some(end) and date >= end
  }
}

spec fn has_counted(verdict: Verdict) -> Bool {
  verdict is :counts(_) | :extra(:expired | :replaced)
}

// The first claim, for one event of a tracker that has recorded those in `order`.
spec fn honors_restart(
  tracker: Tracker,
  history: [Event],
  order: [Size],
  verdicts: [Verdict],
  position: Int,
) -> Bool {
  event = history.get(position) else return false
  verdict = verdicts.get(position) else return false
  :too_early(step, earliest, true) = verdict else return true
  end = restart_end(tracker, history, verdicts, position) else return false
  (if tracker.stage is :due(window) {
    end
        <= (if tracker.counted.last() is some(last) {
          window.restart_end else last.date
        } else {
          window.earliest
        })
      and if is_next_step(tracker.series, tracker.subject, [], step) {
        earliest <= (tracker.counted.last()?.date else window.earliest)
      }
  })
    and (every entry in tracker.counted {
      entry.date >= end or (entry.date <= event.date and entry.step < step)
    })
    and every other in order {
      if verdicts.get(other) is some(own)
          and has_counted(own)
          and history.get(other) is some(done) {
        not (event.date < done.date < end)
      }
    }
}

spec fn restart_end(
  tracker: Tracker,
  history: [Event],
  verdicts: [Verdict],
  position: Int,
) -> Date? {
  event = try history.get(position)
  verdict = try verdicts.get(position)
  :too_early(step, earliest, true) = verdict else return none
  end_of_restart(tracker.series, tracker.subject, tracker.lapses, step, earliest, event.date)
}

// Both claims, of a tracker that has recorded the events in `order` and advanced to `now`.
spec fn keeps_waits(
  tracker: Tracker,
  history: [Event],
  order: [Size],
  verdicts: [Verdict],
  now: Date,
) -> Bool {
  (every position in order { honors_restart(tracker, history, order, verdicts, position) })
    and if tracker.stage is :due(window) {
      (window.earliest <= now
          or (tracker.series.steps.get(window.step) is some(step)
            and is_end_of_waits(step, tracker.subject, tracker.counted, window.earliest))
          or is_restart_end(tracker, history, order, verdicts, window.earliest))
        and if window.restart_end is some(end) {
          is_restart_end(tracker, history, order, verdicts, end)
        }
    }
}

spec fn is_restart_end(
  tracker: Tracker,
  history: [Event],
  order: [Size],
  verdicts: [Verdict],
  end: Date,
) -> Bool {
  any position in order { restart_end(tracker, history, verdicts, position) == end }
}

// Whether a restarted wait began by `now`, so that another restart can't shorten it. One that's
// still running between attempts has to have passed the last deadline.
spec fn has_begun_waiting(tracker: Tracker, now: Date) -> Bool {
  :due(window) = tracker.stage else return true
  if tracker.counted.is_empty() {
    return if tracker.lapses.last() is some(lapse) { lapse.latest < max(now, window.earliest) }
  }

  end = window.restart_end else return true
  step = tracker.series.steps.get(window.step) else return false
  every date: Date {
    if step.min_gap.has_passed(now, date) { date >= end }
  }
}

proof fn replay_has_begun_waiting(
  series: Series,
  subject: Subject,
  history: [Event],
  run: Replay,
  turns: Size,
  date: Date,
) {
  require run.is_replay_of(series, subject, history), turns <= history.size
  require if turns > 0 { history[run.order[turns - 1]].date <= date }
  require replayed(series, subject, history, run.order[..turns]) is some(reached)
    and advanced(reached, date) is not none

  claim replayed(series, subject, history, run.order[..turns]) is some(tracker)
    and advanced(tracker, date) is some(now)
    and has_begun_waiting(now, date)

  if turns == 0 { return }
  turn = turns - 1
  event = history[run.order[turn]]
  turn_is_taken(series, subject, history, run.order, run.judged, turn)
  replay_has_begun_waiting(series, subject, history, run, turn, event.date)
  previous = replayed(series, subject, history, run.order[..turn]) else return
  before = advanced(previous, event.date) else return
  after = replayed(series, subject, history, run.order[..turns]) else return
  recording_begins_waiting(before, event, run.order[turn], after)
  advance_has_begun_waiting(after, event.date, date)
}

proof fn recording_begins_waiting(before: Tracker, event: Event, position: Size, after: Tracker) {
  require is_recording(before, event, position, after), has_begun_waiting(before, event.date)

  claim has_begun_waiting(after, event.date)

  // A restarted wait only ever moves later.
  claim if before.stage is :due(window)
      and not before.counted.is_empty()
      and window.restart_end is some(end)
      and before.wait_from(event.date) is some(later) {
    end <= later
  }
}

proof fn advance_has_begun_waiting(tracker: Tracker, then: Date, date: Date) {
  require tracker.is_sound(), has_begun_waiting(tracker, then), then <= date

  claim if advanced(tracker, date) is some(now) { has_begun_waiting(now, date) }
}

proof fn replay_keeps_waits(
  series: Series,
  subject: Subject,
  history: [Event],
  run: Replay,
  verdicts: [Verdict],
  turns: Size,
  date: Date,
) {
  require run.is_replay_of(series, subject, history), turns <= history.size
  require reports_each(verdicts, run.order, run.judged), verdicts.size == history.size
  require if turns > 0 { history[run.order[turns - 1]].date <= date }
  require replayed(series, subject, history, run.order[..turns]) is some(reached)
    and advanced(reached, date) is not none

  claim replayed(series, subject, history, run.order[..turns]) is some(tracker)
    and advanced(tracker, date) is some(now)
    and keeps_waits(now, history, run.order[..turns], verdicts, date)

  if turns == 0 { return }
  turn = turns - 1
  position = run.order[turn]
  event = history[position]
  turn_is_taken(series, subject, history, run.order, run.judged, turn)
  replay_has_begun_waiting(series, subject, history, run, turn, event.date)
  replay_keeps_waits(series, subject, history, run, verdicts, turn, event.date)
  previous = replayed(series, subject, history, run.order[..turn]) else return
  before = advanced(previous, event.date) else return
  after = replayed(series, subject, history, run.order[..turns]) else return
  recording_keeps_waits(before, after, history, run.order[..turn], position, verdicts)
  advance_keeps_waits(after, history, run.order[..turns], verdicts, event.date, date)
}

proof fn advance_keeps_waits(
  tracker: Tracker,
  history: [Event],
  order: [Size],
  verdicts: [Verdict],
  then: Date,
  date: Date,
) {
  require tracker.is_sound(), keeps_waits(tracker, history, order, verdicts, then), then <= date

  claim if advanced(tracker, date) is some(now) { keeps_waits(now, history, order, verdicts, date) }

  now = advanced(tracker, date) else return
  prove every position in order {
    restart_end(now, history, verdicts, position)
      == restart_end(tracker, history, verdicts, position)
  } by {
    restart_end_stays(tracker, now, history, order, verdicts, position)
  }
}

// A lapse that comes later doesn't change which wait a verdict was about.
proof fn restart_end_stays(
  before: Tracker,
  after: Tracker,
  history: [Event],
  order: [Size],
  verdicts: [Verdict],
  position: Size,
) {
  require before.is_sound(), honors_restart(before, history, order, verdicts, position)
  require identical(after.series, before.series), identical(after.subject, before.subject)
  require after.lapses == before.lapses
    or (before.stage is :due(window)
      and after.lapses.last() is some(lapse)
      and window.latest == lapse.latest
      and after.lapses == before.lapses + [lapse])

  claim restart_end(after, history, verdicts, position)
    == restart_end(before, history, verdicts, position)
}

proof fn recording_keeps_waits(
  before: Tracker,
  after: Tracker,
  history: [Event],
  earlier: [Size],
  position: Size,
  verdicts: [Verdict],
) {
  require position < history.size, verdicts.size == history.size
  require every other in earlier {
    other < history.size and history[other].date <= history[position].date
  }

  require is_recording(before, history[position], position, after)
  require is_report_of(verdicts[position], before.verdict_for(history[position]))
  require has_begun_waiting(before, history[position].date)
  require keeps_waits(before, history, earlier, verdicts, history[position].date)

  claim keeps_waits(after, history, earlier + [position], verdicts, history[position].date)

  event = history[position]
  recording_begins_waiting(before, event, position, after)
  prove every other in earlier {
    restart_end(after, history, verdicts, other) == restart_end(before, history, verdicts, other)
  } by {
    restart_end_stays(before, after, history, earlier, verdicts, other)
  }

  prove every other in earlier {
    honors_restart(after, history, earlier + [position], verdicts, other)
  } by {
    prove honors_restart(before, history, earlier, verdicts, other)
  }

  if verdicts[position] is :too_early(step, _, true) {
    steps_rise(before.series, before.subject, before.counted)
    if not before.counted.is_empty() {
      first_step_is_behind(before.series, before.subject, before.counted, step)
    }

    prove restart_end(after, history, verdicts, position) == before.wait_from(event.date)
  }

  prove honors_restart(after, history, earlier + [position], verdicts, position)
}
