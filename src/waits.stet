// Proves that the restarts which a result reports are the ones that took effect. The public claims
// are in terms of the series, the history and the result alone.

part of progress

pub proof fn reported_restarts_take_effect(
  series: Series,
  history: [Event],
  today: Date,
  facts: [Text],
) {
  require judge(series, history, today, facts) returns _

  spec progress = judge(series, history, today, facts)

  // No event fills a step during a wait for it that's said to have restarted. An attempt's first
  // step has no wait, so it can be filled during one that an earlier attempt restarted.
  claim every index in 1..progress.counted.size {
    every position, event in history {
      respects_restart(
        series,
        progress.counted[index].step,
        progress.counted[index].date,
        event,
        progress.verdicts[position],
      )
    }
  }

  // The offered earliest date is the first day, from today on, by which every wait is over.
  claim if progress.status is :open(next) {
    every date: Date {
      (date >= next.earliest)
        == (date >= today
          and if progress.counted.last() is some(last) {
            series.steps[next.step].min_gap.has_passed(last.date, date)
              and every position, event in history {
                respects_restart(series, next.step, date, event, progress.verdicts[position])
              }
          })
    }
  }

  judge_keeps_waits(series, history, today, facts)

  // This step makes the proof much quicker.
  prove every step: Size {
    every date: Date {
      respects_restarts(series, step, date, history, in_date_order(history), progress.verdicts)
        == every position, event in history {
          respects_restart(series, step, date, event, progress.verdicts[position])
        }
    }
  } by {
    covers_history(series, step, date, history, in_date_order(history), progress.verdicts)
  }
}

proof fn judge_keeps_waits(series: Series, history: [Event], today: Date, facts: [Text]) {
  require judge(series, history, today, facts) returns _

  spec progress = judge(series, history, today, facts)
  spec order = in_date_order(history)

  claim replayed(series, facts, history, order) is some(reached)
    and advanced(reached, today) is some(now)
    and keeps_waits(now, history, order, progress.verdicts)

  replay_keeps_waits(series, facts, history, order, progress.verdicts)
}

// If the verdict says that `event` restarted the wait for `step`, whether that's over by `date`.
spec fn respects_restart(
  series: Series,
  step: Int,
  date: Date,
  event: Event,
  verdict: Verdict,
) -> Bool {
  if verdict is :too_early(restarted, _, true) and restarted == step {
    series.steps.get(step) is some(rule) and rule.min_gap.has_passed(event.date, date)
  }
}

spec fn respects_restarts(
  series: Series,
  step: Int,
  date: Date,
  history: [Event],
  order: [Size],
  verdicts: [Verdict],
) -> Bool {
  every position in order {
    history.get(position) is some(event)
      and verdicts.get(position) is some(verdict)
      and respects_restart(series, step, date, event, verdict)
  }
}

// The same claims, of a tracker that has recorded the events in `order`.
spec fn keeps_waits(
  tracker: Tracker,
  history: [Event],
  order: [Size],
  verdicts: [Verdict],
) -> Bool {
  (every index in 1..tracker.counted.size {
    respects_restarts(
      tracker.series,
      tracker.counted[index].step,
      tracker.counted[index].date,
      history,
      order,
      verdicts,
    )
  })
    and if tracker.stage is :due(window) and tracker.counted.last() is some(last) {
      tracker.series.steps.get(window.step) is some(step) and every date: Date {
        (date >= window.earliest)
          == (step.min_gap.has_passed(last.date, date)
            and respects_restarts(tracker.series, window.step, date, history, order, verdicts))
      }
    }
}

proof fn replay_keeps_waits(
  series: Series,
  facts: [Text],
  history: [Event],
  order: [Size],
  verdicts: [Verdict],
) {
  require every position in order { position < history.size }
  require order.strictly_sorted((a, b) => comes_before(history, a, b))
  require verdicts_due(series, facts, history, order) is some(due)
    and reports_each(verdicts, order, due)

  claim if replayed(series, facts, history, order) is some(reached) {
    keeps_waits(reached, history, order, verdicts)
  }

  position = order.last() else return
  earlier = order[..order.size - 1]
  replay_keeps_waits(series, facts, history, earlier, verdicts)
  tracker = replayed(series, facts, history, earlier) else return
  after = replayed(series, facts, history, order) else return
  before = advanced(tracker, history[position].date) else return
  prove keeps_waits(before, history, earlier, verdicts)
  prove order == earlier + [position]
  prove is_report_of(verdicts[position], before.verdict_for(history[position]))
  effect_keeps_waits(before, after, history, earlier, position, verdicts)
}

proof fn effect_keeps_waits(
  before: Tracker,
  after: Tracker,
  history: [Event],
  earlier: [Size],
  position: Size,
  verdicts: [Verdict],
) {
  require position < history.size and position < verdicts.size
  require every other in earlier {
    other < history.size and other < verdicts.size and history[other].date <= history[position].date
  }

  require before.is_sound(),
    before.has_nothing_after(history[position].date),
    identical(after.series, before.series)
  require after.is_sound()
  require is_report_of(verdicts[position], before.verdict_for(history[position]))
  require after.shows_effect(
    before,
    history[position],
    position,
    before.verdict_for(history[position]),
  )
  require keeps_waits(before, history, earlier, verdicts)

  claim keeps_waits(after, history, earlier + [position], verdicts)

  event = history[position]
  steps_rise(before.series, before.facts, before.counted)
  if after.stage is :due(window) {
    later_start_ends_later(after.series.steps[window.step].min_gap, event.date)
  }
}

proof fn covers_history(
  series: Series,
  step: Int,
  date: Date,
  history: [Event],
  order: [Size],
  verdicts: [Verdict],
) {
  require is_date_order(order, history), verdicts.size == history.size

  claim respects_restarts(series, step, date, history, order, verdicts)
    == every position, event in history {
      respects_restart(series, step, date, event, verdicts[position])
    }
}
