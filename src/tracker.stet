// Follows one series through a history, an event at a time.

part specs/tracking

import time { Date }
import ./due { Window, end_of_wait, end_of_waits, last_day_for, next_required_step }
import ./event { Counted, Event, Lapse, Verdict }
import ./series { Series }
import ./specs/rules {
  are_in_step_order, are_waits_over, dates_rise, deadline, first_step_need_not_wait, follows_series,
  is_end_of_waits, is_finished, is_next_step, is_suitable, lists_skipped, retake_follows,
  steps_rise, suits_later_step, waits_stay_over,
}
import ./subject { MissingDate, Subject }

pub type Stage = due(Window) | complete | ended

// What a retake would do to an event of its own day that would otherwise fill the step that's due.
pub type RetakeEffect = too_early | still_counts | step_not_due

pub type Tracker {
  pub readonly series: read Series,
  pub readonly subject: Subject,
  pub readonly counted: List<Counted> = [],
  pub readonly lapses: List<Lapse> = [],
  pub readonly replaced: List<Size> = [],  // These are positions in the history, from any attempt.
  pub readonly stage: Stage,
}

pub fn Tracker.new(series: Series, subject: Subject = Subject {}) -> Tracker {
  claim if succeeds and result.stage is :due(window) { result.is_fresh(window) }
  claim if succeeds {
    result.counted.is_empty()
      and result.lapses.is_empty()
      and result.replaced.is_empty()
      and result.is_sound()
  }

  Tracker { series, subject, stage: stage_after(series, subject, []) }
}

// Lets time pass, which may take the step that's due past its deadline.
pub fn Tracker.advance_to(edit self, date: Date) {
  claim succeeds
  claim if (old self).is_sound() { @is_sound() }
  claim @replaced == old @replaced

  // A step lapses as soon as its deadline has passed, and never before.
  claim if old @stage is :due(window) and window.latest is some(latest) and date > latest {
    @has_lapsed(
      old self,
      Lapse { step: window.step, earliest: window.earliest, latest },
      window.restart_end,
    )
  } else {
    identical(self, old self)
  }

  if @stage is :due(window) and window.latest is some(latest) and date > latest {
    @lapse(Lapse { step: window.step, earliest: window.earliest, latest }, window.restart_end)
  }
}

// Judges the event that has this position in the history. Events are recorded in order of date.
pub fn Tracker.record(edit self, event: Event, position: Size) -> Verdict {
  proved require @is_sound() and @has_nothing_after(event.date)

  claim if succeeds { @is_sound() and @has_nothing_after(event.date) }
  claim if fails MissingDate { .. } { (old @subject).lacks_date_for(old @series) }

  // The event is judged as things stand on its date, and has just the effect that's reported.
  claim if succeeds {
    advanced(old self, event.date) is some(before)
      and result == before.verdict_for(event)
      and @has_recorded(before, event, position, result)
  }

  // Only an event that's said to count is added, and it's added once. It either follows the rest,
  // or takes the place of the last, which is then the one event that's noted as replaced.
  claim if succeeds {
    if result is :counts(step) {
      entry = Counted { step, event: position, kind: event.kind, date: event.date }
      (@replaced == old @replaced and (@counted == old @counted + [entry] or @counted == [entry]))
        or @has_renewed(old self, entry)
    } else {
      @replaced == old @replaced and (@counted == old @counted or @counted.is_empty())
    }
  }

  // Until the deadline, a suitable event counts or is too early.
  claim if succeeds
      and old @stage is :due(window)
      and not window.has_closed_by(event.date)
      and is_suitable(@series.steps[window.step], event.kind) {
    result
      == if event.date >= window.earliest {
        :counts(window.step)
      } else {
        :too_early(window.step, window.earliest, (old self).is_restarted_by(event))
      }
  }

  // A wait that's said to restart runs from this event, and no other event moves it.
  claim if succeeds and result is :too_early(step, _, true) { @has_wait_from(step, event.date) }
  claim if succeeds and old @stage is :due(window) and not window.has_closed_by(event.date) {
    result is :counts(_) | :too_early(_, _, true) or @stage == old @stage
  }

  @advance_to(event.date)
  :due(window) = @stage else return @judge_for_missed_step(event) else :extra(:series_over)
  if @series.steps[window.step].accepts(event.kind) {
    @record_for_due_step(window, event, position)
  } else if @step_to_renew(event.date) is some(step) and @series.steps[step].accepts(event.kind) {
    @record_retake(step, event, position)
  } else {
    @judge_for_missed_step(event) else :extra(:not_due)
  }
}

// The step that a retake on `date` would renew, once the tracker has advanced to that date.
pub fn Tracker.step_to_renew(self, date: Date) -> Size? {
  proved require @is_sound()

  claim result == if @is_renewable_on(date) { @counted.last()?.step } else { none }

  last = try @counted.last()
  if not @series.steps[last.step].is_renewable or date <= last.date { return none }
  :due(window) = @stage else return none

  // Like any event, a retake can't count during a restarted wait, or after its own step's deadline.
  if window.restart_end is some(end) and date < end { return none }
  earlier = @counted[..@counted.size - 1]
  if last_day_for(@series, earlier, last.step) is some(latest) and date > latest { return none }
  last.step
}

// Tries a retake in the last entry's place, and then puts that entry back. Working on a copy would
// be slow in a long series.
pub fn Tracker.try_retake(edit self, retake: Event) -> RetakeEffect {
  proved require @is_sound() and @is_renewed_by(retake)

  claim identical(self, old self) and result == @retake_effect(retake)

  proof steps_rise(@series, @subject, @counted)
  :due(window) = @stage else panic("a retake only counts while a step is due")
  last = @counted.size - 1
  entry = Counted { ..@counted[last], kind: retake.kind, date: retake.date }
  older = replace(edit @counted[last], entry)
  effect = recheck_step(@series, @subject, @counted, window.step, retake.date)
  @counted[last] = older
  effect
}

// Looks at `step` again, for an event on `date`, now that a retake has left `renewed` counting.
fn recheck_step(
  series: Series,
  subject: Subject,
  renewed: [Counted],
  step: Size,
  date: Date,
) -> RetakeEffect {
  proved require step < series.steps.size and are_in_step_order(renewed)

  claim (result is :step_not_due) == not is_next_step(series, subject, renewed, step)
  claim if result is not :step_not_due {
    (result is :still_counts) == are_waits_over(series.steps[step], subject, renewed, date)
  }

  if next_required_step(series, subject, renewed) != step { return :step_not_due }

  // A wait that would run off the calendar isn't over.
  earliest = end_of_waits(series, subject, renewed, step) catch _ { return :too_early }
  if date < earliest { :too_early } else { :still_counts }
}

// The steps that were passed over on the way to where the series stands.
pub fn Tracker.skipped(self) -> List<Size> {
  claim if @is_sound() { lists_skipped(@series, @subject, @counted, result) }

  reached = match @stage {
    :due(window) => window.step
    :complete => @series.steps.size
    :ended => @lapses.last()?.step else panic("only a lapse ends a series")
  }

  filled = Set.of(@counted.map(entry => entry.step))
  List<Size>.filled_by(reached, step => step).filter(step => not filled.has(step))
}

fn Tracker.record_for_due_step(edit self, window: Window, event: Event, position: Size) -> Verdict {
  proved require @is_sound() and @has_nothing_after(event.date) and @stage == :due(window)
  proved require window.suits(@series, event) and not window.has_closed_by(event.date)

  if event.date < window.earliest {
    restarted = @wait_to_restart(window, event)
    if restarted is some(step) { @restart_wait(window, step, event.date) }
    return :too_early(window.step, window.earliest, restarted_wait: restarted is not none)
  }

  proof waits_stay_over(@series.steps[window.step], @subject, @counted, window.earliest, event.date)
  @count(Counted { step: window.step, event: position, kind: event.kind, date: event.date })
  :counts(window.step)
}

fn Tracker.record_retake(edit self, step: Size, event: Event, position: Size) -> Verdict {
  proved require @is_sound() and @is_renewed_by(event) and @counted.last()?.step == step

  retake = Counted { step, event: position, kind: event.kind, date: event.date }
  proof retake_follows(@series, @subject, @counted, retake)
  older = @counted.pop() else panic("only a step that's filled can be renewed")
  @replaced.push(older.event)
  @count(retake)
  :counts(step)
}

// Recognizes an event that was meant for the step that lapsed, until a new attempt is under way.
fn Tracker.judge_for_missed_step(self, event: Event) -> Verdict? {
  if @stage is not :ended and not @counted.is_empty() { return none }
  missed = try @lapses.last()
  if not @series.steps[missed.step].accepts(event.kind) { return none }

  if event.date > missed.latest {
    :too_late(missed.step, missed.latest)
  } else {
    :too_early(missed.step, missed.earliest, restarted_wait: false)
  }
}

fn Tracker.count(edit self, take entry: Counted) {
  proved require follows_series(@series, @subject, @counted + [entry])

  @counted.push(entry)
  @stage = stage_after(@series, @subject, @counted)
}

// The step whose minimum gap begins again at an event that's too early for `window`, if any does.
fn Tracker.wait_to_restart(self, window: Window, event: Event) -> Size? {
  // A new attempt's first step is only held back by the missed step's wait.
  if @counted.is_empty() and @lapses.last() is some(missed) {
    return if @series.steps[missed.step].accepts(event.kind) { missed.step } else { none }
  }

  if @series.steps[window.step].if_early is :restart_wait { window.step } else { none }
}

fn Tracker.restart_wait(edit self, window: Window, step: Size, start: Date) {
  proved require @is_sound() and @has_nothing_after(start)
  proved require @stage == :due(window) and start < window.earliest and @waiting_step() == step

  claim if succeeds { @is_sound() and @has_restarted(old self, start) }
  claim @replaced == old @replaced

  restart_end = end_of_wait(@series, step, @series.steps[step].min_gap, start)
  earliest = max(window.earliest, restart_end)
  proof waits_stay_over(@series.steps[window.step], @subject, @counted, window.earliest, earliest)

  // The deadline stays, or an event that doesn't count could stretch the maximum gap. A step that
  // already had no day loses nothing by the restart, and lapses when its deadline passes.
  if window.latest is some(latest) and window.earliest <= latest < earliest {
    @lapse(Lapse { step: window.step, earliest, latest }, restart_end)
  } else {
    @stage = :due(Window { ..window, earliest, restart_end })
  }
}

fn Tracker.lapse(edit self, lapse: Lapse, restart_end: Date?) {
  claim @has_lapsed(old self, lapse, restart_end) and @replaced == old @replaced
  claim if (old self).is_sound()
      and old @stage is :due(window)
      and window.step == lapse.step
      and window.latest == lapse.latest
      and (old self).has_nothing_after(restart_end else lapse.latest) {
    @is_sound()
  }

  proof first_step_need_not_wait(@series, @subject, @counted, restart_end else lapse.latest)
  @lapses.push(lapse)
  match @series.if_late {
    :end => @stage = :ended
    :start_over => {
      @counted.clear()

      // Only a restarted wait holds back the new attempt. With none, the deadline has passed.
      earliest = restart_end else lapse.latest
      @stage = if next_required_step(@series, @subject, []) is some(step) {
        :due(Window { step, earliest, latest: none })
      } else {
        :complete
      }
    }
  }
}

fn stage_after(series: Series, subject: Subject, counted: [Counted]) -> Stage {
  proved require follows_series(series, subject, counted)

  claim if fails MissingDate { .. } { subject.lacks_date_for(series) }
  claim if succeeds {
    if result is :due(window) {
      is_next_step(series, subject, counted, window.step)
        and window.respects_gaps(series, subject, counted)
        and window.restart_end is none
        and is_end_of_waits(series.steps[window.step], subject, counted, window.earliest)
    } else {
      result is :complete and is_finished(series, subject, counted)
    }
  }

  proof steps_rise(series, subject, counted)
  proof dates_rise(series, subject, counted)
  step = next_required_step(series, subject, counted) else return :complete
  earliest = end_of_waits(series, subject, counted, step)
  prove if series.is_plain() { earliest <= (deadline(series, counted, step) else earliest) }
  :due(Window { step, earliest, latest: last_day_for(series, counted, step) })
}
