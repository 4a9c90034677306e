// The terms for the tracker's claims: when it's sound, which verdict an event is due, and what
// recording that event changes.

part of tracker

// This is `advance_to` in a form that a claim can call.
pub fn advanced(take tracker: Tracker, date: Date) -> Tracker? {
  tracker.advance_to(date)
  tracker
}

// What has counted follows the series, and so would an event in the window that's open.
pub spec fn Tracker.is_sound(self) -> Bool {
  follows_series(@series, @subject, @counted)
    and (every lapse in @lapses { lapse.step < @series.steps.size })
    and match @stage {
      :due(window) => is_next_step(@series, @subject, @counted, window.step)
        and window.respects_gaps(@series, @subject, @counted)
      :complete => is_finished(@series, @subject, @counted)
      :ended => @series.if_late is :end
        and @lapses.last() is some(lapse)
        and is_next_step(@series, @subject, @counted, lapse.step)
        and deadline(@series, @counted, lapse.step) == lapse.latest
    }
}

// Whether nothing has restarted, and the window opens as soon as its step's waits are over.
pub spec fn Tracker.is_fresh(self, window: Window) -> Bool {
  window.restart_end is none
    and @series.steps.get(window.step) is some(step)
    and is_end_of_waits(step, @subject, @counted, window.earliest)
}

pub spec fn Tracker.has_nothing_after(self, date: Date) -> Bool {
  every entry in @counted { entry.date <= date }
}

// Whether the last lapse had happened by `date`.
pub spec fn Tracker.has_no_lapse_after(self, date: Date) -> Bool {
  if @lapses.last() is some(lapse) { max(date, lapse.earliest) > lapse.latest }
}

// The verdict that the rules give an event, once the tracker has advanced to its date.
pub spec fn Tracker.verdict_for(self, event: Event) -> Verdict {
  if @stage is :due(window)
      and @series.steps.get(window.step) is some(step)
      and is_suitable(step, event.kind) {
    if event.date >= window.earliest { return :counts(window.step) }
    return :too_early(window.step, window.earliest, @is_restarted_by(event))
  }

  if @is_renewed_by(event) and @counted.last() is some(last) { return :counts(last.step) }
  if (@stage is :ended or @counted.is_empty())
      and @lapses.last() is some(missed)
      and @series.steps.get(missed.step) is some(step)
      and is_suitable(step, event.kind) {
    if event.date > missed.latest { return :too_late(missed.step, missed.latest) }
    return :too_early(missed.step, missed.earliest, restarted_wait: false)
  }

  :extra(if @stage is :due(_) { :not_due } else { :series_over })
}

pub spec fn Tracker.would_count(self, event: Event) -> Bool {
  @is_renewed_by(event) or @is_filled_by(event)
}

pub spec fn Tracker.is_filled_by(self, event: Event) -> Bool {
  @stage is :due(window) and window.suits(@series, event) and event.date >= window.earliest
}

// Whether a retake goes before an event of its day that would fill the step that's due.
pub spec fn Tracker.lets_go_first(self, retake: Event, is_listed_first: Bool) -> Bool {
  last = @counted.last() else return false
  match @retake_effect(retake) {
    :too_early => false
    :still_counts => is_listed_first or not suits_later_step(@series, last.step, retake.kind)
    :step_not_due => is_listed_first
  }
}

// What a retake would do to an event of its own day for the step that's due.
pub spec fn Tracker.retake_effect(self, retake: Event) -> RetakeEffect {
  opaque

  :due(window) = @stage else return :step_not_due
  renewed = @counted_with(retake)
  if not is_next_step(@series, @subject, renewed, window.step) { return :step_not_due }
  is_ready = are_waits_over(@series.steps[window.step], @subject, renewed, retake.date)
  if is_ready { :still_counts } else { :too_early }
}

// What would count, if the retake gave the last entry its kind and date.
pub spec fn Tracker.counted_with(self, retake: Event) -> [Counted] {
  last = @counted.last() else return []
  @counted[..@counted.size - 1] + [Counted { ..last, kind: retake.kind, date: retake.date }]
}

pub spec fn Tracker.is_renewed_by(self, event: Event) -> Bool {
  @stage is :due(window) and window.is_renewed_by(@series, @counted, event)
}

pub spec fn Tracker.is_renewable_on(self, date: Date) -> Bool {
  @stage is :due(window) and window.lets_renew(@series, @counted, date)
}

// The step whose minimum gap is being waited out. Between attempts, that's the missed one.
pub spec fn Tracker.waiting_step(self) -> Size? {
  if @stage is :due(window) and (@lapses.is_empty() or not @counted.is_empty()) {
    return window.step
  }

  @lapses.last()?.step
}

// Whether an event that's too early for the step that's due restarts the wait.
spec fn Tracker.is_restarted_by(self, event: Event) -> Bool {
  waiting = @waiting_step() else return false
  step = @series.steps.get(waiting) else return false
  if @counted.is_empty() and not @lapses.is_empty() {
    is_suitable(step, event.kind)
  } else {
    step.if_early is :restart_wait
  }
}

// When the wait would end, if it ran from `start`.
pub spec fn Tracker.wait_from(self, start: Date) -> Date? {
  waiting = try @waiting_step()
  @series.steps.get(waiting)?.min_gap.after(start)
}

// Whether this is what recording the event, with this verdict, makes of `before`.
pub spec fn Tracker.has_recorded(
  self,
  before: Tracker,
  event: Event,
  position: Size,
  verdict: Verdict,
) -> Bool {
  match verdict {
    :counts(step) => {
      entry = Counted { step, event: position, kind: event.kind, date: event.date }
      (if before.is_renewed_by(event) {
        @has_renewed(before, entry)
      } else {
        @counted == before.counted + [entry] and @replaced == before.replaced
      })
        and @lapses == before.lapses
        and (@stage is :complete or (@stage is :due(window) and @is_fresh(window)))
    }
    :too_early(_, _, true) => @has_restarted(before, event.date) and @replaced == before.replaced
    :too_early(_, _, false) | :too_late(_, _) | :extra(_) => identical(self, before)
  }
}

// Whether `retake` has taken the place of the last entry, whose event is noted as replaced.
spec fn Tracker.has_renewed(self, before: Tracker, retake: Counted) -> Bool {
  before.counted.last() is some(older)
    and older.step == retake.step
    and @counted == before.counted[..before.counted.size - 1] + [retake]
    and @replaced == before.replaced + [older.event]
}

// Whether the minimum gap now runs from `start`, with the same further waits and deadline. If that
// takes away the step's last day, it has lapsed.
spec fn Tracker.has_restarted(self, before: Tracker, start: Date) -> Bool {
  :due(window) = before.stage else return false
  restart_end = before.wait_from(start) else return false
  earliest = max(window.earliest, restart_end)
  if window.latest is some(latest) and window.has_a_day() and earliest > latest {
    return @has_lapsed(before, Lapse { step: window.step, earliest, latest }, restart_end)
  }

  @counted == before.counted
    and @lapses == before.lapses
    and @stage == :due(Window { ..window, earliest, restart_end })
}

// Whether the lapse has been noted, and the series has ended or started over as it's defined to.
spec fn Tracker.has_lapsed(self, before: Tracker, lapse: Lapse, restart_end: Date?) -> Bool {
  @lapses == before.lapses + [lapse] and match @series.if_late {
    :end => @stage is :ended and @counted == before.counted
    :start_over => @stage is not :ended
      and @counted.is_empty()
      and if @stage is :due(window) {
        window.earliest == (restart_end else lapse.latest) and window.restart_end is none
      }
  }
}

// Whether the wait for `step` runs from `start`, even if that has made it lapse.
spec fn Tracker.has_wait_from(self, step: Size, start: Date) -> Bool {
  end = @wait_from(start) else return false
  if @stage is :due(window) and window.earliest < end { return false }
  (@stage is :due(window) and window.step == step and window.restart_end == end)
    or (@lapses.last() is some(lapse)
      and lapse.step == step
      and lapse.latest < lapse.earliest
      and lapse.earliest == end)
}
