// Proves that every timing of the remaining steps has the draft's steps, and does none of them
// sooner. Here an attempt is whole: what has counted, and then from `next` on, what remains.

import time { Date }
import ../condition { only_kinds_matter }
import ../event { Counted }
import ../series { Series, Step }
import ../specs/rules {
  are_in_step_order, are_waits_over, first_unfilled, follows_at, is_end_of_waits, is_excused,
  is_finished, is_next_step, keeps_ahead,
}
import ../subject { Subject }

// Whether the entry at `at` is for the step that's due, has its own kind, and waits no longer than
// it has to. The one at `next` may have had to wait for today, or for a restart.
pub spec fn is_drafted(
  series: Series,
  subject: Subject,
  draft: [Counted],
  next: Int,
  at: Int,
) -> Bool {
  entry = draft.get(at) else return false
  is_next_step(series, subject, draft[..at], entry.step)
    and entry.kind == series.steps[entry.step].kind
    and are_waits_over(series.steps[entry.step], subject, draft[..at], entry.date)
    and if at > next {
      is_end_of_waits(series.steps[entry.step], subject, draft[..at], entry.date)
    }
}

pub spec fn is_draft(series: Series, subject: Subject, draft: [Counted], next: Int) -> Bool {
  0 <= next < draft.size
    and are_in_step_order(draft)
    and is_finished(series, subject, draft)
    and every at in next..draft.size { is_drafted(series, subject, draft, next, at) }
}

// Whether `rival` finishes the draft's attempt within the rules, and resumes it no sooner.
pub spec fn is_rival(
  series: Series,
  subject: Subject,
  draft: [Counted],
  next: Int,
  rival: [Counted],
) -> Bool {
  0 <= next < min(draft.size, rival.size)
    and rival[..next] == draft[..next]
    and rival[next].date >= draft[next].date
    and is_finished(series, subject, rival)
    and every at in next..rival.size {
      follows_at(series, subject, rival, at)
        and series.steps.get(rival[at].step)?.kind == rival[at].kind
    }
}

pub proof fn draft_is_soonest(
  series: Series,
  subject: Subject,
  draft: [Counted],
  next: Int,
  rival: [Counted],
) {
  require is_draft(series, subject, draft, next), is_rival(series, subject, draft, next, rival)

  claim keeps_ahead(draft, rival)

  shared = min(draft.size, rival.size)
  draft_keeps_ahead(series, subject, draft, next, rival, shared)
  same_steps_are_due(series, subject, draft[..shared], rival[..shared])
}

proof fn draft_keeps_ahead(
  series: Series,
  subject: Subject,
  draft: [Counted],
  next: Int,
  rival: [Counted],
  count: Int,
) {
  require is_draft(series, subject, draft, next), is_rival(series, subject, draft, next, rival)
  require next <= count <= min(draft.size, rival.size)

  claim keeps_ahead(draft[..count], rival[..count])

  if count == next { return }
  at = count - 1
  draft_keeps_ahead(series, subject, draft, next, rival, at)
  same_steps_are_due(series, subject, draft[..at], rival[..at])
  sooner_starts_end_sooner(
    series.steps[draft[at].step],
    subject,
    draft[..at],
    rival[..at],
    rival[at].date,
  )
}

pub proof fn sooner_starts_end_sooner(
  step: Step,
  subject: Subject,
  own: [Counted],
  rival: [Counted],
  date: Date,
) {
  require keeps_ahead(own, rival), are_waits_over(step, subject, rival, date)

  claim are_waits_over(step, subject, own, date)
}

pub proof fn same_steps_are_due(
  series: Series,
  subject: Subject,
  own: [Counted],
  rival: [Counted],
) {
  require keeps_ahead(own, rival)

  claim first_unfilled(own) == first_unfilled(rival)
  claim every step in series.steps {
    is_excused(step, subject, own) == is_excused(step, subject, rival)
  }

  prove every step in series.steps {
    is_excused(step, subject, own) == is_excused(step, subject, rival)
  } by {
    if step.skip_if is some(condition) { only_kinds_matter(condition, subject.facts, own, rival) }
  }
}
