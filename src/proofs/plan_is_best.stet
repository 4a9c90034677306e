// Proves that the timings of a draft's links are just the ways to finish its attempt.

part of plan

spec fn resumes(attempt: [Counted], counted: [Counted], step: Size, start: Date) -> Bool {
  attempt.get(counted.size) is some(first)
    and attempt[..counted.size] == counted
    and first.step == step
    and first.date == start
    and every at in counted.size..attempt.size { attempt[at].event == planned_position }
}

proof fn draft_grows(
  series: Series,
  subject: Subject,
  before: [Counted],
  after: [Counted],
  next: Size,
) {
  require after.size == before.size + 1, after[..before.size] == before
  require every at in next..before.size { is_drafted(series, subject, before, next, at) }
  require is_drafted(series, subject, after, next, before.size), are_in_step_order(before)

  claim every at in next..after.size { is_drafted(series, subject, after, next, at) }
  claim are_in_step_order(after)
}

spec fn is_link_of(series: Series, attempt: [Counted], next: Int, link: Link) -> Bool {
  is_wait_of(series, attempt, next, link)
    or is_max_gap_of(series, attempt, next, link)
    or (link.kind is :deadline
      and series.time_limit == link.gap
      and link.leader == attempt.size - 1
      and link.follower == 0)
}

spec fn is_wait_of(series: Series, attempt: [Counted], next: Int, link: Link) -> Bool {
  entry = attempt.get(link.follower) else return false
  step = series.steps.get(entry.step) else return false
  link.follower >= next
    and (is_among(step.waits, attempt, link)
      or (link.kind is :wait and link.leader == link.follower - 1 and link.gap == step.min_gap))
}

spec fn is_among(waits: [Wait], attempt: [Counted], link: Link) -> Bool {
  link.kind is :wait
    and link.leader < link.follower
    and attempt.get(link.leader) is some(start)
    and waits.has(:from_step(start.step, link.gap))
}

spec fn is_max_gap_of(series: Series, attempt: [Counted], next: Int, link: Link) -> Bool {
  entry = attempt.get(link.leader) else return false
  step = series.steps.get(entry.step) else return false
  link.kind is :deadline
    and link.leader >= next
    and link.follower == link.leader - 1
    and step.max_gap == link.gap
}

spec fn is_draft_of(
  series: Series,
  subject: Subject,
  counted: [Counted],
  window: Window,
  attempt: [Counted],
) -> Bool {
  is_due(series, subject, counted, window)
    and is_draft(series, subject, attempt, counted.size)
    and resumes(attempt, counted, window.step, window.earliest)
}

spec fn is_linked(
  series: Series,
  subject: Subject,
  counted: [Counted],
  window: Window,
  attempt: [Counted],
  links: [Link],
  floor: [DayNumber],
) -> Bool {
  is_draft_of(series, subject, counted, window, attempt)
    and are_days_of(floor, attempt)
    and are_links_of(links, series, attempt, counted.size)
}

spec fn are_links_of(links: [Link], series: Series, attempt: [Counted], next: Int) -> Bool {
  every link: Link { links.has(link) == is_link_of(series, attempt, next, link) }
}

spec fn are_days_of(days: [DayNumber], attempt: [Counted]) -> Bool {
  days.size == attempt.size
    and every at, entry in attempt { days[at] == time.epoch_day(entry.date) }
}

spec fn retimed(attempt: [Counted], days: [DayNumber]) -> [Counted] {
  opaque

  require days.size == attempt.size

  claim result.size == attempt.size and every at, entry in result {
    entry == Counted { ..attempt[at], date: time.date_of_epoch_day(days[at]) }
  }

  last = attempt.size - 1
  if last < 0 { return [] }
  retimed(attempt[..last], days[..last])
    + [Counted { ..attempt[last], date: time.date_of_epoch_day(days[last]) }]
}

// A completion is a rival of the draft, so it keeps the draft's steps.
proof fn completion_is_rival(
  series: Series,
  subject: Subject,
  counted: [Counted],
  window: Window,
  attempt: [Counted],
  rest: [Counted],
) {
  require is_draft_of(series, subject, counted, window, attempt),
    finishes_from(series, subject, counted, window.earliest, rest)

  claim is_rival(series, subject, attempt, counted.size, counted + rest)
  claim keeps_ahead(attempt, counted + rest) and keeps_ahead(attempt[counted.size..], rest)

  each_follows(series, subject, counted + rest)
  draft_is_soonest(series, subject, attempt, counted.size, counted + rest)
}

// The draft with any other dates is a completion, so long as each step is on time.
proof fn timely_is_completion(
  series: Series,
  subject: Subject,
  counted: [Counted],
  window: Window,
  attempt: [Counted],
  whole: [Counted],
) {
  require is_draft_of(series, subject, counted, window, attempt),
    keeps_ahead(attempt, whole),
    whole[..counted.size] == counted
  require every at in counted.size..whole.size { is_timely(series, subject, whole, at) }

  claim finishes_from(series, subject, counted, window.earliest, whole[counted.size..])
  claim whole[counted.size].date <= (window.latest else whole[counted.size].date)

  next = counted.size
  each_follows(series, subject, counted)
  prove every at in 0..next { follows_at(series, subject, whole, at) }

  prove every at in next..whole.size {
    follows_at(series, subject, whole, at)
      and series.steps.get(whole[at].step)?.kind == whole[at].kind
  } by {
    same_steps_are_due(series, subject, attempt[..at], whole[..at])
  }

  each_follows(series, subject, whole)
}

spec fn is_timely(series: Series, subject: Subject, whole: [Counted], at: Int) -> Bool {
  entry = whole.get(at) else return false
  step = series.steps.get(entry.step) else return false
  is_on_time(series, subject, step, whole[..at], entry.date)
}

proof fn plain_draft_is_outlook(
  series: Series,
  subject: Subject,
  counted: [Counted],
  window: Window,
  attempt: [Counted],
  outlook: Outlook,
) {
  require is_draft_of(series, subject, counted, window, attempt), series.is_plain()
  require as_counted(outlook.plan) == attempt[counted.size..], outlook.latest == window.latest

  claim is_outlook(outlook, series, subject, counted, window)

  next = counted.size
  prove every at in next..attempt.size { is_timely(series, subject, attempt, at) } by {
    if at > next {
      plain_step_has_a_day(series, subject, attempt[..at], attempt[at].step, attempt[at].date)
    }
  }

  timely_is_completion(series, subject, counted, window, attempt, attempt)
  prove every rest: List<Counted> {
    if finishes_from(series, subject, counted, window.earliest, rest) {
      keeps_ahead(attempt[next..], rest)
    }
  } by {
    completion_is_rival(series, subject, counted, window, attempt, rest)
  }
}

proof fn rival_keeps_link(
  series: Series,
  subject: Subject,
  attempt: [Counted],
  next: Size,
  whole: [Counted],
  days: [DayNumber],
  link: Link,
) {
  require is_rival(series, subject, attempt, next, whole), keeps_ahead(attempt, whole)
  require are_days_of(days, whole), is_link_of(series, attempt, next, link)

  claim link.is_kept(days)

  (from, to) = if link.kind is :wait {
    (link.leader, link.follower)
  } else {
    (link.follower, link.leader)
  }

  prove follows_at(series, subject, whole, to)
  if is_among(series.steps[whole[to].step].waits, attempt, link) {
    prove is_over(:from_step(whole[from].step, link.gap), subject, whole[..to], whole[to].date)
  }
}

proof fn completion_is_timing(
  series: Series,
  subject: Subject,
  counted: [Counted],
  window: Window,
  attempt: [Counted],
  links: [Link],
  floor: [DayNumber],
  rest: [Counted],
  days: [DayNumber],
) {
  require is_linked(series, subject, counted, window, attempt, links, floor),
    finishes_from(series, subject, counted, window.earliest, rest)
  require are_days_of(days, counted + rest)

  claim is_timing(days, links, floor, counted.size) and keeps_ahead(attempt, counted + rest)

  completion_is_rival(series, subject, counted, window, attempt, rest)
  prove every link in links { link.is_kept(days) } by {
    rival_keeps_link(series, subject, attempt, counted.size, counted + rest, days, link)
  }
}

spec fn keeps_links(series: Series, attempt: [Counted], next: Int, days: [DayNumber]) -> Bool {
  every link: Link {
    if is_link_of(series, attempt, next, link) { link.is_kept(days) }
  }
}

// What the lemmas below know of `whole`, which is the draft on `days`.
spec fn is_retiming(
  series: Series,
  subject: Subject,
  attempt: [Counted],
  next: Int,
  days: [DayNumber],
  whole: [Counted],
) -> Bool {
  is_draft(series, subject, attempt, next)
    and keeps_ahead(attempt, whole)
    and are_days_of(days, whole)
    and keeps_links(series, attempt, next, days)
}

proof fn links_keep_waits(
  series: Series,
  subject: Subject,
  attempt: [Counted],
  next: Size,
  days: [DayNumber],
  whole: [Counted],
  at: Size,
) {
  require is_retiming(series, subject, attempt, next, days, whole), next <= at < whole.size

  claim series.steps.get(whole[at].step) is some(step)
    and are_waits_over(step, subject, whole[..at], whole[at].date)

  prove is_drafted(series, subject, attempt, next, at)

  step = series.steps[whole[at].step]
  date = whole[at].date
  if at > 0 {
    prove Link { kind: :wait, gap: step.min_gap, leader: at - 1, follower: at }.is_kept(days)
  }

  prove every wait in step.waits { is_over(wait, subject, whole[..at], date) } by {
    if wait is :from_step(earlier, gap) {
      prove every leader in 0..at {
        if whole[leader].step == earlier { gap.has_passed(whole[leader].date, date) }
      } by {
        prove is_link_of(series, attempt, next, Link { kind: :wait, gap, leader, follower: at })
      }
    }
  }
}

proof fn links_keep_deadlines(
  series: Series,
  subject: Subject,
  attempt: [Counted],
  next: Size,
  days: [DayNumber],
  whole: [Counted],
  at: Size,
) {
  require is_retiming(series, subject, attempt, next, days, whole), next <= at < whole.size
  require whole.size <= 1 << 56

  claim series.steps.get(whole[at].step) is some(step)
    and not is_overdue(series, step, whole[..at], whole[at].date)

  if at == 0 { return }
  if series.steps[whole[at].step].max_gap is some(gap) {
    prove is_link_of(series, attempt, next, Link {
      kind: :deadline,
      gap,
      leader: at,
      follower: at - 1,
    })

    reach_agrees_with_dates(gap, whole[at - 1].date, whole[at].date)
  }

  if series.time_limit is some(gap) {
    prove is_link_of(series, attempt, next, Link {
      kind: :deadline,
      gap,
      leader: whole.size - 1,
      follower: 0,
    })

    last_day_is_latest(series, subject, attempt, next, days, whole, at)
  }
}

proof fn last_day_is_latest(
  series: Series,
  subject: Subject,
  attempt: [Counted],
  next: Size,
  days: [DayNumber],
  whole: [Counted],
  at: Size,
) {
  require is_retiming(series, subject, attempt, next, days, whole), next <= at < whole.size
  require whole.size <= 1 << 56

  decreases whole.size - at

  claim days[at] <= days[whole.size - 1]

  if at == whole.size - 1 { return }
  last_day_is_latest(series, subject, attempt, next, days, whole, at + 1)
  gap = series.steps[attempt[at + 1].step].min_gap
  prove is_link_of(series, attempt, next, Link { kind: :wait, gap, leader: at, follower: at + 1 })
}

proof fn timing_is_completion(
  series: Series,
  subject: Subject,
  counted: [Counted],
  window: Window,
  attempt: [Counted],
  links: [Link],
  floor: [DayNumber],
  days: List<DayNumber>,
) {
  require is_linked(series, subject, counted, window, attempt, links, floor),
    is_timing(days, links, floor, counted.size)

  claim finishes_from(
    series,
    subject,
    counted,
    window.earliest,
    retimed(attempt, days)[counted.size..],
  )
  claim if window.latest is some(latest) { days[counted.size] <= time.epoch_day(latest) }

  next = counted.size
  whole = retimed(attempt, days)
  prove are_days_of(days, whole)
  prove is_retiming(series, subject, attempt, next, days, whole)
  prove every at in next..whole.size { is_timely(series, subject, whole, at) } by {
    links_keep_waits(series, subject, attempt, next, days, whole, at)
    links_keep_deadlines(series, subject, attempt, next, days, whole, at)
  }

  timely_is_completion(series, subject, counted, window, attempt, whole)
}

spec fn days_of(attempt: [Counted]) -> [DayNumber] {
  opaque

  claim are_days_of(result, attempt)

  attempt.map(entry => entry.date.day_number())
}

spec fn is_soonest(
  soonest: List<DayNumber>?,
  links: [Link],
  floor: [DayNumber],
  fixed: Int,
) -> Bool {
  (if soonest is some(days) { is_timing(days, links, floor, fixed) })
    and every timing: List<DayNumber> {
      if is_timing(timing, links, floor, fixed) {
        soonest is some(days) and is_no_later(days, timing)
      }
    }
}

proof fn soonest_timing_is_best(
  series: Series,
  subject: Subject,
  counted: [Counted],
  window: Window,
  attempt: [Counted],
  links: [Link],
  floor: [DayNumber],
  soonest: List<DayNumber>?,
) {
  require is_linked(series, subject, counted, window, attempt, links, floor),
    is_soonest(soonest, links, floor, counted.size)
  require floor.size <= 1 << 48, not series.is_plain()

  claim if soonest is some(days) {
    is_plan(retimed(attempt, days)[counted.size..], series, subject, counted, window)
      and if window.latest is some(latest) { days[counted.size] <= time.epoch_day(latest) }
  } else {
    is_outlook(none, series, subject, counted, window)
  }

  if soonest is some(days) {
    timing_is_completion(series, subject, counted, window, attempt, links, floor, days)
  }

  prove every rest: List<Counted> {
    if finishes_from(series, subject, counted, window.earliest, rest) {
      soonest is some(days) and keeps_ahead(retimed(attempt, days)[counted.size..], rest)
    }
  } by {
    completion_is_timing(
      series,
      subject,
      counted,
      window,
      attempt,
      links,
      floor,
      rest,
      days_of(counted + rest),
    )
  }
}

proof fn last_workable_day_is_last(
  series: Series,
  subject: Subject,
  counted: [Counted],
  window: Window,
  attempt: [Counted],
  links: [Link],
  floor: [DayNumber],
  days: List<DayNumber>,
  latest: DayNumber,
) {
  require is_linked(series, subject, counted, window, attempt, links, floor),
    is_soonest(days, links, floor, counted.size)
  require not series.is_plain()
  require window.latest is some(last)
    and latest <= time.epoch_day(last)
    and every timing: List<DayNumber> {
      if is_timing(timing, links, days, counted.size)
          and timing[counted.size] <= time.epoch_day(last) {
        timing[counted.size] <= latest
      }
    }

  require any timing: List<DayNumber> {
    is_timing(timing, links, days, counted.size) and timing[counted.size] == latest
  }

  claim is_last_start(time.date_of_epoch_day(latest), series, subject, counted, window)

  next = counted.size
  date = time.date_of_epoch_day(latest)
  prove every timing: List<DayNumber> {
    if is_timing(timing, links, days, next) and timing[next] == latest {
      any rest: List<Counted> {
        finishes_from(series, subject, counted, window.earliest, rest) and rest[0].date == date
      }
    }
  } by {
    timing_is_completion(series, subject, counted, window, attempt, links, floor, timing)
  }

  prove every rest: List<Counted> {
    if finishes_from(series, subject, counted, window.earliest, rest) { rest[0].date <= date }
  } by {
    completion_is_timing(
      series,
      subject,
      counted,
      window,
      attempt,
      links,
      floor,
      rest,
      days_of(counted + rest),
    )
    timing_is_completion(
      series,
      subject,
      counted,
      window,
      attempt,
      links,
      floor,
      days_of(counted + rest),
    )
    prove is_timing(days_of(counted + rest), links, days, next)
  }
}
