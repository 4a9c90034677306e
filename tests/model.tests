// Compares the package with a slow model that lives through a history one day at a time. The model
// shares the package's types and calls none of its functions.

import time { Date }
import whichsteps { Condition, Event, Lapse, NextStep, Planned, Series, Status, Verdict, Wait }
import ./worlds { World, later, plus }

pub data Done { step: Size, position: Size, event: Event }

pub data Model {
  series: Series,
  facts: List<Text>,
  dates: Map<Text, Date>,
  done: List<Done> = [],
  waiting_since: Date? = none,
  has_restarted: Bool = false,
  is_out_of_days: Bool = false,
  lapses: List<Lapse> = [],
  missed: Lapse? = none,
  held_until: Date? = none,
  verdicts: List<Verdict> = [],
}

fn Model.is_true(self, condition: Condition) -> Bool {
  match condition {
    :fact(name) => @facts.has(name)
    :counted(kind, at_least) => @done.count(done => done.event.kind == kind) >= at_least
    :all_of(parts) => parts.count(part => @is_true(part)) == parts.size
    :any_of(parts) => parts.count(part => @is_true(part)) > 0
    :none_of(parts) => parts.count(part => @is_true(part)) == 0
  }
}

fn Model.kinds(self, step: Size) -> List<Text> {
  [@series.steps[step].kind] + @series.steps[step].substitutes
}

fn Model.end_of(self, wait: Wait) -> Date? {
  match wait {
    :from_step(step, gap) =>
      plus((try @done.first_where(done => done.step == step)).event.date, gap)
    :from_date(name, gap) => plus(@dates[name], gap)
  }
}

// The next step, with a window that may have opened in the past.
pub fn Model.next(self, today: Date) -> NextStep? {
  if @missed is not none and @series.if_late is :end { return none }
  for index, step in @series.steps {
    if @done.any(done => done.step >= index) { continue }
    if step.skip_if is some(condition) and @is_true(condition) { continue }

    var next = NextStep { step: index, kinds: @kinds(index), earliest: today, latest: none }
    if @waiting_since is some(start) { next.earliest = plus(start, step.min_gap) }
    if @held_until is some(end) { next.earliest = end }
    if @done.last() is some(last) and step.max_gap is some(gap) {
      next.latest = plus(last.event.date, gap)
    }

    if @done.first() is some(first) and @series.time_limit is some(gap) {
      limit = plus(first.event.date, gap)
      next.latest = min(limit, next.latest else limit)
    }

    for wait in step.waits {
      if @end_of(wait) is some(end) { next.earliest = max(next.earliest, end) }
    }

    return next
  }

  none
}

fn Model.give_up_if_no_day_is_left(edit self, today: Date) {
  next = @next(today) else return
  latest = next.latest else return
  if today <= latest and not @is_out_of_days { return }

  lapse = Lapse { step: next.step, earliest: next.earliest, latest }
  @lapses.push(lapse)
  @missed = lapse
  if @series.if_late is :start_over {
    for done in @done { @verdicts[done.position] = :extra(:expired) }
    @done.clear()
    if @has_restarted and @waiting_since is some(start) {
      @held_until = plus(start, @series.steps[next.step].min_gap)
    }

    (@waiting_since, @has_restarted, @is_out_of_days) = (none, false, false)
  }
}

fn has_a_day(next: NextStep) -> Bool { next.earliest <= (next.latest else next.earliest) }

// The last step filled, if the event is a retake of it and it's renewable.
pub fn Model.retaken(self, event: Event) -> Done? {
  last = try @done.last()
  is_retake = @kinds(last.step).has(event.kind)
    and event.date > last.event.date
    and not (try @next(event.date)).kinds.has(event.kind)
  if is_retake and @series.steps[last.step].is_renewable { last } else { none }
}

pub fn Model.is_in_restarted_wait(self, date: Date) -> Bool {
  @has_restarted
    and @next(date) is some(next)
    and @waiting_since is some(start)
    and date < plus(start, @series.steps[next.step].min_gap)
}

// Whether the last step filled would be too late on `date`, had it not been done yet.
pub fn Model.is_too_late_to_repeat(self, date: Date) -> Bool {
  undone = Model { ..self, done: @done.first_items(@done.size - 1) }
  undone.next(date)?.latest is some(latest) and date > latest
}

pub fn Model.would_renew(self, event: Event) -> Bool {
  @retaken(event) is not none
    and not @is_in_restarted_wait(event.date)
    and not @is_too_late_to_repeat(event.date)
}

pub fn Model.would_count(self, event: Event) -> Bool {
  if @would_renew(event) { return true }
  @next(event.date) is some(next) and next.kinds.has(event.kind) and event.date >= next.earliest
}

// What a retake would do to an event that would count on the same day.
pub type Effect = too_early | still_counts | other

pub fn Model.effect_of(take self, retake: Event, event: Event) -> Effect {
  due = @next(event.date)?.step
  _ = @judge(retake, position: 0)
  match @judge(event, position: 0) {
    :too_early(step, _, _) if step == due => :too_early
    :counts(step) if step == due => :still_counts
    else => :other
  }
}

pub fn Model.suits_later_step(self, retake: Event) -> Bool {
  for step in @done[@done.size - 1].step + 1..@series.steps.size {
    if @kinds(step).has(retake.kind) { return true }
  }

  false
}

// Which of a day's events goes next, if any would count.
pub fn Model.first_to_go(self, left: [Event]) -> Size? {
  filling = left.find_where(event => @would_count(event) and not @would_renew(event))
  rival = filling else return left.find_where(event => @would_renew(event))
  for index, retake in left {
    if not @would_renew(retake) { continue }
    wins = match @effect_of(retake, left[rival]) {
      :too_early => false
      :still_counts if not @suits_later_step(retake) => true
      :still_counts | :other => index < rival
    }

    if wins { return index }
  }

  rival
}

fn Model.judge(edit self, event: Event, position: Size) -> Verdict {
  if @would_renew(event) and @retaken(event) is some(older) {
    @verdicts[older.position] = :extra(:replaced)
    @done[@done.size - 1] = Done { step: older.step, position, event }
    (@waiting_since, @has_restarted) = (event.date, false)
    return :counts(older.step)
  }

  due = @next(event.date)
  if due is some(next) and next.kinds.has(event.kind) {
    if event.date < next.earliest and @missed is some(missed) {
      restarts = @kinds(missed.step).has(event.kind)
      if restarts {
        @held_until = plus(event.date, @series.steps[missed.step].min_gap)
      }

      return :too_early(next.step, next.earliest, restarts)
    }

    if event.date < next.earliest {
      restarts = @series.steps[next.step].if_early is :restart_wait
      if restarts {
        (@waiting_since, @has_restarted) = (event.date, true)
        @is_out_of_days = has_a_day(next) and @next(event.date) is some(now) and not has_a_day(now)
      }

      return :too_early(next.step, next.earliest, restarts)
    }

    @done.push(Done { step: next.step, position, event })
    @waiting_since = event.date
    @has_restarted = false
    @missed = none
    @held_until = none
    return :counts(next.step)
  }

  if @missed is some(missed) and @kinds(missed.step).has(event.kind) {
    if event.date > missed.latest { return :too_late(missed.step, missed.latest) }
    return :too_early(missed.step, missed.earliest, restarted_wait: false)
  }

  :extra(if due is none { :series_over } else { :not_due })
}

fn Model.status(self, today: Date) -> Status {
  next = @next(today) else return if @missed is none { :complete } else { :ended }
  first = @plan(today).first()?.date else return :stuck(next.step, next.latest)
  var latest = next.latest
  while latest is some(date) and @plan(date).is_empty() { latest = later(date, -1) }
  :open(NextStep { ..next, earliest: first, latest })
}

// Goes through the steps from the top, and stops at the first that's neither done nor excused.
fn Model.skipped(self) -> List<Size> {
  var skipped = List<Size>()
  for index, step in @series.steps {
    if @done.any(done => done.step == index) { continue }
    earlier = Model { ..self, done: @done.filter(done => done.step < index) }
    if not (step.skip_if is some(condition) and earlier.is_true(condition)) { break }
    skipped.push(index)
  }

  skipped
}

// Tries to finish from today. Whenever a deadline is missed, it puts off the step which that runs
// from by one day, and tries again. It's empty if nothing is left to do, or nothing works.
fn Model.plan(self, today: Date) -> List<Planned> {
  // The worlds' gaps are short, so what doesn't fit once a leap year has come round never will.
  horizon = later(today, 6 * 366)
  var put_off_to = List.filled(@series.steps.size, today)
  loop {
    (plan, too_soon) = @attempt(today, put_off_to)
    culprit = too_soon else return plan
    if @done.has(culprit) or culprit.event.date > horizon { return [] }
    put_off_to[culprit.step] = later(culprit.event.date, 1)
  }
}

// Does each step on the first day that it's due and isn't put off. If that misses a deadline, it
// stops, and also returns the event that the deadline ran from.
fn Model.attempt(take self, today: Date, put_off_to: [Date]) -> (List<Planned>, Done?) {
  var plan = List<Planned>()
  while @next(today) is some(next) {
    date = max(next.earliest, put_off_to[next.step])
    if date > (next.latest else date) {
      last = @done[@done.size - 1]
      is_own = @series.steps[next.step].max_gap is some(gap) and date > plus(last.event.date, gap)
      return (plan, if is_own { last } else { @done[0] })
    }

    kind = @series.steps[next.step].kind
    _ = @judge(Event { kind, date }, position: 0)
    plan.push(Planned { step: next.step, kind, date })
  }

  (plan, none)
}

fn Model.finish(self, today: Date) -> Date? {
  if @status(today) is :stuck(_, _) | :ended { return none }
  (@done.map(done => done.event.date) + @plan(today).map(planned => planned.date)).max()
}

fn Model.live(edit self, event: Event, position: Size) {
  verdict = @judge(event, position)
  @verdicts[position] = verdict
  @give_up_if_no_day_is_left(event.date)
}

pub fn lived_through(world: World, series: Series) -> Model {
  history = world.history
  var model = Model {
    series,
    facts: world.facts,
    dates: world.dates,
    verdicts: history.map(_ => Verdict.extra(:not_due)),
  }

  for date in (history.first()?.date else world.today).through(world.today) {
    model.give_up_if_no_day_is_left(date)
    var left = List<Size>.filled_by(history.size, position => position)
    left.retain(position => history[position].date == date)
    while model.first_to_go(left.map(position => history[position])) is some(index) {
      position = left.remove(index)
      model.live(history[position], position)
    }

    for position in left { model.live(history[position], position) }
  }

  model
}

fn expect_agreement(world: World) {
  for index, progress in world.assess().progress {
    model = lived_through(world, world.alternatives[index])
    expect progress.verdicts == model.verdicts
    expect progress.status == model.status(world.today)
    expect progress.lapses == model.lapses
    expect progress.skipped == model.skipped()
    expect progress.plan == model.plan(world.today)
    expect progress.finish() == model.finish(world.today)
    expect progress.counted.map(entry => entry.event) == model.done.map(done => done.position)
  }
}

test "the package agrees with the model" (seed: u64) { expect_agreement(World.each(seed)) }

test "the package agrees with the model on a day that may have retakes" (seed: u64) {
  expect_agreement(World.with_contest(seed))
}

test "the package agrees with the model if each step has its own kind" (seed: u64) {
  expect_agreement(World.each(seed).with_own_kinds(seed))
}

test "the best series is the first in the model's ranking" (seed: u64) {
  world = World.each(seed)
  var ranking = List<(Int, Int, Int)>()
  for index, series in world.alternatives {
    model = lived_through(world, series)
    if model.status(world.today) is :stuck(_, _) | :ended { continue }
    finish = if model.finish(world.today) is some(date) { date.day_number() } else { 0 }
    ranking.push((finish, model.plan(world.today).size, index))
  }

  expect world.assess().best()?.series == ranking.min().map(rank => world.alternatives[rank.2].name)
}
