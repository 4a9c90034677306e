// What a user relies on, tried through the public calls on drawn series and histories.

import random
import time { Date }
import whichsteps { Event, Progress, Verdict, assess }
import ./worlds { World, later, plus }

fn last_verdict(world: World, series: Size) -> Verdict {
  world.assess().progress[series].verdicts[world.history.size - 1]
}

test "any offered kind counts at either end of the offered window" (seed: u64) {
  world = World.each(seed)
  for series, progress in world.assess().progress {
    :open(next) = progress.status else continue
    expect next.earliest >= world.today
    for kind in next.kinds {
      for date in [next.earliest, next.latest else later(next.earliest, 9999)] {
        expect last_verdict(world.after(kind, date), series) == :counts(next.step)
      }
    }
  }
}

test "an offered event counts wherever it's listed" (seed: u64) {
  world = World.each(seed)
  for series, progress in world.assess().progress {
    :open(next) = progress.status else continue
    for kind in next.kinds {
      for date in [next.earliest, next.latest else later(next.earliest, 9999)] {
        for position in 0..=world.history.size {
          var history = copy world.history
          history.insert(position, Event { kind, date })
          outcome = assess(
            [world.alternatives[series]],
            history,
            date,
            world.facts,
            world.dates,
          ).progress[0]
          expect outcome.verdicts[position] is :counts(_)
        }
      }
    }
  }
}

test "the day on either side of the window doesn't fill the step" (seed: u64) {
  world = World(seed).with_and_without_retakes(seed)
  for series, progress in world.assess().progress {
    :open(next) = progress.status else continue
    if next.earliest > world.today {
      steps = world.alternatives[series].steps
      restarts = if progress.counted.is_empty() {
        missed = steps[(try progress.lapses.last()).step]
        missed.kind == next.kinds[0] or missed.substitutes.has(next.kinds[0])
      } else {
        steps[next.step].if_early is :restart_wait
      }

      expect last_verdict(world.after(next.kinds[0], later(next.earliest, -1)), series)
        == :too_early(next.step, next.earliest, restarts)
    }

    if next.latest is some(latest) {
      verdict = last_verdict(world.after(next.kinds[0], later(latest, 1)), series)
      begins_again = world.alternatives[series].if_late is :start_over
        and verdict is :counts(step)
        and step < next.step
      expect verdict == :too_late(next.step, latest) or begins_again
    }
  }
}

test "nothing counts, or is offered, until a restarted wait is over" (seed: u64) {
  world = World.each(seed)
  for index, progress in world.assess().progress {
    series = world.alternatives[index]
    first = match World { ..world, history: [] }.assess().progress[index].status {
      :open(next) => next.step
      :stuck(step, _) => step
      :complete | :ended => continue
    }

    // In a new attempt, the first step can only restart the wait that's running.
    var waiting_step = first
    for position, event in world.history {
      :too_early(step, _, true) = progress.verdicts[position] else continue
      if step != first { waiting_step = step }
      end = plus(event.date, series.steps[waiting_step].min_gap)
      if progress.status is :open(next) { expect next.earliest >= end }
      for other, verdict in progress.verdicts {
        if verdict is :counts(_) | :extra(:expired | :replaced) {
          expect not (event.date < world.history[other].date < end)
        }
      }
    }
  }
}

fn after_plan(take world: World, progress: Progress) -> World {
  for planned in progress.plan { world = world.after(planned.kind, planned.date) }
  world
}

// Whether one of today's events that didn't count has since taken a step, so that a substitute has
// filled one today. The plan doesn't foresee what that does to a skip.
fn spare_event_led_to_substitute(start: World, series: Size, outcome: Progress) -> Bool {
  before = start.assess().progress[series].counted
  added = outcome.counted.filter(entry => entry.date == start.today and not before.has(entry))
  added.any(entry => entry.event < start.history.size)
    and added.any(entry => entry.kind != start.alternatives[series].steps[entry.step].kind)
}

test "following the plan completes the series on its finish date" (seed: u64) {
  start = World(seed).with_and_without_retakes(seed)
  for series, progress in start.assess().progress {
    if progress.status is :ended { continue }
    outcome = after_plan(start, progress).assess().progress[series]
    if spare_event_led_to_substitute(start, series, outcome) { continue }
    expect outcome.status == :complete and outcome.finish() == progress.finish()
  }
}

test "the plan always holds if the events that didn't count are listed after it" (seed: u64) {
  start = World(seed).with_and_without_retakes(seed)
  for series, progress in start.assess().progress {
    if progress.status is :ended { continue }
    var kept = List<Event>(), spare = List<Event>()
    for position, event in start.history {
      if progress.verdicts[position] is :counts(_) or event.date < start.today {
        kept.push(event)
      } else {
        spare.push(event)
      }
    }

    var world = after_plan(World { ..start, history: kept }, progress)
    world.history.append(spare)
    outcome = world.assess().progress[series]
    expect outcome.status == :complete and outcome.finish() == progress.finish()
  }
}

test "no timing of any series' own kinds finishes before the best" (seed: u64, delays_seed: u64) {
  start = World(seed).with_and_without_retakes(seed)
  assessment = start.assess()
  soonest = assessment.best()?.finish() else return
  var delays = random.new(delays_seed)
  for series in 0..start.alternatives.size {
    var world = start
    for _ in 0..12 {
      :open(next) = world.assess().progress[series].status else break
      world =
        world.after(next.kinds[0], max(world.today, later(next.earliest, delays.below(4) - 1)))
    }

    outcome = world.assess().progress[series]
    if spare_event_led_to_substitute(start, series, outcome) { continue }

    // Giving up the attempt can be quicker, if a substitute changes a skip in it or in the new one.
    before = assessment.progress[series]
    has_substitute = (before.counted + outcome.counted).any(entry => {
      entry.kind != start.alternatives[series].steps[entry.step].kind
    })

    if has_substitute and outcome.lapses.size > before.lapses.size { continue }
    if outcome.finish() is some(finish) { expect finish >= soonest }
  }
}

test "the order of a history's days doesn't matter" (seed: u64, order_seed: u64) {
  world = World.each(seed)
  var dates = Set.of(world.history.map(event => event.date)).keys()
  var rng = random.new(order_seed)
  rng.shuffle(edit dates)
  positions = List.filled_by(world.history.size, position => position)
  order = dates.flat_map(date => positions.filter(position => world.history[position].date == date))

  shuffled = World { ..world, history: order.map(position => world.history[position]) }.assess()
  for series, progress in world.assess().progress {
    expect shuffled.progress[series].verdicts == order.map(position => progress.verdicts[position])
    expect shuffled.progress[series].status == progress.status
  }
}

fn newest_first(world: World) -> World { World { ..world, history: world.history.reversed() } }

fn relisted(take world: World, seed: u64) -> World {
  var rng = random.new(seed)
  rng.shuffle(edit world.history)
  world
}

test "if each step has its own kind, the order of the history changes no status, plan or finish" (
  seed: u64,
  order_seed: u64,
) {
  world = World.each(seed).with_own_kinds(seed)
  outcomes = each(newest_first(world), relisted(world, order_seed)).assess().progress
  for series, progress in world.assess().progress {
    outcome = outcomes[series]
    expect outcome.status == progress.status and outcome.plan == progress.plan
    expect outcome.finish() == progress.finish()
  }
}

test "if each step has its own kind, the plan completes the series even if it's listed first" (
  seed: u64,
) {
  start = World.each(seed).with_own_kinds(seed)
  for series, earlier in start.assess().progress {
    // The plan is made on the day of a repeat, which may be a retake.
    world = start.after(earlier.counted.last()?.kind else continue, later(start.today, 1))
    progress = world.assess().progress[series]
    if progress.status is not :open(_) { continue }

    outcome = newest_first(after_plan(world, progress)).assess().progress[series]
    expect outcome.status == :complete and outcome.finish() == progress.finish()
    expect outcome.counted.map(entry => entry.date)
      == progress.counted.map(entry => entry.date) + progress.plan.map(planned => planned.date)
  }
}

test "no other event of its day makes an offered event too early for its step" (seed: u64) {
  start = World.each(seed)
  world = World { ..start, today: later(start.today, 1) }
  for series, progress in world.assess().progress {
    :open(next) = progress.status else continue
    for other in ["a", "b", "c"] {
      both = world.after(other, next.earliest).after(next.kinds[0], next.earliest)
      if last_verdict(both, series) is :too_early(step, _, _) { expect step != next.step }
    }
  }
}

// The plan doesn't foresee today's uncounted events, and the next day has none.
fn quiet_world_with_waits(seed: u64) -> World {
  world = World.with_waits(seed).with_and_without_retakes(seed)
  World { ..world, today: later(world.today, 1) }
}

test "following a plan that looks ahead completes the series on its finish date" (seed: u64) {
  start = quiet_world_with_waits(seed)
  for series, progress in start.assess().progress {
    if progress.status is not :open(_) { continue }
    outcome = after_plan(start, progress).assess().progress[series]
    expect outcome.status == :complete and outcome.finish() == progress.finish()
    expect outcome.lapses == progress.lapses
  }
}

// Whether the attempt under way can still finish after its next step is done on `date`.
fn can_finish_after(world: World, series: Size, step: Size, date: Date) -> Bool {
  before = world.assess().progress[series]
  after = world.after(world.alternatives[series].steps[step].kind, date).assess().progress[series]
  after.verdicts.last() == :counts(step)
    and after.lapses == before.lapses
    and after.status is :open(_) | :complete
}

test "the offer's ends lead to a finish, and no day outside it or of a stuck series does" (
  seed: u64,
) {
  world = quiet_world_with_waits(seed)
  for series, progress in world.assess().progress {
    days = world.today.through(later(world.today, 12))
    if progress.status is :stuck(step, _) {
      expect not days.any(date => can_finish_after(world, series, step, date))
    }

    :open(next) = progress.status else continue
    for date in days + [later(next.earliest, -1), later(next.latest else next.earliest, 1)] {
      if world.today <= date < next.earliest or date > (next.latest else date) {
        expect not can_finish_after(world, series, next.step, date)
      }
    }

    expect can_finish_after(world, series, next.step, next.earliest)
    expect can_finish_after(world, series, next.step, next.latest else next.earliest)
  }
}

test "a step is filled by one event at most, and a replaced event fills none" (seed: u64) {
  world = World.each(seed)
  for index, progress in world.assess().progress {
    steps = world.alternatives[index].steps
    for step in 0..steps.size {
      expect progress.verdicts.count(own => own == :counts(step)) <= 1
    }

    for entry in progress.counted { expect progress.verdicts[entry.event] == :counts(entry.step) }
    if progress.verdicts.has(:extra(:replaced)) { expect steps.any(step => step.is_renewable) }
  }
}

test "a later day's event never undoes a lapse, a finish or a replacement" (seed: u64, days: u8) {
  start = World.each(seed)
  world = World { ..start, today: later(start.today, 1 + days % 8) }
  outcomes = world.after(each("a", "b", "c"), world.today).assess().progress
  for series, progress in world.assess().progress {
    outcome = outcomes[series]
    expect outcome.lapses.first_items(progress.lapses.size) == progress.lapses
    if progress.status is :complete | :ended {
      expect outcome.status == progress.status and outcome.counted == progress.counted
    }

    for position, verdict in progress.verdicts {
      if verdict is :extra(:replaced) { expect outcome.verdicts[position] == verdict }
    }
  }
}
