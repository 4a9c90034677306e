// Checks that the drawn worlds reach the rare cases often enough for the other tests to meet them.

import whichsteps { Event, assess }
import ./model { lived_through }
import ./worlds { World }

test "the worlds reach every verdict and every status" {
  var seen = Map<Text, Int>()
  for seed in 0..100 {
    for progress in World(u64(seed)).assess().progress {
      seen.increment(progress.status.name)
      for verdict in progress.verdicts {
        seen.increment(if verdict is :extra(reason) { reason.name } else { verdict.name })
      }

      if progress.lapses.any(lapse => lapse.earliest > lapse.latest) {
        seen.increment("restarted too late")
      }
    }
  }

  expect seen.size == 10 and seen.all((_, count) => count >= 10)
}

test "the worlds hold back a new attempt, with and without another restart" {
  var seen = Map<Bool, Int>()
  for seed in 0..500 {
    for progress in World(u64(seed)).assess().progress {
      for verdict in progress.verdicts {
        if verdict is :too_early(0, _, restarted_wait) { seen.increment(restarted_wait) }
      }
    }
  }

  expect seen.size == 2 and seen.all((_, count) => count >= 10)
}

test "the worlds fill steps against the order that a day's events are listed in" {
  var found = 0
  for seed in 0..200 {
    found += World(u64(seed))
      .assess().progress
      .count(progress => { not progress.counted.map(entry => entry.event).is_sorted() })
  }

  expect found >= 10
}

test "the worlds skip steps under every status" {
  var seen = Map<Text, Int>()
  for seed in 0..200 {
    for progress in World(u64(seed)).assess().progress {
      if not progress.skipped.is_empty() { seen.increment(progress.status.name) }
    }
  }

  expect seen.size == 3 and seen.all((_, count) => count >= 10)
}

test "the worlds fill steps with a substitute that isn't the first" {
  var found = 0
  for seed in 0..100 {
    world = World(u64(seed))
    for series, progress in world.assess().progress {
      found += progress.counted.count(entry => {
        step = world.alternatives[series].steps[entry.step]
        entry.kind != step.kind and entry.kind != step.substitutes[0]
      })
    }
  }

  expect found >= 10
}

test "the worlds with waits reach each way that looking ahead matters" {
  var seen = Map<Text, Int>()
  for seed in 0..400 {
    world = World.with_waits(u64(seed))
    for series in world.alternatives {
      model = lived_through(world, series)
      if model.lapses.any(lapse => lapse.earliest > lapse.latest) { seen.increment("had no day") }
      due = model.next(world.today) else continue
      if model.done.is_empty() and model.has_restarted { seen.increment("first step restarted") }
      match assess(
        [series],
        world.history,
        world.today,
        world.facts,
        world.dates,
      ).progress[0].status {
        :open(next) => {
          if next.earliest > max(due.earliest, world.today) { seen.increment("put off") }
          if next.latest != due.latest { seen.increment("cut short") }
        }
        :stuck(_, latest) => seen.increment(if latest is none { "stuck for good" } else { "stuck" })
        :complete | :ended => {}
      }
    }
  }

  expect seen.size == 6 and seen.all((_, count) => count >= 10)
}

test "the worlds with retakes reach each thing that can become of one" {
  var seen = Map<Text, Int>()
  for seed in 0..1000 {
    world = World(u64(seed)).with_retakes(u64(seed))
    for series in world.alternatives {
      model = lived_through(world, series)
      if model.verdicts.has(:extra(:replaced)) {
        seen.increment(if model.lapses.is_empty() { "counted" } else { "counted, with a lapse" })
      }

      retake = Event { kind: model.done.last()?.event.kind else continue, date: world.today }
      if model.retaken(retake) is none { continue }
      if model.is_in_restarted_wait(world.today) { seen.increment("in a restarted wait") }
      if model.is_too_late_to_repeat(world.today) { seen.increment("past its deadline") }
    }
  }

  expect seen.size == 4 and seen.all((_, count) => count >= 10)
}

test "the worlds with a contest reach each way that one is decided" {
  var seen = Map<Text, Int>()
  for seed in 0..1000 {
    world = World.with_contest(u64(seed))
    (earlier, last_day) = (world.history[..1], world.history[1..])
    model = lived_through(World { ..world, history: earlier }, world.alternatives[0])
    rival = last_day.first_where(event => model.would_count(event) and not model.would_renew(event))
      else continue
    retakes = last_day.filter(event => model.would_renew(event))
    for retake in retakes {
      seen.increment("{model.effect_of(retake, rival)}, {model.suits_later_step(retake)}")
    }

    if model.first_to_go(last_day) is some(index) and retakes.find(last_day[index]) is some(1..=9) {
      seen.increment("another retake won")
    }
  }

  expect seen.size == 7 and seen.all((_, count) => count >= 10)
}
