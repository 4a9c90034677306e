// Draws clashes of a few steps that miss by one day, and puts each into long series. However many
// other steps there are, and wherever the clash is, the series has to be called stuck quickly.

import random { Rng }
import time { Date }
import whichsteps { Gap, Series, Step, Wait, assess }
import ./support/stopwatch { assess_within }

const clash_count = 120

// Each has to take under a second, and takes a small part of that.
const time_limit = 1s

const today = Date { year: 2027, month: 1, day: 8 }
const step = Step { kind: "class" }

// A step and how often it's repeated. These never clash, but they pass on each delay.
const paddings = [
  (Step { ..step, min_gap: :days(1), max_gap: :days(1) }, 10_000),
  (Step { ..step, min_gap: :months(1), max_gap: :months(2) }, 2_000),
  (Step { ..step, min_gap: :months(1), max_gap: :months(1) }, 2_000),
  (Step { ..step, min_gap: :years(1) }, 500),
]

fn is_stuck(series: Series) -> Bool {
  assess([series], [], today).progress[0].status is :stuck(0, none)
}

// About this many months, in months or in days.
fn draw_gap(edit rng: Rng, months: Size) -> Gap {
  if rng.below(2) == 0 { :months(months) } else { :days(months * 30 + rng.below(3) - 1) }
}

// The steps can be timed, until the last one's wait from the first is made a day longer.
fn draw_clash(edit rng: Rng) -> List<Step> {
  var steps: List<Step> = [step]
  size = 3 + rng.below(4)
  while steps.size < size {
    from = rng.below(steps.size)
    wait = Wait.from_step(from, draw_gap(edit rng, steps.size - from))
    steps.push(Step { ..step, max_gap: draw_gap(edit rng, 1), waits: [wait] })
    if is_stuck(Series("Drawn", copy steps)) { _ = steps.pop() }
  }

  var days = (size - 1) * 28
  loop {
    var clash = steps
    clash[size - 1].waits.push(:from_step(0, :days(days)))
    if is_stuck(Series("Drawn", clash)) { return clash }
    days += 1
  }
}

fn moved(wait: Wait, distance: Size) -> Wait {
  if wait is :from_step(from, gap) { :from_step(from + distance, gap) } else { wait }
}

fn padded(clash: [Step], padding: Step, before: Size, after: Size) -> List<Step> {
  var steps = List.filled(before, padding)
  for own in clash {
    // The padding is tied to the clash by the first step's deadline.
    max_gap = own.max_gap else padding.max_gap
    steps.push(Step { ..own, max_gap, waits: own.waits.map(wait => moved(wait, before)) })
  }

  steps.grow_by(after, padding)
  steps
}

fn main() {
  for seed in 0..clash_count {
    var rng = random.new(u64(seed))
    clash = draw_clash(edit rng)
    for (padding, count) in paddings {
      before = count * rng.below(3) / 2
      limit = if rng.below(2) == 0 { Gap.years(600) } else { none }
      series = Series("Padded", padded(clash, padding, before, count - before), time_limit: limit)
      label = "Clash {seed}, after {before} of {count} other steps"
      found = assess_within(time_limit, label, [series], [], today).progress[0]
      if found.status is not :stuck(0, none) { panic("it should be stuck from the start") }
    }
  }
}
