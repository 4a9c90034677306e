// Draws series and histories from few kinds and days, so that events often land on a window's edge.

import random { Rng }
import time { Date }
import whichsteps { Assessment, Condition, Event, Gap, Series, Step, Wait, assess }

// The history is in order of date.
pub data World {
  alternatives: List<Series>,
  history: List<Event>,
  today: Date,
  facts: List<Text>,
  dates: Map<Text, Date> = Map(),
}

const kinds: List<Text> = ["a", "a", "b", "c"]

// Most steps have few substitutes, or hardly any event would be of the wrong kind.
const substitute_counts = [0, 0, 1, 2, 3]

const wait_counts = [0, 0, 0, 1, 2]
const own_kinds: List<Text> = ["a", "b", "c", "d", "e", "f"]
const date_names: List<Text> = ["birth", "hire"]

// Moving by the week lets gaps of months come into play. In a crowded world, most events share a
// day and most steps have no wait.
type Pace = crowded | daily | weekly

// Its series have no further waits and no time limit.
pub fn World.new(seed: u64) -> World {
  var rng = random.new(seed)
  pace = Pace.all[rng.below(Pace.all.size)]
  draw_world(edit rng, pace)
}

// Most of its series have further waits or a time limit.
pub fn World.with_waits(seed: u64) -> World {
  var rng = random.new(seed)
  pace = Pace.all[rng.below(Pace.all.size)]
  var world = draw_world(edit rng, pace)
  start = world.history.first()?.date else world.today

  // Looking ahead matters most while an attempt has several steps to go.
  if rng.below(2) == 0 {
    world.history.truncate(1 + rng.below(2))
    world.today = world.history.last()?.date else start
  }

  for name in date_names { world.dates[name] = later(start, rng.below(9) - 5) }
  world.alternatives = world.alternatives.map(series => {
    var steps = series.steps + [draw_step(edit rng, pace)]
    for number, edit step in steps {
      // Short deadlines would leave nearly every series stuck.
      if rng.below(2) == 0 {
        step.max_gap = if pace is :weekly { :months(4) } else { :days(8) }
      }

      step.waits = List.filled_by(wait_counts[rng.below(5)], _ => draw_wait(edit rng, number, pace))
    }

    time_limit = if rng.below(2) == 0 { draw_long_gap(edit rng, pace, 2) } else { none }
    Series(series.name, steps, series.if_late, time_limit)
  })

  world
}

// Runs the test once on each sort of world.
pub fn World.each(seed: u64) -> World {
  world = if each(false, true) { World.with_waits(seed) } else { World(seed) }
  world.with_and_without_retakes(seed)
}

// Runs the test on this world, and again once most of its steps are renewable.
pub fn World.with_and_without_retakes(self, seed: u64) -> World {
  if each(false, true) { @with_retakes(seed) } else { self }
}

pub fn World.with_retakes(self, seed: u64) -> World {
  var rng = random.new(~seed)
  alternatives = @alternatives.map(series => {
    steps = series.steps.map(step => Step { ..step, is_renewable: rng.below(4) > 0 })
    Series(series.name, steps, series.if_late, series.time_limit)
  })

  World { ..self, alternatives }
}

// Each step has a kind of its own and no substitutes. The history works through those kinds, often
// repeating one, and many of its events move to the day of the next.
pub fn World.with_own_kinds(self, seed: u64) -> World {
  alternatives = @alternatives.map(series => {
    var steps = copy series.steps
    for number, edit step in steps { (step.kind, step.substitutes) = (own_kinds[number], []) }
    Series(series.name, steps, series.if_late, series.time_limit)
  })

  var rng = random.new(seed +% 1), history = copy @history, reached = 0
  for position, edit event in history {
    event.kind = own_kinds[reached % own_kinds.size]
    if position > 0 and rng.below(2) == 0 {
      event.date = @history.get(position + 1)?.date else @today
    }

    reached += rng.below(2)
  }

  World { ..self, alternatives, history: history.sorted_by(event => event.date) }
}

// Its one series has a renewable first step of several kinds, which the other steps' skips look at.
// That step is filled, and a few days later comes a crowded day.
pub fn World.with_contest(seed: u64) -> World {
  var rng = random.new(seed)
  first = Step { kind: "a", substitutes: ["b", "c"], is_renewable: true }
  rest = List.filled_by(1 + rng.below(4), _ => Step {
    kind: own_kinds[2 + rng.below(3)],
    min_gap: :days(rng.below(4) / 3),
    skip_if: if rng.below(2) == 0 { :counted(own_kinds[rng.below(3)], 1) } else { none },
    waits: List.filled(rng.below(4) / 3, Wait.from_step(0, :days(rng.below(3)))),
  })

  start = Date { year: 2027, month: 12, day: 1 }
  today = later(start, 1 + rng.below(3))
  crowd =
    List.filled_by(2 + rng.below(6), _ => Event { kind: own_kinds[rng.below(5)], date: today })
  World {
    alternatives: [Series("Contested", [first] + rest)],
    history: [Event { kind: own_kinds[rng.below(3)], date: start }] + crowd,
    today,
    facts: [],
  }
}

fn draw_world(edit rng: Rng, pace: Pace) -> World {
  alternatives = List.filled_by(3, number => draw_series(edit rng, "Series {number}", pace))

  var history = List<Event>()
  var today = later(Date { year: 2027, month: 12, day: 1 }, rng.below(90))
  for _ in 0..rng.below(12) {
    history.push(Event { kind: draw_kind(edit rng), date: today })
    today = later(today, match pace {
      :crowded => if rng.below(5) == 0 { 1 } else { 0 }
      :daily => rng.below(4)
      :weekly => rng.below(4) + rng.below(5) * 7
    })
  }

  World { alternatives, history, today, facts: List.filled(rng.below(2), "exempt") }
}

pub fn World.assess(self) -> Assessment { assess(@alternatives, @history, @today, @facts, @dates) }

// The same world, on the day that one more event happens.
pub fn World.after(self, kind: Str, date: Date) -> World {
  World { ..self, history: @history + [Event { kind, date }], today: date }
}

pub fn later(date: Date, days: Int) -> Date {
  date.plus_days(days) else panic("the worlds are far from the calendar's ends")
}

pub fn plus(date: Date, gap: Gap) -> Date {
  end = match gap {
    :days(count) => date.plus_days(count)
    :weeks(count) => date.plus_days(7 * count)
    :months(count) => date.plus_months(count)
    :years(count) => date.plus_months(12 * count)
  }

  end else panic("the worlds are far from the calendar's ends")
}

fn draw_kind(edit rng: Rng) -> Text { kinds[rng.below(kinds.size)] }

fn draw_series(edit rng: Rng, name: Str, pace: Pace) -> Series {
  steps = List.filled_by(1 + rng.below(5), _ => draw_step(edit rng, pace))
  Series(name, steps, if rng.below(2) == 0 { :end } else { :start_over })
}

fn draw_step(edit rng: Rng, pace: Pace) -> Step {
  shortest = rng.below(3)
  longest = shortest + rng.below(3)
  (min_gap, max_gap) = match (pace, rng.below(2)) {
    (:crowded, _) => (Gap.days(if shortest == 2 { 2 } else { 0 }), Gap.days(longest))
    (:daily, _) => (Gap.days(shortest * 2), Gap.days(shortest + longest))
    (:weekly, 0) => (Gap.weeks(shortest * 4), Gap.months(longest))
    (:weekly, _) => (Gap.months(shortest), Gap.days(longest * 31))
  }

  Step {
    kind: draw_kind(edit rng),
    substitutes: List.filled_by(substitute_counts[rng.below(5)], _ => draw_kind(edit rng)),
    min_gap,
    max_gap: if rng.below(3) == 0 { none } else { max_gap },
    if_early: if rng.below(2) == 0 { :keep_wait } else { :restart_wait },
    skip_if: if rng.below(3) == 0 { draw_condition(edit rng) } else { none },
  }
}

fn draw_wait(edit rng: Rng, step: Size, pace: Pace) -> Wait {
  gap = draw_long_gap(edit rng, pace, 1)
  if step > 0 and rng.below(3) > 0 { return :from_step(rng.below(step), gap) }
  :from_date(date_names[rng.below(2)], gap)
}

// At a scale of 1, the gap is about as long as a few steps take.
fn draw_long_gap(edit rng: Rng, pace: Pace, scale: Size) -> Gap {
  match (pace, rng.below(2)) {
    (:crowded, _) => :days(rng.below(4 * scale))
    (:daily, _) => :days(rng.below(11 * scale))
    (:weekly, 0) => :months(rng.below(5 * scale))
    (:weekly, _) => :days(rng.below(5 * scale) * 30 + rng.below(3))
  }
}

fn draw_condition(edit rng: Rng) -> Condition {
  parts: List<Condition> = [:fact("exempt"), :counted(draw_kind(edit rng), 1 + rng.below(2))]
  match rng.below(4) {
    0 => :all_of(parts)
    1 => :any_of(parts)
    2 => :none_of(parts)
    else => parts[rng.below(2)]
  }
}
