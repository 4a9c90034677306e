// Tries gaps of any length and dates near the calendar's ends, which the worlds stay away from.

import time { Date }
import whichsteps { Event, FutureEvent, Gap, IfEarly, IfLate, InvalidSeries, PastYear9999 }
import whichsteps { MissingDate, Series, Step, assess }
import /src/helpers { born }

data StepGaps { min_gap: Gap, max_gap: Gap?, if_early: IfEarly }

type FewSteps = List<StepGaps> where 1 <= it.size <= 3

test "any series that's accepted can be assessed on any dates" (
  drawn: FewSteps,
  if_late: IfLate,
  dates: List<Date>,
  today: Date,
) {
  steps = drawn.map(gaps => Step {
    kind: "class",
    min_gap: gaps.min_gap,
    max_gap: gaps.max_gap,
    if_early: gaps.if_early,
  })

  series = Series("Course", steps, if_late) catch _ { return }
  history = dates.map(date => Event { kind: "class", date: min(date, today) })
  assessment = assess([series], history, today) catch PastYear9999(failure) {
    // The first step has no wait of its own, but a new attempt can be held back by one that an
    // event restarted. Another step's wait starts after the planned waits before it, at the latest.
    var end: Date? = today
    if if_late is :start_over and history.size >= 2 {
      for step in steps[1..] {
        if step.if_early is :keep_wait or step.max_gap is none { continue }
        if step.min_gap.after(today) is some(held) { end = max(held, end else held) }
      }
    }

    for step in steps[1..=failure.step] { end = step.min_gap.after(end else break) }
    expect end is none
    return
  }

  expect assessment.progress[0].verdicts.size == history.size
}

data FurtherWait { step: u8, from: u8, gap: Gap }

fn end_of(gap: Gap, start: Date?) -> Date? { gap.after(try start) }

test "any further waits and time limit can be assessed on any dates" (
  drawn: FewSteps,
  further: List<FurtherWait>,
  time_limit: Gap?,
  birth: Date,
  dates: List<Date>,
  today: Date,
) {
  var steps =
    drawn.map(gaps => Step { kind: "class", min_gap: gaps.min_gap, max_gap: gaps.max_gap })
  for wait in further {
    step = Int(wait.step) % steps.size
    from = Int(wait.from) % (step + 1)
    steps[step].waits.push(
      if from < step { :from_step(from, wait.gap) } else { :from_date("birth", wait.gap) }
    )
  }

  series = Series("Course", steps, :start_over, time_limit) catch _ { return }
  history = dates.map(date => Event { kind: "class", date: min(date, today) })

  // When each step's waits end, at the latest, if none is put off. That's all that may fail.
  var ends = List<Date?>()
  for step in steps {
    var own: List<Date?> = [
      if ends.last() is some(last) { end_of(step.min_gap, last) } else { today },
    ]
    for wait in step.waits {
      own.push(match wait {
        :from_step(from, gap) => end_of(gap, ends[from])
        :from_date(_, gap) => gap.after(birth)
      })
    }

    ends.push(if own.has(none) { none } else { own.filter_map(end => end).max() })
  }

  assessment = assess([series], history, today, [], born(birth)) catch PastYear9999(failure) {
    expect ends[failure.step] is none
    return
  }

  expect assessment.progress[0].verdicts.size == history.size
  if history.is_empty() { expect not ends.has(none) }
}

test "the calendar's first and last days can each be a step's day" {
  first = Date { year: 0, month: 1, day: 1 }
  last = Date { year: 9999, month: 12, day: 31 }
  gap = Gap.days(last.day_number() - first.day_number())
  series = Series("Long", [Step { kind: "a" }, Step { kind: "b", min_gap: gap, max_gap: gap }])
  expect assess([series], [], first).progress[0].finish() == last

  history = [Event { kind: "a", date: first }, Event { kind: "b", date: last }]
  expect assess([series], history, last).progress[0].verdicts == [:counts(0), :counts(1)]
}

test "a wait that doesn't apply can't run off the calendar" {
  endless = Step { kind: "exam", min_gap: :years(10_000) }
  waived = Step { ..endless, skip_if: :fact("licensed") }
  today = Date { year: 2027, month: 1, day: 8 }
  series = Series("Course", [waived, endless, waived, Step { kind: "class" }])
  expect assess([series], [], today, ["licensed"]).progress[0].finish() == today
}

test "a restarted wait that runs off the calendar fails the whole assessment" {
  exam = Step { kind: "exam", min_gap: :days(10), if_early: :restart_wait }
  alternatives = [Series("Short", [exam]), Series("Long", [Step { kind: "class" }, exam])]
  today = Date { year: 9999, month: 12, day: 22 }
  history = [Event { kind: "class", date: today.with_day(20) }, Event { kind: "exam", date: today }]
  expect assess(alternatives, history, today) fails PastYear9999 { series: "Long", step: 1 }
}

test "the wait that holds back a new attempt can take its plan off the calendar" {
  dose = Step { kind: "dose", min_gap: :days(10), max_gap: :days(10), if_early: :restart_wait }
  series = Series("Doses", [dose, dose], :start_over)
  december = Date { year: 9999, month: 12, day: 1 }
  history = [10, 11, 12].map(day => Event { kind: "dose", date: december.with_day(day) })
  expect assess([series], history[..2], history[1].date).progress[0].finish()
    == december.with_day(31)
  expect assess([series], history, history[2].date) fails PastYear9999 { series: "Doses", step: 1 }
}

test "the calendar's end only shortens the offer of a series that looks ahead" {
  steps: List<Step> = [
    Step { kind: "class" },
    Step { kind: "practice", max_gap: :days(30) },
    Step { kind: "exam", min_gap: :days(10) },
  ]

  today = Date { year: 9999, month: 12, day: 1 }
  alternatives = [Series("Plain", steps), Series("Limited", steps, time_limit: :years(1))]
  found = assess(alternatives, [Event { kind: "class", date: today }], today).progress
  expect found[0].status is :open(plain) and plain.latest == today.with_day(31)
  expect found[1].status is :open(limited) and limited.latest == today.with_day(21)
}

test "each failure says what's wrong, and where" {
  expect "{InvalidSeries.no_steps("Course")}" == "Course has no steps"
  expect "{InvalidSeries.min_exceeds_max("Course", 2)}"
    == "the minimum gap of steps[2] in Course can be longer than its maximum"
  expect "{InvalidSeries.wait_not_from_earlier_step("Course", 2)}"
    == "steps[2] in Course waits from a step that isn't earlier"
  expect "{FutureEvent { event: 3, date: Date { year: 2072, month: 1, day: 8 } }}"
    == "history[3] is dated 2072-01-08, which is after today"
  expect "{MissingDate { series: "Course", name: "birth" }}"
    == "Course waits from the date named birth, which wasn't given"
  expect "{PastYear9999 { series: "Course", step: 1 }}"
    == "the wait for steps[1] in Course ends after the year 9999"
}
