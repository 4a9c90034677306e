# Which Steps Count

A Stet package for training courses, curing processes, staged certifications and anything else that takes steps of certain kinds with enough time between them. You define alternative series. Given a subject's history, it marks each event as counting, too early, too late or extra under each series, picks the series that finishes soonest, and gives the dates for its next step. It reads no clock and no file.

Add it with `stet add PATH local/whichsteps`, where PATH is this folder.

```stet
import time { Date }
import local/whichsteps { Event, Series, Step, assess }

fn main() {
  class = Step { kind: "class", substitutes: ["webinar"], skip_if: :fact("licensed") }
  exam = Step { kind: "exam", min_gap: :weeks(2), max_gap: :months(3), if_early: :restart_wait }
  routes = [
    Series("Taught", [class, exam], if_late: :start_over),
    Series("On the job", [Step { kind: "placement" }, Step { kind: "exam", min_gap: :months(6) }]),
  ]

  history = [
    Event { kind: "webinar", date: Date { year: 2027, month: 1, day: 4 } },
    Event { kind: "exam", date: Date { year: 2027, month: 1, day: 7 } },
  ]

  assessment = assess(routes, history, today: Date { year: 2027, month: 1, day: 8 }, facts: [])
  best = assessment.best() else return Console.print("Every route has ended.")
  for verdict in best.verdicts { Console.print("{verdict}") }
  if best.status is :open(next) {
    Console.print("{best.series}: {next.kinds[0]} from {next.earliest}")
    if next.latest is some(latest) { Console.print("The last day is {latest}.") }
  }
}
```

```
counts(0)
too_early(1, 2027-01-18, true)
Taught: exam from 2027-01-21
The last day is 2027-04-04.
```

[demo/main.stet](demo/main.stet) is a longer example that puts each verdict into words.

## Defining a series

| A `Step`'s field | What it means | Default |
|-|-|-|
| `kind`, `substitutes` | The kinds of event that fill the step. They have to match exactly. | No substitutes |
| `min_gap`, `max_gap` | The time since the last event that counts, in `:days`, `:weeks`, `:months` or `:years`. Both ends are allowed. Neither applies to the first step that's done. | No wait and no deadline |
| `if_early` | With `:restart_wait`, the minimum gap begins again at an event that comes too early. The deadline stays. | `:keep_wait` |
| `skip_if` | `:fact(name)` holds if the subject has that fact, and `:counted(kind, at_least: n)` if that kind filled n earlier steps. `:all_of`, `:any_of` and `:none_of` combine a list of conditions. | Never skipped |

A series ends when a step misses its deadline. With `if_late: :start_over`, it goes back to its first step instead.

`Series(…)` fails with `InvalidSeries` if there are no steps, or if a minimum gap can exceed its maximum, as 30 days exceeds a month in February.

## Reading the result

`assess(alternatives, history, today, facts)` takes a history in any order of dates, but the events of one day have to be listed in the order that they happened. It fails with `FutureEvent` if an event is after `today`, and with `PastYear9999` if a wait runs off the calendar.

Its `progress` has an entry for each series. Steps and events are numbered from 0.

| In a `Progress` | What it holds |
|-|-|
| `verdicts` | For each event, `:counts(step)`, `:too_early(step, earliest, restarted_wait)`, `:too_late(step, latest)` or `:extra(reason)`. The reason is `:not_due`, `:series_over`, or `:expired` if the event counted until the series started over. |
| `status` | `:complete`, `:ended`, or `:open(next)` with the next step's `step`, `kinds`, `earliest` and `latest`. `earliest` is never before today. |
| `counted`, `skipped`, `lapses` | The steps that were filled, were passed over, and missed their deadlines. |
| `plan` | Each remaining step on its earliest date. It uses each step's own kind, so it doesn't foresee a skip that only a substitute would earn. |
| `finish()` | The date of the last step, done or planned. It's none if the series ended or every step was skipped. |

`best()` returns the `Progress` with the soonest finish, or none if every series has ended. A tie goes to the fewest steps left, and then to the series that was given first.

## What's proved

These hold for every call of `assess` that returns an answer.

- An event fills at most one step of a series, and it's marked as counting exactly when it fills one.
- The events that count are in the order of the steps and of suitable kinds. Each is no sooner than its minimum gap after the one before, and no later than its maximum.
- A step is passed over exactly when its condition holds, and a complete series has no other step unfilled.
- If you add an event of a suitable kind to the end of the history, dated on any day of the offered window, and assess it on that day, it counts for the offered step.
- When an event comes before the window of the step that's due, it's judged too early, the verdict says whether it restarted the wait, and a restarted wait runs from that event. That's proved of judging one event. Copying that verdict into the result is only tested.
- No series reports a sooner finish than the best, and there's a best unless they've all ended. That the reported finish can be met, and can't be beaten with each step's own kind, is only tested.

That a window has at least one day is checked on every call.

Also only tested are the choice between too late and extra, `lapses`, `skipped`, the tie-breaks, and the failures `InvalidSeries` and `PastYear9999`. The tests compare the package with a day-by-day model, on drawn series and histories.
