# Which Steps Count

A Stet package for training courses, curing processes, staged certifications and anything else that takes steps of certain kinds with enough time between them. You define alternative series. Given a subject's history, it marks each event as counting, too early, too late or extra under each series, picks the series that finishes soonest, and gives the dates for its next step. It reads no clock and no file.

Add it with `stet add PATH local/whichsteps`, where PATH is this folder.

```stet
import time { Date }
import local/whichsteps { Event, Series, Step, assess }

fn main() {
  class = Step { kind: "class", substitutes: ["webinar"], skip_if: :fact("licensed") }
  exam = Step { kind: "exam", min_gap: :weeks(2), max_gap: :months(3), if_early: :restart_wait }
  routes = [
    Series("Taught", [class, exam], if_late: :start_over),
    Series("On the job", [Step { kind: "placement" }, Step { kind: "exam", min_gap: :months(6) }]),
  ]

  history = [
    Event { kind: "webinar", date: Date { year: 2027, month: 1, day: 4 } },
    Event { kind: "exam", date: Date { year: 2027, month: 1, day: 7 } },
  ]

  assessment = assess(routes, history, today: Date { year: 2027, month: 1, day: 8 }, facts: [])
  best = assessment.best() else return Console.print("Every route has ended.")
  for verdict in best.verdicts { Console.print("{verdict}") }
  if best.status is :open(next) {
    Console.print("{best.series}: {next.kinds[0]} from {next.earliest}")
    if next.latest is some(latest) { Console.print("The last day is {latest}.") }
  }
}
```

```
counts(0)
too_early(1, 2027-01-18, true)
Taught: exam from 2027-01-21
The last day is 2027-04-04.
```

[demo/main.stet](demo/main.stet) is a longer example that puts each verdict into words.

## Defining a series

| A `Step`'s field | What it means | Default |
|-|-|-|
| `kind`, `substitutes` | The kinds of event that fill the step. They have to match exactly. | No substitutes |
| `min_gap`, `max_gap` | The time since the last event that counts, in `:days`, `:weeks`, `:months` or `:years`. Both ends are allowed. Neither applies to the first step that's done. | No wait and no deadline |
| `if_early` | With `:restart_wait`, the minimum gap begins again at an event that comes too early. The deadline stays. | `:keep_wait` |
| `skip_if` | `:fact(name)` holds if the subject has that fact, and `:counted(kind, at_least: n)` if that kind filled n earlier steps. `:all_of`, `:any_of` and `:none_of` combine a list of conditions. | Never skipped |

A series ends when a step misses its deadline. With `if_late: :start_over`, it goes back to its first step instead. That happens at once if a restarted wait runs past the deadline.

The new attempt's first step then waits until that restarted wait is over, whatever its kind, and has no deadline. Until then, an event that suits it is too early. If the event also suits the missed step, that step's minimum gap begins again from it, and the verdict says that the wait restarted. A deadline that simply passes holds nothing back.

A fact holds for the whole history, so an event for the step that it skips no longer counts. Giving a subject a new fact can therefore make a later step too late, even in a series that was complete. To have a later waiver leave a completion standing, also give the series without the skip, as an alternative.

`Series(…)` fails with `InvalidSeries` if there are no steps, or if a minimum gap can exceed its maximum, as 30 days exceeds a month in February.

## Reading the result

`assess(alternatives, history, today, facts)` takes a history in any order. It fails with `FutureEvent` if an event is after `today`, and with `PastYear9999` if a wait runs off the calendar.

A date doesn't say what came first within a day. So each series takes the first listed of a day's events that would count, and repeats that with those that are left until none would. It then judges the rest in their listed order. That has two limits:
- Where two of a day's events suit one step, the first listed takes it, even if the other choice would get further. A new event in the offered window counts wherever you list it, but only at the end is it sure to fill the offered step, and not an earlier one of that day.
- Only a minimum gap of a day or more makes a step follow another in time. With no gap, a day's practice counts after its theory, whichever really came first.

The result's `progress` has an entry for each series. Steps and events are numbered from 0.

| In a `Progress` | What it holds |
|-|-|
| `verdicts` | For each event, in the history's order, `:counts(step)`, `:too_early(step, earliest, restarted_wait)`, `:too_late(step, latest)` or `:extra(reason)`. The reason is `:not_due`, `:series_over`, or `:expired` if the event counted until the series started over. |
| `status` | `:complete`, `:ended`, or `:open(next)` with the next step's `step`, `kinds`, `earliest` and `latest`. `earliest` is never before today. |
| `counted`, `skipped`, `lapses` | The steps that were filled, were passed over, and missed their deadlines. |
| `plan` | Each remaining step on its earliest date. It uses each step's own kind, so it doesn't foresee a skip that a substitute would earn or lose. That includes one of today's events that doesn't count yet, but will once the step before it is done today. |
| `finish()` | The date of the last step, done or planned. It's none if the series ended or every step was skipped. |

`best()` returns the `Progress` with the soonest finish, or none if every series has ended. A tie goes to the fewest steps left, and then to the series that was given first.

## What's proved

These hold for every call of `assess` that returns an answer.

**What counts**
- An event fills at most one step of a series, and it's marked as counting exactly when it fills one.
- The events that count are in the order of the steps and of suitable kinds. Each is no sooner than its minimum gap after the one before, and no later than its maximum.
- Once the result says that a wait restarted, no event on a later day counts until that wait is over, even in a new attempt, and even one that has expired since. An event that counts on the day of the restart is for an earlier step.
- A step is passed over exactly when its condition holds, and a complete series has no other step unfilled. `skipped` lists just those steps, in order.

**The verdicts**
- Events are judged in order of date. Within a day, the next is the first listed of those left that would count, or the first listed if none would.
- Each event is judged as things stood on its turn, and the result has that verdict. The one exception is an event that counted until the series started over, which is marked as expired.
- A suitable event that comes before the window of the step that's due is too early. Its verdict says whether it restarted the wait, and a restarted wait runs from that event. For a new attempt's first step, it restarts the missed step's wait exactly when the event suits that step too.
- A step lapses exactly when no day is left for it, and `lapses` lists each time. The series then ends or starts over, as it's defined to, and it ends for no other reason.

**The offer**
- `earliest` is the first day, from today on, by which the minimum gap has passed since the last event that counts, and every restarted wait is over. `latest` is the day that the maximum gap ends. An attempt's first step has no deadline.
- Suppose that you add an event of a suitable kind to the history, dated today or later, and assess it on that day. On any day of the offered window, it counts, wherever it's listed.
- If it's listed last, it then counts for the offered step. Listed last and before the window, it's too early. After the window, it's too late, unless it begins a new attempt.

**The plan and the best series**
- The plan starts with the offered step on its earliest date, and completes the series within the rules above, with each step's own kind. `finish()` is the date of the last step, done or planned.
- No series finishes before the best, however its remaining steps are timed, if they're done with their own kinds. That doesn't cover a substitute that changes a skip, even one that's already in today's history, or giving up an attempt to start over.
- There's a best unless every series has ended, and ties go as described above.

It's also proved that `assess` always ends, and doesn't panic unless memory runs out or a condition is nested deeply enough to fill the stack. Given at least one series, it fails with `FutureEvent` exactly when an event is after today. A series that `Series(…)` accepts is the one that you gave it, and its minimum gaps never exceed its maximum ones, from any date.

The proofs rely on the claims of Stet's own library, such as those about dates and sorting.

## What's only tested

- That `assess` fails with `PastYear9999` only when a wait runs off the calendar. The proofs above say nothing about a call that fails, so near the year 9999 an event in the offered window can get that failure.
- That `Series(…)` doesn't refuse gaps that always fit.
- Which event or step a failure names, and its message.
- That adding the whole plan to the history, and assessing it again, gives a complete series with the same finish. The exception is when one of today's uncounted events then takes a step, and a substitute changes a skip. Listing those events after the plan avoids it.
- That listing a history's days in another order changes no verdict.
- How long it takes. 200,000 events under ten series of 50 steps take under a second, even all on one day. The test only fails if that's many times slower.

The tests also compare the whole result with a day-by-day model, on drawn series and histories.
