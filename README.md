# Which Steps Count

A Stet package for training courses, curing processes, staged certifications and anything else that takes steps of certain kinds with enough time between them. You define alternative series. Given a subject's history, it marks each event as counting, too early, too late or extra under each series, picks the series that finishes soonest, and gives the dates for its next step. It reads no clock and no file.

Add it with `stet add PATH local/whichsteps`, where PATH is this folder.

```stet
import time { Date }
import local/whichsteps { Event, Series, Step, assess }

fn main() {
  class = Step { kind: "class", substitutes: ["webinar"], skip_if: :fact("licensed") }
  exam = Step { kind: "exam", min_gap: :weeks(2), max_gap: :months(3), if_early: :restart_wait }
  routes = [
    Series("Taught", [class, exam], if_late: :start_over),
    Series("On the job", [Step { kind: "placement" }, Step { kind: "exam", min_gap: :months(6) }]),
  ]

  history = [
    Event { kind: "webinar", date: Date { year: 2027, month: 1, day: 4 } },
    Event { kind: "exam", date: Date { year: 2027, month: 1, day: 7 } },
  ]

  assessment = assess(routes, history, today: Date { year: 2027, month: 1, day: 8 }, facts: [])
  best = assessment.best() else return Console.print("No route can be finished.")
  for verdict in best.verdicts { Console.print("{verdict}") }
  if best.status is :open(next) {
    Console.print("{best.series}: {next.kinds[0]} from {next.earliest}")
    if next.latest is some(latest) { Console.print("The last day is {latest}.") }
  }
}
```

```
counts(0)
too_early(1, 2027-01-18, true)
Taught: exam from 2027-01-21
The last day is 2027-04-04.
```

[demo/main.stet](demo/main.stet) is a longer example that puts each verdict into words.

## Defining a series

| A `Step`'s field | What it means | Default |
|-|-|-|
| `kind`, `substitutes` | The kinds of event that fill the step. They have to match exactly. | No substitutes |
| `min_gap`, `max_gap` | The time since the last event that counts, in `:days`, `:weeks`, `:months` or `:years`. Both ends are allowed. Neither applies to the first step that's done. | No wait and no deadline |
| `waits` | Further waits, which all have to be over and never restart. `:from_step(0, :weeks(16))` runs from the event that fills an earlier step in this attempt, and doesn't apply if that step was skipped. `:from_date("birth", :years(17))` runs from one of the subject's named dates, and applies even to the first step that's done. | None |
| `if_early` | With `:restart_wait`, the minimum gap begins again at an event that's too early for any reason, even on the first step that's done. The deadline stays. | `:keep_wait` |
| `skip_if` | `:fact(name)` holds if the subject has that fact, and `:counted(kind, at_least: n)` if that kind filled n earlier steps. `:all_of`, `:any_of` and `:none_of` combine a list of conditions. | Never skipped |
| `is_renewable` | Whether a [retake](#retakes) can take the place of the event that fills the step. | `false` |

`Series(name, steps, time_limit: :months(6))` limits the whole attempt, from its first counted event, with the last day allowed. Each later step's deadline is the sooner of that and its own.

A series ends when a step misses its deadline. With `if_late: :start_over`, it goes back to its first step instead. That happens at once if a restart takes away the step's last day. A step that has no day for another reason lapses when its deadline passes.

If the missed step's wait had restarted, the new attempt's first step waits until that restarted wait is over, whatever its kind, and has no deadline. Until then, an event that suits it is too early. If the event also suits the missed step, that step's minimum gap begins again from it, and the verdict says that the wait restarted. Nothing else holds back a new attempt.

A fact holds for the whole history, so an event for the step that it skips no longer counts. Giving a subject a new fact can therefore make a later step too late, even in a series that was complete. To have a later waiver leave a completion standing, also give the series without the skip, as an alternative.

`Series(…)` fails with `InvalidSeries` if there are no steps, if a wait is from a step that isn't earlier, or if a minimum gap can exceed its maximum, as 30 days exceeds a month in February.

### Retakes

A retake is an event that suits the last step filled in the attempt under way, is on a later day than the event that fills it, and doesn't suit the step that's due. If that last step is renewable, the retake counts and the older event is marked as replaced. The next step's gaps, further waits from the step and, for the attempt's first step, the time limit then run from the retake, and skips see its kind. The offer, the plan and the best series follow, even if the finish is then later.

A step can be renewed any number of times, and in a stuck series too. But like any event, a retake doesn't count after its own step's deadline, or while a restarted wait is running. It's then extra, as it is if the step isn't renewable. A completion or a lapse from an earlier day is safe from a retake, but one on the retake's [own day](#events-on-one-day) may not be. The plan never includes a retake, so a series that only a retake could save is stuck until there is one.

### What to watch for

- A skipped step's waits go with it, so a minimum age belongs on every step that needs it.
- A retake can cost someone the finish, by putting the next step past the time limit. One of another kind can cost them a skip.
- A record that's there twice can fill two steps with no gap between them.
- A new attempt never reuses an expired event.
- Months drift. A month after 31 January 2027 is 28 February, and the next is 28 March. Someone born on 29 February can come of age on the 28th.

## Reading the result

`assess(alternatives, history, today, facts, dates)` takes a history in any order. `dates` is a `Map<Text, Date>` of the named dates, which may be after today. It fails with `MissingDate` if any series names a date that isn't there, even in a skipped step. Otherwise it fails with `FutureEvent` if an event is after `today`, and with `PastYear9999` if a wait runs off the calendar.

The result's `progress` has an entry for each series. Steps and events are numbered from 0.

| In a `Progress` | What it holds |
|-|-|
| `verdicts` | For each event, in the history's order, `:counts(step)`, `:too_early(step, earliest, restarted_wait)`, `:too_late(step, latest)` or `:extra(reason)`. The reason is `:not_due`, `:series_over`, `:expired` if the event counted until the series started over, or `:replaced` if it counted until a retake took its place, in any attempt. |
| `status` | `:complete`, `:ended`, `:stuck(step, latest)`, or `:open(next)`, which offers the next step's `step`, `kinds`, `earliest` and `latest`. A series is stuck if a step is due but no timing finishes the attempt, and `latest` is then that step's deadline, if any. Its events are judged as usual. |
| `counted`, `skipped`, `lapses` | The steps that were filled, were passed over, and missed their deadlines. |
| `plan` | Each remaining step on its earliest date in any timing, from today on, that finishes the attempt. That may put a step off. It uses each step's own kind, so it doesn't foresee a skip that a substitute would earn or lose. Nor does it foresee one of today's events that doesn't count yet, but may take a step or restart its wait once the step before it is done today. |
| `finish()` | The date of the last step, done or planned. It's none if the series is stuck or has ended, or if every step was skipped. |

The offer starts on the plan's first date. It ends on the last day on which the step would count and the attempt could still finish, and has no end if the step has no deadline. An event outside it still counts if it meets its step's waits and deadline, though that can leave the series stuck. So can a day inside it, if a wait only fits a deadline in some months, as 31 days fits a month.

`best()` returns the `Progress` with the soonest finish, or none if every series is stuck or has ended. A tie goes to the fewest steps left, and then to the series that was given first.

### Events on one day

A date doesn't say what came first within a day. So each series takes the first listed of a day's events that would count, and repeats that with those that are left until none would. It then judges the rest in their listed order.

The exception is when a retake and an event for the step that's due would each count:
- If the retake would make that event too early for that step, the event goes first.
- If the event would still count for that step, the retake goes first, provided that it suits no step after its own, skipped or not.
- Otherwise the first listed goes first.

If there are several, each retake is compared with the first listed such event, and the first listed retake that wins goes first.

So if a series' steps all have different kinds and no substitutes, the order of the history never changes its status, plan or finish. These are the limits:
- Where a kind suits two steps, or a substitute changes a skip, the listing can still matter. So can which of two events for one step is listed first, since that one takes it, even if the other would get further. A new event in the offered window counts wherever you list it, but only at the end is it sure to fill the offered step. **Add the plan's events at the end of the history, in order.**
- The rule looks only at the step that's due. A retake that goes first can still make that day's event for a later step too early, and so take back a completion.
- A retake goes before any of its day's events that are too early anyway, so adding it can take back a lapse that a restart caused on that same day.
- Only a minimum gap of a day or more makes a step follow another in time. With no gap, a day's practice counts after its theory, whichever really came first.

## What's proved

These hold for every call of `assess` that returns an answer.

**What counts**
- An event fills at most one step of a series, and it's marked as counting exactly when it fills one. A step is filled by one event at most, and a replaced event fills none.
- The events that count are in the order of the steps and of suitable kinds. None comes before its minimum gap and all of its further waits are over, or after its maximum gap or the time limit.
- Once the result says that a wait restarted, no event on a later day counts until that wait is over, even in a new attempt, and even one that has expired or been replaced since. An event that counts on the day of the restart is for an earlier step.
- A step is passed over exactly when its condition holds, and a complete series has no other step unfilled. `skipped` lists just those steps, in order.

**The verdicts**
- Events are judged in order of date. Within a day, the next is chosen as [described above](#events-on-one-day), and a retake then does to the step that's due just what that choice foresaw.
- Each event is judged as things stood on its turn, and the result has that verdict. The one exception is an event that counted and no longer does. It's marked as replaced if a retake took its place, and otherwise as expired.
- A retake counts exactly when its step is renewable, a step is still due, and it comes neither after its own step's deadline nor during a restarted wait. Nothing is replaced in a series with no renewable step.
- A retake that counts takes the older event's place. If it's the latest event and has its day to itself, the other filled steps and the lapses stay as they were. On a shared day, adding one can change the other events' verdicts and take back that day's lapse.
- A suitable event that comes before the waits of the step that's due are over, and by its deadline, is too early. Its verdict says when they end and whether it restarted the minimum gap, which then runs from that event. For a new attempt's first step, it restarts the missed step's wait exactly when the event suits that step too.
- A step lapses exactly when its deadline passes or a restart takes away its last day, and `lapses` lists each time. The series then ends or starts over, as it's defined to, and it ends for no other reason.

**The step that's due**
- Its window opens on the first day, from today on, by which its minimum gap, its further waits and every restarted wait are over. The window closes on its deadline, which is the sooner of its maximum gap's end and the time limit. An attempt's first step has no deadline. Every day of the offer is in the window.

Suppose that you add one event that suits the step, dated today or later, and assess the history again on that date.
- In the window, the event counts, wherever it's listed. If it's listed last, it counts for that step.
- After the deadline, and listed last, it's too late, unless it's judged for a new attempt's first step.
- Before the window, by the deadline and listed last, it's too early. This leaves out an event that's only early because of a retake on its own day, since that retake then doesn't go first. Nor is it proved if a restart made the series start over on that same day and the event suits a renewable step, since it may then be a retake in the old attempt.

**The plan, the offer and the best series**

A timing gives a date to each remaining step of the attempt under way. It begins in the window, keeps every wait and deadline, and finishes by the year 9999. It uses each step's own kind and no retakes. So these rules don't cover a substitute that changes a skip (even one that's already in today's history), a retake, or giving up the attempt to start over. Any of those may finish sooner than the best, or finish a series that's called stuck.
- The plan is a timing, and no other has any step sooner. `finish()` is the date of the last step, done or planned.
- A series is stuck exactly when a step is due and there's no timing.
- The offer starts on the plan's first date. If the step has a deadline, the offer ends on the last day that any timing begins on, and otherwise it has no end. An offered event counts, but a day inside the offer, or an offered substitute, can still leave the series stuck.
- A series with no further waits and no time limit is never stuck. Its offer is the whole window, even near the year 9999.
- No series finishes before the best, in any timing.
- There's a best unless every series is stuck or has ended, it's never one of those, and ties go as described above.

**Failures**

These hold for every call.
- `assess` always ends, and doesn't panic unless memory runs out or a condition is nested deeply enough to fill the stack.
- It fails with `MissingDate` exactly when a series names a date that isn't given. Otherwise, given at least one series, it fails with `FutureEvent` exactly when an event is after today.
- A series that `Series(…)` accepts is the one that you gave it, and its minimum gaps never exceed its maximum ones, from any date. A series is refused for its waits exactly when one is from a step that isn't earlier.

The proofs rely on the claims of Stet's own library, such as those about dates and sorting.

## What's only tested

- That `assess` fails with `PastYear9999` only when a wait runs off the calendar, and never just for being stuck. The proofs above say nothing about a call that fails, so near the year 9999 an event in the offered window can get that failure.
- That `Series(…)` doesn't refuse gaps that always fit.
- Which event, step or date a failure names, and its message.
- That adding the whole plan at the end of the history, in order, and assessing it again, gives a complete series with the same finish. The exception is when one of today's uncounted events then takes a step or restarts a wait. With no further waits and no time limit, that only matters if a substitute changes a skip, and listing those events after the plan avoids it.
- That listing a history's days in another order changes no verdict.
- That if a series' steps all have different kinds and no substitutes, no order of the history changes its status, plan or finish, and so the plan can be listed anywhere.
- How long it takes. 200,000 events under ten series of 50 steps take under a second, even all on one day, or with a retake on every day. The test only fails if that's many times slower. They take about 2 s with 50 substitutes to a step, or 24 skipped steps in a row. Each retake checks the next step's skip again, so 200,000 of them took 3 s by hand in one series of 20,000 steps with `:counted` skips.
- That series with no renewable step get the same answers as they did before there were retakes.
- That a series which nobody could finish takes under a second, however long it is and wherever the steps that clash are, apart from those below. Drawn clashes of up to 6 steps take under 0.1 s among 10,000 others, and by hand, ones of up to 37 steps took under 0.4 s.

These are still slow, as timed by hand. The stuck ones miss by only a few days, and have months or years among the gaps that clash.
- A clash that itself has over a thousand steps. 3,655 daily steps within 10 years took 0.3 s, but 5,000 monthly ones took 2 s.
- A few clashes of 300 to 1,000 steps, which took about 1.6 s. Their steps either mix days with years, or have several waits that only clash together.
- An open series with very many waits that each only fit in some months. With 1,000 waits of 31 days that are due within a month, it took about a second, and the time grows with the square of their number.

The tests also compare the whole result with a day-by-day model, on drawn series and histories.
