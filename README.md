# Which Steps Count

Training courses, curing processes and staged certifications all take steps of certain kinds, with enough time between them. This Stet package works out where someone stands in such a process. You describe each way to finish as a *series* of *steps*, and give it a *history* of dated *events*. It tells you which events count, which series finishes soonest, and when the next step can be done. It reads no clock and no file.

## An example

Add the package with `stet add PATH local/whichsteps`, where PATH is this folder.

This license takes a class, some practice and an exam, all within six months. The exam also has to wait until the learner is 17, so a class in January is too long before it. Taking the class again in March, as a webinar, starts the six months afresh.

```stet
import time { Date }
import local/whichsteps { Event, Series, Step, assess }

fn main() {
  steps: List<Step> = [
    Step { kind: "class", substitutes: ["webinar"], is_renewable: true },
    Step { kind: "practice", min_gap: :weeks(1) },
    Step { kind: "exam", min_gap: :weeks(2), waits: [:from_date("birth", :years(17))] },
  ]

  license = Series("License", steps, time_limit: :months(6))
  dates: Map<Text, Date> = Map.of_pairs([("birth", Date { year: 2010, month: 9, day: 1 })])
  today = Date { year: 2027, month: 3, day: 15 }
  history = [
    Event { kind: "class", date: Date { year: 2027, month: 1, day: 4 } },
    Event { kind: "webinar", date: today },
  ]

  assessment = assess([license], history, today, dates: dates)
  best = assessment.best() else return Console.print("No series can be finished.")
  for position, event in history { Console.print("{event.kind}: {best.verdicts[position]}") }
  if best.status is :open(next) {
    Console.print("Book {next.kinds[0]} from {next.earliest}.")
    if next.latest is some(latest) { Console.print("The last day is {latest}.") }
  }

  for planned in best.plan { Console.print("Plan: {planned.kind} on {planned.date}") }
}
```

```
class: extra(replaced)
webinar: counts(0)
Book practice from 2027-03-22.
The last day is 2027-09-01.
Plan: practice on 2027-03-22
Plan: exam on 2027-09-01
```

[demo/main.stet](demo/main.stet) is a longer example, which compares two series.

## Describing a series

Steps are done in order, and are numbered from 0. The first one that's still needed is *due*. An event *suits* a step if its kind is exactly the step's `kind`, or one of its `substitutes`. If it suits the step that's due and comes on time, it *counts*, and *fills* that step. Repeating a step buys no time for the next one, unless you allow [retakes](#retakes). One run through the steps is an *attempt*.

A *gap* is a number of `:days`, `:weeks`, `:months` or `:years`. A step's other fields are all optional:

- `min_gap` and `max_gap` say how soon and how late the step can come after the last event that counts. Both end days are allowed, and neither gap applies to the first step that's done.
- `waits` lists *further waits*, which all have to be over too. `:from_date("birth", :years(17))` runs from a date that you give by name, and applies even to the first step. `:from_step(0, :weeks(16))` runs from the event that fills an earlier step, unless that step was skipped.
- `skip_if` skips the step when a condition holds. `:fact("licensed")` holds if you give that *fact* about the person, and `:counted("class", at_least: 2)` holds if that kind filled two earlier steps. `:all_of`, `:any_of` and `:none_of` combine conditions.
- `if_early: :restart_wait` makes an event that's too early *restart* the minimum gap, which then runs from that event. Further waits and deadlines don't move.

A series can have a `time_limit`, which runs from the attempt's first counted event and includes its last day. A step's *deadline* is the end of its maximum gap or of the time limit, whichever is sooner.

A step *lapses* when its deadline passes, or as soon as a restart takes away its last day. The series then ends for good. With `if_late: :start_over` it begins a new attempt instead, and the events that had counted *expire*. The new attempt still has to wait out any restarted gap.

`Series(…)` fails with `InvalidSeries` if it has no steps, if a wait is from a step that isn't earlier, or if a minimum gap can exceed its maximum, as 30 days exceeds a month in February.

### Retakes

A *retake* is an event that suits the last step filled in this attempt, comes on a later day, and doesn't suit the step that's due. If that last step has `is_renewable: true`, the retake counts, and the older event is *replaced*. Every gap, wait, time limit and skip that depended on the older event then goes by the retake.

A step can be renewed any number of times while another is due. A retake doesn't count after its own step's deadline, or while a restarted gap is running.

## Reading the result

Call `assess(alternatives, history, today, facts, dates)`, with the history in any order. The last two arguments are optional. The result's `progress` has a `Progress` for each series, in the order that you gave them:

- `verdicts` says what became of each event, in the history's order. A verdict is `:counts(step)`, `:too_early(step, earliest, restarted_wait)`, `:too_late(step, latest)` or `:extra(reason)`, and the reason is `:not_due`, `:series_over`, `:expired` or `:replaced`.
- `plan` puts each remaining step on the earliest date, from today on, that lets the attempt finish. It assumes each step's own kind, and no retakes.
- `status` is `:complete`, `:ended`, `:open(next)` or `:stuck(step, latest)`. A series is *stuck* if a step is due but there's no such plan. `latest` is then that step's deadline, if it has one. Its events are still judged as usual, and a retake may rescue it.
- `counted`, `skipped` and `lapses` list the steps that were filled, were skipped and have lapsed.
- `finish()` is the date of the last step, done or planned. It's none if the series is stuck or has ended, or if every step was skipped.

In an open series, `next` is the *offer*. It gives the `step` that's due, the `kinds` that suit it, and the `earliest` and `latest` days from which the attempt can still finish. `latest` is none if the step has no deadline.

`best()` returns the `Progress` with the soonest finish, or none if every series is stuck or has ended. A tie goes to the fewest steps left, and then to the series that was given first.

`assess` fails with `MissingDate` if a series names a date that you didn't give, even in a skipped step. Otherwise it fails with `FutureEvent` if an event is after `today`, unless there's no series to assess. It fails with `PastYear9999` if a wait runs off the calendar.

## What to watch for

- The result of `best()` tells its series only by name, and two series may share a name. Give each its own if you need to know which one won.
- A skipped step's waits go with it, so a minimum age belongs on every step that needs it.
- A retake can cost someone the finish, by putting the next step past the time limit. One of another kind can cost them a skip.
- A fact holds for the whole history, so an event for the step that it skips no longer counts. A new fact can therefore make a later step too late, even in a series that was complete. To let that completion stand, also give the series without the skip.
- An event outside the offer still counts if it meets its step's waits and deadline, but can leave the series stuck. So can an offered substitute that changes a skip, or a day inside the offer if a wait only fits a deadline in some months.
- The plan doesn't foresee what a substitute does to a skip. Nor does it foresee that one of today's uncounted events may fill a step or restart its gap, once the step before is done today.
- A record that's there twice can fill two steps with no gap between them.
- A new attempt never reuses an expired event.
- Months drift. A month after 31 January 2027 is 28 February, and the next is 28 March. Someone born on 29 February can come of age on the 28th.

## Events on one day

A date doesn't say what came first within a day. So each series takes the first listed of a day's events that would count, and repeats that until none would. It then judges the rest in their listed order.

The exception is when a retake and an event for the step that's due would each count:
- If the retake would make that event too early for that step, the event goes first.
- If the event would still count for that step, the retake goes first, provided that it suits no step after its own, skipped or not.
- Otherwise the first listed goes first.

If there are several, each retake is compared with the first listed such event, and the first listed retake that wins goes first.

So if a series' steps all have different kinds and no substitutes, the order of the history never changes its status, plan or finish. The rule has these limits:
- Where a kind suits two steps, or a substitute changes a skip, the listing can still matter. Of two events for one step, the first listed takes it, even if the other would get further. An offered event counts wherever you list it, but only at the end is it sure to fill the offered step. **Add new events at the end of the history, in order.**
- The rule looks only at the step that's due. A retake that goes first can still make that day's event for a later step too early, and so take back a completion.
- A retake goes before any of its day's events that are too early anyway, so adding it can take back a lapse that a restart caused that day. It never takes back a completion or a lapse from an earlier day.
- Only a minimum gap of a day or more makes a step follow another in time. With no gap, a day's practice counts after its theory, whichever really came first.

## What's slow

Ordinary calls are quick, and 200,000 events under ten series of 50 steps take under a second. So does finding that a long series is stuck. These cases take longer:
- That many events take 2 to 3 seconds if steps have dozens of substitutes, if dozens in a row are skipped, or if they're retakes in a series of thousands of steps with `:counted` skips.
- A stuck series can take a second or two if hundreds or thousands of its steps miss fitting together by only a few days, and their gaps include months or years.
- An open series takes about a second if it has 1,000 waits that only fit their deadlines in some months, and that time grows with the square of their number.

## What's proved

Stet proves these for every call of `assess` that returns an answer, relying on the claims of its own library.

- **The right events count.** An event fills at most one step, a step is filled by one event at most, and the verdicts say which. Those events suit their steps, are in order, and keep every wait and deadline. A step is skipped exactly when its condition holds, and a complete series has filled all the others.
- **Each verdict follows the rules above,** as things stood when its event was judged, in order of date and then in the [order within a day](#events-on-one-day). That covers early and late events, restarts, retakes and lapses. A verdict only changes afterward if its event expires or is replaced.
- **A restart holds.** Once a verdict reports one, no event on a later day counts until that gap is over, even in a new attempt.
- **An offered event counts.** If you add an event of an offered kind on an offered day, and assess again on that day, it counts wherever it's listed. Listed last, it fills the offered step.
- **An early or late one is turned away.** Suppose that you add such an event last, dated today or later. After the step's deadline it's too late, unless it's judged for a new attempt. Otherwise it's too early until the step's waits are over. The proof leaves out an event that's only early because of a retake on its own day, and an early one that suits a renewable step on the day that a restart made the series start over.
- **The plan is the soonest.** It keeps every wait and deadline, and no choice of dates that does so has any step sooner. A series is stuck exactly when there's no such choice by the year 9999. The offer starts on the plan's first date. If the step has a deadline, the offer ends on the last day that such a choice can begin, or on the deadline itself in a series with no further waits and no time limit.
- **No series can finish before the best,** and ties go as described above.

The last two are about the attempt under way, done with each step's own kind. A retake, a substitute that changes a skip, or giving up and starting over may finish sooner, or finish a series that's called stuck.

It's also proved that `assess` always ends, and only panics if memory runs out or a deeply nested condition fills the stack. It fails with `MissingDate` and `FutureEvent` exactly as described. A series that `Series(…)` accepts is the one that you gave it, and has none of the faults listed above.

## What's only tested

The tests compare the whole result with a slow model, on random series and histories. These things rest on tests alone:
- `assess` fails with `PastYear9999` only when a wait runs off the calendar. Near that year, even an offered event can cause that failure.
- `Series(…)` doesn't refuse gaps that always fit, and each failure names the right event, step or date.
- Adding the whole plan at the end of the history, in order, completes the series on its finish date, unless one of today's uncounted events then fills a step or restarts a gap.
- Listing a history's days in another order changes no verdict. If each step has its own kind and no substitutes, no order at all changes the status, plan or finish.
- Large histories and stuck series are quick. The scripts in test/ time those, and the slow cases above were timed by hand.

## Working on the package

[whichsteps.stet](whichsteps.stet) has the public calls, and [NOTES.md](NOTES.md) has the rules for rarer cases. In src/, progress.stet judges one series. It asks turns.stet which event is next, tracker.stet what becomes of that event, and plan.stet and timing.stet when the rest can be done.

src/specs/ has the terms that the claims are written in, and src/proofs/ has the longer proofs. Nothing in either runs when you call the package. Check a change with `stet prove --thorough`, and then `stet test --thorough --scripts`.
