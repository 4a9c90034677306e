# Notes

## Open questions
- **Is a skipped step between a retake's step and the one that's due a "later step"?** A retake only goes before an event that's listed ahead of it if it "suits no later step of the series, skipped or not". That's read as later than the retake's own step, so such a skipped step counts, and the first listed goes first. The alternative is to look only at the steps after the one that's due.

## Rules that must always hold
1. An event fills at most one step of a series.
2. A step that came too early never counts, and the result says whether it restarted the wait.
3. A suitable event on the offered earliest date is always accepted, as it is on any day through the latest, wherever it's listed in the history. At the end, it fills the offered step.
4. No event counts before all of its step's waits are over, after its deadline, or after the time limit.
5. Nobody completes a series without doing, in order, every step that they weren't excused from.
6. No series finishes sooner than the one that's picked, if each remaining step of the attempt under way is done with its own kind.
7. Once the result says that a wait restarted, no further event counts in that series until that wait is over, even in a new attempt.
8. The plan keeps every wait and deadline, and no such timing finishes sooner. A series is stuck only if there's no such timing. A timing has no retakes.
9. A step is filled by one event at most, and a replaced event fills none.
10. Series with no renewable step get the same answers as before there were retakes, as fast.
11. If a series' steps all have different kinds and no substitutes, the order of the history never changes its status, plan or finish.

## Other rules
- Unless a step is renewable, it goes to the first event that fits it, and a repeat buys no time for the next step. Counting from the repeat could make that step too early.
- A retake suits the last step filled in the attempt under way, is on a later day than the event that fills it, and doesn't suit the step that's due. If that last step is renewable, the retake takes the older event's place for every gap, wait, time limit and skip, even if the finish is then later.
- A replaced event stays marked as replaced, even if the series starts over. Only a completion or a lapse from an earlier day is safe from a retake.
- A retake that would take the wait of the step that's due past the year 9999 makes that day's event for the step too early, so the event goes first.
- A fact has no date, and holds for the whole history.
- A restart never moves a deadline. A missed deadline ends a series for good, unless it starts over.
- "Soonest" means the attempt under way, with each step's own kind. The plan doesn't foresee that one of today's uncounted events will take a step.
- A wait past the year 9999 fails the whole assessment, even if another series is complete, or its own would be stuck anyway. If only putting a step off would pass that year, the series is stuck.
- A date that isn't given is reported before any other failure. Dates that no series names are ignored.
- Once its deadline has passed, an event for a step is too late, even if the step's waits aren't over.
- An early event is said to restart the wait even if its step's minimum gap is zero, or ends before a further wait does.
- A restart that leaves its own step a day, but no way to finish, makes the series stuck and lapses nothing.
- With no further waits and no time limit, the offer runs to the step's deadline, even if the later waits would then pass the year 9999. In any other series, it ends on the last day that can finish by then.
- A gap of months or years keeps the day of the month, or takes the last day of a shorter month.
- An event for a later step, whose earlier steps aren't done by the end of its day, is extra and not too early. It restarts no wait.
- Once a series has started over and no restarted wait is running, any event that suits its first step counts as that step, even the late one. The missed deadline is still in `lapses`.
- Other events for a missed step are too late until a new attempt has its first step. If a restarted wait caused the miss, they're too early until the deadline, and restart nothing. Their verdicts and the lapse keep the dates of the miss, even if the wait is restarted again.
- When a series ends, the events that had counted are still marked as counting.
- With no series to assess, the result is empty, and an event after today isn't refused.
- A series whose steps are all skipped is complete, and beats any that has a finish date.
