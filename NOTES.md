# Notes

## Rules that must always hold
1. An event fills at most one step of a series, a step is filled by one event at most, and a replaced event fills none.
2. No event counts before all of its step's waits are over, after its deadline, or after the time limit.
3. The result says whether an early event restarted the wait. If it did, no further event counts in that series until that wait is over, even in a new attempt.
4. A suitable event on the offered earliest date is always accepted, as it is on any day through the latest, wherever it's listed in the history. At the end, it fills the offered step.
5. Nobody completes a series without doing, in order, every step that they weren't excused from.
6. The plan keeps every wait and deadline. No timing that does so finishes a series sooner than its plan, or sooner than the series that's picked, and a series is stuck only if it has no such timing. A timing does each remaining step of the attempt under way with its own kind, and has no retakes.
7. If a series' steps all have different kinds and no substitutes, the order of the history never changes its status, plan or finish.

## Other rules
- An event for a later step, whose earlier steps aren't done by the end of its day, is extra and not too early. It restarts no wait.
- Once its deadline has passed, an event for a step is too late, even if the step's waits aren't over.
- An event that's too early for any reason can restart the wait, even on the first step that's done. It's said to do so even if its step's minimum gap is zero, or ends before a further wait does.
- A restart that leaves its own step a day, but no way to finish, makes the series stuck and lapses nothing.
- A replaced event stays marked as replaced, even if the series starts over.
- When a series ends, the events that had counted are still marked as counting.
- If the missed step's wait had restarted, the new attempt's first step waits until that's over, whatever its kind, and has no deadline. Until then, an event that suits it is too early, and restarts that wait again if it suits the missed step too. Nothing else holds back a new attempt.
- Once a series has started over and no restarted wait is running, any event that suits its first step counts as that step, even the late one. The missed deadline is still in `lapses`.
- Other events for a missed step are too late until a new attempt has its first step. If a restarted wait caused the miss, they're too early until the deadline, and restart nothing. Their verdicts and the lapse keep the dates of the miss, even if the wait is restarted again.
- A series whose steps are all skipped is complete, and beats any that has a finish date.
- A named date may be after today. Dates that no series names are ignored.
- A wait past the year 9999 fails the whole assessment, even if another series is complete, or its own would be stuck anyway. If only putting a step off would pass that year, the series is stuck.
- A retake that would take the wait of the step that's due past the year 9999 makes that day's event for the step too early, so the event goes first.
- With no further waits and no time limit, the offer runs to the step's deadline, even if the later waits would then pass the year 9999. In any other series, it ends on the last day that can finish by then.
