# Notes

## Open questions
- **What follows a missed deadline?** SPEC.md doesn't say. Each series chooses: it ends, which is the default, or it starts over.
- **Does a restarted wait move the deadline too?** It doesn't, since an event that didn't count would then stretch the maximum gap. So a restart can leave no day for the step, which misses the deadline at once.
- **May a later event change which earlier one fills a step?** It may not. A step goes to the first event that fits it, so repeating a step doesn't buy more time for the next one.
- **Do the facts that skip a step have dates?** They don't: a fact holds for the whole history. A waiver that's granted partway is best recorded as an event, with its kind as a substitute.
- **Should "soonest" assume a substitute that would skip a later step?** It doesn't, since that substitute may not be on offer. To have such a shortcut compete, define it as a series of its own.
- **Should "soonest" consider giving up an attempt?** It doesn't. If a substitute has lost the subject a skip, then missing a deadline on purpose and starting over with the step's own kind can finish sooner than the plan.

## Rules that must always hold
1. An event fills at most one step of a series.
2. A step that came too early never counts, and the result says whether it restarted the wait.
3. A suitable event on the offered earliest date is always accepted, as it is on any day through the latest.
4. An event never fills a step whose deadline it missed.
5. Nobody completes a series without doing, in order, every step that they weren't excused from.
6. No series finishes sooner than the one that's picked, if each remaining step is done with its own kind.

## Other rules
- A gap of months or years keeps the day of the month, or takes the last day of a shorter month. A month after 31 January 2027 is 28 February.
- An event for a later step, whose earlier steps aren't done, is extra and not too early. It restarts no wait.
- When a series starts over, a late event that suits its first step counts as that step. The missed deadline is still in `lapses`.
- Events for a missed step are too late until a new attempt has its first step. If a restarted wait caused the miss, they're too early until the deadline, and restart nothing.
- When a series ends, the events that had counted are still marked as counting.
- With no series to assess, the result is empty, and an event after today isn't refused.
- A series whose steps are all skipped is complete, and beats any that has a finish date.
