# Notes

## Open questions
- **What follows a missed deadline?** SPEC.md doesn't say. Each series chooses: it ends, which is the default, or it starts over.
- **Does a restarted wait move the deadline too?** It doesn't, since an event that didn't count would then stretch the maximum gap. So a restart can leave no day for the step, which misses the deadline at once.
- **May a later event change which earlier one fills a step?** It may not. A step goes to the first event that fits it, so repeating a step doesn't buy more time for the next one.
- **Do the facts that skip a step have dates?** They don't: a fact holds for the whole history. A waiver that's granted partway is best recorded as an event, with its kind as a substitute.

## Rules that must always hold
1. An event fills at most one step of a series.
2. A step that came too early never counts, and the result says whether it restarted the wait.
3. A suitable event on the offered earliest date is always accepted, as it is on any day through the latest.
4. A step that came too late never counts.
5. Nobody completes a series without doing, in order, every step that they weren't excused from.
6. No series finishes sooner than the one that's picked.
