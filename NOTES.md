# Notes

## Open questions
The examples give each event's kind and day, so "exam 40" is an exam on day 40.

- **May a later event change which earlier one fills a step?** It may not. A step goes to the first event that fits it, so repeating a step doesn't buy more time for the next one. If an exam is due within 30 days of a class, "class 25, exam 40" is complete, but in "class 0, class 25, exam 40" the exam is too late. The alternative is to count from the latest repeat.
- **Do the facts that skip a step have dates?** They don't: a fact holds for the whole history, so a new one can undo a complete series. With the same exam, "class 0, practice 25, exam 50" is complete, but has ended once a fact skips the practice. A waiver that's granted partway is best recorded as an event, with its kind as a substitute. The alternatives are to date the facts, or to let a step that could be skipped count if it's done.
- **Does a restarted wait move the deadline too?** It doesn't, since an event that didn't count would then stretch the maximum gap. So a restart can leave no day for the step, which misses the deadline at once. By default, one early event can thus end a series for good.
- **What follows a missed deadline?** SPEC.md doesn't say. Each series chooses: it ends, which is the default, or it starts over. Once it has ended, doing every step again doesn't complete it.
- **Should the plan foresee that one of today's uncounted events will take a step?** It doesn't, since "soonest" goes by each step's own kind. That only moves the finish if a substitute changes a `:counted` skip. Say that theory and practice have no gap, and an exam 10 days later is skipped after real practice but not after a simulator. With "simulator 1", the plan finishes on day 1. But in "simulator 1, theory 1, practice 1" the simulator takes the step, and the exam is due on day 11. Listing the simulator last avoids that. The alternative is to plan with today's uncounted events.
- **Should "soonest" assume a substitute that would skip a later step?** It doesn't, since that substitute may not be on offer. So an offered substitute can make the finish sooner or later than the plan says. To have such a shortcut compete, define it as a series of its own.
- **Should "soonest" consider giving up an attempt?** It doesn't. If a substitute has lost the subject a skip, then missing a deadline on purpose and starting over with the step's own kind can finish sooner than the plan, and than the best series.
- **Should a wait that runs past the year 9999 fail only its own series?** It fails the whole assessment, even if another series is complete. The alternative is a status for that series alone.

## Rules that must always hold
1. An event fills at most one step of a series.
2. A step that came too early never counts, and the result says whether it restarted the wait.
3. A suitable event on the offered earliest date is always accepted, as it is on any day through the latest, wherever it's listed in the history.
4. An event never fills a step whose deadline it missed.
5. Nobody completes a series without doing, in order, every step that they weren't excused from.
6. No series finishes sooner than the one that's picked, if each remaining step of the attempt under way is done with its own kind.
7. Once the result says that a wait restarted, no further event counts in that series until that wait is over, even in a new attempt.

## Other rules
- A gap of months or years keeps the day of the month, or takes the last day of a shorter month. A month after 31 January 2027 is 28 February.
- An event for a later step, whose earlier steps aren't done by the end of its day, is extra and not too early. It restarts no wait.
- Once a series has started over and no restarted wait is running, any event that suits its first step counts as that step, even the late one. The missed deadline is still in `lapses`.
- Other events for a missed step are too late until a new attempt has its first step. If a restarted wait caused the miss, they're too early until the deadline, and restart nothing. Their verdicts and the lapse keep the dates of the miss, even if the wait is restarted again.
- When a series ends, the events that had counted are still marked as counting.
- With no series to assess, the result is empty, and an event after today isn't refused.
- A series whose steps are all skipped is complete, and beats any that has a finish date.
