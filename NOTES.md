# Notes

## Open questions
The examples give each event's kind and day, so "theory 1" is theory on day 1.

- **Should the plan foresee that one of today's uncounted events will take a step?** It doesn't, since "soonest" goes by each step's own kind. That only moves the finish if a substitute changes a `:counted` skip. Say that theory and practice have no gap, and an exam 10 days later is skipped after real practice but not after a simulator. With "simulator 1", the plan finishes on day 1. But in "simulator 1, theory 1, practice 1" the simulator takes the step, and the exam is due on day 11. Listing the simulator last avoids that. The alternative is to plan with today's uncounted events.

## Rules that must always hold
1. An event fills at most one step of a series.
2. A step that came too early never counts, and the result says whether it restarted the wait.
3. A suitable event on the offered earliest date is always accepted, as it is on any day through the latest, wherever it's listed in the history.
4. An event never fills a step whose deadline it missed.
5. Nobody completes a series without doing, in order, every step that they weren't excused from.
6. No series finishes sooner than the one that's picked, if each remaining step of the attempt under way is done with its own kind.
7. Once the result says that a wait restarted, no further event counts in that series until that wait is over, even in a new attempt.

## Other rules
- A step goes to the first event that fits it, and a repeat buys no time for the next step. Counting from the repeat could make that step too early.
- A fact has no date, and holds for the whole history.
- A restart never moves a deadline. A missed deadline ends a series for good, unless it starts over.
- "Soonest" means the attempt under way, with each step's own kind.
- A wait past the year 9999 fails the whole assessment, even if another series is complete.
- A gap of months or years keeps the day of the month, or takes the last day of a shorter month. A month after 31 January 2027 is 28 February.
- An event for a later step, whose earlier steps aren't done by the end of its day, is extra and not too early. It restarts no wait.
- Once a series has started over and no restarted wait is running, any event that suits its first step counts as that step, even the late one. The missed deadline is still in `lapses`.
- Other events for a missed step are too late until a new attempt has its first step. If a restarted wait caused the miss, they're too early until the deadline, and restart nothing. Their verdicts and the lapse keep the dates of the miss, even if the wait is restarted again.
- When a series ends, the events that had counted are still marked as counting.
- With no series to assess, the result is empty, and an event after today isn't refused.
- A series whose steps are all skipped is complete, and beats any that has a finish date.
