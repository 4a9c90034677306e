# Reviews

## 8 January 2027, after retakes
I found one bug, which is about speed, and no wrong answer.

### What I tried
All of it went through a separate program that adds the package with `stet add`.
- 100,000 drawn series and histories, with retakes, restarts, skips, further waits, time limits and many events on one day. The verdicts, status, offer, lapses and plan all matched a model written for this review, which tries each day in turn. Its gaps were in days.
- By hand: README.md's example, the gaps that README.md and NOTES.md name, repeated events, gaps of 2^56 - 1 weeks and years, and dates in the years 1 and 9999.
- For speed: 200,000 events under ten renewable series of 50 steps with waits (0.9 s), an open series of 20,000 steps (0.02 s), and a search for slow stuck series.

### Bug: a small clash early in a long series takes seconds to be called stuck
```stet
clash: List<Step> = [
  Step { kind: "a" },
  Step { kind: "a", max_gap: :days(30), waits: [:from_step(0, :months(1))] },
  Step { kind: "a", max_gap: :days(30), waits: [:from_step(0, :days(61))] },
]
monthly = Step { kind: "a", min_gap: :months(1), max_gap: :months(2) }
series = Series("Checks", clash + List.filled(357, monthly))
assessment = assess([series], [], Date { year: 2027, month: 1, day: 8 })
```
**The right answer** is `:stuck(0, none)`, in under a second. Step 2 has to wait 61 days from step 0, and can come 60 days after it at most. The ticket that added stuck series (60dfc1b) says that a series which nobody could finish "takes under a second to assess". README.md says so too, and only warns of a clash with about a thousand steps in it. This one has three.

**The program** gives that status, but the time grows with the steps after the clash:

| Steps in all | Those after the clash | Time | With 62 days in place of 61 |
|-|-|-|-|
| 3 | None | 0.01 s | Under 0.001 s |
| 50 | `monthly` | 0.7 s | Under 0.001 s |
| 120 | `monthly` | 1.9 s | Under 0.001 s |
| 360 | `monthly` | 5.6 s | Under 0.001 s |
| 20,000 | Exactly a day apart | 40 s | 0.01 s |

It takes 6.4 s with just 50 steps, if each step i after the clash has a minimum gap of a month, no maximum, and a wait of i - j months from every step j from 2 through i - 2. With the clash at the end of 360 steps, it takes under 0.001 s.

Long clashes miss the second as well. 3,655 steps at least a day apart, with a time limit of 10 years, took over 2 s.

### For the owner to decide
Each of these follows the written rules, and could still hurt someone. I ran them all. Dates are in 2027, and steps are numbered from 0.

1. **A retake can cost someone the whole series.** Take a class, a renewable practice, and an exam after 2 weeks, within a limit of 6 months. A class on 4 January, practice on 1 February and an exam on 1 July complete it. With more practice on 25 June, the exam is too early, and by 5 July the series has ended. The ticket accepts a later finish, but doesn't mention losing the finish. Should such a retake be extra?
2. **The order within a day can decide who has passed.** In the ticket's "Taught", after a class on 5 January, "exam, class" on 1 February is complete. "Class, exam" makes the exam too early, until 15 February. This is an open question in NOTES.md. Likewise, for a class (or webinar) and then a webinar, "class, webinar" on one day is complete and "webinar, class" isn't.
3. **A retake after its own step's deadline is ignored, and the verdict only says "not due".** Take a class, a renewable practice within a month, and an exam after 2 weeks and within 3 months. After a class on 5 January and practice on 20 January and 30 March, an exam on 25 April is too late, and the series has ended. That's the ticket's own complaint, one step later. A retake during a restarted wait gets the same verdict. This is the other open question.
4. **A retake can reopen a series that ended that day,** though the ticket says that it reopens none. Take a renewable class, and an exam after 10 to 15 days that restarts when early. A class on 1 March and an exam on 7 March end the series. With another class on 7 March, even listed last, it's open and has no lapse.
5. **Following the offer can leave a series stuck.**
   - By its kind: take a class (or webinar), a lab after 2 months that a class skips, and an exam, within a limit of a month. A class or a webinar is offered, and the webinar leaves it stuck. If the webinar is the step's own kind and the class its substitute, the series is called stuck from the start, though a class and an exam complete it.
   - By its day: take a class, practice within 4 months, and an exam within a month that waits 31 days from the practice. After a class on 4 January, practice is offered through 4 May, and on 10 February it leaves the series stuck.
6. **A series that would start over is never the best while it's stuck.** With the ticket's case 5, but not renewable and starting over when late, theory on 4 January leaves no offer and no best until January 2029.
7. **A new fact can take away a completion.** Take a class that a fact skips, practice after 2 weeks, and an exam within a week. A class on 4 January, practice on 5 and 20 January and an exam on 22 January complete it. With the fact, it has ended.
8. **A record that's there twice can fill two steps,** if they have no minimum gap. Three copies of one shift complete a series of three shifts.
9. **One far-off date fails every series.** With 31 December 9999 standing in for an unknown birth date, a wait of 17 years from it fails the whole call, even if another series is complete.

## 8 January 2027, a second look
I found one more bug: following the plan can end a series, if the newest records are listed first. The code hasn't changed since the review above, so its bug and its nine cases still stand.

### What I tried
I looked where that review didn't, through a separate program that adds the package.
- 40,000 drawn cases with gaps in weeks, months and years, named dates and nested conditions, around the ends of months, a leap day and the year 2100. Each had up to three series. The verdicts, status, offer, plan, lapses, skips and best all matched a model written for this review.
- README.md's "What's only tested":
  - I added the plan to about 70,000 drawn histories, at the top and at the end. That found the bug.
  - 30,000 cases with no renewable step got the same answers as from the code before retakes (b4babd4). 200,000 events took no longer.
  - `Series(…)` was right about 262 pairs of gaps that only just fit, or only just don't.
  - I ran 20,000 cases late in the year 9999, and again 8,000 years earlier. I read one example of each kind of difference, and each follows NOTES.md.
- The speed of open series, skips, substitutes, restarts, lapses and `Series(…)`. Nothing took minutes, and these were the slowest:
  - 200,000 events under ten series of 50 steps take about 2 s if each retake or lapse passes 24 skipped steps, or if the step that's due has 50 substitutes. README.md's "under a second" doesn't mention either.
  - An open series whose every other step waits 31 days and is due within a month takes 0.35 s with about 360 steps, and 10 s with about 2,000.
  - `Series(…)` takes 2.6 s for 20,000 steps that are each due after 2 weeks and within 3 months.

### Bug: following the plan ends the series, if it's listed above that day's retake
This is the series of the retake ticket's case 6. The history is newest first, which is how the owner keeps records (4071580).
```stet
course = Series("Course", [
  Step { kind: "class", is_renewable: true },
  Step { kind: "practice", is_renewable: true },
  Step { kind: "exam", min_gap: :weeks(2) },
], time_limit: :months(6))
june_25 = Date { year: 2027, month: 6, day: 25 }
july_9 = Date { year: 2027, month: 7, day: 9 }
history: List<Event> = [
  Event { kind: "class", date: june_25 },
  Event { kind: "class", date: Date { year: 2027, month: 1, day: 4 } },
]
before = assess([course], history, june_25)  // The plan is practice on 25 June and the exam on 9 July.
done: List<Event> = [Event { kind: "exam", date: july_9 }, Event { kind: "practice", date: june_25 }]
after = assess([course], done + history, july_9)
```
**The right answer** for `after` is complete, on 9 July. README.md says that "adding the whole plan to the history, and assessing it again, gives a complete series with the same finish". Its only exception is for one of today's uncounted events, and there's none here, since `before` says that the class on 25 June counts. README.md's warnings about the order within a day don't cover it either. No event suits two steps, and no retake is listed before the next step's event.

**The program** says that the series has ended, with no best. The class on 25 June has become extra (not due), the class on 4 January counts again, and the exam is too late (latest 4 July). With only the offered practice added at the top, it's already stuck. The series is complete if `done` goes at the end in order of date, or if both of its events are a day later.

**A second input,** from an empty history, has a renewable practice, a test after a week, and practice again with no gap. On 8 January, the plan is practice that day, and the test and practice on 15 January. Listed newest first, those three should complete the series, as they do if the step isn't renewable. But the last practice replaces the first, and the test is too early. The new plan is the test and practice on 22 January, and following it the same way only moves them to 29 January.

Both answers follow the rule that a day's first listed event goes first, so that rule and README.md's promise disagree. It bears on the second open question in NOTES.md, which mentions neither input. Preferring the step that's due, its alternative, would still lose the retake in the first input.

### For the owner to decide
These are new. Each follows the written rules, and I ran them all. Dates are in 2027 unless they say otherwise.

1. **Skipping a step drops its waits, even a minimum age.** Take theory that waits 17 years from birth and that a fact skips, and then a test. With the fact, a 12-year-old's test completes the series. Likewise, with a dose, a check after 4 weeks that a fact skips, and a dose, doses on 4 and 5 January complete it. README.md doesn't warn that the later step needs the wait too.
2. **Enough events within the time limit may not complete a series that starts over.** Take three shifts at least a day apart, within a month. With shifts on 4 January and on 3, 5 and 6 February, the last three are within four days. But the one on 3 February expires with the first attempt, and another shift is asked for. Without January's shift, it's complete.
3. **An extra webinar can take away a skip, and the completion with it.** Take a renewable class (or webinar), a lab after 2 months that a class skips, and an exam after 2 weeks. A class on 4 January and an exam on 25 January complete it. With a webinar on 11 January too, the exam is extra, and the finish is 25 March.
4. **The end of a month drifts.** With three checks exactly a month apart, checks on 31 January, 28 February and 31 March end the series, since the third was due on 28 March.
5. **Someone born on 29 February comes of age on the 28th.** With birth on 29 February 2012, a test that waits 17 years counts on 28 February 2029. Some rules about age say 1 March.
