# Reviews

## 2027-01-08, after the start step
I found one bug. I called the package from a separate program, and tried:
- README.md's office for 100 days, with seven kinds of day, readings from a minute to an hour apart, with a step and without, and readings a second off the step.
- 4,000 random plants with steady rates, in both directions, with steps, cold starts and learning on. All 127,986 periods that were called on track were ready in time and kept within their drift.
- 50,000 controllers with the extremes of every range, overrides and clocks set back. None panicked.
- Saved experience that was whole, old, cut short at every byte, doubled or out of range. Each was resumed or refused as it should be.
- A million periods, which take about 0.1 s a reading.

### Bug: following README.md's advice on steps can halve the learned rate, and bring a false warning every day
**Input.** Take README.md's first office (lead 4 hours) with `start_step: 15m`, read on the quarter hour. Each day is split at noon, as in the ticket's case 6: 08:00 to 12:00 and 12:00 to 17:00, with target 21 and allowed drift 1. The room does just what the settings guess. It warms by 2 an hour until it's at 21, and cools by 1 until it's at 15. The influence is always 5.

These six readings are enough for a new controller, whose schedule also has the next morning: 15 at 05:00, 21 at 08:00, 21 at 11:30, 20.75 at 11:45, 21 at 12:00, and 15 at midnight.

**Right answer.** The next morning is on track and starts at 05:00, as the first did. The room has never warmed at any rate but 2, and has never been late. The ticket asked for the step to end warnings of misses that don't happen.

**What it did.** After the reading at 12:00, `driven_rate(5)` is 1. At midnight the morning starts at 04:00, is `:late` until 09:48, and has no early stop. The room is in fact at 21 by 07:00. It doesn't wear off:

| Over 100 days | Days warned | Days late | Last morning's start |
|-|-|-|-|
| No step | 1 | 1 | 05:00 |
| `start_step: 15m` | 99 | 0 | 04:00 |
| The same, with a lead of 8 hours | 0 | 0 | 02:00, three hours too soon |

Half-hourly readings with `start_step: 30m` and a break from 12:00 to 12:30 also warn on 99 days, against 1 with no step. It can happen with no step too: half-hourly readings, with 20.5 until noon and 21 after it, warn on 70 days.

The ticket does say that a controller "learns from its drives by today's rules", and I saw none of those rules broken. I count this as a bug because the advised setting makes the ticket's own complaint far worse, on an ordinary schedule, and nothing tells the user.

### Known gaps that could hurt a user, for the owner to decide
Each is already in README.md, NOTES.md or the last closing note. All use the same office.
1. **A start that the lead holds between steps is called on track, and then missed.** With a lead of 3 hours, a step of 30 minutes, half-hourly readings and a period from 08:15, the plan from 15 is on track with a start of 05:15. The first warning comes at 05:30, when it's too late. It was late on all 100 days. This is the open question in NOTES.md.
2. **A small first booking takes Monday's mark.** With a lead of 8 hours and a cold rate of 1, mark a schedule that has 16 from 07:00 and 21 from 08:00. Only the first period is marked, and the second is on track with a start of 05:01. A room that warms at the cold rate was 2 hours 49 minutes late. That drive then set the *ordinary* rate to 1, and the ordinary margin to an hour.
3. **One odd coast can give an unsafe stop.** After 29 coasts that lose 1 an hour at influence 5, and one that loses 0.1 at influence 6, the plan at 6 stops at 15:00 and not 16:17. A room that still loses 1 an hour, and follows that plan, would end 2 short where 1 is allowed.
4. **An arrival between readings can count as late.** With a period from 08:10 and a step of 30 minutes, readings of 15 at 05:00, 20.7 at 08:00 and 21 at 08:30 raise the margin from 5 minutes to 27½, though the room was ready by about 08:03.

## 2027-01-08, a second look
I found two more bugs. The code hasn't changed since the review above, so its bug and gaps still stand. I called the package from a separate program, and tried what it hadn't:
- Recovery after a bad morning, a poor guess or a breakdown, on four schedules, with leads from 4 to 24 hours.
- Ties in fitting the line, and the same episodes with the influence negated.
- A room with changing weather and heating power, and sensors as coarse as half a degree. Daily restarts from saved experience, overrides, edits during a drive and repeated readings made little difference, and it never ended beyond its drift.
- README.md's advice for an oven with widely differing targets. It was late for none of 1,790 periods, against 86 without that advice. Ten coasts went too far, by at most half a degree in 20.
- Floats that aren't numbers or are too large, which give none, and hundreds of periods being driven at once, which take at most 10 ms a reading.

Everything below uses README.md's office with a lead of 8 hours, unless it says otherwise. The room warms by 2 an hour, cools by 1 until it's at 15, and is read every minute. The influence is 5.

### Bug 1: after one bad morning, the drive can stay on day and night for good
**Input.** A home wants 21, with allowed drift 1, from 07:00 to 09:00 and from 17:00 to 23:00 every day. On the first morning a window is open, and the room stays at 15 until 09:00. From then on it behaves just as the settings guess. Nothing is overridden.

These readings are enough for a new controller: 15 at 04:01, 09:00 and 09:01, then 21 at 12:00, 17:00 and 23:00, and 21 at each later period's beginning and end.

**Right answer.** Within a few days it's back to ordinary starts and stops, with no warnings. SPEC.md says that it learns its rates from past episodes, and it has seen the room warm at 2. README.md says that with a longer lead, each period "only takes what it needs".

**What it did.** `driven_rate(5)` stays at 0. Every reading from 09:01 on advises 21, and calls the next period `:out_of_reach`, though the room is at 21. The saved experience is the same after a year as on the second day.

| Over the next 365 days | Hours advised on, a day | Days warned | Periods late |
|-|-|-|-|
| No bad morning | 12.4 | 0 | 0 |
| A bad morning, with a lead of 7 hours | 12.4 | 1 | 0 |
| A bad morning, with a lead of 8 hours | 24 | 365 | 0 |

I saw it only where the lead is as long as the breaks between a day's periods. It also catches a controller with four good weeks behind it, and each of these warned on all of the next 100 days:
- The same home, after ten days in which the heating gained nothing.
- The same home, after one morning that warms at 0.5 at influence 4, followed by influences from 0 to 3.
- README.md's office week with marked Mondays and a lead of 16 hours, after that same morning, followed by influence 3. It's on for 17.4 hours a day, against 8.5 with a lead of 12 hours. README.md advises "a much longer `max_lead`" for cold starts.

NOTES.md does give the whole lead to a drive that's predicted to make no headway, and README.md lets a lone odd episode set the slope. Neither says that it may never be unlearned.

### Bug 2: one odd episode can set the rate, though it isn't the only one under its influence
**Input.** Give a learner 28 drives from 15 to 21 in 3 hours at influence 5. Then give it two at influence 6: one more of 3 hours, and an odd one of 90 minutes. Plan 08:00 to 17:00 from 15 at midnight, at influence 6.

**Right answer.** The rate is 2, and the start is 05:01. Of the 30 drives, 29 agree, including one at this influence. README.md says that the fit ignores outliers, except for "an odd episode that's the only one under a different influence". With every influence negated, the package does answer 2 and 05:01.

**What it did.** The rate is 4, and the plan is on track with a start of 06:28. A controller that follows it first warns at 06:38, and the room is ready at 09:22.

Coasts do the same. After 28 that lose 1 an hour at influence 5, and two at 6 that lose 1 and 0.1, the plan at 6 stops at 15:00. With the influences negated it stops at 16:17, which is right. Unlike gap 3 above, this isn't README.md's exception.

### More known gaps that could hurt a user, for the owner to decide
Each follows from a rule in NOTES.md. In 5 and 6, the room warms at 1 an hour, and that cold rate has been learned.

5. **When a cold booking ends unreached, the next is planned as if the building were warm.** Take a lead of 4 hours, a marked period from 08:00 to 08:30 and an ordinary one from 10:00, both at 21. At 08:30, with the room at 19.5, the drive is switched off for half an hour and the second period is called on track. It's 50 minutes late, and its drive sets the *ordinary* rate to 1.
6. **A brief override lets a cold warm-up spoil the ordinary rate.** Take a marked period at 18 from 08:00 to 09:00, and an ordinary one at 21 from 09:00. With one overridden reading at 05:10, the ordinary rate becomes 1 and the ordinary margin an hour. With no override, they stay at 2 and 5 minutes.
7. **Hourly bookings wear the margin down faster.** Every early arrival shrinks it, however short the drive. The room with changing weather was late on 160 mornings of 1,000 when its day was nine hourly bookings, and on 49 when it was one period. In a shorter run, its mean margin was 17 minutes against 25, and its driven rate was the same.
