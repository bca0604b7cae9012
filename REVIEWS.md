# Reviews

## 2027-01-08, after the start step
I found one bug. I called the package from a separate program, and tried:
- README.md's office for 100 days, with seven kinds of day, readings from a minute to an hour apart, with a step and without, and readings a second off the step.
- 4,000 random plants with steady rates, in both directions, with steps, cold starts and learning on. All 127,986 periods that were called on track were ready in time and kept within their drift.
- 50,000 controllers with the extremes of every range, overrides and clocks set back. None panicked.
- Saved experience that was whole, old, cut short at every byte, doubled or out of range. Each was resumed or refused as it should be.
- A million periods, which take about 0.1 s a reading.

### Bug: following README.md's advice on steps can halve the learned rate, and bring a false warning every day
**Input.** Take README.md's first office (lead 4 hours) with `start_step: 15m`, read on the quarter hour. Each day is split at noon, as in the ticket's case 6: 08:00 to 12:00 and 12:00 to 17:00, with target 21 and allowed drift 1. The room does just what the settings guess. It warms by 2 an hour until it's at 21, and cools by 1 until it's at 15. The influence is always 5.

These six readings are enough for a new controller, whose schedule also has the next morning: 15 at 05:00, 21 at 08:00, 21 at 11:30, 20.75 at 11:45, 21 at 12:00, and 15 at midnight.

**Right answer.** The next morning is on track and starts at 05:00, as the first did. The room has never warmed at any rate but 2, and has never been late. The ticket asked for the step to end warnings of misses that don't happen.

**What it did.** After the reading at 12:00, `driven_rate(5)` is 1. At midnight the morning starts at 04:00, is `:late` until 09:48, and has no early stop. The room is in fact at 21 by 07:00. It doesn't wear off:

| Over 100 days | Days warned | Days late | Last morning's start |
|-|-|-|-|
| No step | 1 | 1 | 05:00 |
| `start_step: 15m` | 99 | 0 | 04:00 |
| The same, with a lead of 8 hours | 0 | 0 | 02:00, three hours too soon |

Half-hourly readings with `start_step: 30m` and a break from 12:00 to 12:30 also warn on 99 days, against 1 with no step. It can happen with no step too: half-hourly readings, with 20.5 until noon and 21 after it, warn on 70 days.

The ticket does say that a controller "learns from its drives by today's rules", and I saw none of those rules broken. I count this as a bug because the advised setting makes the ticket's own complaint far worse, on an ordinary schedule, and nothing tells the user.

### Known gaps that could hurt a user, for the owner to decide
Each is already in README.md, NOTES.md or the last closing note. All use the same office.
1. **A start that the lead holds between steps is called on track, and then missed.** With a lead of 3 hours, a step of 30 minutes, half-hourly readings and a period from 08:15, the plan from 15 is on track with a start of 05:15. The first warning comes at 05:30, when it's too late. It was late on all 100 days. This is the open question in NOTES.md.
2. **A small first booking takes Monday's mark.** With a lead of 8 hours and a cold rate of 1, mark a schedule that has 16 from 07:00 and 21 from 08:00. Only the first period is marked, and the second is on track with a start of 05:01. A room that warms at the cold rate was 2 hours 49 minutes late. That drive then set the *ordinary* rate to 1, and the ordinary margin to an hour.
3. **One odd coast can give an unsafe stop.** After 29 coasts that lose 1 an hour at influence 5, and one that loses 0.1 at influence 6, the plan at 6 stops at 15:00 and not 16:17. A room that still loses 1 an hour, and follows that plan, would end 2 short where 1 is allowed.
4. **An arrival between readings can count as late.** With a period from 08:10 and a step of 30 minutes, readings of 15 at 05:00, 20.7 at 08:00 and 21 at 08:30 raise the margin from 5 minutes to 27½, though the room was ready by about 08:03.
