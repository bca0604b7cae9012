# Notes

## Rules that must always hold
Each of these covers cold starts too, with the cold rate and the cold margin.

1. Under the same conditions, a bigger shortfall never gives me a later start, whichever periods are marked.
2. Nothing starts earlier than my maximum lead allows.
3. If my target is predicted to be missed, I'm told in advance, and the start is as early as it can be.
4. An episode that I interrupted by hand never changes the learned rates or the safety margin.
5. Arriving late enlarges the safety margin quickly, and arriving early shrinks it slowly, however short the drive was. A controller shrinks it no more than once in 12 hours, unless its clock is set back.
6. An early stop is never predicted to let the level drift further than I allowed.
7. An episode that's shorter than my `min_episode` never changes the learned rates, or displaces one that's remembered.
8. A controller never lets a period coast when that's predicted to take the level further than I allowed.
9. A period is never called on track if, even when driven, its level is predicted to go beyond both my allowed drift and the tolerance.
10. A coast that ends within the tolerance of rest never changes the learned rates.
11. Marking a period as a cold start never gives any period a later start, from the same reading and experience.
12. What a cold drive teaches never changes the ordinary rates or the ordinary margin.
13. A start step never gives any period a later start than it has without one, from the same reading and experience.
14. A start step never changes a plan's stop or its outlook, from the same reading and experience.
15. A controller forgets only stalled drives, except to make room, and never because of a period that I overrode while it was driving.
16. In a room that always warms at just the rate I guessed, a controller never learns a slower one, rounding aside, however far apart the readings are.
17. Negating every influence never changes a learned rate.

## Other rules
- "The same conditions" are the same time, outside influence, settings and experience, with the shortfall made bigger by a worse reading, a more demanding target or both. If a worse reading comes with a *less* demanding target, the start can be later, since the level has less far to drift before it comes to rest.
- Each period says how far from its target the level may have drifted by its end, and a coast is safe if it stays within that. By default that's nothing, so there's no early stop.
- A late arrival adds its lateness and half of the margin. An early one takes off a twentieth of its earliness, and never more than a twentieth of the margin.
- A controller's wait to shrink a margin again runs from the reading at which it really shrank. An override or a late arrival doesn't clear it, and a drive that arrives during it still teaches its rate.
- A period includes its `from`, and not its `until`. A start or a stop that's already due is given as the reading's time.
- The margin is the time by which the target is reached early. While the level is drifting, it covers less than that much delay in a start that's overdue.
- A start that has lost some of its margin to the maximum lead is still on track, as long as it's predicted to arrive.
- At a period's `from`, the target itself is due. After that, it isn't missed while the level is within its allowed drift or the tolerance, whichever is larger.
- A target that isn't missed won't hold if the driven rate is negative, and the last time at which the level is predicted to be within that distance is before the period's `until`. The level drifts until the period begins. From then, or from the reading if that's later, it loses ground at the driven rate, and stops at the resting level.
- A period that isn't on track gets no early stop.
- A period's plan counts on the target of the period just before it, less that one's allowed drift or the tolerance, whichever is larger. It does so from when that one is predicted to be reached, and even if that one has no early stop, which can warn of a miss that won't happen.
- A drive that's predicted to make no headway gets the whole lead, and no early stop.
- A plan never counts on coasting to move the level toward its target, or to lose less than a drive that loses ground.
- Stalled drives count toward the ten episodes from which the highest and lowest rates are left out. One that's left out is still remembered and saved.
- Every late arrival enlarges the margin, even one that was predicted, or whose start was already overdue. An arrival is timed at the first reading that shows it, so one between readings can count as late. A drive that's given up short of its target is late, unless that was before it was due.
- A coast has come to rest if it begins or ends within the tolerance of the resting level, the edge included, or on the far side of it.
- Every other reason for refusing an episode comes before `min_episode`. So a drive in which no time passed, or too little for its rate to be within a trillion an hour, is too brief and doesn't count as an arrival.
- A short drive is answered as `:margin_only` even if the margin didn't move, as when it was given up before it was due.
- A controller keeps driving once it has started, until the stop. It treats an edited period as a new one, and every period as new if the clock goes back. An override doesn't change what it has begun.
- A controller gives up a coast at the first reading at which the period isn't on track, or the level is predicted to end it beyond the allowed drift. It then drives until the period ends. That prediction starts from the reading, stops at the resting level and adds no margin, and ending exactly on the allowed drift is fine.
- A controller plans, and judges a coast, before it learns from a reading, so an episode that has just ended shows in the next advice.
- If a controller drives for several periods at once, its target is the most demanding.
- When several of a controller's drives end at the same reading, each one that's due counts. If none is, only the one that began first counts, for both the rate and the margin.
- A controller learns one rate from a warm-up. A drive counts only for the margin if it overlaps the last one that taught a rate, or another such drive, and its target is no more demanding than the one that taught.
- If the reading before a controller's arrival was at the same time as the drive's first, it counts as the first. A drive that's under `min_episode` teaches no rate, however fast. One that counts only for the margin leaves the rest of its warm-up free to teach.
- A controller learns nothing from a drive for a period that had begun when it was first seen, from a recovery after a coast, or from an episode during which the clock went back. Episodes that are under way aren't saved.
- A controller measures a coast for up to `max_coast`, or `max_lead` if that's zero. If `min_episode` is longer, it measures for that long, so that it can still learn.
- It also finishes measuring at the first reading at which the coast has both lasted `min_episode` and lost more than the allowed drift since it began. That's the allowed drift of the period whose drive had just stopped, or of the earliest if there were several. This doesn't apply if that's no more than the tolerance, or `max_coast` is zero.
- A controller measures one coast at a time, and only while the level is free to drift. For that, the level has to be past the resting level and every driven target by more than the tolerance, and by more than it was past the old target when the coast began. So a changeover to the same target begins no coast, but a coast is measured while a lower target is advised.

### Stalled drives
- A drive ends short if it's further from its target than the tolerance. The whole way is from its first reading to the target itself, and taking exactly four maximum leads isn't a stall. That's judged once, by the settings of the time, for a drive that I record too.
- A controller stops driving for a period at its stop or its end, or when it's edited or removed. The level at that reading has to be within the tolerance of the target. It learns from that reading first, and then forgets. It forgets nothing at a reading that's overridden, or at which the clock has gone back.
- An override counts against a period from the reading at which it's started, that one included, until it ends or is edited or removed. A coast doesn't clear that, and nor does a clock that's set back.
- Forgetting goes by the period's mark, so an unmarked period forgets the ordinary stalled drives even if its own drive was cold. It changes no margin and no coast.

### Cold starts
- Changing a period's mark edits it, so a controller gives up timing its drive and treats it as a new period.
- Marking a schedule marks each period that begins at least the shortest break after the one before it ends. The first is judged only if I say when the last one before it ended. No mark is ever taken off.
- A cold drive counts, and is answered, by the same rules as any other. That includes a controller's rules on drives that end together or share a warm-up, which take no notice of which are cold.
- A controller's drive for an ordinary period is cold if, at the reading at which it begins, a cold drive begins or goes on. That one may be for an ordinary period too, and an override makes no difference. It doesn't count if it ends at that reading, if its period had begun when it was first seen, or if the clock has gone back since it began or as it did. A drive that began earlier stays ordinary.
- The cold margin begins at `min_margin` and moves by the same amounts as the ordinary one. It shrinks no further than the ordinary margin and rises with it, but doesn't follow it back down.
- An ordinary period is planned as cold if the plan just before it is cold, and is out of reach or won't hold. A period that has ended has no plan, so it makes no other cold.
- A cold plan uses the cold rate wherever an ordinary one uses the driven rate, and so does a controller in judging that period's coast. Its start leaves the cold margin, and its stop the ordinary one.
- An ordinary plan counts on a cold one just before it that's on track or late, even if the cold rate makes no headway.
- On resuming, the cold margin is brought between the resumed ordinary margin and its own maximum. Experience from before cold starts gives its one margin for both, and each is then brought within its own limits.
