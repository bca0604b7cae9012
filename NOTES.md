# Notes

## Rules that must always hold
Each of these covers cold starts too, with the cold rate and the cold margin.

1. At the same time, influence, settings and experience, a worse reading or a more demanding target never gives me a later start, whichever periods are marked.
2. Nothing starts earlier than my maximum lead allows.
3. If my target is predicted to be missed, I'm told in advance, and the start is as early as it can be.
4. An episode that I interrupted by hand never changes the learned rates or the safety margin.
5. Arriving late enlarges the safety margin quickly, and arriving early shrinks it slowly, however short the drive was. A controller shrinks it no more than once in 12 hours, unless its clock is set back.
6. Neither an early stop nor a controller ever lets a period coast when that's predicted to take the level further than I allowed.
7. An episode that's shorter than my `min_episode` never changes the learned rates, or displaces one that's remembered.
8. A period is never called on track if, even when driven, its level is predicted to go beyond both my allowed drift and the tolerance.
9. A coast that ends within the tolerance of rest never changes the learned rates.
10. Marking a period as a cold start never gives any period a later start, from the same reading and experience.
11. A start step never gives any period a later start, and never changes a stop or an outlook, from the same reading and experience.
12. What a cold drive teaches never changes the ordinary rates or the ordinary margin.
13. A controller forgets only stalled drives, except to make room, and never because of a period that I overrode while it was driving.
14. In a room that always warms at just the rate I guessed, a controller never learns a slower one, rounding aside, however far apart the readings are.
15. Negating every influence never changes a learned rate.

## Other rules
These are the ones that neither SPEC.md nor README.md gives.

### Plans
- A period includes its `from`, and not its `until`. At its `from`, the target itself is still due. A start or a stop that's already due is given as the reading's time.
- If a worse reading comes with a *less* demanding target, the start can be later, since the level has less far to drift before it comes to rest.
- A level that's left alone is predicted to stop at the resting level. A plan never counts on it to move toward its target, or to lose less than a drive that loses ground.
- In judging whether a target will hold, the level drifts until the period begins. From then, or from the reading if that's later, it loses ground at the driven rate, and stops at the resting level.
- A plan counts on the target of the period just before it, less that one's allowed drift or the tolerance, whichever is larger, from when that one is predicted to be reached. It does so even if that one has no early stop, which can warn of a miss that won't happen. An ordinary plan counts on a cold one even if the cold rate makes no headway.
- A period that has ended has no plan, so it makes no other plan cold.

### Following the plans
- A controller treats a period that's edited as a new one, even if only its mark changed, and gives up timing its drive. It starts every period afresh if the clock goes back. An override doesn't change what it has begun.
- It judges a coast from the reading, by the cold rate if the period is marked. Ending exactly on the allowed drift is fine.

### Margins
- A late arrival adds its lateness and half of the margin, even if it was predicted, or its start was already overdue. An early one takes off a twentieth of its earliness or of the margin, whichever is less. A drive that's given up before it's due moves no margin, though a short one is still answered as `:margin_only`.
- The cold margin begins at `min_margin` and moves by the same amounts, but doesn't follow the ordinary one back down.
- A controller's wait to shrink a margin runs from the reading at which it really shrank. An override or a late arrival doesn't clear it, and a drive that arrives during it still teaches its rate.
- On resuming, each margin is brought within its own limits, and the cold one is at least the ordinary one. Experience from before cold starts gives its one margin for both.

### Drives
- Every other reason for refusing an episode comes before `min_episode`. So a drive in which no time passed, or too little for its rate to be within a trillion an hour, is too brief and doesn't count as an arrival.
- When several of a controller's drives end at the same reading, each one that's due counts. If none is, only the one that began first counts, for both the rate and the margin. Their kinds make no difference.
- A controller's drive counts only for the margin if it overlaps the last one that taught a rate, or another such drive, and its target is no more demanding than the one that taught. Their kinds make no difference here either. A drive that shows no rate leaves the rest of its warm-up free to teach.
- If the reading before a controller's arrival was at the same time as the drive's first, it counts as the first.
- A controller learns nothing from a drive for a period that had begun when it was first seen, or from a recovery after a coast. Episodes that are under way aren't saved.
- A controller's drive for an ordinary period is cold if, at the reading at which it begins, a cold drive begins or goes on. That one may be for an ordinary period too. It doesn't count if it ends at that reading, if its period had begun when it was first seen, or if the clock has gone back since it began or as it did.

### Coasts
- A controller measures a coast for up to `max_coast`, or `max_lead` if that's zero. If `min_episode` is longer, it measures for that long, so that it can still learn.
- The allowed drift that finishes a coast sooner is that of the period whose drive had just stopped, or of the earliest if there were several. It doesn't apply if `max_coast` is zero.
- A controller measures one coast at a time. The level has to be past the resting level and every driven target by more than the tolerance, and by more than it was past the old target when the coast began. So a changeover to the same target begins no coast, but a coast is measured while a lower target is advised.

### Stalled drives
- A drive ends short if it's further from its target than the tolerance, but the way that it has to cover is to the target itself. A stall is judged once, by the settings of the time, for a drive that I record too.
- Stalled drives count toward the ten episodes from which the highest and lowest rates are left out. One that's left out is still remembered and saved.
- A controller stops driving for a period at its stop or its end, or when it's edited or removed. It learns from that reading first, and then forgets. It forgets nothing at a reading that's overridden.
- An override counts against a period from the reading at which it's started, that one included, until it ends or is edited or removed. A coast doesn't clear that, and nor does a clock that's set back.
- Forgetting goes by the period's mark, so an unmarked period forgets the ordinary stalled drives even if its own drive was cold. It changes no margin and no coast.
