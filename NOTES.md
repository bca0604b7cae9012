# Notes

## Open questions about the spec
- **What are "the same conditions"?** We take them to be the same time, outside influence, settings and experience, with the shortfall made bigger by a worse reading, a more demanding target or both. If a worse reading comes with a *less* demanding target, the start can be later, since the level has less far to drift before it comes to rest.
- **May an overridden episode change the safety margin?** The spec only protects the rates. We leave the margin alone too, since such an arrival says nothing about the plan.
- **What does it mean to coast "safely"?** We let each period say how far from its target the level may have drifted by its end. By default that's nothing, so there's no early stop.
- **How quick is "quickly", and how slow is "slowly"?** A late arrival adds its lateness and half of the margin. An early one takes off a twentieth of its earliness, and never more than a twentieth of the margin.

## Rules that must always hold
1. Under the same conditions, a bigger shortfall never gives me a later start.
2. Nothing starts earlier than my maximum lead allows.
3. If my target is predicted to be missed, I'm told in advance, and the start is as early as it can be.
4. An episode that I interrupted by hand never changes the learned rates.
5. Arriving late enlarges the safety margin quickly, and arriving early shrinks it slowly.
6. An early stop is never predicted to let the level drift further than I allowed.
