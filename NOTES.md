# Notes

## Open questions about the spec
- **Do samples that disagree stop the run, or are they just left out?** They stop it. Leaving them out would quietly change the sampled area and the map, and only the manager knows which reading is right.
- **What is "the sampled area"?** The convex hull of the samples, with its edge. A bay in an L-shaped vineyard is inside it, so there only the rule about nearby samples withholds an estimate.
- **What if kriging estimates less than nothing?** Weights can be negative, so it can. The estimate and its shortfall are reported as they are, with a warning, since raising it to zero would hide a poor model.

## Rules that must always hold
1. If my samples disagree at one spot, I'm told the name of each. They're never averaged, and none is picked for me.
2. A model that isn't positive definite for my samples gives me an explanation, and no map.
3. I never get an estimate for a cell outside the sampled area, or with too few samples nearby. Every other cell gets one.
4. An estimate is the weighted average of the nearby samples whose weights sum to one and make the expected squared error least. Its variance is that error, and is never negative.
5. I'm told to fertilize just where the estimate is below my target, and by the difference.
6. A run that's refused or cut short leaves my earlier map as it was, and no run overwrites my samples.
