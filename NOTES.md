# Notes

## Open questions
- Does "both the front and back of the film" mean the film's two surfaces? It's read that way here, since their reflections are what interfere. The bubble's far wall isn't mixed in, because the colors would then no longer match the chart.
- Is the step of the pop itself drawn? Here it's the last frame, with the place of failure ringed.
- The spec gives no units for syrupiness or puffs, and no measurements. The rates of draining and stirring are chosen to look like a real bubble, so the seconds are only illustrative.

## Rules that always hold
1. Liquid is counted in whole units, and leaves only by evaporating or dripping. None appears from nowhere.
2. No cell ever holds less than nothing.
3. The bubble pops at the first step when any cell is below the breaking thickness: no sooner and no later.
4. No frame follows the pop.
5. The place that's marked is where the film really failed.
6. A color on the bubble means the same thickness as it does on the chart.
