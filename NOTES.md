# Notes

## Open questions
- Does "both the front and back of the film" mean the film's two surfaces? It's read that way here, since their reflections are what interfere. The bubble's far wall isn't mixed in, because the colors would then no longer match the chart.
- Is the step of the pop itself drawn? Here it's the last frame, with the place of failure ringed.
- The spec gives no units for syrupiness or puffs, and no measurements. The rates of draining and stirring are chosen to look like a real bubble, so the seconds are only illustrative.
- Should the countdown warn that colors repeat? It times only the magenta at 410 nm and the blue at 245 nm, but a thicker film has those colors too. The default bubble's thinnest spot is first magenta with 21 s left and blue with 19 s left, where the chart says 18 s and 13 s. The alternative is a caption such as "the last magenta".
- Should the scale under a frame say that it's for the bubble's middle? The big view sees the top at a slant, where a color means a film about 30% thicker than that scale says. Only the chart shows this.
- Should puffs at the same moment have a limit on their total strength? They add up, and faster stirring takes more steps. A hundred of strength 10 in one place are accepted, and take many minutes, with nothing printed meanwhile.

## Rules that always hold
1. Liquid is counted in whole units, and leaves only by evaporating or dripping. None appears from nowhere.
2. No cell ever holds less than nothing.
3. The bubble pops at the first step when any cell is below the breaking thickness: no sooner and no later.
4. No frame follows the pop.
5. The place that's marked is where the film really failed.
6. A color on the bubble means the same thickness as it does on the chart.
7. A run never removes or replaces a file that the program didn't draw.

## Other rules
- A run first removes the frames and the chart of an earlier run in the same folder, and nothing else. It knows them by their names and their first lines, so one that was only retouched by hand goes too. Anything else with such a name, even a link, is kept, and the run is refused.
- A run is refused, and changes nothing, while another is using its folder. On a disk that has no locks it can't tell, and goes ahead.
- Each picture is on the disk before the next is begun. A run that's killed while it draws, or loses power, leaves its first frames, each whole, and no chart until they're all there.
- Frames' names sort in the order of the frames, so the pop is listed last. A number gets an x for each digit past the fourth: frame-9999.svg is followed by frame-x10000.svg.
- A step lasts 20 ms, or less while the film moves fast. A frame, or the time limit, falls on the first step at or after its time, and a step is drawn at most once.
- A film exactly at the breaking thickness holds. One that starts below it pops at step 0, with one frame.
- If several cells fail in the same step, the thinnest is marked. In a tie, as when several dry up altogether, it's the one that was thinnest before that step's drying, and after that the first in the grid, which begins at the top.
- The lower half drips wherever it's thicker than both 3,000 nm and the starting thickness.
- The scale ends at 3,000 nm, and a thicker film is marked at its end. Such a film has the same gray, but for a faint tint toward the rim.
- A bigger bubble drains more slowly. A puff covers the same share of a bubble of any size.
- Puffs only move liquid, and don't dry it. One that's timed after the end does nothing.
- A bubble that outlasts the time limit is reported as still whole, with no ring, and the command exits with 0.
- The countdown leaves out any color that the thinnest spot had at no step, or had only after a thinner color.
- Nothing is random: the same settings give the same pictures.
