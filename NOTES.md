# Notes

## Rules that always hold
1. Liquid is counted in whole units, and leaves only by evaporating or dripping. None appears from nowhere, and no cell ever holds less than nothing.
2. The bubble pops at the first step when any cell is below the breaking thickness: no sooner and no later.
3. No frame follows the pop.
4. The place that's marked is where the film really failed.
5. A color on the bubble means the same thickness as it does on the chart.
6. A run never removes or replaces anything but a plain file that has both a name that today's program could give and a picture's first lines.
7. On a disk with locks, two runs never mix their frames, even if a folder is removed or renamed meanwhile.
8. The chart never tells the audience to start at a color that its countdown doesn't show, or at a magenta that the watched spot thickened into or later looks thicker than.
9. Whatever the settings, the chart's line about repeating colors and each frame's line about its scale are whole on the page, and touch no other words and no picture.
10. The audience is never told to watch a spot that isn't in clear sight from their seat.
11. A color that the countdown names is the one that the watched spot shows from the seat at that moment. A frame's marker stands on its watched spot's color, unless the film is off the scale.
12. Neither a seat nor a chosen spot changes anything about the bubble: its liquid, and when and where it pops.
13. With `--watch`, every arrow of a run points at the same cell.

## Other rules

### The bubble
- Nothing is random: the same settings give the same pictures.
- A step lasts 20 ms, or less while the film moves fast. A frame, or the time limit, falls on the first step at or after its time, and a step is drawn at most once.
- A film exactly at the breaking thickness holds. One that starts below it pops at step 0, with one frame.
- If several cells fail in the same step, the thinnest is marked. In a tie, as when several dry up altogether, it's the one that was thinnest before that step's drying, and after that the first in the grid, which begins at the top.
- The lower half drips wherever it's thicker than both 3,000 nm and the starting thickness.
- A bigger bubble drains more slowly. A puff covers the same share of a bubble of any size.
- Puffs only move liquid, and don't dry it. One that's timed after the end does nothing.

### The files
- Each picture is on the disk before the next is begun. A run that's killed while it draws, or loses power, leaves its first frames, each whole, and no chart until they're all there.
- Frames' names sort in the order of the frames, so the pop is listed last.

### The pictures
- The scale ends at 3,000 nm, and a thicker film is marked at its end. Such a film has the same gray, but for a faint tint toward the rim.
- Every frame, the pop's included, says beside its scale that it's for the middle of each view, and that toward the rim the same color means a thicker film. With a seat, it says that it's for the spot at the arrow, and that nearer the middle the same color means a thinner film. That line is no smaller than the scale's numbers.
- The chart's line about repeating colors stands under the advice on which spot to watch, and is as large as it.
- The bubble's far wall adds nothing to the colors, since they would then no longer match the chart.
- The view from the seat rings the hole unless it's on the far side.
- The arrow is only in views from the seat. It stays on the bubble, and covers neither the watched spot nor the middle of the hole, though it may cross the ring. So at the pop it may come at a chosen spot from the other side.
- The pictures give the seat's latitude and longitude in their bottom row, neither rounded nor wrapped around: -270 stays -270.

### The watched spot
- A cell at exactly 70° or 90° from the seat is in the nearer zone, despite rounding.
- If several cells are equally near the place that `--watch` names, as the computer rounds it, the first in the grid is chosen.
- Without `--watch`, if several cells in clear sight look equally thin, the hole is watched, even where rounding has it lose by less than a billionth of a nanometer. Otherwise it's the first in the grid.
- The countdown leaves out any color that the watched spot had at no step, or had only after a thinner color.
