# Notes

## Rules that always hold
1. Liquid is counted in whole units, and leaves only by evaporating or dripping. None appears from nowhere.
2. No cell ever holds less than nothing.
3. The bubble pops at the first step when any cell is below the breaking thickness: no sooner and no later.
4. No frame follows the pop.
5. The place that's marked is where the film really failed.
6. A color on the bubble means the same thickness as it does on the chart.
7. A run never removes or replaces a file whose name it couldn't have given, or one that lacks a picture's first lines.
8. The chart never tells the audience to start at a color that its countdown doesn't show.
9. Whatever the settings, the chart's line about repeating colors and each frame's line about its scale are whole on the page, and touch no other words and no picture.
10. The audience is never told to watch a spot that isn't in clear sight from their seat.
11. A color that the countdown names is the one that the watched spot shows from the seat at that moment. A frame's marker stands on its watched spot's color, unless the film is off the scale.
12. Neither a seat nor a chosen spot changes anything about the bubble: its liquid, and when and where it pops.
13. With `--watch`, every arrow of a run points at the same cell.
14. On a disk with locks, two runs never mix their frames, even if a folder is removed or renamed meanwhile.
15. The chart never says to start at magenta if the watched spot thickened into it, or later looks thicker than magenta.

## Other rules
- A run first removes the frames and the chart of an earlier run in the same folder. It knows them only by their names and their first lines, so a picture renamed frame-2027.svg goes too, as does a title card that's made from a frame and named like one. Anything else with such a name, even a link, is kept, and the run is refused.
- Only a name that today's program could give is a picture's. Any other file is left alone and doesn't stop the run, even if an earlier version drew it. So a picture is safe in another folder, or with a word in front of its name, as in keep-frame-0023.svg.
- A run is refused, and changes nothing, while another is using its folder. On a disk that has no locks it can't tell, and goes ahead, so two runs can mix there.
- A run keeps to the folder that it began in, even if that's renamed or a link to it is changed. If it's removed before the chart is saved, the run names it as it was given, and exits with 1.
- `show/.` is the same folder as `show`, even if it has yet to be made.
- Each picture is on the disk before the next is begun. A run that's killed while it draws, or loses power, leaves its first frames, each whole, and no chart until they're all there.
- Frames' names sort in the order of the frames, so the pop is listed last. A number gets an x for each digit past the fourth: frame-9999.svg is followed by frame-x10000.svg.
- A step lasts 20 ms, or less while the film moves fast. A frame, or the time limit, falls on the first step at or after its time, and a step is drawn at most once.
- A film exactly at the breaking thickness holds. One that starts below it pops at step 0, with one frame.
- If several cells fail in the same step, the thinnest is marked. In a tie, as when several dry up altogether, it's the one that was thinnest before that step's drying, and after that the first in the grid, which begins at the top.
- The lower half drips wherever it's thicker than both 3,000 nm and the starting thickness.
- The scale ends at 3,000 nm, and a thicker film is marked at its end. Such a film has the same gray, but for a faint tint toward the rim.
- Every frame, the pop's included, says beside its scale that it's for the middle of each view, and that toward the rim the same color means a thicker film. With a seat, it says that it's for the spot at the arrow, and that nearer the middle the same color means a thinner film. That line is no smaller than the scale's numbers.
- The bubble's far wall adds nothing to the colors, since they would then no longer match the chart.
- A bigger bubble drains more slowly. A puff covers the same share of a bubble of any size.
- Puffs only move liquid, and don't dry it. One that's timed after the end does nothing.
- A bubble that outlasts the time limit is reported as still whole, with no ring, and the command exits with 0.
- Without a seat, the watched spot is the thinnest one, seen face on.
- A cell at exactly 70° or 90° from the seat is in the nearer zone, despite rounding. The view from the seat rings the hole unless it's on the far side.
- With `--watch`, the watched spot is the cell whose middle is nearest that place, from the first step to the pop. Of cells that are equally near as the computer rounds it, it's the first in the grid.
- A `--watch` whose nearest cell is out of clear sight is a wrong setting. That goes by that cell's middle, and not by the place as it's written. So near 70° from the seat, it can depend on `--detail`.
- Without `--watch`, if several cells in clear sight look equally thin, the hole is watched, even where rounding has it lose by less than a billionth of a nanometer. Otherwise it's the first in the grid.
- The arrow is only in views from the seat. It stays on the bubble, and covers neither the watched spot nor the middle of the hole, though it may cross the ring. So at the pop it may come at a chosen spot from the other side.
- The pictures give the seat's latitude and longitude in their bottom row, neither rounded nor wrapped around: -270 stays -270.
- The countdown leaves out any color that the watched spot had at no step, or had only after a thinner color.
- If the countdown has any color, the chart says that colors repeat, under the advice on which spot to watch and as large as it. If it has Magenta, that line also says to start there, even for a film that starts on magenta. That goes for a bubble that's still whole too.
- But if the countdown has Magenta, and the watched spot looked thinner than 385 nm at any step before that moment, or thicker than 410 nm at any step after it, the last included, that line is instead "Colors repeat, and this spot thickens at times, so its countdown can mislead." That goes with or without `--seat` or `--watch`, popped or not.
- Nothing is random: the same settings give the same pictures.
