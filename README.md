# Colors of a Draining Bubble

Drains and stirs the film of a soap bubble, and draws its interference colors up to the moment it pops.

    stet build
    tmp/main tmp/show

After about ten seconds, tmp/show holds pictures that open in a browser:

- **frame-0000.svg** and on, one for each second: the bubble from three sides, above a scale of colors for the middle of each view. The last is the pop, with a ring where the film fails. Each is 2.6 MB.
- **chart.svg**: the color of each thickness, from the bubble's middle to its rim. Below that is how long this bubble had left when its thinnest spot turned magenta, yellow, blue, gold and silver. Colors repeat, so it says to go by their order, starting at magenta if the countdown has it. But if the spot looked thinner than magenta (385 nm) before that moment, or thicker (410 nm) after it, the chart warns instead that its countdown can mislead. That goes with `--seat` and `--watch` too.

The command also prints when and where the bubble popped, and where its liquid went.

**Running it again in the same folder removes the earlier pictures, even one that you've retouched by hand.** To keep one, move it to another folder, or put a word in front of its name, as in keep-frame-0023.svg.

A run knows those pictures only by their names and first lines. The names are chart.svg, frame-0000.svg to frame-9999.svg, and then frame-x10000.svg and on, with an x for each digit past the fourth.

- A file with such a name and a picture's first lines is removed, **even one that you renamed frame-2027.svg, or a title card that you made from a frame.**
- A file with only the name is kept, and stops the run.
- Any other file is left alone, such as frame-20270108.svg, or an earlier version's frame-10000.svg.

## Settings

    tmp/main tmp/calm --still --size 6 --interval 500ms
    tmp/main tmp/windy --thickness 900 --syrupiness 0.7 --puff 5,0,-30,45,7 --puff 9,60,40,200,5

| Option | Default | Meaning |
|-|-|-|
| `--size` | 10 | The diameter, from 1 to 500 cm |
| `--thickness` | 700 | The film at the start, from 1 to 10,000 nm |
| `--syrupiness` | 1 | From 0.01 to 1,000. At 2 it drains half as fast, and swirls calm down sooner |
| `--evaporation` | 8 | From 0 to 10,000 nm a second |
| `--breaking` | 10 | The film fails below this, from 1 to 10,000 nm |
| `--puff` | three puffs | `SECONDS,LATITUDE,LONGITUDE,HEADING,STRENGTH`, up to 100 times |
| `--still` | | Leaves out the three default puffs |
| `--seat` | | `LATITUDE,LONGITUDE`: shows the bubble and its countdown from the audience's seat |
| `--watch` | | `LATITUDE,LONGITUDE`: keeps the arrow and the countdown at one place. Needs `--seat` |
| `--interval` | 1s | The time between frames |
| `--time-limit` | 2m | When to stop following a bubble that hasn't popped |
| `--detail` | 6 | From 0 to 7. The grid has 40,962 cells at 6. Each level up has four times the cells, and takes up to ten times as long |

A puff lands at a latitude (90 is the top) and a longitude (0 faces you, and 90 is on your right). Heading 0 blows upward, and 90 to the right. Strength runs from 0 to 10, and puffs at the same moment add up, even past 10.

Many strong puffs can make a run take many minutes. A lower `--detail` gives a quick preview, but a preview's seconds differ: the default bubble lasts 25.10 s at detail 2, and 22.58 s at 6. Its countdown can be much further off: from `--seat -20,0`, Blue leaves 4.62 s at detail 4, but 12.82 s at 6. **Take a countdown only from the full run.**

It exits with 2 for a wrong setting, and with 1 if the pictures can't be saved. That includes a folder that another run is using, or that has a file with only a picture's name.

A run keeps to the folder that it began in, which may be reached through a link. If you rename that folder, the run finishes there. If you remove it, the run names it and exits with 1 at its next picture. Either way, you can start another run at the old path. **On a disk with no locks, such as some network drives, a second run isn't refused, and two runs in one folder can mix their frames.**

The colors come from the physics of daylight reflected by the film's two surfaces. The flow is a teaching model, so its seconds aren't a forecast for a real mix.

## From the audience's seat

    tmp/main tmp/stalls --seat 0,0

The usual countdown looks straight at the thinnest spot, mostly from overhead, where nobody sits. There gold leaves the default bubble 10 s. At eye level it leaves 5 s, and from a little below under 2.

`--seat` is the place on the bubble that faces the audience: a latitude from -90 to 90 and a longitude from -360 to 360, as for a puff. `0,0` is eye level, and `-20,0` looks up from below. A cell is *in clear sight* up to 70° from that place, *at the rim* up to 90°, and *on the far side* beyond that.

A film looks thinner at a slant. Unless you choose it, the *watched spot* is the cell in clear sight that looks thinnest, and the countdown goes by the color that it shows. Every thickness that's written is the real one.

- **Each frame's** big view is from the seat, with a white arrow at the watched spot, and its scale is painted for that spot's angle. The small views are from above and from the far side.
- **The chart's** countdown pictures are from the seat too, with the same arrow.
- **The command** also prints that countdown. It and the chart say whether the hole opens in clear sight, at the rim or on the far side.

## Choosing the spot to watch

    tmp/main tmp/stalls --seat 0,0 --watch 60,10

The spot that looks thinnest wanders. With `--watch`, the watched spot is the cell whose middle is nearest that place, from the first step to the pop. The arrows, each frame's scale and marker, and both countdowns follow it, by its own angle from the seat. The ring and the line about the hole still go by the hole. A spot far from the hole may give little warning, or none.

The place has a puff's ranges and directions. It isn't measured from the seat, so `90,0` is always the very top.

**That cell has to be in clear sight, or it's a wrong setting.** At eye level, `69,0` is about as high as you can go. To watch the very top, the seat needs a latitude of 20 or more.

**A place near 70° from the seat may be refused at one detail and accepted at another,** since each detail has its own cells. At eye level, `69,0` is refused at details 0, 2 and 4, and accepted at the rest.

## What's proved and what's tested

The proofs cover the parts of a run, and not every link between them. **That your settings are read rightly and reach each part is only tested.** That includes handing the seat and the chosen spot to the frames and the countdown. What ends up on the page or in the summary is only tested too. Below, "thinner" and "nearer" are as the computer rounds them.

Proved, and where each proof stops:
- **The liquid.** The film starts at the chosen thickness. What's in it, plus what has evaporated and dripped, is always exactly what it began with, and what has left never comes back. Moving liquid changes only the two cells concerned, and drying or dripping only the one. Only the lower half drips.
  - Only tested: how much moves and dries, and how much the underside can hold.
- **The pop.** The bubble has popped exactly when some cell is below the breaking thickness, and it takes no step after that. Its hole is in such a cell, and no other failed cell is thinner.
  - Only tested: the choice among cells that dry up in the same step.
- **The frames.** A run numbers its frames 0, 1, 2 and so on, in the order of their steps, and saves none after the pop's. If it finishes, its last frame is of the pop, unless the time limit came first.
  - Only tested: which steps get a frame, that the files' names sort in order, and that a run does finish.
- **The folder.** A run looks up its folder's path only once, and then removes and saves pictures only in the folder that it opened. It takes a lock, if the disk has locks, before it removes or saves a picture. It removes only files whose names it could have given, and that it takes for an earlier run's pictures. It does so before it saves any. No save replaces a file.
  - Only tested: that the lock keeps a second run out, how a run ends if its folder is renamed or removed, that an earlier run's pictures are told from your own files and all removed, and that a power cut neither brings them back nor loses the new ones.
- **The colors.** The chart and the bubble are painted by one color calculation, which gives every pixel of film its color.
  - Only tested: that each pixel is given the right thickness and angle.
- **The countdown.** Its colors come from thickest to thinnest, and none twice. Each is from a moment when the watched spot looked as thick as that color calls for.
  - Only tested: that no color is missed, that it's the color's first moment, that the spot really shows the color that's named, and finding the thinnest spot when there's no seat.
- **The seat.** The watched spot is a cell in clear sight, and its thickness is the real one. Without `--watch`, no other cell in clear sight looks thinner. Neither the seat nor the chosen spot has any part in making the bubble or moving it on.
  - Only tested: the formula for how thick a cell looks, that the hole wins a tie, that clear sight reaches all the way to 70°, and where the rim ends.
- **The chosen spot.** No cell's middle is nearer the place than the chosen cell's. That cell is accepted exactly when it's in clear sight. Once it's chosen, no arrow is aimed at any other cell, and a countdown that's given it follows that cell alone, at its own angle from the seat.
  - Only tested: that a refused spot stops the run and leaves the folder as it was.
- **The line about repeating colors.** There's such a line exactly when the countdown has a color. It warns that the countdown can mislead exactly when that has magenta, and the watched spot looked thinner than 385 nm at a step before it first was magenta, or thicker than 410 nm at a step after. It says to start at magenta exactly when the countdown has magenta and there's no such warning. Magenta is then its first color.
  - Only tested: its full wording.
  - It says that this magenta comes straight after a deep blue, which isn't always so. A film may start on magenta. And there's no warning for a spot that thins past magenta and then thickens again, as long as it stays within 410 nm.

Checked at run time, wherever the compiler can't rule it out: no cell holds less than nothing, no count overflows, and a bubble is stepped on a grid with as many cells as it has.

Also only tested:
- How fast the film drains, how it swirls, and when a puff lands.
- That the colors are physically right, and that the scales' numbers and markers stand at the right colors.
- That the ring and the words give the hole's place.
- That every frame says what its scale is for. That this line and the one about repeating colors are whole on the page and touch nothing else, going by a roomy estimate of the letters' size, since the viewer chooses the font.
- With a seat: where each view looks from, that the arrow points at the watched spot without covering it, that a frame's marker stands on that spot's color, and the lines about the seat and the hole.
- The files' format. The test of the saved files, test/pictures.py, needs Python 3.
