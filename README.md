# Colors of a Draining Bubble

Drains and stirs the film of a soap bubble, and draws its interference colors up to the moment it pops.

    stet build
    tmp/main tmp/show

After about ten seconds, tmp/show holds pictures that open in a browser:

- **frame-0000.svg** and on, one for each second: the bubble from three sides, above a scale of colors for the middle of each view. The last is the pop, with a ring where the film fails. Each is 2.6 MB.
- **chart.svg**: the color of each thickness, from the bubble's middle to its rim. Below that is how long this bubble had left when its thinnest spot turned magenta, yellow, blue, gold and silver. Colors repeat, so it says to go by their order.

The command also prints when and where the bubble popped, and where its liquid went.

**Running it again in the same folder removes the earlier pictures, even one that you've retouched by hand.** Move or rename any that you want to keep.

## Settings

    tmp/main tmp/calm --still --size 6 --interval 500ms
    tmp/main tmp/windy --thickness 900 --syrupiness 0.7 --puff 5,0,-30,45,7 --puff 9,60,40,200,5

| Option | Default | Meaning |
|-|-|-|
| `--size` | 10 | The diameter, from 1 to 500 cm |
| `--thickness` | 700 | The film at the start, from 1 to 10,000 nm |
| `--syrupiness` | 1 | From 0.01 to 1,000. At 2 it drains half as fast, and swirls calm down sooner |
| `--evaporation` | 8 | From 0 to 10,000 nm a second |
| `--breaking` | 10 | The film fails below this, from 1 to 10,000 nm |
| `--puff` | three puffs | `SECONDS,LATITUDE,LONGITUDE,HEADING,STRENGTH`, up to 100 times |
| `--still` | | Leaves out the three default puffs |
| `--interval` | 1s | The time between frames |
| `--time-limit` | 2m | When to stop following a bubble that hasn't popped |
| `--detail` | 6 | From 0 to 7. The grid has 40,962 cells at 6. Each level up has four times the cells, and takes up to ten times as long |

A puff lands at a latitude (90 is the top) and a longitude (0 faces you, and 90 is on your right). Heading 0 blows upward, and 90 to the right. Strength runs from 0 to 10, and puffs at the same moment add up, even past 10.

Many strong puffs can make a run take many minutes. A lower `--detail` gives a quick preview, but a preview's seconds differ: the default bubble lasts 25.10 s at detail 2, and 22.58 s at 6.

It exits with 2 for a wrong setting, and with 1 if the pictures can't be saved. That includes a folder that another run is using, or that has a file of your own with a picture's name.

The colors come from the physics of daylight reflected by the film's two surfaces. The flow is a teaching model, so its seconds aren't a forecast for a real mix.

## What's proved and what's tested

Proved, and where each proof stops:
- **The liquid.** The film starts at the chosen thickness. What's in it, plus what has evaporated and dripped, is always exactly what it began with, and what has left never comes back. Moving liquid changes only the two cells concerned, and drying or dripping only the one. Only the lower half drips. How much moves and dries, and how much the underside can hold, is only tested.
- **The pop.** The bubble has popped exactly when some cell is below the breaking thickness, and it takes no step after that. Its hole is in such a cell, and no other failed cell's thickness, worked out in floating point, is less. The rounding of that is only tested, and so is the choice among cells that dry up in the same step. Putting the ring and the words on that cell is only tested too, with a hole in each cell of a coarse grid.
- **The frames.** They're numbered 0, 1, 2 and so on, a higher number shows a later step, and none is saved after one of a popped bubble. If a run finishes, its last frame is of the pop, unless the time limit came first. That the files' names sort as their numbers do, which steps get a frame, and that a run does finish are only tested.
- **The folder.** A run locks the folder, if the disk has locks, before it removes or saves a picture. It removes only files that it has taken for an earlier run's pictures, and only before it saves one. Its saves are of the kind that refuses to replace a file. Knowing a picture by its name and first lines is only tested. So is that the lock lasts to the end, that all of an earlier run's pictures are gone, and that a power cut neither brings them back nor loses the new ones.
- **The colors.** The function that paints both the chart and the bubble gives each pixel of film its color by the one color calculation, and leaves the rest clear. That each pixel is given the right thickness and angle, and that the numbers and markers stand at the right colors, is only tested, by reading the pictures back.
- **The countdown.** Its colors come from thickest to thinnest, and none twice. Each holds the time, the thinnest spot and the film of one moment, when that spot's thickness was in the color's range. Finding that spot, catching each color's first moment, and the pictures and captions are only tested.
- **The line about repeating colors.** One is chosen exactly when the countdown has a color. It says to start at magenta exactly when the countdown has magenta, which is then its first color. Its full wording, and putting it on the chart, are only tested.

Checked at run time, wherever the compiler can't rule it out: no cell holds less than nothing, no count overflows, and a bubble is stepped on a grid with as many cells as it has.

Also only tested:
- How fast the film drains, how it swirls, and when a puff lands.
- That the colors are physically right.
- That every frame says what its scale is for. That this line and the one about repeating colors are whole on the page and touch nothing else, going by a roomy estimate of the letters' size, since the viewer chooses the font.
- The settings, the printed summary and the files' format. The test of the saved files, test/pictures.py, needs Python 3.
