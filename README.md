# Colors of a Draining Bubble

Drains and stirs the film of a soap bubble, and draws its interference colors up to the moment it pops.

    stet build
    tmp/main tmp/show

After about ten seconds, tmp/show holds pictures that open in a browser:

- **frame-0000.svg** and on, one for each second: the bubble from three sides, above a scale of colors. The last is the pop, with a ring where the film fails. Each is 2.6 MB.
- **chart.svg**: the color of each thickness, from the bubble's middle to its rim. Below that is how long this bubble had left when its thinnest spot turned magenta, yellow, blue, gold and silver.

The command also prints when and where the bubble popped, and where its liquid went.

## Settings

    tmp/main tmp/calm --still --size 6 --interval 500ms
    tmp/main tmp/windy --thickness 900 --syrupiness 0.7 --puff 5,0,-30,45,7 --puff 9,60,40,200,5

| Option | Default | Meaning |
|-|-|-|
| `--size` | 10 | The diameter, from 1 to 500 cm |
| `--thickness` | 700 | The film at the start, from 1 to 10,000 nm |
| `--syrupiness` | 1 | From 0.01 to 1,000. At 2 it drains half as fast, and swirls calm down sooner |
| `--evaporation` | 8 | From 0 to 10,000 nm a second |
| `--breaking` | 10 | The film fails below this, from 1 to 10,000 nm |
| `--puff` | three puffs | `SECONDS,LATITUDE,LONGITUDE,HEADING,STRENGTH`, up to 100 times |
| `--still` | | Leaves out the three default puffs |
| `--interval` | 1s | The time between frames |
| `--time-limit` | 2m | When to stop following a bubble that hasn't popped |
| `--detail` | 6 | From 0 to 7. The grid has 40,962 cells at 6. Each level up has four times the cells, and takes up to ten times as long |

A puff lands at a latitude (90 is the top) and a longitude (0 faces you, and 90 is on your right). Heading 0 blows upward, and 90 to the right. Strength runs from 0 to 10.

It exits with 2 for a wrong setting, and with 1 if the pictures can't be saved.

The colors come from the physics of daylight reflected by the film's two surfaces. The flow is a teaching model, so its seconds aren't a forecast for a real mix.

## What's proved and what's tested

Proved:
- The liquid in the film, plus what has evaporated and dripped, is always exactly what it began with.
- The bubble has popped exactly when some cell is below the breaking thickness, its hole is in such a cell, and it takes no step after that.
- A run saves no frame after one of a popped bubble. If it finishes, its last frame is of the pop, unless the time limit came first.
- The function that paints both the chart and the bubble gives each pixel of film its color by the one color calculation.

Checked at run time, wherever the compiler can't rule it out: no cell holds less than nothing, and no count overflows.

Only tested:
- How fast the film drains, dries and drips, and how it swirls.
- That the colors are physically right, and that each pixel is given the right thickness and angle.
- That the hole is the thinnest of the failed cells, and that the ring is drawn on it.
- The countdown, the printed summary, and the removal of an earlier run's frames. The test of the saved files, test/pictures.py, needs Python 3.
