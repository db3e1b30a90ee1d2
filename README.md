# Colors of a Draining Bubble

This program makes pictures that a bubble performer can use to teach an audience to predict a pop. A soap film changes color as it thins, so its colors tell how long a bubble has left. You describe a bubble, and the program drains and stirs its film, and draws it up to the moment it pops.

The colors come from the physics of daylight reflected by the film's two surfaces. The flow is a teaching model, so its seconds aren't a forecast for a real mix.

## Making a show

Build the program, and give it a folder for the pictures:

    stet build
    tmp/main tmp/show

After ten to fifteen seconds, it prints when and where the bubble popped, and where its liquid went:

    Popped after 22.58 s (step 2206), at latitude 83°, longitude -16°.
    Saved 24 frames and chart.svg. The last is frame-0023.svg.
    Liquid, in attoliters:
      at the start      21,989,504,401,200
      evaporated         5,674,548,677,616
      dripped              199,612,265,891
      in the film       16,115,343,457,693

The pictures in tmp/show open in a browser.

- **The frames** begin with frame-0000.svg, and there's one for each second. Each is 2.6 MB, and shows the bubble from three sides, above a scale of colors for the middle of each view. The last is the pop, with a ring where the film fails.
- **The chart,** chart.svg, gives the color of each thickness, from the bubble's middle to its rim. Below that is the *countdown*, which says how long this bubble had left when its thinnest spot turned magenta, yellow, blue, gold and silver. Here gold leaves about 10 seconds.

**Running it again in the same folder removes the earlier pictures, even one that you've retouched by hand.** To keep one, move it to another folder, or put a word in front of its name, as in keep-frame-0023.svg.

## Changing the bubble

The first of these commands makes a small, calm bubble. The second makes a thick, runny one, and blows on it twice.

    tmp/main tmp/calm --still --size 6 --interval 500ms
    tmp/main tmp/windy --thickness 900 --syrupiness 0.7 --puff 5,0,-30,45,7 --puff 9,60,40,200,5

Thicknesses are in nanometers (nm), which are millionths of a millimeter.

| Option | Default | Meaning |
|-|-|-|
| `--size` | 10 | The diameter, from 1 to 500 cm |
| `--thickness` | 700 | The film at the start, from 1 to 10,000 nm |
| `--syrupiness` | 1 | From 0.01 to 1,000. At 2 it drains half as fast, and swirls calm down sooner |
| `--evaporation` | 8 | From 0 to 10,000 nm a second |
| `--breaking` | 10 | The film fails below this, from 1 to 10,000 nm |
| `--puff` | three puffs | `SECONDS,LATITUDE,LONGITUDE,HEADING,STRENGTH`, up to 100 times |
| `--still` | | Leaves out the three default puffs |
| `--seat` | | `LATITUDE,LONGITUDE`: shows the bubble and its countdown from the audience's seat |
| `--watch` | | `LATITUDE,LONGITUDE`: keeps the arrow and the countdown at one place. Needs `--seat` |
| `--interval` | 1s | The time between frames |
| `--time-limit` | 2m | When to stop following a bubble that hasn't popped |
| `--detail` | 6 | From 0 to 7. The grid has 40,962 cells at 6. Each level up has four times the cells, and takes up to ten times as long |

A place on the bubble has a latitude from -90 to 90, and a longitude from -360 to 360. Latitude 90 is the top. Longitude 0 is the bubble's front, and 90 is to the right of that.

A puff with heading 0 blows upward, and one with 90 blows to the right. Strength runs from 0 to 10, and puffs at the same moment add up, even past 10. Many strong puffs can make a run take many minutes.

**A preview can mislead, so take a countdown only from the full run.** A lower `--detail` is quicker, but its seconds differ: the default bubble lasts 25.10 s at detail 2, and 22.58 s at 6. Its countdown can be much further off: from `--seat -20,0`, Blue leaves 4.62 s at detail 4, but 12.82 s at 6.

The program exits with 2 for a wrong setting, and with 1 if the pictures can't be saved. If a bubble outlasts the time limit, the program says that it's still whole, draws no ring, and exits with 0.

## Seeing it from the audience's seat

    tmp/main tmp/stalls --seat 0,0

The spot that the countdown follows is the *watched spot*. Without a seat, that's the thinnest spot, and the countdown looks straight at it, mostly from overhead, where nobody sits. There gold leaves the default bubble 10 s. At eye level it leaves 5 s, and from a little below it leaves under 2.

`--seat` is the place on the bubble that faces the audience. `0,0` is eye level, and `-20,0` looks up from below. The film is a grid of small *cells*. A cell is *in clear sight* up to 70° from the seat's place, *at the rim* up to 90°, and *on the far side* beyond that.

A film looks thinner at a slant. With a seat, the watched spot is the cell in clear sight that looks thinnest, and the countdown goes by the color that it shows. Every thickness that's written is the real one.

- **Each frame's** big view is from the seat, with a white arrow at the watched spot, and its scale is painted for that spot's angle. The small views are from above and from the far side.
- **The chart's** countdown pictures are from the seat too, with the same arrow.
- **The command** also prints that countdown. It and the chart say whether the hole opens in clear sight, at the rim or on the far side.

## Choosing the spot to watch

    tmp/main tmp/stalls --seat 0,0 --watch 60,10

The spot that looks thinnest wanders, so you may prefer to watch one that stays put. This *chosen spot* is the cell whose middle is nearest the place that you give, and it's the watched spot from the first step to the pop. The place isn't measured from the seat, so `90,0` is always the very top.

The arrows, each frame's scale and marker, and both countdowns follow the chosen spot, by its own angle from the seat. The ring and the line about the hole still go by the hole. A spot far from the hole may give little warning, or none.

**The middle of that cell has to be in clear sight, or it's a wrong setting.** At eye level, `69,0` is about as high as you can go. To watch the very top, the seat needs a latitude of 20 or more.

**A place near 70° from the seat may be refused at one detail and accepted at another,** since each detail has its own cells. At eye level, `69,0` is refused at details 0, 2 and 4, and accepted at the rest.

## When a countdown can mislead

Colors repeat as a film thins, so one color alone doesn't tell the time left. If the countdown has any color, the chart has one of three lines about that. This is so with or without a seat or a chosen spot, and whether or not the bubble popped.

- If the countdown has no magenta, the chart says to go by the colors' order.
- If it has magenta, the chart also says to start at the bright magenta that comes straight after a deep blue.
- But the watched spot may have looked thinner than magenta (385 nm) at some step before that moment, or thicker (410 nm) at some step after it. Then the chart says instead, "Colors repeat, and this spot thickens at times, so its countdown can mislead."

The advice to start at magenta isn't always right about the blue. A film may start on magenta, and it gets that advice too. And there's no warning for a spot that thins past magenta and then thickens again, as long as it stays within 410 nm.

## What a run does to its folder

A run makes its folder if that's missing, and `show/.` means the same as `show`. It removes the earlier pictures before it saves any, so they're gone even if the new ones can't be saved.

It knows those pictures only by their names and first lines. The names are chart.svg, frame-0000.svg to frame-9999.svg, and then frame-x10000.svg and on, with an x for each digit past the fourth.

- A file with such a name and a picture's first lines is removed, **even one that you renamed frame-2027.svg, or a title card that you made from a frame.**
- Anything else with such a name, even a link, is kept, and the run stops and exits with 1.
- Any other file is left alone, such as frame-20270108.svg, or an earlier version's frame-10000.svg.

While one run is using a folder, a second changes nothing there, and exits with 1. **But on a disk with no locks, such as some network drives, the second isn't refused, and the two runs can mix their frames.**

A run keeps to the folder that it began in. If you rename that folder, or change a link that led to it, the run still finishes there. If you remove it before the chart is saved, the run names it as you gave it, and exits with 1 at its next picture. Either way, you can start another run at the old path.

## What's proved and what's only tested

A proof covers every bubble, and a test covers only those that it tries. `stet prove --thorough` checks the proofs, and `stet test --thorough --scripts` runs the tests, one of which needs Python 3.

### Proved

These proofs cover the parts of a run, and not every link between them. Here "thinner" and "nearer" are as the computer rounds them.

- **The liquid.** The film starts at the thickness that it's given. What's in it, plus what has evaporated and dripped, is always exactly what it began with, and what has left never comes back. Moving liquid changes only the two cells concerned, and drying or dripping changes only the one. Only the lower half drips.
- **The pop.** The bubble has popped exactly when some cell is below the breaking thickness, and it takes no step after that. Its hole is in such a cell, and no other failed cell is thinner.
- **The frames.** A run numbers its frames 0, 1, 2 and so on, in the order of their steps, and saves none after the pop's. If it finishes, its last frame is of the pop, unless the time limit came first.
- **The folder.** A run opens its folder once, and removes and saves pictures only there. It first takes a lock, if the disk has locks. It removes only files whose names it could have given, and that it takes for an earlier run's pictures. It does so before it saves any, and no save replaces a file.
- **The colors.** The chart and the bubble are painted by one calculation, which gives every pixel of film its color.
- **The countdown.** Its colors come from thickest to thinnest, and none comes twice. Each is from a moment when the watched spot looked as thick as that color calls for.
- **The line about repeating colors.** It's picked exactly as "When a countdown can mislead" says. If it says to start at magenta, that's the countdown's first color.
- **The seat.** The watched spot is in clear sight, and its thickness is the real one. Unless it was chosen, no other cell in clear sight looks thinner, though the hole has a head start of a billionth of a nanometer. Neither a seat nor a chosen spot has any part in making the bubble or moving it on.
- **The chosen spot.** No cell's middle is nearer the place than the chosen cell's, and that cell is accepted exactly when it's in clear sight. No arrow is then aimed at any other cell, and a countdown that's given it follows it alone, at its own angle from the seat.

### Checked as it runs

Wherever the compiler can't rule it out, the program checks that no cell holds less than nothing, that no count overflows, and that a bubble is stepped on a grid with as many cells as it has.

### Only tested

- **The settings.** Tests check that your settings are read rightly and reach each part, including the seat and the chosen spot on their way to the frames and the countdown.
- **The liquid.** They check how much drains, swirls and dries, when a puff lands, and how much the underside can hold.
- **The pop.** They check the choice among cells that dry up in the same step.
- **The frames.** They check which steps get a frame, that the names sort in order, and that a run does finish.
- **The folder.** They check that the lock keeps a second run out, and how a run ends if its folder is renamed or removed. They check that earlier pictures are told from your own files and all removed, and that a power cut neither brings them back nor loses the new ones.
- **The colors.** They check that the colors are physically right, and that each pixel is given the right thickness and angle.
- **The countdown.** They check that it misses no color, that it has each one's first moment, and that the spot really shows the color that's named. Finding the thinnest spot when there's no seat is only tested too.
- **The seat.** They check the formula for how thick a cell looks, that the hole wins a tie, that clear sight reaches all the way to 70°, and where the rim ends.
- **The chosen spot.** They check that a refused spot stops the run, and leaves the folder as it was.
- **All that you read and see.** They check the summary, the pictures' words and the files' format. They check where each view looks from, that the ring is on the hole, that the arrow points at the watched spot without covering it, and that the scales' numbers and markers stand at the right colors.
- **Room for the words.** They check that the lines about the scale and about repeating colors are whole on the page, and touch nothing else. That goes by a roomy estimate of the letters' size, since the viewer chooses the font.
