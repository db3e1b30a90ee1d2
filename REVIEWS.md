# Reviews

## 2027-01-08, at 4d1bec7

### Bug: two bubbles get mixed if the folder is removed or renamed during a run

The performer starts a run, changes her mind, clears the folder away and starts another:

    tmp/main tmp/show &
    sleep 3; rm -r tmp/show
    tmp/main tmp/show --detail 2 --thickness 20
    wait

**Right:** the folder holds one bubble's pictures, and ends with its pop. SPEC.md says that no frames follow the pop, and NOTES.md that a run is refused while another is using its folder.

**Seen:** the second run saves 3 frames, and says that the last is frame-0002.svg, its pop at 1.08 s. The first run then adds frame-0005.svg to frame-0023.svg to that same folder. So 19 frames follow the pop, and the last is another pop. The first run ends with exit 1 and `"…/chart.svg": it already exists`, and leaves them there.

With `mv tmp/show tmp/old`, and just `--thickness 1500` for the second run, it's the second that fails. The first exits with 0 and says "Saved 24 frames", but the first 5 to 7 of those in the folder are of the other bubble (three tries of three).

### For the owner to decide

Each of these is as NOTES.md or README.md describes it, but could hurt a user.

1. **At eye level, the top of the bubble can't be watched.** `--seat 0,0 --watch 80,0` exits with 2, and so do `70,0` and `90,0`. The ticket's own example is "just below the top", and it doesn't list this among the wrong settings. But the ticket before it forbids watching a spot out of clear sight. This is the open question in NOTES.md.
2. **A preview can refuse a place that the full run accepts, and the other way around.** With `--seat 0,0`, README.md's `--watch 69,0` is refused at details 0, 2 and 4, and accepted at the rest. `70,0` is accepted only at details 1 and 3.
3. **A chosen spot can thicken again, and then the chart's advice misleads.** It says "Start at the bright magenta that comes straight after a deep blue", and gives only that color's first moment.
   - On the default bubble with `--seat 0,0 --watch 69,0`, the spot goes from blue to magenta twice, at 2.7 s and again at about 8 s. The countdown says "19.92 s left", which is 5 s too long the second time. With `45,0` it says 7.83 s, and the second time leaves 3 s.
   - With `--still --thickness 370 --seat -30,0 --watch -60,0`, the spot only thickens, from 370 to 431 nm. The chart has "Magenta, 8.02 s left" and that advice, but the spot is never blue, so the audience's cue never comes.
4. **On a disk with no locks, two runs mix as in the bug above,** with no need to remove the folder, and no warning that the lock wasn't taken. Seen by making the lock call fail as unsupported.

### Tried, with nothing else found

- 400 random bubbles, seats and chosen spots at details 0 to 4, and 16 runs of the default bubble with a random spot. The saved pictures were read back and compared with a separately built grid: which spots are refused, where every arrow points, the marker's color, each named color, the chart against what's printed, the liquid's sum, and that the pop comes last. One chart and one pop were looked at in a browser.
- 60 bubbles with no seat, with a seat and with a chosen spot. The summary and the last view from above were the same.
- Odd numbers for places, times and puffs, the ends of their ranges, the largest bubble at detail 7 (drying fast, 31 s), and 100 full puffs at detail 3 (3 s).
- A rerun, a wrong setting on a full folder, one folder inside another, a second run through a link, a killed run, and a frame that was cut short, emptied, or replaced by a pipe or a link. A power cut wasn't tried.

## 2027-01-08, a second review, at d917e36

This one looked where the first didn't. The code is the same, so the bug above is still open.

### Bug: a picture that was renamed to keep it is removed, if its new name has just a date

README.md says "Move or rename any that you want to keep". The performer retouches the pop, and gives it the date of her show:

    tmp/main tmp/show --detail 2 --thickness 20
    sed -i 's/Pop! At/Bang! At/' tmp/show/frame-0002.svg
    mv tmp/show/frame-0002.svg tmp/show/frame-20270108.svg
    tmp/main tmp/show --detail 2 --thickness 20

**Right:** she doesn't lose the picture by doing as README.md says. By NOTES.md this isn't even a frame's name, since eight digits would get four x's.

**Seen:** frame-20270108.svg is gone, with exit 0 and no word of it. Copies named frame-0002-keep.svg and chart-20270108.svg are kept. A test does ask for frame-10000.svg to count as a frame, for the sake of earlier versions, but neither README.md nor NOTES.md says so.

### Bug, a small one: a folder whose path ends in `/.` can't be used

    tmp/main tmp/show/. --detail 2 --thickness 20

**Right:** the pictures are saved in tmp/show, which that path names. `.`, `tmp/show/` and `tmp/show/./` are all spellings that work.

**Seen:** exit 1, with `bubble: "(an invalid path, such as one with a name that's empty, . or .., or contains a slash)": the path or the operation is invalid`. It's the same for a new, an empty or a full folder. Nothing is lost.

### For the owner to decide

Each of these is as NOTES.md or README.md describes it, but could hurt a user.

1. **A title card that matches the frames is removed.** I wrote a frame-9999.svg of my own, with a frame's first two lines for its size and backdrop, and then only "Thank you for coming". The next run removed it without a word. NOTES.md says that pictures are known by their names and first lines, but its rule 7 says that a run never removes a file that the program didn't draw.
2. **A rerun that can't save has already removed the earlier show.** Under `ulimit -f 100`, a rerun exits with 1 at its first frame, and leaves the folder empty.
3. **A preview's countdown can be much further off than README.md's example suggests.** With `--seat -20,0`, the default bubble lasts 22.84 s at detail 4 and 22.58 s at 6. But Blue says "4.62 s left" at 4, and "12.82 s left" at 6.

### Tried, with nothing else found

- 80 random bubbles with no seat, at details 0 to 4, with a frame at every step. The pop was the first step below the breaking thickness, and the chart had each color's first moment and missed none. A rerun with another interval gave the same chart and liquid, and its frames were on time.
- 300 random bubbles with up to 25 puffs, 200 of them with a seat and no chosen spot. 122 popped away from the poles. In all three views the ring agreed with the printed place, as did the hole's zone, and no arrow covered the middle of the hole.
- 50 runs at details 4 to 7: the ends of the recipe's ranges, a bubble that lasts 36 minutes, and puffs that are mirrored, turned, of no strength or too late. The default bubble at detail 7 took two minutes, beside other runs. On a 1 cm bubble with syrupiness of 100 or more, the hole can be off the top even with no puffs (latitude 88° with `--size 1 --syrupiness 1000 --thickness 30 --still`), which I took for the price of whole units.
- 100 full puffs at one moment and place, at details 0 to 5. They tore no false hole in an even film that was 10 nm above breaking.
- Every label of 76 pictures, measured in a browser in two fonts. None touched another. Only the recipe's line ran off the page, and only with three settings of 16 or more digits.
- Folders with spaces, a newline, braces, `..` or bytes that aren't UTF-8 in their paths, and a file or a dangling link given as the folder.
