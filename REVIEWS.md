# Reviews

## 2027-01-08, at 4d1bec7

### Bug: two bubbles get mixed if the folder is removed or renamed during a run

The performer starts a run, changes her mind, clears the folder away and starts another:

    tmp/main tmp/show &
    sleep 3; rm -r tmp/show
    tmp/main tmp/show --detail 2 --thickness 20
    wait

**Right:** the folder holds one bubble's pictures, and ends with its pop. SPEC.md says that no frames follow the pop, and NOTES.md that a run is refused while another is using its folder.

**Seen:** the second run saves 3 frames, and says that the last is frame-0002.svg, its pop at 1.08 s. The first run then adds frame-0005.svg to frame-0023.svg to that same folder. So 19 frames follow the pop, and the last is another pop. The first run ends with exit 1 and `"…/chart.svg": it already exists`, and leaves them there.

With `mv tmp/show tmp/old`, and just `--thickness 1500` for the second run, it's the second that fails. The first exits with 0 and says "Saved 24 frames", but the first 5 to 7 of those in the folder are of the other bubble (three tries of three).

### For the owner to decide

Each of these is as NOTES.md or README.md describes it, but could hurt a user.

1. **At eye level, the top of the bubble can't be watched.** `--seat 0,0 --watch 80,0` exits with 2, and so do `70,0` and `90,0`. The ticket's own example is "just below the top", and it doesn't list this among the wrong settings. But the ticket before it forbids watching a spot out of clear sight. This is the open question in NOTES.md.
2. **A preview can refuse a place that the full run accepts, and the other way around.** With `--seat 0,0`, README.md's `--watch 69,0` is refused at details 0, 2 and 4, and accepted at the rest. `70,0` is accepted only at details 1 and 3.
3. **A chosen spot can thicken again, and then the chart's advice misleads.** It says "Start at the bright magenta that comes straight after a deep blue", and gives only that color's first moment.
   - On the default bubble with `--seat 0,0 --watch 69,0`, the spot goes from blue to magenta twice, at 2.7 s and again at about 8 s. The countdown says "19.92 s left", which is 5 s too long the second time. With `45,0` it says 7.83 s, and the second time leaves 3 s.
   - With `--still --thickness 370 --seat -30,0 --watch -60,0`, the spot only thickens, from 370 to 431 nm. The chart has "Magenta, 8.02 s left" and that advice, but the spot is never blue, so the audience's cue never comes.
4. **On a disk with no locks, two runs mix as in the bug above,** with no need to remove the folder, and no warning that the lock wasn't taken. Seen by making the lock call fail as unsupported.

### Tried, with nothing else found

- 400 random bubbles, seats and chosen spots at details 0 to 4, and 16 runs of the default bubble with a random spot. The saved pictures were read back and compared with a separately built grid: which spots are refused, where every arrow points, the marker's color, each named color, the chart against what's printed, the liquid's sum, and that the pop comes last. One chart and one pop were looked at in a browser.
- 60 bubbles with no seat, with a seat and with a chosen spot. The summary and the last view from above were the same.
- Odd numbers for places, times and puffs, the ends of their ranges, the largest bubble at detail 7 (drying fast, 31 s), and 100 full puffs at detail 3 (3 s).
- A rerun, a wrong setting on a full folder, one folder inside another, a second run through a link, a killed run, and a frame that was cut short, emptied, or replaced by a pipe or a link. A power cut wasn't tried.
