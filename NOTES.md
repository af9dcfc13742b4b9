# Notes

## Open questions about the spec
None.

## Rules that must always hold
1. Every layer and every drawing cycle is exactly back at its start when the loop ends.
2. No frame is shown twice at the join.
3. My character's feet don't slide: the ground moves exactly one stride per step, and it does so on any whole-pixel sheet that I'm given too.
4. A farther layer never moves as fast as a nearer one. That's in the exact motion, before the sheet rounds it.
5. A value that I locked never changes, and I'm never advised to change it. No other bends further than I allowed.
6. Every loop that I'm shown has a length that I asked for. Among those lengths, no workable loop is shorter than the first, and I'm told that there's none only if there's none.
7. Whichever way I print a loop, I'm told of every change to my artwork that it needs. I'm never given a sheet unless every one has been written out for me.
8. I'm warned of just those layers that move half their width or more in a frame, in the exact motion.
9. If I'm told a `--max-frames` to try, it finds a loop, and no lower one does.
10. If I stretch my ranges as advised, the same command finds a loop, and no better set of changes would. I'm told that bending can't help only if it can't.
11. No position on my sheet is more than half a pixel from its exact place, however long the loop is. A layer's full width is the same place as 0.
12. I'm told to redraw my stride only if no loop of that length, with that timing of the walk, can keep it.

## Other rules

### Reading a scene and the options
- A walk has at least 2 frames, even in the advice, and a step takes whole frames. So a two-step walk that's locked at 25 frames is refused.
- No value may bend to 0. A still layer has a locked speed of 0, and only the farthest can be still, by rule 4.
- Names have to differ, ignoring case, and can't be `frame`, `step` or `walk`, which are the sheet's own columns. They can't hold `:` or `#`.
- A line, and so a comment, ends at LF, CR LF, a lone CR or any other of Unicode's line breaks.
- A number has at most 6 decimals, and a percentage at most 2. More are refused, not rounded. A speed, a stride or a bend may also be written like `.5` or `1e3`.
- In `--length`, frames are plain digits, and seconds are digits with up to 6 decimals after a point. `.5s`, `1/2s`, `1e3s`, signs and spaces are refused. So is `0s..2s`, which holds frame 0.
- `fps` only affects the seconds that are shown, and those that `--length` asks for. Retiming the walk changes no speed but the ground's.

### Choosing the loops
- One loop is listed for each length. It counts as a replay if the fit that's chosen is a shorter loop played several times, even if another fit isn't. Without `--length`, replays are left out, so a fully locked scene has at most one loop.
- Among fits of one length, the walk's timing stays as close as it can. Rule 12 comes next, even where that resizes the ground or a nearer layer, since a new stride means redrawing the walk.
- Then each layer chooses, nearest first, leaving room for those behind it, even where that costs a farther one a resize. In a 24-frame loop, `width 24, speed 5 ~ 2` keeps its 5, so `width 120 ~ 10%, speed 5 ~ 10%` behind it is resized to 119, though a 6 in front would have saved that.
- The ground is resized before the stride bends. Any other layer is resized only if no allowed speed fits behind the nearer layers' choices, and then by as few pixels as it can be.
- Ties go to fewer frames, narrower artwork and then the slower speed. Warnings play no part in the choice.

### When there's no loop
- `--pick` doesn't affect the suggested `--max-frames` or the advice. Following them finds loop 1, and may not find the one that was picked.
- A change to a width or a frame count is sized from the whole numbers in its range, so for `frames 9 ~ 15%` it's from 8 or 10.
- If two sets of changes tie in every way that the advice is ranked by, either may be given.
- When it's the walk that can't fit, it's named `walk`, as in the advice. The stride counts with the ground there, since it's the ground that has to fit it.
- The lengths in `--length`'s messages have no commas, and a range that holds one frame count is worded as one length.

### The sheet
- With `--csv`, a closed standard error, or a pipe with no reader, counts as failing to write the artwork changes and warnings.
- In CSV, a name that a spreadsheet would run as a formula gets a `'` before it.
- With `--whole-pixels`, a layer's column in the table is as wide as its name or as its width less one, written out, whichever is longer.
