# Notes

## Open questions about the spec
None.

## Rules that must always hold
1. Every layer and every drawing cycle is exactly back at its start when the loop ends.
2. No frame is shown twice at the join.
3. My character's feet don't slide: the ground moves exactly one stride per step, and it does so on any whole-pixel sheet that I'm given too.
4. A farther layer never moves as fast as a nearer one. That's in the exact motion, before the sheet rounds it.
5. A value that I locked never changes, and no other bends further than I allowed.
6. No workable loop is shorter than the first one I'm shown, and I'm told that there's none only if there's none. With `--length`, that's among the lengths that I asked for.
7. Whichever way I print a loop, I'm told of every change to my artwork that it needs. I'm never given a sheet unless every one has been written out for me.
8. I'm warned of just those layers that move half their width or more in a frame, in the exact motion.
9. If I'm told a `--max-frames` to try, it finds a loop, and no lower one does.
10. With `--length`, every loop that I'm shown has a length that I asked for.
11. If I stretch my ranges as advised, the same command finds a loop, and no better set of changes would.
12. I'm never advised to change a locked value, and I'm told that bending can't help only if it can't.
13. No position on my sheet is more than half a pixel from its exact place, however long the loop is. A layer's full width is the same place as 0.
14. I'm told to redraw my stride only if no loop of that length, with that timing of the walk, can keep it.

## Other rules
- A stride is one step: the distance from one footfall to the next.
- A step takes whole frames, so a two-step walk that's locked at 25 frames is refused.
- Widths and frame counts are whole. Speeds, strides and positions may be fractions of a pixel.
- Numbers stop at 1,000,000, and so does a loop's length.
- One loop is listed for each length. Without `--length`, a length is left out if its best fit is just a shorter loop played several times, so a fully locked scene has at most one.
- Among fits of one length, the walk's timing stays as close as it can. If any fit with that timing keeps the wanted stride, only those fits count, even where that resizes a nearer layer. Then each layer chooses, nearest first, leaving room for those behind it.
- The nearest layer chooses first even where that costs a farther one a resize. In a 24-frame loop, `width 24, speed 5 ~ 2` keeps its 5, so `width 120 ~ 10%, speed 5 ~ 10%` behind it is resized to 119, though a 6 in front would have saved that.
- A layer's artwork is resized only if no allowed speed fits behind the nearer layers' choices, and then by as few pixels as it can be.
- The ground is the other way round: it's resized before the stride bends, since a new stride means redrawing the walk.
- Ties go to fewer frames, narrower artwork and then the slower speed.
- Speeds are per frame, so retiming the walk changes only the ground's. `fps` only affects the seconds that are shown, and those that `--length` asks for.
- No value may bend to 0. A still layer has a locked speed of 0, and only the farthest can be still, by rule 4.
- A walk has at least 2 frames, and the advice never takes it lower.
- Names have to differ, ignoring case, and can't be `frame`, `step` or `walk`, which are the sheet's own columns. They can't hold `:` or `#`.
- A line, and so a comment, ends at LF, CR LF, a lone CR or any other of Unicode's line breaks.
- A number has at most 6 decimals, and a percentage at most 2. More are refused, not rounded. A speed, a stride or a bend may also be written like `.5` or `1e3`.
- A `--pick` past `--loops` lengthens the list.
- With `--csv`, the picked loop's artwork changes and then its warnings go to standard error. They're printed before the sheet, so a sheet that's cut short doesn't lose them. A closed standard error, or a pipe with no reader, counts as failing to write them.
- A warning goes by the layer's exact solved speed and its width after any resizing. The ground can get one, and exactly half counts. It doesn't affect which loops are listed or chosen.
- When no loop fits in `--max-frames`, the search looks on to 100 times that limit, inclusive, and never past 1,000,000. It names the shortest loop that it finds there, whatever `--pick` says.
- In `--length`, frames are plain digits, and seconds are digits with up to 6 decimals after a point. `.5s`, `1/2s`, `1e3s`, signs and spaces are refused. So is `0s..2s`, which holds frame 0.
- A width's or a frame count's range is the whole numbers inside what she wrote. So `width 10 ~ 5%` is locked, and the advice sizes a change to `frames 9 ~ 15%` from 8 or 10.
- `--length` with `--pick` gets advice when there's no loop at all. Following it finds loop 1, and may not find the one that she picked.
- If two sets of changes tie in every way that the advice is ranked by, either may be given.
- A range that holds one whole frame count is worded as one length. The lengths in `--length`'s messages have no commas.
- A loop counts as a replay by the fit that it's listed with, even if another fit of that length isn't one.
- When it's the walk that can't fit, it's named `walk`, as in the advice. The stride counts with the ground there, since it's the ground that has to fit it.
- In CSV, a name that a spreadsheet would run as a formula gets a `'` before it.
- A whole-pixel sheet is refused by the picked loop's solved stride, whatever the wanted one or another listed loop's is.
- Otherwise `--whole-pixels` changes only the sheet's positions and their columns' widths. Each is rounded from its exact value to the nearest pixel, a half goes up, and one that rounds to the layer's width, after any resizing, is 0.
- With `--whole-pixels`, a layer's column in the table is as wide as its name or as its width less one, written out, whichever is longer.
