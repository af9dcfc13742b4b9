# Notes

## Open questions about the spec
- **Is a stride one step or two?** The spec says "one stride per step", so it's the distance from one footfall to the next. A walk cycle has two steps unless the scene says otherwise.
- **May a step end between two frames?** We assume not, since the sheet couldn't then show one stride per step. A two-step walk that's locked at 25 frames is refused.
- **Which values have to be whole?** We assume widths and frame counts. Speeds, strides and positions may be fractions of a pixel.
- **How large may a number be?** The spec sets no limit. The arithmetic is exact, and a speed times a loop length times a frame number has to fit in 64 bits, so each number and each loop's length is at most 1,000,000.
- **May a layer move half its width or more in one frame?** We allow it, with no warning, though it then seems to stand still or go backward. A fence of `width 16, speed 15.7 ~ 10%` is given a speed of 16, and its position is 0 on every frame. The alternative is to warn, or to refuse such speeds.
- **Should a nearer layer change speed to spare a farther one's artwork?** We assume not: the nearest chooses first. In a 24-frame loop, `width 24, speed 5 ~ 2` keeps its 5, so `width 120 ~ 10%, speed 5 ~ 10%` behind it is resized to 119, though a 6 in front would have saved that. The alternative is to look for the fewest artwork changes first.
- **Should `--csv` mention resizing?** It prints the sheet alone, and that only loops once the artwork is changed as the report says. The alternative is to list those changes on standard error.
- **Should the no-loop message suggest a higher `--max-frames`?** It names the limit, but only advises bending a value, even when a longer loop exists.

## Rules that must always hold
1. Every layer and every drawing cycle is exactly back at its start when the loop ends.
2. No frame is shown twice at the join.
3. My character's feet don't slide: the ground moves exactly one stride per step.
4. A farther layer never moves as fast as a nearer one.
5. A value that I locked never changes, and no other bends further than I allowed.
6. No workable loop is shorter than the first one I'm shown, and I'm told that there's none only if there's none.

## Other rules
- One loop is listed for each length. A length is left out if its best fit is just a shorter loop played several times, so a fully locked scene has at most one.
- Among fits of one length, the walk's timing stays as close as it can. Then each layer chooses, nearest first, leaving room for those behind it.
- A layer's artwork is resized only if no allowed speed fits behind the nearer layers' choices, and then by as few pixels as it can be.
- The ground is the other way round: it's resized before the stride bends, since a new stride means redrawing the walk.
- Ties go to fewer frames, narrower artwork and then the slower speed.
- Speeds are per frame, so retiming the walk changes only the ground's. `fps` only affects the seconds that are shown.
- No value may bend to 0. A still layer has a locked speed of 0, and only the farthest can be still, by rule 4.
- A walk has at least 2 frames.
- Names have to differ, ignoring case, and can't be `frame`, `step` or `walk`, which are the sheet's own columns. They can't hold `:` or `#`.
- A line, and so a comment, ends at LF, CR LF, a lone CR or any other of Unicode's line breaks.
- A number has at most 6 decimals, and a percentage at most 2. More are refused, not rounded. A speed, a stride or a bend may also be written like `.5` or `1e3`.
- A `--pick` past `--loops` lengthens the list.
- In CSV, a name that a spreadsheet would run as a formula gets a `'` before it.
