# Reviews

## 2027-01-09, at a4b2a4c (after `--whole-pixels`)

**No bug was found.**

### What was tried
- 8,000 small random scenes, against a brute-force model that the reviewer wrote in Python. It checked the lengths listed, the picked fit, which layers are resized, how many are warned of, and every cell of the table and the CSV, with and without `--whole-pixels`. None differed. The 591 sets of advice were each as good as the model's best, and gave a loop when followed.
- 8,000 more for panics and time: up to ten layers in order, reversed, shuffled and tied, and numbers at their limits. None panicked. 18 were stopped at 15 s, all with a walk of `~ 2..1000000` frames, which no real scene has. A search for the slowest ten layers at 24 fps and `5s..60s` got to 7 s.
- Odd text: a byte order mark, no-break spaces, `1,920`, `2,5`, huge exponents, names in other scripts or that look like formulas, the same scene twice, and the tool's own CSV as a scene. Also a folder, a missing file, and a full or closed output.

### Gaps for the owner to decide
None of these breaks a written rule. In the scenes, ` / ` is a new line.

1. **A nearer layer can cost her a redrawn walk that a free change of speed would save.** `walk: frames 24, stride 120 ~ 5% / layer fence: width 24, speed 10 ~ 10% / ground path: width 240 ~ 5%` keeps the fence at 10, and tells her to redraw the stride at 119.5 and resize the path to 239. A fence at 11 is allowed, and gives the same 24 frames with no change to any artwork. NOTES.md lets the nearest layer cost a farther one a resize, but doesn't mention a redraw, which the advice treats as the dearest change.
2. **Whole pixels can break what the exact motion keeps, with no warning.** This is NOTES.md's open question, and all three parts of it can be seen with `--whole-pixels`:
   - `walk: frames 8, stride 16 / ground path: width 32 / layer rail: width 3, speed 1.4` starts the rail at 0, 1, 0, 1, 0, 1, so it seems to shake and not scroll. That takes a speed within a pixel of half the width.
   - `walk: frames 4, stride 7.5 / ground path: width 15` has steps of 8 and 7.
   - With `width 4, speed 0.4` in front of `width 3, speed 0.3`, the farther layer moves from frame 5 to 6, and the nearer one doesn't.
3. **Advice for a very wide `--length` can take a minute, in silence.** With `fps: 60`, `walk: frames 24 ~ 4, stride 360`, a ground and nine layers that are all `width 1920 ~ 5%`, and speeds listed back to front (0.1, 0.25, 0.5, 1, 2, 4, 8, 15 and 25, each `~ 10%`), `5s..600s` took 60 s. `5s..60s` took 2.5 s.
4. **"Let a value bend further" can be all she's told when no bend is needed.** `walk: frames 24, stride 120 / ground path: width 960 / layer hills: width 1920, speed 0.7` with `--max-frames 50` says only that, though it loops in 19,200 frames. That's past the 100 times that the search looks on, as README.md says.
5. **With `--csv`, artwork changes are lost if standard error can't be written,** and the exit code is still 0. This was seen with standard error on a full device.
