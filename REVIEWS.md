# Reviews

## 2027-01-09, at a4b2a4c (after `--whole-pixels`)

**No bug was found.**

### What was tried
- 8,000 small random scenes, against a brute-force model that the reviewer wrote in Python. It checked the lengths listed, the picked fit, which layers are resized, how many are warned of, and every cell of the table and the CSV, with and without `--whole-pixels`. None differed. The 591 sets of advice were each as good as the model's best, and gave a loop when followed.
- 8,000 more for panics and time: up to ten layers in order, reversed, shuffled and tied, and numbers at their limits. None panicked. 18 were stopped at 15 s, all with a walk of `~ 2..1000000` frames, which no real scene has. A search for the slowest ten layers at 24 fps and `5s..60s` got to 7 s.
- Odd text: a byte order mark, no-break spaces, `1,920`, `2,5`, huge exponents, names in other scripts or that look like formulas, the same scene twice, and the tool's own CSV as a scene. Also a folder, a missing file, and a full or closed output.

### Gaps for the owner to decide
None of these breaks a written rule. In the scenes, ` / ` is a new line.

1. **A nearer layer can cost her a redrawn walk that a free change of speed would save.** `walk: frames 24, stride 120 ~ 5% / layer fence: width 24, speed 10 ~ 10% / ground path: width 240 ~ 5%` keeps the fence at 10, and tells her to redraw the stride at 119.5 and resize the path to 239. A fence at 11 is allowed, and gives the same 24 frames with no change to any artwork. NOTES.md lets the nearest layer cost a farther one a resize, but doesn't mention a redraw, which the advice treats as the dearest change.
2. **Whole pixels can break what the exact motion keeps, with no warning.** This is NOTES.md's open question, and all three parts of it can be seen with `--whole-pixels`:
   - `walk: frames 8, stride 16 / ground path: width 32 / layer rail: width 3, speed 1.4` starts the rail at 0, 1, 0, 1, 0, 1, so it seems to shake and not scroll. That takes a speed within a pixel of half the width.
   - `walk: frames 4, stride 7.5 / ground path: width 15` has steps of 8 and 7.
   - With `width 4, speed 0.4` in front of `width 3, speed 0.3`, the farther layer moves from frame 5 to 6, and the nearer one doesn't.
3. **Advice for a very wide `--length` can take a minute, in silence.** With `fps: 60`, `walk: frames 24 ~ 4, stride 360`, a ground and nine layers that are all `width 1920 ~ 5%`, and speeds listed back to front (0.1, 0.25, 0.5, 1, 2, 4, 8, 15 and 25, each `~ 10%`), `5s..600s` took 60 s. `5s..60s` took 2.5 s.
4. **"Let a value bend further" can be all she's told when no bend is needed.** `walk: frames 24, stride 120 / ground path: width 960 / layer hills: width 1920, speed 0.7` with `--max-frames 50` says only that, though it loops in 19,200 frames. That's past the 100 times that the search looks on, as README.md says.
5. **With `--csv`, artwork changes are lost if standard error can't be written,** and the exit code is still 0. This was seen with standard error on a full device.

## 2027-01-09, at 23ad132 (a second look, where the first didn't)

**One bug was found. It's about time, and no answer was wrong.**

### Bug: advice for a deep scene takes minutes where a second would do
This scene has 25 layers in the right order, as a field that's cut into strips would:

    {
      echo 'walk: frames 24 ~ 4, stride 120 ~ 5%'
      echo 'ground path: width 3840 ~ 5%'
      for i in $(seq 24 -1 1); do echo "layer l$i: width 3840 ~ 5%, speed $i/10 ~ 1%"; done
    } | tmp/main - --length 5s..60s

This one has 20, and an easy slip, since the ground is listed last:

    {
      echo 'walk: frames 24 ~ 4, stride 360 ~ 5%'
      for i in $(seq 19 -1 1); do echo "layer l$i: width 1920 ~ 1%, speed $i ~ 1%"; done
      echo 'ground path: width 1920 ~ 1%'
    } | tmp/main - --length 5s..60s

**The right answer** is the advice within seconds: 24 changes for 1440 frames, and 19 changes for 1428. The `--length` ticket asks for a few seconds only for ten layers, but a scene may have more, and README.md has scenes of over 30 turned down within 20 seconds. Seconds would do: the reviewer's own search, in C, tried every length, every timing in her range and every distance, and found the same lengths and sizes of change in about 1 s each.

**The program** gave that advice after 2 to 3 minutes for each, and printed nothing until then, not even "no loop has 120 to 1440 frames". Without `--length`, each is answered in under 0.2 s. Asking for one length doesn't always help, since the first scene took 102 s with `--length 60s`. The time climbs steeply with the layers:

| Layers, with the ground | 10 | 15 | 20 | 25 | 30 |
|-|-|-|-|-|-|
| The first scene | under 0.1 s | under 1 s | 5 s | 125 to 183 s | 402 s |
| The second scene | 0.5 s | 10 s | 130 to 178 s | | |

It doesn't take these exact numbers. Of 16 such scenes of 25 layers in order, with widths of 1920 or 3840 and bends of 1% to 10%, 6 were stopped at 40 s. Gap 3 above may be the same thing.

### What else was tried
- Advice at real sizes, with widths up to 1,920, up to nine layers and up to 264 frames, against a new model in Python that tries every distance. All 1,251 sets of advice were as good as its best and gave a loop when followed, and it found no way to fit any of the 3,154 scenes where bending "can't" help.
- 8,726 reports at real sizes, with loops of up to 3,000 frames and with NTSC rates, against a second model. It checked every row of the list, the largest bend, seconds, percentages, the replay line, the artwork sentences and every cell of the table. None differed.
- 28,000 likely scenes of 4 to 20 layers, for time, with some values locked, cycles and layers out of place. None panicked, and none of up to ten layers took over 3 s. `--loops 1000000` on the example, and every row of a million-row CSV with the widest numbers.
- Options that are repeated, misspelled or at their edges, 35 odd spellings of a speed, and names with joiners, quotes, backslashes or 5,000 letters.
- A scene through a link or a pipe, in UTF-16, with an odd file name, and cut short at every byte. A reader or a writer that stalls for 70 s, a non-blocking pipe, and Ctrl-C while reading, searching and printing.

### A gap for the owner to decide
**The advice can hide a slip in the layers' order.** Without `--length`, the second scene above is told "path is listed behind l1, but can't be slower than it". With `--length`, the order isn't mentioned, and she's told to speed up all 19 layers until they outrun the ground, one of them to about 25 times what she wanted. That's the advice that the ticket asks for, but moving one line is what she needs.
