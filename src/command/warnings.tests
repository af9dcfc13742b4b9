// The warning for a layer that moves half its width or more in a frame.
import server/scenarios { CommandResult, run_command }
import ../main { told, with_tool }

test "a layer that would seem to stand still gets a warning" with scenarios {
  scene = """
    walk: frames 4, stride 20
    layer fence: width 16, speed 15.7 ~ 10%
    ground path: width 40
    """
  expected = """
    Loop  Frames  Seconds  Steps  Artwork changes  Largest bend
       1       4     0.17      2                0  fence speed +1.91%
       2      28     1.17     14                0  fence speed -1.73%
       3      32     1.33     16                0  fence speed -1.27%

    Loop 1: 4 frames, 0.17 s at 24 fps, 2 steps of 20 px

    Layer  Width  Repeats  Px/frame
    fence     16        4        16  (wanted 15.7)
    path      40        1        10  (one stride per step)

    Cycle  Frames  Repeats
    walk        4        1

    No artwork needs to change.
    Warning: fence moves half its width or more in a frame, so it may seem to stand still or go backward.

    Position sheet: each cycle's frame, and how many pixels each layer has scrolled

    frame  step  walk   fence    path
        1     1     1   0.000   0.000
        2     1     2   0.000  10.000
        3     2     3   0.000  20.000
        4     2     4   0.000  30.000

    Export frames 1 to 4. Frame 5 would be frame 1 again.

    """
  with_tool(() => {
    expect run_command("-", input: scene) == CommandResult { stdout: expected }
  })
}

test "warnings go by the resized width, count exactly half and include the ground" with scenarios {
  scene = """
    walk: frames 4, stride 20
    layer fence: width 40 ~ 20..40, speed 15
    ground path: width 21 ~ 1
    """
  expected = """
    Loop  Frames  Seconds  Steps  Artwork changes  Largest bend
       1       4     0.17      2                2  fence width -25%
       2       8     0.33      4                1  path width -4.76%
       3      12      0.5      6                2  fence width -10%

    Loop 1: 4 frames, 0.17 s at 24 fps, 2 steps of 20 px

    Layer  Width  Repeats  Px/frame
    fence     30        2        15
    path      20        2        10  (one stride per step)

    Cycle  Frames  Repeats
    walk        4        1

    Resize fence from 40 to 30 px (-25%).
    Resize path from 21 to 20 px (-4.76%).
    Warning: fence moves half its width or more in a frame, so it may seem to stand still or go backward.
    Warning: path moves half its width or more in a frame, so it may seem to stand still or go backward.

    """
  with_tool(() => {
    expect run_command("- --no-sheet", input: scene) == CommandResult { stdout: expected }
  })
}

test "a layer that moves just under half its width, or not at all, gets no warning" with scenarios {
  scene = """
    walk: frames 4, stride 20
    layer fence: width 31, speed 15
    ground path: width 40
    layer sky: width 1, speed 0
    """
  expected = """
    Loop  Frames  Seconds  Steps  Artwork changes  Largest bend
       1     124     5.17     62                0  none

    Loop 1: 124 frames, 5.17 s at 24 fps, 62 steps of 20 px

    Layer  Width  Repeats  Px/frame
    fence     31       60        15
    path      40       31        10  (one stride per step)
    sky        1        0         0

    Cycle  Frames  Repeats
    walk        4       31

    No artwork needs to change.

    """
  with_tool(() => {
    expect run_command("- --no-sheet", input: scene) == CommandResult { stdout: expected }
  })
}

test "a layer that's been slowed or widened to under half gets no warning" with scenarios {
  walk = "walk: frames 4, stride 20\nground: width 40\n"
  with_tool(() => {
    slowed = run_command("- --csv", input: "{walk}layer hedge: width 20, speed 10 ~ 5..10")
    expect (slowed.exit_code, slowed.stderr) == (0, "")
    expect run_command("- --csv", input: "{walk}layer hedge: width 17 ~ 17..36, speed 8.75").stderr
      == told(["Resize hedge from 17 to 35 px (+105.88%)."])
  })
}
