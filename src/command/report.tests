// The list of loops, and the report on the one that's picked.
import server/scenarios { CommandResult, run_command }
import ../main { locked_walk, refusal, tiny, with_tool }
import ../scene_file
import ../solver

const extreme_rates: List<Text> = [
  "0.000001",
  "1/1000000",
  "999999 999998/999999",
  "1000000",
  "0.000002 ~ 0.000001..1000000",
  "500000.000001 ~ 99.99%",
  "500000 ~ 499999.999999",
]

test "the whole report for a small scene" with scenarios {
  expected = """
    Loop  Frames  Seconds  Steps  Artwork changes  Largest bend
       1       6      0.5      2                2  bird length -25%
       2      12        1      4                1  hills speed +16.67%

    Loop 1: 6 frames, 0.5 s at 12 fps, 2 steps of 10 px

    Layer  Width  Repeats  Px/frame
    path      20        1     3 1/3  (one stride per step)
    hills      7        1     1 1/6  (wanted 1)

    Cycle  Frames  Repeats
    walk        6        1
    bird        3        2

    Resize path from 21 to 20 px (-4.76%).
    Retime bird from 4 to 3 frames (-25%).

    """
  positions = """

    Position sheet: each cycle's frame, and how many pixels each layer has scrolled

    frame  step  walk  bird    path  hills
        1     1     1     1   0.000  0.000
        2     1     2     2   3.333  1.167
        3     1     3     3   6.667  2.333
        4     2     4     1  10.000  3.500
        5     2     5     2  13.333  4.667
        6     2     6     3  16.667  5.833

    Export frames 1 to 6. Frame 7 would be frame 1 again.

    """
  with_tool(() => {
    expect run_command("tiny --loops 2") == CommandResult { stdout: expected + positions }
    expect run_command("- --loops 2 --no-sheet", input: tiny) == CommandResult { stdout: expected }
  })
}

test "another loop can be picked" with scenarios {
  with_tool(() => {
    expect run_command("tiny --loops 1 --pick 2").stdout.contains("Loop 2: 12 frames")
    expect run_command("tiny --pick 2 --max-frames 11")
      == refusal(1, "there's no loop 2: the search found 1 loop within 11 frames")
    expect run_command("- --pick 2", input: locked_walk)
      == refusal(1, "there's no loop 2: the search found 1 loop within 1,000,000 frames")
  })
}

test "changes to the walk are listed, and so is having none" with scenarios {
  with_tool(() => {
    bent = run_command("-", input: "walk: frames 5 ~ 1, stride 10 ~ 1\nground: width 21").stdout
    expect bent.contains("Retime walk from 5 to 4 frames (-20%).\n")
    expect bent.contains("Redraw the stride of walk from 10 to 10.5 px (+5%).\n")

    slight =
      run_command("-", input: "walk: frames 4, stride 50000\nground: width 100001 ~ 1").stdout
    expect slight.contains("Resize ground from 100001 to 100000 px (under 0.01%).\n")

    exact =
      run_command("- --max-frames 99", input: "walk: frames 4, stride 10\nground: width 20").stdout
    expect exact.contains("0  none\n") and exact.contains("No artwork needs to change.\n")
  })
}

test "each kind of artwork change has its sentence, in the scene's order" with scenarios {
  scene = """
    walk: frames 9 ~ 1, stride 10 ~ 1
    ground path: width 21
    layer hills: width 13 ~ 1, speed 1.5
    cycle bird: frames 5 ~ 1
    """
  expected = """
    Loop  Frames  Seconds  Steps  Artwork changes  Largest bend
       1       8     0.33      2                4  bird length -20%

    Loop 1: 8 frames, 0.33 s at 24 fps, 2 steps of 10.5 px

    Layer  Width  Repeats  Px/frame
    path      21        1     2.625  (one stride per step)
    hills     12        1       1.5

    Cycle  Frames  Repeats
    walk        8        1
    bird        4        2

    Retime walk from 9 to 8 frames (-11.11%).
    Redraw the stride of walk from 10 to 10.5 px (+5%).
    Resize hills from 13 to 12 px (-7.69%).
    Retime bird from 5 to 4 frames (-20%).

    """
  with_tool(() => {
    expect run_command("- --loops 1 --no-sheet", input: scene) == CommandResult { stdout: expected }
  })
}

test "a nearer layer takes another speed, to spare her redrawing the walk" with scenarios {
  scene = """
    walk: frames 24, stride 120 ~ 5%
    layer grass: width 640, speed 11 ~ 25%
    ground path: width 1920 ~ 5%
    layer trees: width 960 ~ 5%, speed 5 ~ 20%
    """
  expected = """
    Loop  Frames  Seconds  Steps  Artwork changes  Largest bend
       1     192        8     16                0  grass speed +21.21%

    Loop 1: 192 frames, 8 s at 24 fps, 16 steps of 120 px

    Layer  Width  Repeats  Px/frame
    grass    640        4    13 1/3  (wanted 11)
    path    1920        1        10  (one stride per step)
    trees    960        1         5

    Cycle  Frames  Repeats
    walk       24        8

    No artwork needs to change.

    """
  with_tool(() => {
    expect run_command("- --loops 1 --no-sheet {each("", "--length 8s")}", input: scene)
      == CommandResult { stdout: expected }
  })
}

test "a nearer layer is resized, to spare her redrawing the walk" with scenarios {
  scene = """
    walk: frames 24, stride 120 ~ 5%
    layer fence: width 240 ~ 5%, speed 10 ~ 10%
    ground path: width 240 ~ 5%
    """
  expected = """
    Loop  Frames  Seconds  Steps  Artwork changes  Largest bend
       1      24        1      2                1  fence width +0.42%

    Loop 1: 24 frames, 1 s at 24 fps, 2 steps of 120 px

    Layer  Width  Repeats  Px/frame
    fence    241        1   10 1/24  (wanted 10)
    path     240        1        10  (one stride per step)

    Cycle  Frames  Repeats
    walk       24        1

    Resize fence from 240 to 241 px (+0.42%).

    """
  with_tool(() => {
    expect run_command("- --loops 1 --no-sheet", input: scene) == CommandResult { stdout: expected }
  })
}

// The search is proved not to overflow, but the report and the reason for having no loop aren't.
test "the largest and smallest rates get a report or a reason" with scenarios {
  width = each("1", "1000000")
  walk = each("frames 2, steps 2", "frames 3 ~ 2..1000000, steps 1")
  with_tool(() => {
    for stride in extreme_rates {
      for speed in extreme_rates {
        ground = "walk: {walk}, stride {stride}\nground: width {width}\n"
        layer = "layer other: width {width}, speed {speed}\n"
        for scene in [ground + layer, layer + ground] {
          printed = run_command("- --max-frames 6", input: scene)
          if solver.shortest_loops(scene_file.parse(scene), 6, 1).size > 0 {
            expect printed.exit_code == 0 and printed.stderr == ""
            expect printed.stdout.ends_with("would be frame 1 again.\n")
          } else {
            expect printed.exit_code == 1 and printed.stdout == ""
            expect printed.stderr.starts_with("cleanloop: no loop fits in 6 frames: ")
          }
        }
      }
    }
  })
}
