// --whole-pixels, and the sheets that it refuses.
import server/scenarios { CommandResult, run_command }
import ../main { sliding_feet, told, with_tool }

test "--whole-pixels goes to the nearest pixel, and a half goes up" with scenarios {
  scene = "walk: frames 8, stride 10\nground path: width 20"
  whole = """
    frame,step,walk,path
    1,1,1,0
    2,1,2,3
    3,1,3,5
    4,1,4,8
    5,2,5,10
    6,2,6,13
    7,2,7,15
    8,2,8,18

    """
  thousandths = """
    frame,step,walk,path
    1,1,1,0.000
    2,1,2,2.500
    3,1,3,5.000
    4,1,4,7.500
    5,2,5,10.000
    6,2,6,12.500
    7,2,7,15.000
    8,2,8,17.500

    """
  with_tool(() => {
    expect run_command("- --whole-pixels --csv", input: scene) == CommandResult { stdout: whole }
    expect run_command("- --csv", input: scene) == CommandResult { stdout: thousandths }
  })
}

test "a table in whole pixels has narrower columns, under the same report" with scenarios {
  scene = """
    walk: frames 6, stride 25
    layer fence: width 160, speed 13 ~ 5%
    ground path: width 100
    layer up: width 45, speed 3.75
    layer sky: width 1920, speed 0
    cycle bird: frames 4
    """
  expected = """
    Loop  Frames  Seconds  Steps  Artwork changes  Largest bend
       1      12      0.5      4                0  fence speed +2.56%
       2     240       10     80                0  fence speed -2.56%
       3     252     10.5     84                0  fence speed -2.32%

    Loop 1: 12 frames, 0.5 s at 24 fps, 4 steps of 25 px

    Layer  Width  Repeats  Px/frame
    fence    160        1    13 1/3  (wanted 13)
    path     100        1     8 1/3  (one stride per step)
    up        45        1      3.75
    sky     1920        0         0

    Cycle  Frames  Repeats
    walk        6        2
    bird        4        3

    No artwork needs to change.

    Position sheet: each cycle's frame, and how many pixels each layer has scrolled

    frame  step  walk  bird  fence  path  up   sky
        1     1     1     1      0     0   0     0
        2     1     2     2     13     8   4     0
        3     1     3     3     27    17   8     0
        4     2     4     4     40    25  11     0
        5     2     5     1     53    33  15     0
        6     2     6     2     67    42  19     0
        7     3     1     3     80    50  23     0
        8     3     2     4     93    58  26     0
        9     3     3     1    107    67  30     0
       10     4     4     2    120    75  34     0
       11     4     5     3    133    83  38     0
       12     4     6     4    147    92  41     0

    Export frames 1 to 12. Frame 13 would be frame 1 again.

    """
  with_tool(() => {
    expect run_command("- --whole-pixels", input: scene) == CommandResult { stdout: expected }
  })
}

test "a position that rounds to the layer's width is shown as 0" with scenarios {
  scene = """
    walk: frames 8, stride 15
    ground path: width 30
    layer hills: width 6, speed 1 7/8
    """
  expected = """
    frame,step,walk,path,hills
    1,1,1,0,0
    2,1,2,4,2
    3,1,3,8,4
    4,1,4,11,0
    5,2,5,15,2
    6,2,6,19,3
    7,2,7,23,5
    8,2,8,26,1
    9,3,1,0,3
    10,3,2,4,5
    11,3,3,8,1
    12,3,4,11,3
    13,4,5,15,5
    14,4,6,19,0
    15,4,7,23,2
    16,4,8,26,4

    """
  with_tool(() => {
    expect run_command("- --whole-pixels --csv", input: scene) == CommandResult { stdout: expected }
  })
}

test "with --length, whole pixels wrap at the resized width, which she's told of" with scenarios {
  scene = """
    fps: 12
    walk: frames 6, stride 10
    ground path: width 21 ~ 1
    """
  expected = """
    frame,step,walk,path
    1,1,1,0
    2,1,2,3
    3,1,3,7
    4,2,4,10
    5,2,5,13
    6,2,6,17
    7,3,1,0
    8,3,2,3
    9,3,3,7
    10,4,4,10
    11,4,5,13
    12,4,6,17

    """
  with_tool(() => {
    expect run_command("- --whole-pixels --length 1s --csv", input: scene) == CommandResult {
      stdout: expected,
      stderr: told(["Resize path from 21 to 20 px (-4.76%)."]),
    }
  })
}

test "the sheet in whole pixels is the picked loop's" with scenarios {
  scene = """
    walk: frames 4, stride 15
    ground path: width 30
    layer trees: width 13, speed 3 ~ 2..3.5
    """
  expected = """
    frame,step,walk,path,trees
    1,1,1,0,0
    2,1,2,8,3
    3,2,3,15,6
    4,2,4,23,8
    5,3,1,0,11
    6,3,2,8,1
    7,4,3,15,4
    8,4,4,23,7
    9,5,1,0,9
    10,5,2,8,12
    11,6,3,15,2
    12,6,4,23,5
    13,7,1,0,7
    14,7,2,8,10
    15,8,3,15,0
    16,8,4,23,3
    17,9,1,0,6
    18,9,2,8,8
    19,10,3,15,11
    20,10,4,23,1
    21,11,1,0,4
    22,11,2,8,7
    23,12,3,15,9
    24,12,4,23,12
    25,13,1,0,2
    26,13,2,8,5
    27,14,3,15,7
    28,14,4,23,10

    """
  with_tool(() => {
    expect run_command("- --whole-pixels --pick 2 --csv", input: scene)
      == CommandResult { stdout: expected }
  })
}

test "--whole-pixels has no effect with --no-sheet" with scenarios {
  scene = "walk: frames 8, stride 10\nground path: width 20"
  expected = """
    Loop  Frames  Seconds  Steps  Artwork changes  Largest bend
       1       8     0.33      2                0  none

    Loop 1: 8 frames, 0.33 s at 24 fps, 2 steps of 10 px

    Layer  Width  Repeats  Px/frame
    path      20        1       2.5  (one stride per step)

    Cycle  Frames  Repeats
    walk        8        1

    No artwork needs to change.

    """
  with_tool(() => {
    expect run_command("- --whole-pixels --no-sheet", input: scene)
      == CommandResult { stdout: expected }
  })
}

test "a sheet in whole pixels is refused if the solved stride isn't whole" with scenarios {
  bent = """
    walk: frames 8, steps 2, stride 12 ~ 10%
    ground floor: width 100
    layer trees: width 160, speed 2 ~ 30%
    layer hills: width 128 ~ 10%, speed 1 ~ 50%
    """
  options = "- --whole-pixels {each("", "--csv")}"
  with_tool(() => {
    expect run_command(options, input: bent) == sliding_feet(1, "12.5")
    expect run_command(options, input: "walk: frames 4, stride 7.5\nground path: width 15\n")
      == sliding_feet(1, "7.5")
    expect run_command(
      "{options} --length 1..24 --pick 2",
      input: "walk: frames 4, stride 10/3\nground path: width 10 ~ 5\n",
    ) == sliding_feet(2, "3 1/3")
  })
}

test "a sheet in whole pixels is printed if only the wanted stride is a fraction" with scenarios {
  scene = "walk: frames 4, stride 7.5 ~ 1\nground path: width 16\n"
  with_tool(() => {
    expect run_command("- --whole-pixels --csv", input: scene) == CommandResult {
      stdout: "frame,step,walk,path\n1,1,1,0\n2,1,2,4\n3,2,3,8\n4,2,4,12\n",
      stderr: told(["Redraw the stride of walk from 7.5 to 8 px (+6.67%)."]),
    }
  })
}

test "with --whole-pixels and --no-sheet, any stride is reported" with scenarios {
  scene = "walk: frames 4, stride 7.5\nground path: width 15\n"
  expected = """
    Loop  Frames  Seconds  Steps  Artwork changes  Largest bend
       1       4     0.17      2                0  none

    Loop 1: 4 frames, 0.17 s at 24 fps, 2 steps of 7.5 px

    Layer  Width  Repeats  Px/frame
    path      15        1      3.75  (one stride per step)

    Cycle  Frames  Repeats
    walk        4        1

    No artwork needs to change.

    """
  with_tool(() => {
    expect run_command("- --whole-pixels --no-sheet", input: scene)
      == CommandResult { stdout: expected }
  })
}
