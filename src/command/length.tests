// --length, where it finds a loop or can't be read. advice.tests has the lengths with no loop.
import server/scenarios { CommandResult, run_command }
import ../main { country_walk, locked_walk, refusal, told, with_tool }

test "--length lists only loops of those lengths" with scenarios {
  expected = """
    Loop  Frames  Seconds  Steps  Artwork changes  Largest bend
       1     504       21     42                3  hills speed +25%
       2     576       24     48                2  hills speed +11.11%

    Loop 1: 504 frames, 21 s at 24 fps, 42 steps of 120 px

    Layer  Width  Repeats  Px/frame
    fence    700       10    13 8/9  (wanted 14)
    path    1008        5        10  (one stride per step)
    trees    882        3      5.25  (wanted 5)
    hills    630        2       2.5  (wanted 2)
    sky     1920        0         0

    Cycle  Frames  Repeats
    walk       24       21
    bird        9       56

    Resize path from 1000 to 1008 px (+0.8%).
    Resize trees from 900 to 882 px (-2%).
    Resize hills from 640 to 630 px (-1.56%).

    """
  with_tool(() => {
    expect run_command("- --length 20s..25s --no-sheet", input: country_walk)
      == CommandResult { stdout: expected }
  })
}

test "with --length a replay counts, and its shortest loop is named" with scenarios {
  expected = """
    Loop  Frames  Seconds  Steps  Artwork changes  Largest bend
       1     192        8     16                0  none
       2     288       12     24                0  none

    Loop 1: 192 frames, 8 s at 24 fps, 16 steps of 120 px
    This is a 96-frame loop played 2 times.

    Layer  Width  Repeats  Px/frame
    path     960        2        10  (one stride per step)

    Cycle  Frames  Repeats
    walk       24        8

    No artwork needs to change.

    """
  with_tool(() => {
    expect run_command("- --length 97..288 --no-sheet", input: locked_walk)
      == CommandResult { stdout: expected }
    expect run_command("- --length 384", input: locked_walk).stdout
      .contains("px\nThis is a 96-frame loop played 4 times.\n\n")
  })
}

test "a replay isn't named with CSV" with scenarios {
  scene = "fps: 15\nwalk: frames 4, stride 20\nground path: width 42 ~ 2\n"
  first = "1,1,1,0.000\n2,1,2,10.000\n3,2,3,20.000\n4,2,4,30.000\n"
  second = "5,3,1,0.000\n6,3,2,10.000\n7,4,3,20.000\n8,4,4,30.000\n"
  with_tool(() => {
    expect run_command("- --length 0.5s --csv", input: scene) == CommandResult {
      stdout: "frame,step,walk,path\n{first}{second}",
      stderr: told(["Resize path from 42 to 40 px (-4.76%)."]),
    }
  })
}

test "a pick past the last loop of those lengths gets no advice" with scenarios {
  with_tool(() => {
    expect run_command("- --length 97..288 --pick 3", input: locked_walk)
      == refusal(1, "there's no loop 3: the search found 2 loops of 97 to 288 frames")
    expect run_command("- --length 1000..1300 --pick 4", input: locked_walk)
      == refusal(1, "there's no loop 4: the search found 3 loops of 1000 to 1300 frames")
  })
}

test "a bad --length exits with 2" with scenarios {
  with_tool(() => {
    expect run_command("- --length 1.01s..1.04s", input: locked_walk)
      == refusal(2, "--length holds no whole number of frames")
    for options in ["6..10s", "7.5", "0", "-5", "1000001", "96 --max-frames 1000000"] {
      printed = run_command("- --length {options}", input: locked_walk)
      expect (printed.exit_code, printed.stdout) == (2, "") and printed.stderr.contains("--length")
    }
  })
}
