// --csv, which prints the sheet alone, and sends its notes to standard error.
import server/scenarios { CommandResult, run_command }
import ../main { told, with_tool }
import ../printout { warning }

test "the sheet alone, as CSV" with scenarios {
  scene = "walk: frames 2, stride 1.5\nground =grass, wet: width 3"
  header = `"frame","step","walk","'=grass, wet"`
  with_tool(() => {
    expect run_command("- --csv --loops 1", input: scene) == CommandResult {
      stdout: "{header}\n1,1,1,0.000\n2,2,2,1.500\n",
      stderr: told([warning("=grass, wet")]),
    }

    expect run_command("tiny --csv --pick 2").stdout.lines().size == 1 + 12
    expect run_command("tiny --csv --no-sheet").exit_code == 2
  })
}

test "a CSV sheet's artwork changes go to standard error" with scenarios {
  with_tool(() => {
    expect run_command("- --csv", input: "walk: frames 4, stride 20\nground path: width 42 ~ 2\n")
      == CommandResult {
        stdout: "frame,step,walk,path\n1,1,1,0.000\n2,1,2,10.000\n3,2,3,20.000\n4,2,4,30.000\n",
        stderr: told(["Resize path from 42 to 40 px (-4.76%)."]),
      }

    // A name isn't quoted or cut short, as it might be in a log.
    name = "Zoë's \"long\" path ".repeat(99).trim()
    scene = "walk: frames 4, stride 20\nground {name}: width 42 ~ 2"
    expect run_command("- --csv", input: scene).stderr
      == told(["Resize {name} from 42 to 40 px (-4.76%)."])
  })
}

test "a CSV sheet's artwork changes are the picked loop's" with scenarios {
  scene = "walk: frames 4, stride 20\nground path: width 40\ncycle bird: frames 7 ~ 4..8\n"
  positions = """
    frame,step,walk,bird,path
    1,1,1,1,0.000
    2,1,2,2,10.000
    3,2,3,3,20.000
    4,2,4,4,30.000
    5,3,1,5,0.000
    6,3,2,6,10.000
    7,4,3,7,20.000
    8,4,4,8,30.000

    """
  with_tool(() => {
    expect run_command("- --csv --pick 2", input: scene) == CommandResult {
      stdout: positions,
      stderr: told(["Retime bird from 7 to 8 frames (+14.29%)."]),
    }
  })
}

test "with CSV, warnings go to standard error, after the artwork changes" with scenarios {
  with_tool(() => {
    // The wanted speed is under half the width, but the solved one isn't.
    scene =
      "walk: frames 4, stride 20\nlayer fence: width 30, speed 14 ~ 1\nground path: width 40\n"
    rows = "1,1,1,0.000,0.000\n2,1,2,15.000,10.000\n3,2,3,0.000,20.000\n4,2,4,15.000,30.000\n"
    expect run_command("- --csv", input: scene) == CommandResult {
      stdout: "frame,step,walk,fence,path\n{rows}",
      stderr: told([warning("fence")]),
    }

    expect run_command("- --csv", input: scene.replace("width 40", "width 21 ~ 1")).stderr
      == told(["Resize path from 21 to 20 px (-4.76%).", warning("fence"), warning("path")])
  })
}
