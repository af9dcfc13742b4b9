// The command. Only this module reads or prints.
import cli
import io
import system
import ./advice
import ./lengths { Lengths }
import ./numbers { Fraction, Whole, max_number }
import ./obstacle
import ./plan { Plan }
import ./report
import ./rules { is_workable }
import ./scene { Scene }
import ./scene_file
import ./sheet
import ./solver

// Finds speeds and widths that bring every layer of a scene back to its start on the same frame.
//
// A scene lists its layers nearest first, in pixels and pixels per frame. A value is locked unless
// a ~ says how far it may bend:
//
//   walk: frames 24, steps 2, stride 120
//   layer fence: width 700, speed 14 ~ 10%
//   ground path: width 1000 ~ 50
//   layer hills: width 640 ~ 600..640, speed 2.5 ~ 1/2
//   cycle bird: frames 9 ~ 1
data Options {
  scene: cli.FileOrDash,  // the scene's file, or - for standard input
  loops: Whole = 3,       // how many loops to list
  pick: Whole = 1,        // which loop to describe in full
  length: Text?,          // the length to fill, such as 192, 7.5s, 144..240 or 6s..10s
  max_frames: Whole?,     // the longest loop to try, by default a million frames
  no_sheet: Bool,         // leave out the position sheet
  csv: Bool,              // print only the position sheet, as CSV
  whole_pixels: Bool,     // round the sheet's positions to the nearest whole pixel
}
  where not (csv and no_sheet), "--csv with --no-sheet would print nothing",
    length is none or max_frames is none, "--length can't be used with --max-frames"

Options is cli.Cli { scene as "SCENE", length as "--length LENGTH" }

// The text is the message for the user. `shortest` is the length of a loop past her limit.
type Failure =
  | no_loop(Text)
  | limit_too_low(Text, shortest: Whole)
  | no_such_length  // She has been told why.
  | sliding_feet(Text)
  | bad_input(Text)
  | lost_output(Text)

fn read_scene(file: cli.FileOrDash) -> Scene {
  bytes = (io.reader_or_stdin(file.path()).read_all()) catch e {
    fail Failure.bad_input("{e.unquoted()}")
  }

  text = bytes.utf8() else fail Failure.bad_input("the scene isn't UTF-8 text")
  scene_file.parse(text) catch e {
    fail Failure.bad_input(
      if e.line is some(line) { "line {line}: {e.message}" } else { e.message }
    )
  }
}

fn asked_lengths(options: Options, fps: Fraction) -> Lengths {
  claim if options.length is none { succeeds and result.shortest == 1 }

  text = options.length
    else return Lengths { shortest: 1, longest: options.max_frames else max_number }
  lengths.read(text, fps) catch problem { fail Failure.bad_input("--length {problem.message}") }
}

// Returns the loops to list, or fails with what she should be told instead.
fn shortest_loops(scene: Scene, max_frames: Whole, count: Whole) -> List<Plan> {
  plans = solver.shortest_loops(scene, max_frames, count)
  if plans.is_empty() {
    limit = max_frames.with_noun("frame")
    message = "no loop fits in {limit}: {obstacle.explain(scene, max_frames)}"
    shortest = solver.shortest_past(scene, max_frames) else fail Failure.no_loop(message)
    fail Failure.limit_too_low(message, shortest)
  }

  plans
}

// The same, for --length.
fn loops_lasting(scene: Scene, asked: Lengths, count: Whole) -> List<Plan> {
  plans = solver.loops_lasting(scene, asked, count)
  if plans.is_empty() {
    advice.explain(scene, asked, message => tell(message))
    fail Failure.no_such_length
  }

  plans
}

fn run(options: Options) {
  // A CSV sheet is never printed until the notes for that same loop have been.
  claim before sheet.write_csv(scene, plan, _, _) { tell_notes(scene, plan) returned _ }

  scene = read_scene(options.scene)
  asked = asked_lengths(options, scene.fps)
  count = max(options.loops, options.pick)
  (plans, scope) = if options.length is none {
    (shortest_loops(scene, asked.longest, count), "within {asked.longest.with_noun("frame")}")
  } else {
    (loops_lasting(scene, asked, count), "of {asked}")
  }

  picked = plans.get(options.pick - 1) else fail Failure.no_loop(
    "there's no loop {options.pick}: the search found {plans.size.with_noun("loop")} {scope}"
  )

  precision: sheet.Precision = if options.whole_pixels { :whole_pixels } else { :thousandths }
  if not options.no_sheet and sheet.would_slide(scene, picked, precision) {
    fail Failure.sliding_feet(
      "loop {options.pick} has a stride of {picked.stride(scene)} px, so the feet would slide in whole pixels. Lock the stride at a whole number"
    )
  }

  // These come first, since a reader that stops partway through the sheet ends the program.
  if options.csv { tell_notes(scene, picked) }

  io.with_stdout(print => {
    if options.csv { return sheet.write_csv(scene, picked, precision, print) }
    print("{report.overview(scene, plans, asked)}\n{report.details(scene, picked, options.pick)}")
    if not options.no_sheet {
      print("\n")
      sheet.write_table(scene, picked, precision, print)
    }
  }) catch e {
    fail Failure.lost_output("the output is incomplete: {e.text()}")
  }
}

// What the report would have said, and a CSV sheet has no room for.
fn tell_notes(scene: Scene, plan: Plan) {
  proved require is_workable(scene, plan)
  claim if succeeds {
    every task in report.artwork_tasks(scene, plan) { deliver(task) returned _ }
  }

  claim if succeeds {
    every warning in report.warnings(scene, plan) { deliver(warning) returned _ }
  }

  for task in report.artwork_tasks(scene, plan) { deliver(task) }
  for warning in report.warnings(scene, plan) { deliver(warning) }
}

// Prints one line on standard error, and fails if it can't.
fn deliver(message: Str) {
  claim if succeeds {
    Stderr.write("cleanloop: {system.unquoted_line(message)}\n".bytes) returned :done
  }

  if Stderr.write("cleanloop: {system.unquoted_line(message)}\n") is :failed(_) {
    fail Failure.lost_output(
      "there's no sheet, since its artwork changes and warnings couldn't be written"
    )
  }
}

// The same for a failure's message. The exit code still tells of the failure if the line is lost.
fn tell(message: Str) { Log.line("cleanloop: {system.unquoted_line(message)}") }

fn report_error(exit_code: u8, message: Str) -> u8 {
  tell(message)
  exit_code
}

fn main() -> u8 {
  options = cli.read<Options>("cleanloop") catch e { return cli.report(e) }
  run(options) catch failure {
    return match failure {
      :no_loop(message) | :sliding_feet(message) => report_error(1, message)
      :limit_too_low(message, frames) => {
        tell(message)
        report_error(
          1,
          "the shortest loop has {frames} frames, so --max-frames {frames} would find it",
        )
      }
      :no_such_length => 1
      :bad_input(message) => report_error(2, message)
      :lost_output(message) => report_error(3, message)
    }
  }

  0
}
