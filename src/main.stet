// The command. Only this module reads or prints.
import cli
import io
import system
import ./advice
import ./lengths { Lengths }
import ./numbers { Fraction, Whole, max_number }
import ./obstacle
import ./plan { Plan }
import ./report
import ./rules { has_no_loop_between, is_workable }
import ./scene { Scene }
import ./scene_file
import ./sheet
import ./solver

// Finds speeds and widths that bring every layer of a scene back to its start on the same frame.
//
// A scene lists its layers nearest first, in pixels and pixels per frame. A value is locked unless
// a ~ says how far it may bend:
//
//   walk: frames 24, steps 2, stride 120
//   layer fence: width 700, speed 14 ~ 10%
//   ground path: width 1000 ~ 50
//   layer hills: width 640 ~ 600..640, speed 2.5 ~ 1/2
//   cycle bird: frames 9 ~ 1
data Options {
  scene: cli.FileOrDash,  // the scene's file, or - for standard input
  loops: Whole = 3,       // how many loops to list
  pick: Whole = 1,        // which loop to describe in full
  length: Text?,          // the length to fill, such as 192, 7.5s, 144..240 or 6s..10s
  max_frames: Whole?,     // the longest loop to try, by default a million frames
  no_sheet: Bool,         // leave out the position sheet
  csv: Bool,              // print only the position sheet, as CSV
  whole_pixels: Bool,     // round the sheet's positions to the nearest whole pixel
}
  where not (csv and no_sheet), "--csv with --no-sheet would print nothing",
    length is none or max_frames is none, "--length can't be used with --max-frames"

Options is cli.Cli { scene as "SCENE", length as "--length LENGTH" }

fn Options.precision(self) -> sheet.Precision {
  if @whole_pixels { :whole_pixels } else { :thousandths }
}

// A failure is told where it's found, since it may take several lines, and the last can be slow to
// come. So all that's left for `main` is the exit code.
table Failure  | exit_code: u8 {
  no_loop      | 1
  no_such_pick | 1
  sliding_feet | 1
  bad_input    | 2
  lost_output  | 3
}

fn main() -> u8 {
  options = cli.read<Options>("cleanloop") catch e { return cli.report(e) }
  run(options) catch failure { return failure.exit_code }
  0
}

fn run(options: Options) {
  // A CSV sheet is never printed until the notes for that same loop have been.
  claim before sheet.write_csv(scene, plan, _, _) { tell_notes_or_fail(scene, plan) returned _ }

  scene = read_scene(options.scene)
  asked = asked_lengths(options, scene.fps)
  plans = loops_to_list(scene, asked, options)
  picked = picked_loop(plans, asked, options)
  refuse_sliding_feet(scene, picked, options)
  print_loops(scene, asked, plans, picked, options)
}

fn read_scene(file: cli.FileOrDash) -> Scene {
  bytes = (io.reader_or_stdin(file.path()).read_all()) catch e {
    give_up(:bad_input, "{e.unquoted()}")
  }

  text = bytes.utf8() else give_up(:bad_input, "the scene isn't UTF-8 text")
  scene_file.parse(text) catch e {
    give_up(:bad_input, if e.line is some(line) { "line {line}: {e.message}" } else { e.message })
  }
}

fn asked_lengths(options: Options, fps: Fraction) -> Lengths {
  claim if options.length is none { succeeds and result.shortest == 1 }

  text = options.length
    else return Lengths { shortest: 1, longest: options.max_frames else max_number }
  lengths.read(text, fps) catch problem { give_up(:bad_input, "--length {problem.message}") }
}

// Returns at least one loop, or else tells her why there's none, and fails.
fn loops_to_list(scene: Scene, asked: Lengths, options: Options) -> List<Plan> {
  count = max(options.loops, options.pick)
  if options.length is none {
    plans = solver.shortest_loops(scene, asked.longest, count)
    if not plans.is_empty() { return plans }
    obstacle.explain(scene, asked.longest, message => try_to_tell(message))
  } else {
    plans = solver.loops_lasting(scene, asked, count)
    if not plans.is_empty() { return plans }
    advice.explain(scene, asked, message => try_to_tell(message))
  }

  fail Failure.no_loop
}

fn picked_loop(plans: [Plan], asked: Lengths, options: Options) -> Plan {
  if plans.get(options.pick - 1) is some(picked) { return picked }
  found = plans.size.with_noun("loop")
  scope = if options.length is none {
    "within {asked.longest.with_noun("frame")}"
  } else {
    "of {asked}"
  }

  give_up(:no_such_pick, "there's no loop {options.pick}: the search found {found} {scope}")
}

fn refuse_sliding_feet(scene: Scene, picked: Plan, options: Options) {
  if options.no_sheet or not sheet.would_slide(scene, picked, options.precision()) { return }
  give_up(
    :sliding_feet,
    "loop {options.pick} has a stride of {picked.stride(scene)} px, so the feet would slide in whole pixels. Lock the stride at a whole number",
  )
}

fn print_loops(scene: Scene, asked: Lengths, plans: [Plan], picked: Plan, options: Options) {
  proved require every listed in plans { is_workable(scene, listed) and asked.has(listed.frames) }
  proved require plans.size > 0 and has_no_loop_between(scene, asked.shortest, plans[0].frames - 1)
  proved require is_workable(scene, picked)
  proved require options.no_sheet or not sheet.would_slide(scene, picked, options.precision())

  // These come first, since a reader that stops partway through the sheet ends the program.
  if options.csv { tell_notes_or_fail(scene, picked) }

  io.with_stdout(print => {
    if options.csv {
      return sheet.write_csv(scene, picked, options.precision(), print)
    }

    print("{report.overview(scene, plans, asked)}\n{report.details(scene, picked, options.pick)}")
    if not options.no_sheet {
      print("\n")
      sheet.write_table(scene, picked, options.precision(), print)
    }
  }) catch e {
    give_up(:lost_output, "the output is incomplete: {e.text()}")
  }
}

// What the report would have said, and a CSV sheet has no room for.
fn tell_notes_or_fail(scene: Scene, plan: Plan) {
  proved require is_workable(scene, plan)
  claim if succeeds {
    every task in report.artwork_tasks(scene, plan) { tell_or_fail(task) returned _ }
  }

  claim if succeeds {
    every warning in report.warnings(scene, plan) { tell_or_fail(warning) returned _ }
  }

  for task in report.artwork_tasks(scene, plan) { tell_or_fail(task) }
  for warning in report.warnings(scene, plan) { tell_or_fail(warning) }
}

// Prints a note on standard error. She mustn't get a sheet without it.
fn tell_or_fail(note: Str) {
  claim if succeeds {
    Stderr.write("cleanloop: {system.unquoted_line(note)}\n".bytes) returned :done
  }

  if Stderr.write("cleanloop: {system.unquoted_line(note)}\n") is :failed(_) {
    give_up(
      :lost_output,
      "there's no sheet, since its artwork changes and warnings couldn't be written",
    )
  }
}

// Prints a line about a failure on standard error. If it's lost, she still has the exit code.
fn try_to_tell(message: Str) { Log.line("cleanloop: {system.unquoted_line(message)}") }

fn give_up(failure: Failure, message: Str) -> never {
  try_to_tell(message)
  fail failure
}
