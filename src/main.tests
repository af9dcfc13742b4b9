// What the command's tests share. They're in command/, with a file for each feature, and they run
// the real main on a simulated machine.
import server/scenarios { CommandResult, run_command }

pub const tiny = """
  fps: 12
  walk: frames 6, stride 10
  ground path: width 21 ~ 1
  layer hills: width 7, speed 1 ~ 20%
  cycle bird: frames 4 ~ 1
  """

pub const country_walk: Str = embed "../examples/country-walk.scene"

// This loops every 96 frames.
pub const locked_walk = "walk: frames 24, stride 120\nground path: width 960\n"

// The flag fits a loop of 48 frames, but the bird has to wait for 336.
pub const flag_and_bird = """
  walk: frames 24, stride 120
  ground path: width 480
  cycle flag: frames 8
  cycle bird: frames 7
  """

// The only loop of this scene has this many frames.
pub fn scene_lasting(frames: Int) -> Text {
  "walk: frames {frames}, steps 1, stride 1\nground: width 1"
}

pub fn with_tool(commands: fn()) {
  scenarios.run(main, autostart: false, files: [("tiny", tiny)], commands)
}

pub fn with_length(length: Str, scene: Str) -> CommandResult {
  run_command("- --length {length}", input: scene)
}

pub fn told(messages: [Text]) -> Text { messages.map(message => "cleanloop: {message}\n").join("") }

// The messages on standard error, which must have nothing else on it.
pub fn messages_in(printed: CommandResult) -> List<Text> {
  messages = printed.stderr.lines().map(line => copy line.trim_prefix("cleanloop: "))
  expect printed.stderr == told(messages)
  messages
}

pub fn refusal(exit_code: u8, message: Str) -> CommandResult {
  CommandResult { exit_code, stderr: told([message]) }
}

pub fn sliding_feet(pick: Int, stride: Str) -> CommandResult {
  refusal(
    1,
    "loop {pick} has a stride of {stride} px, so the feet would slide in whole pixels. Lock the stride at a whole number",
  )
}
