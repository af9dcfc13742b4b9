// These tests run the real main on a simulated machine, and so do those in command/.
import random
import server/scenarios { CommandResult, run_command, start_command, write_file }
import ./bending
import ./model
import ./printout
import ./worlds { Scale, World }

pub const tiny = """
  fps: 12
  walk: frames 6, stride 10
  ground path: width 21 ~ 1
  layer hills: width 7, speed 1 ~ 20%
  cycle bird: frames 4 ~ 1
  """

pub const country_walk: Str = embed "../examples/country-walk.scene"

// This loops every 96 frames.
pub const locked_walk = "walk: frames 24, stride 120\nground path: width 960\n"

// The only loop of this scene has this many frames.
fn scene_lasting(frames: Int) -> Text {
  "walk: frames {frames}, steps 1, stride 1\nground: width 1"
}

pub fn with_tool(commands: fn()) {
  scenarios.run(main, autostart: false, files: [("tiny", tiny)], commands)
}

fn with_length(length: Str, scene: Str) -> CommandResult {
  run_command("- --length {length}", input: scene)
}

pub fn told(messages: [Text]) -> Text { messages.map(message => "cleanloop: {message}\n").join("") }

// The messages on standard error, which must have nothing else on it.
pub fn messages_in(printed: CommandResult) -> List<Text> {
  messages = printed.stderr.lines().map(line => copy line.trim_prefix("cleanloop: "))
  expect printed.stderr == told(messages)
  messages
}

pub fn refusal(exit_code: u8, message: Str) -> CommandResult {
  CommandResult { exit_code, stderr: told([message]) }
}

pub fn sliding_feet(pick: Int, stride: Str) -> CommandResult {
  refusal(
    1,
    "loop {pick} has a stride of {stride} px, so the feet would slide in whole pixels. Lock the stride at a whole number",
  )
}

// `shortest` is the length of the loop that she should be told about, if there is one.
fn no_loop(limit: Str, reason: Str, shortest: Int?) -> CommandResult {
  var messages: List<Text> = ["no loop fits in {limit}: {reason}"]
  if shortest is some(frames) {
    messages.push("the shortest loop has {frames} frames, so --max-frames {frames} would find it")
  }

  CommandResult { exit_code: 1, stderr: told(messages) }
}

test "a scene with no loop exits with 1" with scenarios {
  with_tool(() => {
    expect run_command("tiny --max-frames 5") == no_loop("5 frames", "the walk alone is longer", 6)
  })
}

test "she's told of a longer loop that needs no bend" with scenarios {
  scene = "walk: frames 24, stride 120\nground path: width 960\n"
  options = each("", "--csv", "--pick 2")
  with_tool(() => {
    expect run_command("- --max-frames 50 {options}", input: scene) == CommandResult {
      exit_code: 1,
      stderr: told([
        "no loop fits in 50 frames: 24 frames would do for the walk, but path can't join in. Let a value bend further",
        "the shortest loop has 96 frames, so --max-frames 96 would find it",
      ]),
    }
  })
}

test "the search looks on to 100 times the limit, and never past a million" with scenarios {
  too_long = "the walk alone is longer"
  with_tool(() => {
    scene = "walk: frames 4, stride 20\nground path: width 1000\n"
    expect run_command("- --max-frames 1", input: scene) == no_loop("1 frame", too_long, 100)
    expect run_command("- --max-frames 1", input: scene_lasting(101))
      == no_loop("1 frame", too_long, none)

    // The length has no commas, so that it can be typed as it's shown.
    expect run_command("- --max-frames 999999", input: scene_lasting(1_000_000))
      == no_loop("999,999 frames", too_long, 1_000_000)

    // This one would loop in 1,000,001 frames.
    expect run_command(
      "- --max-frames 999999",
      input: "{scene_lasting(101)}\ncycle tide: frames 9901",
    )
      == no_loop(
        "999,999 frames",
        "101 frames would do for the walk and ground, but tide can't join in. Let a value bend further",
        none,
      )
  })
}

// She tries the limit that she was told, and the one below it.
fn expect_least_limit(world: World, frames: Int) {
  found = run_command("- --max-frames {frames} --no-sheet", input: world.written())
  expect found.exit_code == 0 and found.stdout.contains("\nLoop 1: {frames} frames, ")
  expect run_command("- --max-frames {frames - 1}", input: world.written()).exit_code == 1
}

test "the reason for having no loop is the model's, on random scenes" with scenarios {
  scale = each(Scale.all)
  with_tool(() => {
    var rng = random.new(4), reasons = List<Text>(), longer_loops = 0
    while reasons.size < 200 {
      var world = worlds.random_world(edit rng, scale)
      world.longest = 2 + rng.below(world.longest - 1)
      if not model.answers(world).is_empty() { continue }
      reason = model.reason(world)
      shortest = model.shortest_length(world, min(100 * world.longest, 1_000_000))
      expect run_command("- --max-frames {world.longest}", input: world.written())
        == no_loop("{world.longest} frames", reason, shortest)
      reasons.push(reason)
      if shortest is some(frames) {
        expect_least_limit(world, frames)
        longer_loops += 1
      }
    }

    expect longer_loops >= 5 and reasons.size - longer_loops >= 5
    for kind in ["is listed behind", "the walk alone", "but strip", "but flip"] {
      expect reasons.count(reason => reason.contains(kind)) >= 5
    }
  })
}

test "bad input exits with 2" with scenarios {
  with_tool(() => {
    expect run_command("missing") == refusal(2, "missing: no such file or folder")
    expect run_command("-", input: "\nground:") == refusal(2, "line 2: width is missing")
    expect run_command("-", input: "walk: frames 2, stride 1")
      == refusal(2, "the scene needs a line such as `ground path: width 960`")
    write_file("binary", [u8(255)])
    expect run_command("binary") == refusal(2, "the scene isn't UTF-8 text")
    expect run_command("tiny --loops 0").exit_code == 2
  })
}

test "a reader that goes away ends the tool with 141" with scenarios {
  with_tool(() => {
    process = start_command("tiny")
    process.close_output()
    expect process.wait_for_exit(1m) == 141
  })
}

// What she's told when no loop has a length that she asked for, in the order that it's printed.
data Explanation { heading: Text, wrong_order: Text?, nearest: List<Text>, advice: List<Text> }

fn explanation(length: Str, scene: Str) -> Explanation {
  printed = with_length(length, scene)
  expect (printed.exit_code, printed.stdout) == (1, "")
  var rest = messages_in(printed), nearest = List<Text>()
  heading = rest.remove(0)
  wrong_order: Text? = if rest[0].contains(" is listed behind ") { rest.remove(0) } else { none }
  while rest[0].starts_with("the nearest ") {
    nearest.push(rest.remove(0).trim_prefix("the nearest "))
  }

  Explanation { heading, wrong_order, nearest, advice: rest }
}

test "she's told of the nearest loops on either side, counting replays" with scenarios {
  with_tool(() => {
    expect explanation("200", locked_walk).nearest
      == ["shorter loop has 192 frames", "longer loop has 288 frames"]
    expect explanation("1153..1247", locked_walk).nearest
      == ["shorter loop has 1152 frames", "longer loop has 1248 frames"]
    expect explanation("95", locked_walk).nearest == ["longer loop has 96 frames"]
  })
}

test "that looks on to 100 times her longest length, and never past a million" with scenarios {
  with_tool(() => {
    expect explanation("2..3", scene_lasting(300)).nearest == ["longer loop has 300 frames"]
    expect explanation("2..3", scene_lasting(301)).nearest == []
    expect explanation("999999", scene_lasting(500_000)).nearest
      == ["shorter loop has 500000 frames", "longer loop has 1000000 frames"]
    expect explanation("1000000", scene_lasting(9901)).nearest == ["shorter loop has 990100 frames"]
  })
}

// The advice for a scene whose layers aren't said to be out of order.
fn advice_for(length: Str, scene: Str) -> List<Text> {
  explained = explanation(length, scene)
  expect explained.wrong_order is none
  explained.advice
}

fn cannot_fit(name: Str) -> Text { "{name} can't fit however far the unlocked values bend" }

fn misplaced(farther: Str, nearer: Str) -> Text {
  "{farther} is listed behind {nearer}, but can't be slower than it"
}

test "she's told when no bending would help" with scenarios {
  with_tool(() => {
    expect with_length("8s", "{locked_walk}layer clouds: width 3840, speed 0.4 ~ 25%\n")
      == CommandResult {
        exit_code: 1,
        stderr: told([
          "no loop has 192 frames",
          "the nearest longer loop has 7680 frames",
          cannot_fit("clouds"),
        ]),
      }

    expect with_length("200", locked_walk).stderr == told([
      "no loop has 200 frames",
      "the nearest shorter loop has 192 frames",
      "the nearest longer loop has 288 frames",
      cannot_fit("walk"),
    ])
  })
}

test "the part that's named is the first that can't join those before it" with scenarios {
  with_tool(() => {
    expect advice_for("24..95", locked_walk) == [cannot_fit("path")]

    // The bird fits 288 frames and the flag 480, but no length does for both.
    cycles = "cycle bird: frames 9\ncycle flag: frames 5\n"
    expect advice_for("1..500", cycles + locked_walk) == [cannot_fit("flag")]

    with_hedge = explanation("1..500", "{cycles}{locked_walk}layer hedge: width 9, speed 10")
    expect with_hedge.wrong_order == misplaced("hedge", "path")
    expect with_hedge.advice == [cannot_fit("hedge")]
  })
}

test "a range that holds one number is locked, however it's written" with scenarios {
  hills = each("width 7 ~ 5%, speed 2", "width 7, speed 2 ~ 0", "width 7 ~ 7..7, speed 2 ~ 4/2..2")
  with_tool(() => {
    expect advice_for("96", "{locked_walk}layer hills: {hills}") == [cannot_fit("hills")]
  })
}

test "no stretch takes a walk under 2 frames, or a speed to 0 or past a million" with scenarios {
  with_tool(() => {
    expect with_length("1", "walk: frames 3 ~ 1, steps 1, stride 1\nground: width 1").stderr
      == told(["no loop has 1 frame", "the nearest longer loop has 2 frames", cannot_fit("walk")])

    too_slow = explanation(
      "2",
      "walk: frames 2, stride 1/2\nground: width 1\nlayer sky: width 5 ~ 1, speed 2 ~ 1",
    )
    expect too_slow.wrong_order == misplaced("sky", "ground")
    expect too_slow.advice == [cannot_fit("sky")]

    too_fast = explanation(
      "2",
      "layer rail: width 5 ~ 1, speed 2 ~ 1\nwalk: frames 2, stride 1000000\nground: width 1",
    )
    expect too_fast.wrong_order == misplaced("ground", "rail")
    expect too_fast.advice == [cannot_fit("ground")]
  })
}

test "she's advised how to bend the country walk to 6s..10s" with scenarios {
  with_tool(() => {
    expect with_length("6s..10s {each("", "--csv", "--pick 2")}", country_walk) == CommandResult {
      exit_code: 1,
      stderr: told([
        "no loop has 144 to 240 frames",
        "the nearest longer loop has 384 frames",
        "192 frames would do with these changes:",
        "let hills speed go to 3 (+50%)",
      ]),
    }
  })
}

test "the advice spares the walk, even where a new stride would be the smaller change"
    with scenarios {
  with_tool(() => {
    expect advice_for("8s", "walk: frames 24, stride 180 ~ 3%\nground road: width 1920 ~ 5%\n")
      == ["192 frames would do with these changes:", "let road width go to 1483 (-22.76%)"]
  })
}

test "the changes come in the scene's order and words" with scenarios {
  scene = """
    cycle bird: frames 7 ~ 7..8
    layer fence: width 2000 ~ 1, speed 11
    ground path: width 200
    layer hills: width 1000 ~ 1, speed 11 ~ 1
    walk: frames 24 ~ 1, stride 120 ~ 1
    """
  with_tool(() => {
    expect advice_for("22", scene) == [
      "22 frames would do with these changes:",
      "let walk frames go to 22 (-8.33%)",
      "let walk stride go to 100 (-16.67%)",
      "let fence width go to 242 (-87.9%)",
      "let hills width go to 199 (-80.1%)",
      "let hills speed go to 9 1/22 (-17.77%)",
      "let bird frames go to 11 (+57.14%)",
    ]
  })
}

// Checks all that she's told against the models, and then follows the advice. It returns the
// changes, or else the line that says that none would do.
fn expect_advice(world: World, shortest: Int, longest: Int) -> List<Text> {
  length = "{shortest}..{longest}"
  explained = explanation(length, world.written())
  span = if shortest == longest { "{shortest}" } else { "{shortest} to {longest}" }
  expect explained.heading == "no loop has {span} frames"
  expect explained.wrong_order == model.wrong_order(world)
  expect explained.nearest == nearest_in_model(world, shortest, longest)

  best = bending.best_between(world, shortest, longest) else {
    expect explained.advice == [cannot_fit(bending.misfit(world, shortest, longest))]
    return explained.advice
  }

  expect explained.advice[0] == "{best.frames} frames would do with these changes:"
  changes = explained.advice[1..]
  (stretched, price) = printout.follow_advice(world, changes)
  expect (world.written(), price) == (world.written(), best.price)
  expect with_length("{length} --no-sheet", stretched).stdout
    .contains("\nLoop 1: {best.frames} frames, ")
  changes
}

fn nearest_in_model(world: World, shortest: Int, longest: Int) -> List<Text> {
  var nearest = List<Text>()
  if model.answers_between(world, 1, shortest - 1).last() is some(shorter) {
    nearest.push("shorter loop has {shorter.frames} frames")
  }

  if model.shortest_length(world, 100 * longest, from: longest + 1) is some(longer) {
    nearest.push("longer loop has {longer} frames")
  }

  nearest
}

fn advice_on_random_scenes(seed: u64, scale: Scale, count: Int) -> List<List<Text>> {
  var rng = random.new(seed), all = List<List<Text>>()
  while all.size < count {
    world = if rng.below(3) == 0 {
      worlds.random_world(edit rng, scale)
    } else {
      worlds.crowded_world(edit rng, scale)
    }

    shortest = 2 + rng.below(min(world.longest, 100))
    longest = shortest + rng.below(6)
    if model.shortest_length(world, longest, from: shortest) is not none { continue }
    all.push(expect_advice(world, shortest, longest))
  }

  all
}

test "the advice is as good as the model's, and following it finds a loop" with scenarios {
  set_time_limit(120s)
  (scale, count) = each((Scale.small, 1_000), (Scale.large, 300))
  with_tool(() => {
    all = advice_on_random_scenes(6, scale, count)
    expect all.count(lines => lines.size >= 5) >= 20
    for kind in ["walk frames", "walk stride", " width ", " speed ", "let flip", "walk can't"] {
      expect all.count(lines => lines.any(line => line.contains(kind))) >= 5
    }

    for part in ["strip", "flip"] { expect all.count(lines => lines[0].starts_with(part)) >= 5 }
  })
}

test "it also is for fresh scenes" (seed: u64) with scenarios {
  with_tool(() => { _ = advice_on_random_scenes(seed, :small, 3) })
}

test "and for deep scenes, whose changes often tie" with scenarios {
  set_time_limit(120s)
  with_tool(() => {
    var rng = random.new(7), counts = List<Int>()
    while counts.size < 100 {
      world = worlds.deep_world(edit rng)
      shortest = 4 + rng.below(world.longest)
      longest = shortest + rng.below(6)
      if model.shortest_length(world, longest, from: shortest) is not none { continue }
      counts.push(expect_advice(world, shortest, longest).size)
    }

    expect counts.count(changes => changes >= 15) >= 20
  })
}

test "a change of speed beats another change of the same size, even in a longer loop"
    with scenarios {
  scene = """
    walk: frames 24, stride 120
    ground path: width 240
    layer hills: width 96, speed 2 ~ 1.5..2
    cycle bird: frames 60 ~ 54..72
    """
  with_tool(() => {
    expect advice_for("48", scene)
      == ["48 frames would do with these changes:", "let bird frames go to 48 (-20%)"]
    expect advice_for("48..72", scene)
      == ["72 frames would do with these changes:", "let hills speed go to 1 1/3 (-33.33%)"]
  })
}

test "with --length, she's told of a layer that's listed in the wrong place" with scenarios {
  scene = """
    walk: frames 24, stride 120
    layer hills: width 640 ~ 10%, speed 2 ~ 25%
    ground path: width 960 ~ 5%
    """
  with_tool(() => {
    expect with_length("8s", scene) == CommandResult {
      exit_code: 1,
      stderr: told([
        "no loop has 192 frames",
        "path is listed behind hills, but can't be slower than it",
        "192 frames would do with these changes:",
        "let hills speed go to 10.015625 (+400.78%)",
      ]),
    }
  })
}
