// What she's told when no loop fits in --max-frames.
import random
import server/scenarios { CommandResult, run_command }
import ../main { flag_and_bird, locked_walk, scene_lasting, told, with_tool }
import ../model
import ../worlds { Scale, World }

// `shortest` is the length of the loop that she should be told about, if there is one.
fn no_loop(limit: Str, reason: Str, shortest: Int?) -> CommandResult {
  var messages: List<Text> = ["no loop fits in {limit}: {reason}"]
  if shortest is some(frames) {
    messages.push("the shortest loop has {frames} frames, so --max-frames {frames} would find it")
  }

  CommandResult { exit_code: 1, stderr: told(messages) }
}

// She tries the limit that she was told, and the one below it.
fn expect_least_limit(world: World, frames: Int) {
  found = run_command("- --max-frames {frames} --no-sheet", input: world.written())
  expect found.exit_code == 0 and found.stdout.contains("\nLoop 1: {frames} frames, ")
  expect run_command("- --max-frames {frames - 1}", input: world.written()).exit_code == 1
}

test "a scene with no loop exits with 1" with scenarios {
  with_tool(() => {
    expect run_command("tiny --max-frames 5") == no_loop("5 frames", "the walk alone is longer", 6)
  })
}

test "a cycle that can't join in is named, after the parts that fit" with scenarios {
  with_tool(() => {
    expect run_command("- --max-frames 100", input: flag_and_bird) == no_loop(
      "100 frames",
      "48 frames would do for the walk and path and flag, but bird can't join in. Let a value bend further",
      336,
    )
  })
}

test "layers that are out of order have no loop in the default limit" with scenarios {
  with_tool(() => {
    expect run_command("-", input: "{locked_walk}layer hedge: width 240, speed 11 ~ 1") == no_loop(
      "1,000,000 frames",
      "hedge is listed behind path, but can't be slower than it",
      none,
    )
  })
}

test "she's told of a longer loop that needs no bend" with scenarios {
  scene = "walk: frames 24, stride 120\nground path: width 960\n"
  options = each("", "--csv", "--pick 2")
  with_tool(() => {
    expect run_command("- --max-frames 50 {options}", input: scene) == CommandResult {
      exit_code: 1,
      stderr: told([
        "no loop fits in 50 frames: 24 frames would do for the walk, but path can't join in. Let a value bend further",
        "the shortest loop has 96 frames, so --max-frames 96 would find it",
      ]),
    }
  })
}

test "the search looks on to 100 times the limit, and never past a million" with scenarios {
  too_long = "the walk alone is longer"
  with_tool(() => {
    scene = "walk: frames 4, stride 20\nground path: width 1000\n"
    expect run_command("- --max-frames 1", input: scene) == no_loop("1 frame", too_long, 100)
    expect run_command("- --max-frames 1", input: scene_lasting(101))
      == no_loop("1 frame", too_long, none)

    // The length has no commas, so that it can be typed as it's shown.
    expect run_command("- --max-frames 999999", input: scene_lasting(1_000_000))
      == no_loop("999,999 frames", too_long, 1_000_000)

    // This one would loop in 1,000,001 frames.
    expect run_command(
      "- --max-frames 999999",
      input: "{scene_lasting(101)}\ncycle tide: frames 9901",
    )
      == no_loop(
        "999,999 frames",
        "101 frames would do for the walk and ground, but tide can't join in. Let a value bend further",
        none,
      )
  })
}

test "the reason for having no loop is the model's, on random scenes" with scenarios {
  scale = each(Scale.all)
  with_tool(() => {
    var rng = random.new(4), reasons = List<Text>(), longer_loops = 0
    while reasons.size < 200 {
      var world = worlds.random_world(edit rng, scale)
      world.longest = 2 + rng.below(world.longest - 1)
      if not model.answers(world).is_empty() { continue }
      reason = model.reason(world)
      shortest = model.shortest_length(world, min(100 * world.longest, 1_000_000))
      expect run_command("- --max-frames {world.longest}", input: world.written())
        == no_loop("{world.longest} frames", reason, shortest)
      reasons.push(reason)
      if shortest is some(frames) {
        expect_least_limit(world, frames)
        longer_loops += 1
      }
    }

    expect longer_loops >= 5 and reasons.size - longer_loops >= 5
    for kind in ["is listed behind", "the walk alone", "but strip", "but flip"] {
      expect reasons.count(reason => reason.contains(kind)) >= 5
    }
  })
}
