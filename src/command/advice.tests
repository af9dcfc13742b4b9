// What she's told when no loop has a length that she asked for with --length.
import random
import server/scenarios { CommandResult }
import ../bending
import ../main {
  country_walk, flag_and_bird, locked_walk, messages_in, scene_lasting, told, with_length,
  with_tool,
}
import ../model
import ../printout
import ../worlds { Scale, World }

// What she's told when no loop has a length that she asked for, in the order that it's printed.
data Explanation { heading: Text, wrong_order: Text?, nearest: List<Text>, advice: List<Text> }

fn explanation(length: Str, scene: Str) -> Explanation {
  printed = with_length(length, scene)
  expect (printed.exit_code, printed.stdout) == (1, "")
  var rest = messages_in(printed), nearest = List<Text>()
  heading = rest.remove(0)
  wrong_order: Text? = if rest[0].contains(" is listed behind ") { rest.remove(0) } else { none }
  while rest[0].starts_with("the nearest ") {
    nearest.push(rest.remove(0).trim_prefix("the nearest "))
  }

  Explanation { heading, wrong_order, nearest, advice: rest }
}

// The advice for a scene whose layers aren't said to be out of order.
fn advice_for(length: Str, scene: Str) -> List<Text> {
  explained = explanation(length, scene)
  expect explained.wrong_order is none
  explained.advice
}

fn cannot_fit(name: Str) -> Text { "{name} can't fit however far the unlocked values bend" }

fn misplaced(farther: Str, nearer: Str) -> Text {
  "{farther} is listed behind {nearer}, but can't be slower than it"
}

// Checks all that she's told against the models, and then follows the advice. It returns the
// changes, or else the line that says that none would do.
fn expect_advice(world: World, shortest: Int, longest: Int) -> List<Text> {
  length = "{shortest}..{longest}"
  explained = explanation(length, world.written())
  span = if shortest == longest { "{shortest}" } else { "{shortest} to {longest}" }
  expect explained.heading == "no loop has {span} frames"
  expect explained.wrong_order == model.wrong_order(world)
  expect explained.nearest == nearest_in_model(world, shortest, longest)

  best = bending.best_between(world, shortest, longest) else {
    expect explained.advice == [cannot_fit(bending.misfit(world, shortest, longest))]
    return explained.advice
  }

  expect explained.advice[0] == "{best.frames} frames would do with these changes:"
  changes = explained.advice[1..]
  (stretched, price) = printout.follow_advice(world, changes)
  expect (world.written(), price) == (world.written(), best.price)
  expect with_length("{length} --no-sheet", stretched).stdout
    .contains("\nLoop 1: {best.frames} frames, ")
  changes
}

fn nearest_in_model(world: World, shortest: Int, longest: Int) -> List<Text> {
  var nearest = List<Text>()
  if model.answers_between(world, 1, shortest - 1).last() is some(shorter) {
    nearest.push("shorter loop has {shorter.frames} frames")
  }

  if model.shortest_length(world, 100 * longest, from: longest + 1) is some(longer) {
    nearest.push("longer loop has {longer} frames")
  }

  nearest
}

fn advice_on_random_scenes(seed: u64, scale: Scale, count: Int) -> List<List<Text>> {
  var rng = random.new(seed), all = List<List<Text>>()
  while all.size < count {
    world = if rng.below(3) == 0 {
      worlds.random_world(edit rng, scale)
    } else {
      worlds.crowded_world(edit rng, scale)
    }

    shortest = 2 + rng.below(min(world.longest, 100))
    longest = shortest + rng.below(6)
    if model.shortest_length(world, longest, from: shortest) is not none { continue }
    all.push(expect_advice(world, shortest, longest))
  }

  all
}

test "she's told of the nearest loops on either side, counting replays" with scenarios {
  with_tool(() => {
    expect explanation("200", locked_walk).nearest
      == ["shorter loop has 192 frames", "longer loop has 288 frames"]
    expect explanation("1153..1247", locked_walk).nearest
      == ["shorter loop has 1152 frames", "longer loop has 1248 frames"]
    expect explanation("95", locked_walk).nearest == ["longer loop has 96 frames"]
  })
}

test "a longer loop is sought up to 100 times her longest length, and never past a million"
    with scenarios {
  with_tool(() => {
    expect explanation("2..3", scene_lasting(300)).nearest == ["longer loop has 300 frames"]
    expect explanation("2..3", scene_lasting(301)).nearest == []
    expect explanation("999999", scene_lasting(500_000)).nearest
      == ["shorter loop has 500000 frames", "longer loop has 1000000 frames"]
    expect explanation("1000000", scene_lasting(9901)).nearest == ["shorter loop has 990100 frames"]
  })
}

test "with --length, she's told of a layer that's listed in the wrong place" with scenarios {
  scene = """
    walk: frames 24, stride 120
    layer hills: width 640 ~ 10%, speed 2 ~ 25%
    ground path: width 960 ~ 5%
    """
  with_tool(() => {
    expect with_length("8s", scene) == CommandResult {
      exit_code: 1,
      stderr: told([
        "no loop has 192 frames",
        "path is listed behind hills, but can't be slower than it",
        "192 frames would do with these changes:",
        "let hills speed go to 10.015625 (+400.78%)",
      ]),
    }
  })
}

test "she's told when no bending would help" with scenarios {
  with_tool(() => {
    expect with_length("8s", "{locked_walk}layer clouds: width 3840, speed 0.4 ~ 25%\n")
      == CommandResult {
        exit_code: 1,
        stderr: told([
          "no loop has 192 frames",
          "the nearest longer loop has 7680 frames",
          cannot_fit("clouds"),
        ]),
      }

    expect with_length("200", locked_walk).stderr == told([
      "no loop has 200 frames",
      "the nearest shorter loop has 192 frames",
      "the nearest longer loop has 288 frames",
      cannot_fit("walk"),
    ])
  })
}

test "the part that's named is the first that can't join those before it" with scenarios {
  with_tool(() => {
    expect advice_for("24..95", locked_walk) == [cannot_fit("path")]
    expect advice_for("1..100", flag_and_bird) == [cannot_fit("bird")]

    // The bird fits 288 frames and the flag 480, but no length does for both.
    cycles = "cycle bird: frames 9\ncycle flag: frames 5\n"
    expect advice_for("1..500", cycles + locked_walk) == [cannot_fit("flag")]

    with_hedge = explanation("1..500", "{cycles}{locked_walk}layer hedge: width 9, speed 10")
    expect with_hedge.wrong_order == misplaced("hedge", "path")
    expect with_hedge.advice == [cannot_fit("hedge")]
  })
}

test "a range that holds one number is locked, however it's written" with scenarios {
  hills = each("width 7 ~ 5%, speed 2", "width 7, speed 2 ~ 0", "width 7 ~ 7..7, speed 2 ~ 4/2..2")
  with_tool(() => {
    expect advice_for("96", "{locked_walk}layer hills: {hills}") == [cannot_fit("hills")]
  })
}

test "no stretch takes a walk under 2 frames, or a speed to 0 or past a million" with scenarios {
  with_tool(() => {
    expect with_length("1", "walk: frames 3 ~ 1, steps 1, stride 1\nground: width 1").stderr
      == told(["no loop has 1 frame", "the nearest longer loop has 2 frames", cannot_fit("walk")])

    too_slow = explanation(
      "2",
      "walk: frames 2, stride 1/2\nground: width 1\nlayer sky: width 5 ~ 1, speed 2 ~ 1",
    )
    expect too_slow.wrong_order == misplaced("sky", "ground")
    expect too_slow.advice == [cannot_fit("sky")]

    too_fast = explanation(
      "2",
      "layer rail: width 5 ~ 1, speed 2 ~ 1\nwalk: frames 2, stride 1000000\nground: width 1",
    )
    expect too_fast.wrong_order == misplaced("ground", "rail")
    expect too_fast.advice == [cannot_fit("ground")]
  })
}

test "she's advised how to bend the country walk to 6s..10s" with scenarios {
  with_tool(() => {
    expect with_length("6s..10s {each("", "--csv", "--pick 2")}", country_walk) == CommandResult {
      exit_code: 1,
      stderr: told([
        "no loop has 144 to 240 frames",
        "the nearest longer loop has 384 frames",
        "192 frames would do with these changes:",
        "let hills speed go to 3 (+50%)",
      ]),
    }
  })
}

test "the advice spares the walk, even where a new stride would be the smaller change"
    with scenarios {
  with_tool(() => {
    expect advice_for("8s", "walk: frames 24, stride 180 ~ 3%\nground road: width 1920 ~ 5%\n")
      == ["192 frames would do with these changes:", "let road width go to 1483 (-22.76%)"]
  })
}

test "the advice retimes the walk if no other change would do" with scenarios {
  scene = "walk: frames 24 ~ 2, stride 120\nground path: width 240\ncycle bird: frames 9 ~ 1\n"
  with_tool(() => {
    expect advice_for("28", scene) == [
      "28 frames would do with these changes:",
      "let walk frames go to 28 (+16.67%)",
      "let bird frames go to 7 (-22.22%)",
    ]
  })
}

test "the changes come in the scene's order and words" with scenarios {
  scene = """
    cycle bird: frames 7 ~ 7..8
    layer fence: width 2000 ~ 1, speed 11
    ground path: width 200
    layer hills: width 1000 ~ 1, speed 11 ~ 1
    walk: frames 24 ~ 1, stride 120 ~ 1
    """
  with_tool(() => {
    expect advice_for("22", scene) == [
      "22 frames would do with these changes:",
      "let walk frames go to 22 (-8.33%)",
      "let walk stride go to 100 (-16.67%)",
      "let fence width go to 242 (-87.9%)",
      "let hills width go to 199 (-80.1%)",
      "let hills speed go to 9 1/22 (-17.77%)",
      "let bird frames go to 11 (+57.14%)",
    ]
  })
}

test "a change of speed beats another change of the same size, even in a longer loop"
    with scenarios {
  scene = """
    walk: frames 24, stride 120
    ground path: width 240
    layer hills: width 96, speed 2 ~ 1.5..2
    cycle bird: frames 60 ~ 54..72
    """
  with_tool(() => {
    expect advice_for("48", scene)
      == ["48 frames would do with these changes:", "let bird frames go to 48 (-20%)"]
    expect advice_for("48..72", scene)
      == ["72 frames would do with these changes:", "let hills speed go to 1 1/3 (-33.33%)"]
  })
}

test "the advice is as good as the model's, and following it finds a loop" with scenarios {
  set_time_limit(120s)
  (scale, count) = each((Scale.small, 1_000), (Scale.large, 300))
  with_tool(() => {
    all = advice_on_random_scenes(6, scale, count)
    expect all.count(lines => lines.size >= 5) >= 20
    for kind in ["walk frames", "walk stride", " width ", " speed ", "let flip", "walk can't"] {
      expect all.count(lines => lines.any(line => line.contains(kind))) >= 5
    }

    for part in ["strip", "flip"] { expect all.count(lines => lines[0].starts_with(part)) >= 5 }
  })
}

test "the advice for freshly drawn scenes is as good as the model's" (seed: u64) with scenarios {
  with_tool(() => { _ = advice_on_random_scenes(seed, :small, 3) })
}

test "the advice for deep scenes, whose changes often tie, is as good as the model's"
    with scenarios {
  set_time_limit(120s)
  with_tool(() => {
    var rng = random.new(7), counts = List<Int>()
    while counts.size < 100 {
      world = worlds.deep_world(edit rng)
      shortest = 4 + rng.below(world.longest)
      longest = shortest + rng.below(6)
      if model.shortest_length(world, longest, from: shortest) is not none { continue }
      counts.push(expect_advice(world, shortest, longest).size)
    }

    expect counts.count(changes => changes >= 15) >= 20
  })
}
