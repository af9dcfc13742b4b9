// Every figure in the report and the sheet, checked against the model on random scenes.
import random
import server/scenarios { run_command }
import ../main { messages_in, sliding_feet, with_tool }
import ../model
import ../printout
import ../worlds { Scale, World }

// Runs the command on the scene, with some of its loops listed and one of them picked. It prints
// the sheet in thousandths, and then in whole pixels. It returns false if that has to be refused.
fn expect_printout(world: World, loops: [model.Answer], search: Str, edit rng: random.Rng) -> Bool {
  count = 1 + rng.below(4)
  pick = 1 + rng.below(min(loops.size, 4))
  listed = loops.first_items(max(count, pick))
  for is_whole in [false, true] {
    var options = "- {search} --loops {count} --pick {pick}"
    if is_whole { options += " --whole-pixels" }
    printed = run_command(options, input: world.written())
    csv = run_command("{options} --csv", input: world.written())
    if is_whole and printout.uneven_stride(world, loops[pick - 1]) is some(stride) {
      expect printed == sliding_feet(pick, stride) and csv == printed
      return false
    }

    expect (printed.exit_code, printed.stderr) == (0, "")
    printout.expect_report(world, listed, pick, is_whole, printed.stdout)

    expect csv.exit_code == 0
    printout.expect_csv_notes(world, loops[pick - 1], messages_in(csv))
    expect csv.stdout.replace(`"`, "").lines().map(line => copy line)
      == printout.sheet_lines(world, loops[pick - 1], is_whole).map(line => line.replace(" ", ","))
  }

  true
}

test "every figure that's printed for a random scene is the model's" with scenarios {
  set_time_limit(120s)
  scale = each(Scale.all)
  with_tool(() => {
    var rng = random.new(3), checked = 0
    while checked < 150 {
      world = worlds.random_world(edit rng, scale)
      loops = model.answers(world)
      if loops.is_empty() { continue }
      if expect_printout(world, loops, "--max-frames {world.longest}", edit rng) { checked += 1 }
    }
  })
}

test "every figure that's printed for --length is the model's" with scenarios {
  set_time_limit(120s)
  scale = each(Scale.all)
  with_tool(() => {
    var rng = random.new(5), checked = 0, replays = 0
    while checked < 100 {
      world = worlds.random_world(edit rng, scale)
      shortest = 1 + rng.below(world.longest)
      longest = shortest + rng.below(world.longest / 2)
      loops = model.answers_between(world, shortest, longest)
      if loops.is_empty() { continue }
      if expect_printout(world, loops, "--length {shortest}..{longest}", edit rng) { checked += 1 }
      if loops.all(answer => answer.period() < answer.frames) { replays += 1 }
    }

    expect replays >= 5
  })
}
