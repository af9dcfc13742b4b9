// Describes loops for the animator.
import unicode
import ./lengths { Lengths }
import ./numbers { Fraction, Whole }
import ./plan { Plan }
import ./rules { has_no_loop_between, is_workable }
import ./scene { Scene }
import ./values { Change, Value, has_value, number_in, owner_of, range_of }

// One line for each loop, to choose between them.
pub fn overview(scene: Scene, plans: [Plan], asked: Lengths) -> Text {
  proved require every listed in plans { is_workable(scene, listed) and asked.has(listed.frames) }

  // The loop that's shown first is as short as any that she asked for.
  proved require plans.size > 0 and has_no_loop_between(scene, asked.shortest, plans[0].frames - 1)

  var rows: List<List<Text>> = [
    ["Loop", "Frames", "Seconds", "Steps", "Artwork changes", "Largest bend"],
  ]
  for index, plan in plans { rows.push(overview_row(scene, plan, index + 1)) }
  unicode.format_table(rows, [:right, :right, :right, :right, :right])
}

fn overview_row(scene: Scene, plan: Plan, number: Int) -> List<Text> {
  proved require is_workable(scene, plan)
  claim result[1] == "{plan.frames}" and result[3] == "{plan.frames / plan.step_frames(scene.walk)}"

  bent = changes(scene, plan)
  largest = match bent.max_by(change => percent(scene, change).abs()) {
    some(change) => {
      word = change.value.quantity().in_report
      "{owner_of(scene, change.value)} {word} {percent_text(scene, change)}"
    }
    none => "none"
  }

  tasks = bent.count(change => change.value.quantity().task is not none)
  steps = plan.steps(scene.walk)
  ["{number}", "{plan.frames}", seconds(scene, plan), "{steps}", "{tasks}", largest]
}

// All that's needed to set one loop up.
pub fn details(scene: Scene, plan: Plan, number: Int) -> Text {
  proved require is_workable(scene, plan)

  var heading = "Loop {number}: {plan.frames} frames, {seconds(scene, plan)} s at {scene.fps} fps, "
    + "{plan.steps(scene.walk).with_noun("step")} of {plan.stride(scene)} px\n"
  plays = plan.plays()
  if plays > 1 {
    heading += "This is a {plan.frames / plays}-frame loop played {plays} times.\n"
  }

  layers = unicode.format_table(layer_rows(scene, plan), [:left, :right, :right, :right])
  cycles = unicode.format_table(cycle_rows(scene, plan), [:left, :right, :right])
  var notes = artwork_tasks(scene, plan)
  if notes.is_empty() { notes.push("No artwork needs to change.") }
  notes += warnings(scene, plan)
  [heading, layers, cycles, notes.join("\n") + "\n"].join("\n")
}

fn layer_rows(scene: Scene, plan: Plan) -> List<List<Text>> {
  proved require is_workable(scene, plan)

  // Below the heading, each layer has a row with the figures that the promises are about.
  claim result.size == 1 + scene.layers.size
  claim every i, layer in scene.layers {
    row = result[1 + i]
    row[0] == layer.name
      and row[1] == "{plan.scrolls[i].width}"
      and row[2] == "{plan.scrolls[i].repeats}"
      and row[3] == "{plan.speed(i)}"
  }

  var rows: List<List<Text>> = [["Layer", "Width", "Repeats", "Px/frame"]]
  for i, layer in scene.layers {
    speed = plan.speed(i)
    remark: Text = match layer.pace {
      :ground => "(one stride per step)"
      :speed(range) => if speed.equals(range.wanted) { "" } else { "(wanted {range.wanted})" }
    }

    scroll = plan.scrolls[i]
    rows.push([layer.name, "{scroll.width}", "{scroll.repeats}", "{speed}", remark])
  }

  rows
}

// Whether the row shows a cycle of this length, with repeats that exactly fill the loop.
spec fn shows_cycle(row: [Text], name: Str, length: Whole, frames: Whole) -> Bool {
  repeats = frames / length
  row.size == 3
    and row[0] == name
    and row[1] == "{length}"
    and row[2] == "{repeats}"
    and repeats * length == frames
}

fn cycle_rows(scene: Scene, plan: Plan) -> List<List<Text>> {
  proved require is_workable(scene, plan)
  claim result.size == 2 + scene.cycles.size
  claim shows_cycle(result[1], "walk", plan.walk_frames, plan.frames)
  claim every i, cycle in scene.cycles {
    shows_cycle(result[2 + i], cycle.name, plan.cycle_frames[i], plan.frames)
  }

  var rows: List<List<Text>> = [["Cycle", "Frames", "Repeats"]]
  rows.push(["walk", "{plan.walk_frames}", "{plan.frames / plan.walk_frames}"])
  for i, length in plan.cycle_frames {
    rows.push([scene.cycles[i].name, "{length}", "{plan.frames / length}"])
  }

  rows
}

// A sentence for each change that the loop needs to her artwork.
pub fn artwork_tasks(scene: Scene, plan: Plan) -> List<Text> {
  proved require is_workable(scene, plan)
  claim every change in changes(scene, plan) {
    change.value.quantity() is :speed
      or (task_text(scene, change) is some(sentence) and result.has(sentence))
  }

  changes(scene, plan).filter_map(change => task_text(scene, change))
}

fn task_text(scene: Scene, change: Change) -> Text? {
  proved require has_value(scene, change.value)

  quantity = change.value.quantity()
  task = try quantity.task
  numbers = "from {range_of(scene, change.value).wanted} to {change.to} {quantity.unit}"
  "{task} {owner_of(scene, change.value)} {numbers} ({percent_text(scene, change)})."
}

// A sentence for each layer that won't look as fast as it is, nearest first.
pub fn warnings(scene: Scene, plan: Plan) -> List<Text> {
  proved require is_workable(scene, plan)
  claim result
    == range_list(0, scene.layers.size)
      .filter(i => 2 * plan.scrolls[i].travel() >= plan.scrolls[i].width * plan.frames)
      .map(i => warning_about(scene.layers[i].name))

  var found = List<Text>()
  for i, layer in scene.layers {
    half_width = Fraction(plan.scrolls[i].width, 2)
    if not plan.speed(i).is_below(half_width) { found.push(warning_about(layer.name)) }
  }

  found
}

pub fn warning_about(name: Str) -> Text {
  "Warning: {name} moves half its width or more in a frame, so it may seem to stand still or go backward."
}

// Whether the value is either unchanged or in the list.
spec fn lists(all: [Change], value: Value, wanted: Whole, actual: Whole) -> Bool {
  actual == wanted or all.has(Change { value, to: Fraction(actual) })
}

// Every value that differs from what was wanted.
fn changes(scene: Scene, plan: Plan) -> List<Change> {
  proved require is_workable(scene, plan)
  claim every change in result { has_value(scene, change.value) }

  // Artwork that has to change is never left out, or the loop wouldn't close as she has drawn it.
  claim lists(result, :walk_frames, scene.walk.frames.wanted, plan.walk_frames)
  claim every i, layer in scene.layers {
    lists(result, :width(i), layer.width.wanted, plan.scrolls[i].width)
  }

  claim every i, cycle in scene.cycles {
    lists(result, :cycle_frames(i), cycle.frames.wanted, plan.cycle_frames[i])
  }

  claim if scene.ground() returns ground and plan.stride(scene) returns stride {
    stride.equals(scene.walk.stride.wanted)
      or result.has(Change { value: :stride(ground), to: stride })
  }

  var found = List<Change>()
  all = values.of(scene)
  for at, value in all {
    invariant every done in all[..at] {
      range_of(scene, done).wanted
          .is_exactly(values.total_in(plan, done), values.count_in(scene, plan, done))
        or any change in found { change.is_for(scene, plan, done) }
    }

    to = number_in(scene, plan, value)
    if not to.equals(range_of(scene, value).wanted) { found.push(Change { value, to }) }
  }

  found
}

// How far the change is from what was wanted. A value of 0 is always locked, so this never divides
// by it.
fn percent(scene: Scene, change: Change) -> F64 {
  proved require has_value(scene, change.value)

  (change.to.to_float() / range_of(scene, change.value).wanted.to_float() - 1.0) * 100.0
}

pub fn percent_text(scene: Scene, change: Change) -> Text {
  proved require has_value(scene, change.value)

  size = percent(scene, change).abs().to_fixed(2).without_trailing_zeros()
  if size == "0" {
    "under 0.01%"
  } else if change.to.is_below(range_of(scene, change.value).wanted) {
    "-{size}%"
  } else {
    "+{size}%"
  }
}

fn seconds(scene: Scene, plan: Plan) -> Text {
  (F64(plan.frames) / scene.fps.to_float()).to_fixed(2).without_trailing_zeros()
}
