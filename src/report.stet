// Describes loops for the animator.
import unicode
import ./numbers { Fraction, Whole }
import ./plan { Plan }
import ./scene { Scene }

// `task` is what the animator has to do to her artwork when this quantity bends.
table Quantity | task: Str?             | unit: Str {
  width        | "Resize"               | "px"
  length       | "Retime"               | "frames"
  stride       | "Redraw the stride of" | "px"
  speed        | none                   | "px/frame"
}

type Change { name: Text, quantity: Quantity, wanted: Fraction, actual: Fraction }

// One line for each loop, to choose between them.
pub fn overview(scene: Scene, plans: [Plan]) -> Text {
  var rows: List<List<Text>> = [
    ["Loop", "Frames", "Seconds", "Steps", "Artwork changes", "Largest bend"],
  ]
  for index, plan in plans {
    bent = changes(scene, plan)
    largest = match bent.max_by(change => change.percent().abs()) {
      some(change) => "{change.name} {change.quantity.name} {change.percent_text()}"
      none => "none"
    }

    tasks = bent.count(change => change.quantity.task is not none)
    steps = plan.steps(scene.walk)
    rows.push(["{index + 1}", "{plan.frames}", seconds(scene, plan), "{steps}", "{tasks}", largest])
  }

  unicode.format_table(rows, [:right, :right, :right, :right, :right])
}

// All that's needed to set one loop up.
pub fn details(scene: Scene, plan: Plan, number: Int) -> Text {
  heading = "Loop {number}: {plan.frames} frames, {seconds(scene, plan)} s at {scene.fps} fps, "
    + "{plan.steps(scene.walk).with_noun("step")} of {plan.stride(scene)} px\n"
  [heading, layer_table(scene, plan), cycle_table(scene, plan), artwork_tasks(scene, plan)].join(
    "\n"
  )
}

fn layer_table(scene: Scene, plan: Plan) -> Text {
  var rows: List<List<Text>> = [["Layer", "Width", "Repeats", "Px/frame"]]
  for i, layer in scene.layers {
    speed = plan.speed(i)
    remark: Text = match layer.pace {
      :ground => "(one stride per step)"
      :speed(asked) => if speed.equals(asked.wanted) { "" } else { "(wanted {asked.wanted})" }
    }

    scroll = plan.scrolls[i]
    rows.push([layer.name, "{scroll.width}", "{scroll.repeats}", "{speed}", remark])
  }

  unicode.format_table(rows, [:left, :right, :right, :right])
}

fn cycle_table(scene: Scene, plan: Plan) -> Text {
  var rows: List<List<Text>> = [["Cycle", "Frames", "Repeats"]]
  rows.push(["walk", "{plan.walk_frames}", "{plan.frames / plan.walk_frames}"])
  for i, length in plan.cycle_frames {
    rows.push([scene.cycles[i].name, "{length}", "{plan.frames / length}"])
  }

  unicode.format_table(rows, [:left, :right, :right])
}

fn artwork_tasks(scene: Scene, plan: Plan) -> Text {
  var text = ""
  for change in changes(scene, plan) {
    task = change.quantity.task else continue
    text += "{task} {change.name} from {change.wanted} to {change.actual} {change.quantity.unit}"
    text += " ({change.percent_text()}).\n"
  }

  if text.is_empty() { "No artwork needs to change.\n" } else { text }
}

// Every value that differs from what was wanted.
fn changes(scene: Scene, plan: Plan) -> List<Change> {
  walk = scene.walk
  var all: List<Change> = [
    Change.whole("walk", :length, walk.frames.wanted, plan.walk_frames),
    Change {
      name: "walk",
      quantity: :stride,
      wanted: walk.stride.wanted,
      actual: plan.stride(scene),
    },
  ]

  for i, layer in scene.layers {
    name = layer.name
    all.push(Change.whole(name, :width, layer.width.wanted, plan.scrolls[i].width))
    if layer.pace is :speed(speed) {
      all.push(Change { name, quantity: :speed, wanted: speed.wanted, actual: plan.speed(i) })
    }
  }

  for i, cycle in scene.cycles {
    all.push(Change.whole(cycle.name, :length, cycle.frames.wanted, plan.cycle_frames[i]))
  }

  all.filter(change => not change.actual.equals(change.wanted))
}

fn Change.whole(name: Str, quantity: Quantity, wanted: Whole, actual: Whole) -> Change {
  Change { name, quantity, wanted: Fraction(wanted), actual: Fraction(actual) }
}

// A value of 0 is always locked, so this never divides by it.
fn Change.percent(self) -> F64 { (@actual.to_float() / @wanted.to_float() - 1.0) * 100.0 }

fn Change.percent_text(self) -> Text {
  size = @percent().abs().to_fixed(2).without_trailing_zeros()
  if size == "0" {
    "under 0.01%"
  } else if @actual.is_below(@wanted) {
    "-{size}%"
  } else {
    "+{size}%"
  }
}

fn seconds(scene: Scene, plan: Plan) -> Text {
  (F64(plan.frames) / scene.fps.to_float()).to_fixed(2).without_trailing_zeros()
}
