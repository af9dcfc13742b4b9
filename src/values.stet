// The values in a scene that may bend: which they are, what they're called, and what a loop makes
// of them.
import ./leeway { Leeway }
import ./numbers { Fraction }
import ./plan { Plan }
import ./scene { Scene }

// Each has its layer's or its cycle's position. The stride is what the ground has for a speed.
pub type Value =
  | walk_frames
  | stride(ground: Size)
  | width(layer: Size)
  | speed(layer: Size)
  | cycle_frames(cycle: Size)

// A number that a value has to take for some loop.
pub data Change { value: Value, to: Fraction }

// The report and the advice each have their own word for a count of frames. `task` is what the
// animator has to do to her artwork when the quantity changes.
pub table Quantity | in_report: Str | in_advice: Str | task: Str?             | unit: Str {
  frames           | "length"       | "frames"       | "Retime"               | "frames"
  stride           | "stride"       | "stride"       | "Redraw the stride of" | "px"
  width            | "width"        | "width"        | "Resize"               | "px"
  speed            | "speed"        | "speed"        | none                   | "px/frame"
}

pub spec fn has_value(scene: Scene, value: Value) -> Bool {
  match value {
    :walk_frames => true
    :stride(i) => i < scene.layers.size and scene.layers[i].pace is :ground
    :width(i) => i < scene.layers.size
    :speed(i) => i < scene.layers.size and scene.layers[i].pace is not :ground
    :cycle_frames(i) => i < scene.cycles.size
  }
}

// Returns all of the scene's values, in the order that she's told about them.
pub fn of(scene: Scene) -> List<Value> {
  claim every value in result { has_value(scene, value) }
  claim result.has(:walk_frames)
  claim every i, layer in scene.layers {
    result.has(:width(i)) and result.has(if layer.pace is :ground { :stride(i) } else { :speed(i) })
  }

  claim every i in 0..scene.cycles.size { result.has(:cycle_frames(i)) }

  var all: List<Value> = [:walk_frames]
  for i, layer in scene.layers {
    invariant every done in 0..i {
      if scene.layers[done].pace is :ground { all.has(:stride(done)) }
    }

    if layer.pace is :ground { all.push(:stride(i)) }
  }

  for i, layer in scene.layers {
    all.push(:width(i))
    if layer.pace is not :ground { all.push(:speed(i)) }
  }

  for i in 0..scene.cycles.size { all.push(:cycle_frames(i)) }
  all
}

pub fn Value.quantity(self) -> Quantity {
  match self {
    :walk_frames | :cycle_frames(_) => :frames
    :stride(_) => :stride
    :width(_) => :width
    :speed(_) => :speed
  }
}

// The name of the walk, the layer or the cycle that the value belongs to.
pub fn owner_of(scene: Scene, value: Value) -> Str {
  proved require has_value(scene, value)
  claim never panics

  match value {
    :walk_frames | :stride(_) => "walk"
    :width(i) | :speed(i) => scene.layers[i].name
    :cycle_frames(i) => scene.cycles[i].name
  }
}

pub fn range_of(scene: Scene, value: Value) -> Leeway {
  proved require has_value(scene, value)
  claim never panics

  match value {
    :walk_frames => scene.walk.frames.as_fractions()
    :stride(_) => scene.walk.stride
    :width(i) => scene.layers[i].width.as_fractions()
    :speed(i) => if scene.layers[i].pace is :speed(speed) { speed } else { never }
    :cycle_frames(i) => scene.cycles[i].frames.as_fractions()
  }
}

// The number that the loop gives the value.
pub fn number_in(scene: Scene, plan: Plan, value: Value) -> Fraction {
  claim result.numerator == total_in(plan, value)
    and result.denominator == count_in(scene, plan, value)

  match value {
    :walk_frames => Fraction(plan.walk_frames)
    :stride(i) => Fraction(plan.scrolls[i].distance(), plan.steps(scene.walk))
    :width(i) => Fraction(plan.scrolls[i].width)
    :speed(i) => plan.speed(i)
    :cycle_frames(i) => Fraction(plan.cycle_frames[i])
  }
}

// For claims, that number is `total_in` divided by `count_in`.
pub spec fn total_in(plan: Plan, value: Value) -> Int {
  match value {
    :walk_frames => plan.walk_frames
    :width(i) => if i < plan.scrolls.size { plan.scrolls[i].width } else { 0 }
    :stride(i) | :speed(i) => if i < plan.scrolls.size { plan.scrolls[i].travel() } else { 0 }
    :cycle_frames(i) => if i < plan.cycle_frames.size { plan.cycle_frames[i] } else { 0 }
  }
}

pub spec fn count_in(scene: Scene, plan: Plan, value: Value) -> Int {
  match value {
    :stride(_) => plan.frames / plan.walk_frames * scene.walk.steps
    :speed(_) => plan.frames
    :walk_frames | :width(_) | :cycle_frames(_) => 1
  }
}

// Whether this change gives the value the number that the loop does.
pub spec fn Change.is_for(self, scene: Scene, plan: Plan, value: Value) -> Bool {
  @value == value
    and @to.numerator == total_in(plan, value)
    and @to.denominator == count_in(scene, plan, value)
}

spec fn is_told_as(
  scene: Scene,
  value: Value,
  owner: Str,
  quantity: Quantity,
  wanted: Fraction,
) -> Bool {
  has_value(scene, value)
    and owner_of(scene, value) == owner
    and value.quantity() == quantity
    and range_of(scene, value).wanted == wanted
}

// A sentence about her artwork has the right name and task, and the number that she wrote.
pub proof fn artwork_is_told_as_written(scene: Scene) {
  claim is_told_as(scene, :walk_frames, "walk", :frames, Fraction(scene.walk.frames.wanted))
  claim every i, layer in scene.layers {
    if layer.pace is :ground {
      is_told_as(scene, :stride(i), "walk", :stride, scene.walk.stride.wanted)
    }
  }

  claim every i, layer in scene.layers {
    is_told_as(scene, :width(i), layer.name, :width, Fraction(layer.width.wanted))
  }

  claim every i, cycle in scene.cycles {
    is_told_as(scene, :cycle_frames(i), cycle.name, :frames, Fraction(cycle.frames.wanted))
  }
}
