// What makes a loop workable, in exact arithmetic. The solver is proved against these definitions.
import ./numbers { Whole, max_number }
import ./plan { Plan }
import ./scene { Cycle, Layer, Scene, Walk }
import ./scroll { Scroll, max_distance }

pub spec fn is_workable(scene: Scene, plan: Plan) -> Bool {
  walk_fits(scene.walk, plan.walk_frames, plan.frames)
    and cycles_fit(scene.cycles, plan.cycle_frames, plan.frames)
    and layers_fit(
      scene,
      plan.scrolls,
      plan.frames,
      plan.frames / plan.walk_frames * scene.walk.steps,
    )
    and farther_is_slower(plan.scrolls)
}

pub spec fn has_loop(scene: Scene, frames: Whole) -> Bool {
  any plan: Plan { is_workable(scene, plan) and plan.frames == frames }
}

pub spec fn has_no_loop(scene: Scene, max_frames: Int) -> Bool {
  every plan: Plan { not (is_workable(scene, plan) and plan.frames <= max_frames) }
}

pub spec fn has_no_loop_between(scene: Scene, shortest: Int, longest: Int) -> Bool {
  every plan: Plan {
    not (is_workable(scene, plan) and shortest <= plan.frames <= longest)
  }
}

// Whether she's spared redrawing her stride, if any loop of this length and timing would spare her.
pub spec fn redraws_only_if_it_must(scene: Scene, plan: Plan) -> Bool {
  steps = plan.frames / plan.walk_frames * scene.walk.steps
  keeps_stride(scene, plan.scrolls, steps) or every other: Plan {
    if other.frames == plan.frames and other.walk_frames == plan.walk_frames {
      not (is_workable(scene, other) and keeps_stride(scene, other.scrolls, steps))
    }
  }
}

// Whether the ground moves the wanted stride for each step.
pub spec fn keeps_stride(scene: Scene, scrolls: [Scroll], steps: Int) -> Bool {
  every i in 0..min(scene.layers.size, scrolls.size) {
    if scene.layers[i].pace is :ground {
      scene.walk.stride.wanted.is_exactly(scrolls[i].travel(), steps)
    }
  }
}

// The walk has an allowed length, plays a whole number of times, and lands each step on a frame.
pub spec fn walk_fits(walk: Walk, length: Int, frames: Int) -> Bool {
  walk.frames.allows(length) and frames % length == 0 and length % walk.steps == 0
}

pub spec fn cycles_fit(cycles: [Cycle], lengths: [Whole], frames: Int) -> Bool {
  lengths.size == cycles.size and every i in 0..cycles.size {
    cycles[i].frames.allows(lengths[i]) and frames % lengths[i] == 0
  }
}

pub spec fn layers_fit(scene: Scene, scrolls: [Scroll], frames: Int, steps: Int) -> Bool {
  scrolls.size == scene.layers.size and every i in 0..scrolls.size {
    layer_fits(scene.layers[i], scene.walk, scrolls[i], frames, steps)
  }
}

// The ground moves an allowed stride for each step, and any other layer an allowed speed for each
// frame.
pub spec fn layer_fits(layer: Layer, walk: Walk, scroll: Scroll, frames: Int, steps: Int) -> Bool {
  layer.width.allows(scroll.width) and match layer.pace {
    :ground => walk.stride.allows(scroll.travel(), steps)
    :speed(speed) => speed.allows(scroll.travel(), frames)
  }
}

// All layers travel for the same number of frames, so the one that travels less is slower.
pub spec fn farther_is_slower(scrolls: [Scroll]) -> Bool {
  every near in 0..scrolls.size {
    every far in near + 1..scrolls.size { scrolls[far].travel() < scrolls[near].travel() }
  }
}

// This is why positions can be worked out in 64 bits.
pub proof fn repeats_are_bounded(scene: Scene, plan: Plan, i: Size) {
  require is_workable(scene, plan), i < plan.scrolls.size
  claim plan.scrolls[i].repeats <= max_distance

  spec steps = plan.frames / plan.walk_frames * scene.walk.steps
  prove 0 <= steps <= plan.frames
  prove layer_fits(scene.layers[i], scene.walk, plan.scrolls[i], plan.frames, steps)
  prove plan.scrolls[i].travel() <= max_number * plan.frames
}
