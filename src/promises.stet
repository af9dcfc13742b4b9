// What the animator relies on, stated about the figures and poses that she's shown. Each follows
// from `is_workable`, so these also check that its definition asks for enough.
part proofs/promises

import ./numbers { Natural, Whole }
import ./plan { Plan }
import ./report { warning_about, warnings }
import ./rules { has_no_loop, is_workable }
import ./scene { Scene }
import ./scroll { Scroll }
import ./sheet { pose_at, whole_pixel, would_slide }
import ./solver

pub proof fn everything_returns_to_its_start(scene: Scene, plan: Plan) {
  require is_workable(scene, plan)
  claim pose_at(plan, plan.frames) == pose_at(plan, 0)
}

pub proof fn no_frame_is_doubled_at_the_join(scene: Scene, plan: Plan) {
  require is_workable(scene, plan)
  claim pose_at(plan, plan.frames - 1) != pose_at(plan, 0)
}

// From any frame to the next, and from the last back to the first, no drawing is held or skipped.
pub proof fn drawings_follow_in_order(scene: Scene, plan: Plan, frame: Natural) {
  require is_workable(scene, plan), frame < plan.frames

  spec now = pose_at(plan, frame)
  spec next = pose_at(plan, (frame + 1) % plan.frames)
  claim next.walk == (now.walk + 1) % plan.walk_frames
  claim every i, length in plan.cycle_frames { next.cycles[i] == (now.cycles[i] + 1) % length }
}

// From any frame to any later one, even across the join, a layer moves at exactly the speed that's
// reported for it. The offsets and the speed are counted in the same parts of a pixel.
pub proof fn layers_scroll_evenly(scene: Scene, plan: Plan, i: Size, frame: Natural, wait: Whole) {
  require is_workable(scene, plan), i < scene.layers.size, frame < plan.frames

  spec speed = plan.speed(i)
  spec now = pose_at(plan, frame).offsets[i]
  spec later = pose_at(plan, (frame + wait) % plan.frames).offsets[i]
  spec parts = speed.denominator
  claim later.numerator
      == (now.numerator + wait * speed.numerator) % (plan.scrolls[i].width * parts)
    and now.denominator == parts
    and later.denominator == parts
}

// In whole pixels, a layer is shown inside its artwork, and within half a pixel of where its
// reported speed has taken it. The gap is measured the short way round, since the artwork repeats.
pub proof fn whole_pixels_never_drift(scene: Scene, plan: Plan, i: Size, frame: Natural) {
  require is_workable(scene, plan), i < scene.layers.size, frame < plan.frames

  spec speed = plan.speed(i)
  spec parts = speed.denominator
  spec width = plan.scrolls[i].width
  spec shown = whole_pixel(pose_at(plan, frame).offsets[i], width)
  spec gap = (shown * parts - frame * speed.numerator % (width * parts)).abs()
  claim 0 <= shown < width
  claim 2 * min(gap, width * parts - gap) <= parts
}

// The ground's speed times the frames in a step is exactly the stride. With the promise above,
// that's how far the ground moves between any two frames that are a step apart.
pub proof fn feet_do_not_slide(scene: Scene, plan: Plan) {
  require is_workable(scene, plan), scene.layers.any(layer => layer.pace is :ground)

  spec speed = plan.speed(scene.ground())
  spec stride = plan.stride(scene)
  claim speed.numerator * plan.step_frames(scene.walk) * stride.denominator
    == stride.numerator * speed.denominator
  claim scene.walk.stride.allows(stride.numerator, stride.denominator)
  claim if scene.walk.stride.is_locked() { stride.equals(scene.walk.stride.wanted) }
}

// On any sheet that can be printed in whole pixels, the row that's a step after any other, even
// across the join, shows the ground exactly one stride further on.
pub proof fn feet_do_not_slide_in_whole_pixels(scene: Scene, plan: Plan, frame: Natural) {
  require is_workable(scene, plan), scene.layers.any(layer => layer.pace is :ground)
  require not would_slide(scene, plan, :whole_pixels), frame < plan.frames

  spec ground = scene.ground()
  spec width = plan.scrolls[ground].width
  spec stride = plan.stride(scene)
  spec next = (frame + plan.step_frames(scene.walk)) % plan.frames
  claim if pose_at(plan, frame) returns now and pose_at(plan, next) returns later {
    whole_pixel(later.offsets[ground], width) * stride.denominator
      == (whole_pixel(now.offsets[ground], width) * stride.denominator + stride.numerator)
        % (width * stride.denominator)
  }

  prove if pose_at(plan, frame) returns now {
    whole_pixel(now.offsets[ground], width) == pixel_at(plan.scrolls[ground], plan.frames, frame)
  }

  prove if pose_at(plan, next) returns later {
    whole_pixel(later.offsets[ground], width) == pixel_at(plan.scrolls[ground], plan.frames, next)
  }

  a_whole_stride_is_kept(scene, plan, ground, frame)
}

pub proof fn depth_is_never_reversed(scene: Scene, plan: Plan, near: Size, far: Size) {
  require is_workable(scene, plan), near < far < scene.layers.size
  claim plan.speed(far).is_below(plan.speed(near))
}

pub proof fn locked_layers_do_not_change(scene: Scene, plan: Plan, i: Size) {
  require is_workable(scene, plan), i < scene.layers.size

  spec layer = scene.layers[i]
  claim if layer.width.is_locked() { plan.scrolls[i].width == layer.width.wanted }
  claim if layer.pace is :speed(speed) and speed.is_locked() { plan.speed(i).equals(speed.wanted) }
}

pub proof fn locked_cycles_do_not_change(scene: Scene, plan: Plan) {
  require is_workable(scene, plan)
  claim if scene.walk.frames.is_locked() { plan.walk_frames == scene.walk.frames.wanted }
  claim every i, cycle in scene.cycles {
    if cycle.frames.is_locked() { plan.cycle_frames[i] == cycle.frames.wanted }
  }
}

// Unless she's warned, a layer that moves is seen to go forward: it shifts by less than half its
// width, so the next copy of the artwork is never the closer match.
pub proof fn an_unwarned_layer_looks_right(scene: Scene, plan: Plan, i: Size) {
  require is_workable(scene, plan), i < scene.layers.size, plan.scrolls[i].repeats > 0

  spec shift = pose_at(plan, 1).offsets[i]
  spec scroll = plan.scrolls[i]
  claim warnings(scene, plan).has(warning_about(scene.layers[i].name))
    or 0 < 2 * shift.numerator < scroll.width * shift.denominator

  // The warnings are picked from a list of every layer's position, which has this one.
  prove range_list(0, scene.layers.size)[i] == i
}

// When she runs the search again, the limit that she was told finds a loop, and no lower one does.
pub proof fn the_advised_limit_is_the_least(
  scene: Scene,
  tried: Whole,
  limit: Whole,
  count: Whole,
) {
  require has_no_loop(scene, tried)
  claim if solver.shortest_past(scene, tried) is some(advised) {
    (solver.shortest_loops(scene, limit, count).size > 0) == (limit >= advised)
  }
}
