// What the animator relies on, stated about the figures and poses that she's shown. Each follows
// from `is_workable`, so these also check that its definition asks for enough.
import ./plan { Plan }
import ./rules { is_workable }
import ./scene { Scene }
import ./sheet { pose_at }

pub proof fn everything_returns_to_its_start(scene: Scene, plan: Plan) {
  require is_workable(scene, plan)
  claim pose_at(plan, plan.frames) == pose_at(plan, 0)
}

pub proof fn no_frame_is_doubled_at_the_join(scene: Scene, plan: Plan) {
  require is_workable(scene, plan)
  claim pose_at(plan, plan.frames - 1) != pose_at(plan, 0)
}

// The ground's speed times the frames in a step is exactly the stride.
pub proof fn feet_do_not_slide(scene: Scene, plan: Plan) {
  require is_workable(scene, plan), scene.layers.any(layer => layer.pace is :ground)

  spec speed = plan.speed(scene.ground())
  spec stride = plan.stride(scene)
  claim speed.numerator * (plan.walk_frames / scene.walk.steps) * stride.denominator
    == stride.numerator * speed.denominator
  claim scene.walk.stride.allows(stride.numerator, stride.denominator)
  claim if scene.walk.stride.is_locked() { stride.equals(scene.walk.stride.wanted) }
}

pub proof fn depth_is_never_reversed(scene: Scene, plan: Plan, near: Size, far: Size) {
  require is_workable(scene, plan), near < far < scene.layers.size
  claim plan.speed(far).is_below(plan.speed(near))
}

pub proof fn locked_layers_do_not_change(scene: Scene, plan: Plan, i: Size) {
  require is_workable(scene, plan), i < scene.layers.size

  spec layer = scene.layers[i]
  claim if layer.width.is_locked() { plan.scrolls[i].width == layer.width.wanted }
  claim if layer.pace is :speed(speed) and speed.is_locked() { plan.speed(i).equals(speed.wanted) }
}

pub proof fn locked_cycles_do_not_change(scene: Scene, plan: Plan) {
  require is_workable(scene, plan)
  claim if scene.walk.frames.is_locked() { plan.walk_frames == scene.walk.frames.wanted }
  claim every i, cycle in scene.cycles {
    if cycle.frames.is_locked() { plan.cycle_frames[i] == cycle.frames.wanted }
  }
}
