// Why it's enough to compare two layers over one cycle of the quickest walk and of the slowest, and
// to add a scene's parts one at a time.
part of obstacle

spec fn rate_of(layer: Layer, walk: Walk) -> Leeway {
  if layer.pace is :speed(speed) { speed } else { walk.stride }
}

// How many times the layer moves by its rate in one cycle of the walk.
spec fn moves_of(layer: Layer, walk: Walk, length: Int) -> Int {
  if layer.pace is :ground { walk.steps } else { length }
}

spec fn gains(nearer: Layer, farther: Layer, walk: Walk, length: Int) -> Bool {
  near = rate_of(nearer, walk).high
  far = rate_of(farther, walk).low
  near.numerator * moves_of(nearer, walk, length) * far.denominator
    > far.numerator * moves_of(farther, walk, length) * near.denominator
}

proof fn a_lead_is_gained_in_each_walk(
  nearer: Layer,
  farther: Layer,
  walk: Walk,
  near: Scroll,
  far: Scroll,
  length: Whole,
  frames: Whole,
) {
  require may_scroll(nearer, walk, near, length, frames)
  require may_scroll(farther, walk, far, length, frames)
  require near.travel() > far.travel()
  claim gains(nearer, farther, walk, length)

  spec plays = frames / length
  spec fastest = rate_of(nearer, walk).high
  spec slowest = rate_of(farther, walk).low
  spec near_reach = fastest.numerator * moves_of(nearer, walk, length)
  spec far_reach = slowest.numerator * moves_of(farther, walk, length)
  prove near.travel() * fastest.denominator <= near_reach * plays
  prove far_reach * plays <= far.travel() * slowest.denominator
  prove near.travel() * fastest.denominator * slowest.denominator
    <= near_reach * plays * slowest.denominator
  prove far_reach * fastest.denominator * plays < near_reach * slowest.denominator * plays
}

proof fn an_extreme_walk_gains_too(
  nearer: Layer,
  farther: Layer,
  walk: Walk,
  quickest: Int,
  length: Int,
  slowest: Int,
) {
  require 0 < quickest <= length <= slowest, gains(nearer, farther, walk, length)
  claim gains(nearer, farther, walk, quickest) or gains(nearer, farther, walk, slowest)
}

// One cycle of the walk is a loop for a scene that has nothing else.
proof fn one_walk_is_a_loop(scene: Scene) {
  require scene.layers.is_empty(), scene.cycles.is_empty()
  claim every length: Whole {
    if walk_fits(scene.walk, length, length) { has_loop(scene, length) }
  } by {
    prove is_workable(scene, Plan {
      frames: length,
      walk_frames: length,
      scrolls: [],
      cycle_frames: [],
    })
  }
}

// A scene's loop is still one when the last of its layers and cycles are left out.
proof fn fewer_parts_loop_too(fewer: Scene, scene: Scene) {
  require fewer.walk == scene.walk
  require fewer.layers.size <= scene.layers.size, fewer.layers == scene.layers[..fewer.layers.size]
  require fewer.cycles.size <= scene.cycles.size, fewer.cycles == scene.cycles[..fewer.cycles.size]
  claim every plan: Plan {
    if is_workable(scene, plan) { has_loop(fewer, plan.frames) }
  } by {
    prove is_workable(fewer, Plan {
      ..plan,
      scrolls: plan.scrolls[..fewer.layers.size],
      cycle_frames: plan.cycle_frames[..fewer.cycles.size],
    })
  }
}
