// Says why a scene has no loop, so that the animator knows which value to loosen.
import ./numbers { Whole }
import ./scene { Layer, Scene, Walk }
import ./solver

// The search has to have failed for this scene and this limit.
pub fn explain(scene: Scene, max_frames: Whole) -> Text {
  for i, farther in scene.layers {
    nearer = scene.layers[..i].last_where(layer => not can_outrun(layer, farther, scene.walk))
      else continue
    return "{farther.name} is listed behind {nearer.name}, but can't be slower than it"
  }

  first_misfit(scene, max_frames)
}

// The walk's timing sets the ground's speed, so this tries the quickest walk and the slowest.
fn can_outrun(nearer: Layer, farther: Layer, walk: Walk) -> Bool {
  [walk.frames.low.round_up(walk.steps), walk.frames.high.round_down(walk.steps)].any(frames => {
    near = solver.course_of(nearer, walk, frames, walk.steps)
    far = solver.course_of(farther, walk, frames, walk.steps)
    i128(near.rate.high.numerator) * near.count * far.rate.low.denominator
      > i128(far.rate.low.numerator) * far.count * near.rate.high.denominator
  })
}

// Starts from the walk alone, and adds the scene's parts until one of them doesn't fit.
fn first_misfit(scene: Scene, max_frames: Whole) -> Text {
  names = scene.layers.map(layer => layer.name) + scene.cycles.map(cycle => cycle.name)
  var frames = shortest_with_parts(scene, 0, max_frames) else return "the walk alone is longer"
  var fitted = "the walk"
  for i, name in names {
    frames = shortest_with_parts(scene, i + 1, max_frames)
      else return "{frames} frames would do for {fitted}, but {name} can't join in. Let a value bend further"
    fitted += " and {name}"
  }

  panic("the whole scene has no loop")
}

// The parts are the layers and then the cycles.
fn shortest_with_parts(scene: Scene, count: Size, max_frames: Whole) -> Whole? {
  layers = scene.layers.first_items(count)
  cycles = scene.cycles.first_items(count - layers.size)
  solver.shortest_loops(Scene { ..scene, layers, cycles }, max_frames, 1).first()?.frames
}
