// Says why a scene has no loop, so that the animator knows which value to loosen.
part proofs/obstacle

import ./leeway { Leeway }
import ./lengths { Lengths }
import ./numbers { Whole }
import ./plan { Plan }
import ./rules { has_loop, has_no_loop, has_no_loop_between, is_workable, layer_fits, walk_fits }
import ./scene { Layer, Scene, Walk }
import ./scroll { Scroll }
import ./solver

type Obstacle = out_of_order(nearer: Size, farther: Size) | misfit(Misfit)

// The first of the walk and the parts that can't fit with those before it. A scene's parts are its
// layers and then its cycles, numbered from 0. The walk and the parts before this one would loop in
// `frames`.
type Misfit = walk | part(number: Size, frames: Whole)

// Tells her why no loop fits in her limit, and of a higher limit that would find one.
pub fn explain(scene: Scene, max_frames: Whole, tell: fn(Str)) {
  proved require has_no_loop(scene, max_frames)

  tell("no loop fits in {max_frames.with_noun("frame")}: {reason_text(scene, max_frames)}")
  if solver.shortest_past(scene, max_frames) is some(frames) {
    tell("the shortest loop has {frames} frames, so --max-frames {frames} would find it")
  }
}

fn reason_text(scene: Scene, max_frames: Whole) -> Text {
  proved require has_no_loop(scene, max_frames)

  names = part_names(scene)
  match find(scene, max_frames) {
    :out_of_order(nearer, farther) => order_text(scene, nearer, farther)
    :misfit(:walk) => "the walk alone is longer"
    :misfit(:part(part, frames)) => {
      var fitted = "the walk"
      for name in names[..part] { fitted += " and {name}" }
      "{frames} frames would do for {fitted}, but {names[part]} can't join in. Let a value bend further"
    }
  }
}

// Names two layers whose order rules out a loop of any length, as `explain` would.
pub fn explain_order(scene: Scene) -> Text? {
  (nearer, farther) = try find_out_of_order(scene)
  order_text(scene, nearer, farther)
}

fn order_text(scene: Scene, nearer: Size, farther: Size) -> Text {
  "{scene.layers[farther].name} is listed behind {scene.layers[nearer].name}, but can't be slower than it"
}

// Names the misfit for the lengths that she asked for. It returns none if the whole scene has a
// loop of one of them.
pub fn misfit_name(scene: Scene, asked: Lengths) -> Text? {
  claim (result is not none) == has_no_loop_between(scene, asked.shortest, asked.longest)

  match try find_misfit(scene, asked) {
    :walk => "walk"
    :part(part, _) => part_names(scene)[part]
  }
}

fn part_names(scene: Scene) -> List<Text> {
  scene.layers.map(layer => layer.name) + scene.cycles.map(cycle => cycle.name)
}

fn find(scene: Scene, max_frames: Whole) -> Obstacle {
  claim if result is :out_of_order(nearer, farther) {
    nearer < farther < scene.layers.size
      and never_outruns(scene.layers[nearer], scene.layers[farther], scene.walk)
  }

  claim if result is :misfit(:walk) {
    every length in 1..=max_frames { not walk_fits(scene.walk, length, length) }
  }

  claim if result is :misfit(:part(part, frames)) {
    part < scene.layers.size + scene.cycles.size
      and frames <= max_frames
      and has_loop(first_parts(scene, part), frames)
      and has_no_loop(first_parts(scene, part + 1), max_frames)
  }

  if find_out_of_order(scene) is some((nearer, farther)) { return :out_of_order(nearer, farther) }
  misfit = find_misfit(scene, Lengths { shortest: 1, longest: max_frames })
    else panic("the whole scene has no loop")
  proof one_walk_is_a_loop(first_parts(scene, 0))
  :misfit(misfit)
}

// Starts from the walk alone, and adds the scene's parts until there's no loop of those lengths.
fn find_misfit(scene: Scene, asked: Lengths) -> Misfit? {
  claim (result is not none) == has_no_loop_between(scene, asked.shortest, asked.longest)
  claim if result is some(:walk) {
    has_no_loop_between(first_parts(scene, 0), asked.shortest, asked.longest)
  }

  claim if result is some(:part(part, frames)) {
    part < scene.layers.size + scene.cycles.size
      and asked.has(frames)
      and has_loop(first_parts(scene, part), frames)
      and has_no_loop_between(first_parts(scene, part + 1), asked.shortest, asked.longest)
  }

  proof fewer_parts_loop_too(first_parts(scene, 0), scene)
  var frames =
    solver.shortest_between(first_parts(scene, 0), asked.shortest, asked.longest) else return :walk

  // Adding a part can't make a shorter loop work, so each search starts where the last one ended.
  for part in 0..scene.layers.size + scene.cycles.size {
    invariant has_loop(first_parts(scene, part), frames)
      and has_no_loop_between(first_parts(scene, part), asked.shortest, frames - 1)

    joined = first_parts(scene, part + 1)
    proof fewer_parts_loop_too(joined, scene)
    proof fewer_parts_loop_too(first_parts(scene, part), joined)
    frames = solver.shortest_between(joined, frames, asked.longest) else return :part(part, frames)
  }

  none
}

// Returns the positions of a nearer layer and of a farther one that it can't outrun.
fn find_out_of_order(scene: Scene) -> (Size, Size)? {
  claim if result is some((nearer, farther)) {
    nearer < farther < scene.layers.size
      and never_outruns(scene.layers[nearer], scene.layers[farther], scene.walk)
  }

  for farther, far in scene.layers {
    nearer = scene.layers[..farther].find_last_where(near => not can_outrun(near, far, scene.walk))
      else continue
    return (nearer, farther)
  }

  none
}

// Whether the layer may scroll like this, in a loop of `frames` whose walk takes `length`.
spec fn may_scroll(layer: Layer, walk: Walk, scroll: Scroll, length: Whole, frames: Whole) -> Bool {
  walk_fits(walk, length, frames)
    and layer_fits(layer, walk, scroll, frames, frames / length * walk.steps)
}

// However the walk is timed and these two layers bend, in a loop of any length, the nearer one
// doesn't travel further.
spec fn never_outruns(nearer: Layer, farther: Layer, walk: Walk) -> Bool {
  every length: Whole, frames: Whole, near: Scroll, far: Scroll {
    if may_scroll(nearer, walk, near, length, frames)
        and may_scroll(farther, walk, far, length, frames) {
      near.travel() <= far.travel()
    }
  }
}

// The walk's timing sets the ground's speed, so this tries the quickest walk and the slowest.
fn can_outrun(nearer: Layer, farther: Layer, walk: Walk) -> Bool {
  claim result or never_outruns(nearer, farther, walk)

  quickest = walk.frames.low.round_up(walk.steps)
  slowest = walk.frames.high.round_down(walk.steps)
  prove every length: Whole, frames: Whole, near: Scroll, far: Scroll {
    if may_scroll(nearer, walk, near, length, frames)
        and may_scroll(farther, walk, far, length, frames)
        and near.travel() > far.travel() {
      gains(nearer, farther, walk, quickest) or gains(nearer, farther, walk, slowest)
    }
  } by {
    a_lead_is_gained_in_each_walk(nearer, farther, walk, near, far, length, frames)
    an_extreme_walk_gains_too(nearer, farther, walk, quickest, length, slowest)
  }

  can_gain(nearer, farther, walk, quickest) or can_gain(nearer, farther, walk, slowest)
}

// Whether the nearer layer at its fastest gets ahead of the farther at its slowest, in one walk.
fn can_gain(nearer: Layer, farther: Layer, walk: Walk, length: Whole) -> Bool {
  claim result == gains(nearer, farther, walk, length)

  near = solver.course_of(nearer, walk, length, walk.steps)
  far = solver.course_of(farther, walk, length, walk.steps)
  i128(near.rate.high.numerator) * near.count * far.rate.low.denominator
    > i128(far.rate.low.numerator) * far.count * near.rate.high.denominator
}

fn first_parts(scene: Scene, count: Size) -> Scene {
  claim never panics
  claim result.walk == scene.walk
  claim result.layers == scene.layers[..min(count, scene.layers.size)]
  claim result.cycles == scene.cycles[..(count - scene.layers.size).clamp(0, scene.cycles.size)]

  layers = scene.layers.first_items(count)
  Scene { ..scene, layers, cycles: scene.cycles.first_items(count - layers.size) }
}
