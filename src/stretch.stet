// How the animator's ranges may be stretched to take in a loop that they don't allow.
import ./cost
import ./leeway { Leeway, WholeLeeway }
import ./numbers { Fraction, Positive, Whole, max_number }
import ./plan { Plan }
import ./scene { Cycle, Layer, Scene, Walk }

// A value in a scene, by its layer's or its cycle's position. The ground's rate is the walk's
// stride, and any other layer's is its speed.
pub type Value = walk_frames | width(Size) | rate(Size) | cycle_frames(Size)

// A change that stretches one value's range to take in one number.
pub data Stretch { value: Value, to: Fraction }

// A stretch for each value that the loop takes outside its range.
pub fn needed_for(scene: Scene, plan: Plan) -> List<Stretch> {
  values(scene)
    .map(value => Stretch { value, to: number_in(scene, plan, value) })
    .filter(each => not range_of(scene, each.value).has(each.to))
}

// In the order that the advice gives them.
fn values(scene: Scene) -> List<Value> {
  var all: List<Value> = [:walk_frames]
  for i, layer in scene.layers {
    if layer.pace is :ground { all.push(:rate(i)) }
  }

  for i, layer in scene.layers {
    all.push(:width(i))
    if layer.pace is not :ground { all.push(:rate(i)) }
  }

  for i in 0..scene.cycles.size { all.push(:cycle_frames(i)) }
  all
}

pub fn range_of(scene: Scene, value: Value) -> Leeway {
  match value {
    :walk_frames => scene.walk.frames.as_fractions()
    :width(i) => scene.layers[i].width.as_fractions()
    :rate(i) => if scene.layers[i].pace is :speed(speed) { speed } else { scene.walk.stride }
    :cycle_frames(i) => scene.cycles[i].frames.as_fractions()
  }
}

fn number_in(scene: Scene, plan: Plan, value: Value) -> Fraction {
  match value {
    :walk_frames => Fraction(plan.walk_frames)
    :width(i) => Fraction(plan.scrolls[i].width)
    :rate(i) if scene.layers[i].pace is :ground =>
      Fraction(plan.scrolls[i].distance(), plan.steps(scene.walk))
    :rate(i) => plan.speed(i)
    :cycle_frames(i) => Fraction(plan.cycle_frames[i])
  }
}

// The scene with every unlocked value free to go as far as it could ever be stretched.
pub fn loosened(scene: Scene) -> Scene {
  walk = Walk {
    frames: loosened_whole(scene.walk.frames, least: 2),
    steps: scene.walk.steps,
    stride: loosened_rate(scene.walk.stride),
  }

  cycles = scene.cycles.map(cycle => Cycle { ..cycle, frames: loosened_whole(cycle.frames) })
  Scene { fps: scene.fps, walk, layers: scene.layers.map(loosened_layer), cycles }
}

fn loosened_layer(layer: Layer) -> Layer {
  Layer {
    name: layer.name,
    width: loosened_whole(layer.width),
    pace: if layer.pace is :speed(speed) { :speed(loosened_rate(speed)) } else { :ground },
  }
}

fn loosened_whole(range: WholeLeeway, least: Whole = 1) -> WholeLeeway {
  if range.low == range.high { return range }
  WholeLeeway { low: least, wanted: range.wanted, high: max_number }
}

fn loosened_rate(range: Leeway) -> Leeway {
  if range.low.equals(range.high) { return range }

  // Nothing that moves can be slower than one pixel in the longest loop.
  crawl = Fraction(1, max_number)
  low = if range.low.is_below(crawl) { range.low } else { crawl }
  Leeway { low, wanted: range.wanted, high: Fraction(max_number) }
}

// Of the numbers that `loose` has and `range` hasn't, this returns the one that's the smallest
// stretch and divides some number from `least` to `most`.
pub fn nearest_divisor(
  range: WholeLeeway,
  loose: WholeLeeway,
  least: Positive,
  most: Positive,
) -> Whole? {
  // Each step skips to the next number that has a different count of multiples.
  var below = range.low - 1, above = range.high + 1
  while below >= loose.low and most / below * below < least { below = most / (most / below + 1) }
  while above <= min(loose.high, most) and most / above * above < least {
    above = least.ceil_div(most / above)
  }

  if above > min(loose.high, most) {
    return if below >= loose.low { below } else { none }
  }

  if below < loose.low { return above }
  is_above_nearer =
    cost.of_whole(:artwork, range, above).is_below(cost.of_whole(:artwork, range, below))
  if is_above_nearer { above } else { below }
}
