// How the animator's ranges may be stretched to take in a loop that they don't allow.
part proofs/stretch

import ./cost
import ./leeway { Leeway, WholeLeeway }
import ./numbers { Fraction, Positive, Whole, max_number }
import ./plan { Plan }
import ./rules { is_workable }
import ./scene { Cycle, Layer, Scene, Walk }
import ./values { Change, Value, count_in, has_value, number_in, range_of, total_in }

// Whether the scenes differ only in their ranges, as far as a loop can tell.
pub spec fn has_same_parts(scene: Scene, other: Scene) -> Bool {
  other.walk.steps == scene.walk.steps
    and other.cycles.size == scene.cycles.size
    and other.layers.size == scene.layers.size
    and every i in 0..scene.layers.size {
      (other.layers[i].pace is :ground) == (scene.layers[i].pace is :ground)
    }
}

// Whether `edited` is the scene after she has made these changes. Its ranges may be wider still.
pub spec fn takes_in(edited: Scene, scene: Scene, changes: [Change]) -> Bool {
  has_same_parts(scene, edited)
    and every value: Value {
      if has_value(scene, value) { range_of(edited, value).covers(range_of(scene, value)) }
    }
    and every change in changes {
      has_value(edited, change.value) and range_of(edited, change.value).has(change.to)
    }
}

// Whether `edited` leaves each locked value alone. The others may have any ranges above 0.
pub spec fn bends_only_unlocked(edited: Scene, scene: Scene) -> Bool {
  has_same_parts(scene, edited) and every value: Value {
    if has_value(scene, value) { may_become(range_of(scene, value), range_of(edited, value)) }
  }
}

spec fn may_become(range: Leeway, edited: Leeway) -> Bool {
  if range.is_locked() { range.covers(edited) } else { not edited.low.is_zero() }
}

// Whether the change is one that she may be advised to make.
pub spec fn is_allowed(scene: Scene, change: Change) -> Bool {
  has_value(scene, change.value)
    and not range_of(scene, change.value).is_locked()
    and 0 < change.to.numerator <= 1_000_000 * change.to.denominator
}

// A change for each value that the loop takes outside its range.
pub fn needed_for(scene: Scene, plan: Plan) -> List<Change> {
  proved require is_workable(loosened(scene), plan)
  claim every change in result { is_allowed(scene, change) }
  claim every edited: Scene {
    if takes_in(edited, scene, result) { is_workable(edited, plan) }
  } by {
    stretching_is_enough(scene, loosened(scene), edited, plan, result)
  }

  var changes = List<Change>()
  all = values.of(scene)
  for at, value in all {
    invariant every done in all[..at] { is_provided_for(scene, plan, done, changes) }

    to = number_in(scene, plan, value)
    proof a_number_outside_is_allowed(scene, plan, value)
    if not range_of(scene, value).has(to) { changes.push(Change { value, to }) }
  }

  prove every value: Value {
    if has_value(scene, value) { all.has(value) }
  }

  changes
}

// The scene with every unlocked value free to go as far as it could ever be stretched.
pub fn loosened(scene: Scene) -> Scene {
  claim never panics
  claim has_same_parts(scene, result)
  claim every value: Value {
    if has_value(scene, value) {
      is_loosest(range_of(scene, value), range_of(result, value), floor_of(value))
    }
  }

  walk = Walk {
    frames: loosened_whole(scene.walk.frames, least: 2),
    steps: scene.walk.steps,
    stride: loosened_rate(scene.walk.stride),
  }

  cycles = scene.cycles.map(cycle => Cycle { ..cycle, frames: loosened_whole(cycle.frames) })
  Scene { fps: scene.fps, walk, layers: scene.layers.map(loosened_layer), cycles }
}

fn loosened_layer(layer: Layer) -> Layer {
  Layer {
    name: layer.name,
    width: loosened_whole(layer.width),
    pace: if layer.pace is :speed(speed) { :speed(loosened_rate(speed)) } else { :ground },
  }
}

fn loosened_whole(range: WholeLeeway, least: Whole = 1) -> WholeLeeway {
  if not range.can_bend() { return range }
  WholeLeeway { low: least, wanted: range.wanted, high: max_number }
}

fn loosened_rate(range: Leeway) -> Leeway {
  if not range.can_bend() { return range }

  // Nothing that moves can be slower than one pixel in the longest loop.
  crawl = Fraction(1, max_number)
  low = if range.low.is_below(crawl) { range.low } else { crawl }
  Leeway { low, wanted: range.wanted, high: Fraction(max_number) }
}

// Of the numbers that `loose` has and `range` hasn't, this returns the one that's the smallest
// stretch and divides some number from `least` to `most`.
pub fn nearest_divisor(
  range: WholeLeeway,
  loose: WholeLeeway,
  least: Positive,
  most: Positive,
) -> Whole? {
  claim if result is some(n) { most / n * n >= least }
  claim if result is some(n) and loose.allows(range.low) and loose.allows(range.high) {
    loose.allows(n)
  }

  // Each step skips to the next number that has a different count of multiples.
  var below = range.low - 1, above = range.high + 1
  while below >= loose.low and most / below * below < least { below = most / (most / below + 1) }
  while above <= min(loose.high, most) and most / above * above < least {
    above = least.ceil_div(most / above)
  }

  if above > min(loose.high, most) {
    return if below >= loose.low { below } else { none }
  }

  if below < loose.low { return above }
  is_above_nearer =
    cost.of_whole(:artwork, range, above).is_below(cost.of_whole(:artwork, range, below))
  if is_above_nearer { above } else { below }
}
