// How the animator's ranges may be stretched to take in a loop that they don't allow.
import ./leeway { Leeway, WholeLeeway }
import ./numbers { Fraction, Whole, max_number }
import ./scene { Cycle, Layer, Scene, Walk }

// The scene with every unlocked value free to go as far as it could ever be stretched.
pub fn loosened(scene: Scene) -> Scene {
  walk = Walk {
    frames: loosened_whole(scene.walk.frames, least: 2),
    steps: scene.walk.steps,
    stride: loosened_rate(scene.walk.stride),
  }

  cycles = scene.cycles.map(cycle => Cycle { ..cycle, frames: loosened_whole(cycle.frames) })
  Scene { fps: scene.fps, walk, layers: scene.layers.map(loosened_layer), cycles }
}

fn loosened_layer(layer: Layer) -> Layer {
  Layer {
    name: layer.name,
    width: loosened_whole(layer.width),
    pace: if layer.pace is :speed(speed) { :speed(loosened_rate(speed)) } else { :ground },
  }
}

fn loosened_whole(range: WholeLeeway, least: Whole = 1) -> WholeLeeway {
  if range.low == range.high { return range }
  WholeLeeway { low: least, wanted: range.wanted, high: max_number }
}

fn loosened_rate(range: Leeway) -> Leeway {
  if range.low.equals(range.high) { return range }

  // Nothing that moves can be slower than one pixel in the longest loop.
  crawl = Fraction(1, max_number)
  low = if range.low.is_below(crawl) { range.low } else { crawl }
  Leeway { low, wanted: range.wanted, high: Fraction(max_number) }
}
