// Random scenes for the tests. Each is kept both as plain numbers and as the text that an animator
// would write, so that a model never has to ask the program what a scene means.
import random

// Values are counted in these parts of a pixel or a frame, which hold any percentage of a sixth.
pub const unit = 60_000
const sixth = unit / 6

pub data Choice { low: Int, wanted: Int, high: Int, written: Text }

// The ground's rate is the stride, and any other strip's is its speed.
pub data Strip { name: Text, width: Choice, rate: Choice }
pub data Flipbook { name: Text, frames: Choice }

pub data World {
  walk: Choice,
  steps: Int,
  strips: List<Strip>,
  ground: Int,
  flipbooks: List<Flipbook>,
  longest: Int,
}

// The longer the loops, the wider the artwork and the longer the cycles, so that they're needed.
pub table Scale | longest: Int | step_frames: Int | width: Int | cycle_frames: Int {
  small         | 24           | 2                | 12         | 5
  large         | 360          | 11               | 200        | 12
}

// The whole numbers that are allowed, smallest first.
pub fn Choice.wholes(self) -> List<Int> {
  var found = List<Int>()
  for n in @low / unit..=@high / unit {
    if n * unit >= @low { found.push(n) }
  }

  found
}

// `wanted`, `reach` and `least` are counted in `size`, which is `unit` or `sixth`.
fn random_choice(edit rng: random.Rng, size: Int, wanted: Int, reach: Int, least: Int) -> Choice {
  suffix = if size == sixth { "/6" } else { "" }
  room = min(reach, wanted - least)
  (down, up, bend) = match rng.below(4) {
    0 => (0, 0, "")
    1 => {
      amount = rng.below(room + 1)
      (amount * size, amount * size, if amount == 0 { " ~ 0" } else { " ~ {amount}{suffix}" })
    }
    2 => {
      hundredths = rng.below(room * 10_000 / wanted + 1)
      amount = wanted * size * hundredths / 10_000
      (amount, amount, " ~ {hundredths / 100}.{(hundredths % 100).zero_pad(2)}%")
    }
    else => {
      below = rng.below(room + 1)
      above = rng.below(reach + 1)
      (below * size, above * size, " ~ {wanted - below}{suffix}..{wanted + above}{suffix}")
    }
  }

  middle = wanted * size
  Choice {
    low: middle - down,
    wanted: middle,
    high: middle + up,
    written: "{wanted}{suffix}{bend}",
  }
}

// The wanted length may not split into steps, but an allowed one does, or the scene is refused.
fn random_walk(edit rng: random.Rng, steps: Int, step_frames: Int) -> Choice {
  loop {
    wanted = steps * step_frames + rng.below(2)
    walk = random_choice(edit rng, unit, wanted, 2, 2)
    if walk.wholes().any(frames => frames % steps == 0) { return walk }
  }
}

// Neighbors' speeds overlap, so the layers often compete, and are sometimes out of order. The
// farthest is often still, and now and then so is another.
pub fn random_world(edit rng: random.Rng, scale: Scale) -> World {
  steps = 1 + rng.below(3)
  step_frames = 2 + rng.below(scale.step_frames)
  count = 1 + rng.below(4)
  ground = rng.below(count)
  var strips = List<Strip>()
  for i in 0..count {
    speed = (count - i) * 4 + rng.below(7)
    pixels = 1 + rng.below(scale.width)
    width = random_choice(edit rng, unit, pixels, 2, 1)
    rate = if i == ground {
      random_choice(edit rng, sixth, speed * step_frames, 5, 1)
    } else if rng.below(if i == count - 1 { 3 } else { 20 }) == 0 {
      Choice { low: 0, wanted: 0, high: 0, written: "0" }
    } else {
      random_choice(edit rng, sixth, speed, 5, 1)
    }

    strips.push(Strip { name: "strip{i}", width, rate })
  }

  var flipbooks = List<Flipbook>()
  for i in 0..rng.below(4) {
    wanted = 1 + rng.below(scale.cycle_frames)
    flipbooks.push(Flipbook {
      name: "flip{i}",
      frames: random_choice(edit rng, unit, wanted, 1, 1),
    })
  }

  walk = random_walk(edit rng, steps, step_frames)
  World { walk, steps, strips, ground, flipbooks, longest: scale.longest }
}

// The same with more layers, in any order, whose ranges are narrow but seldom locked. So a loop
// needs many changes, and the layers have to push each other aside.
pub fn crowded_world(edit rng: random.Rng, scale: Scale) -> World {
  var world = random_world(edit rng, scale)
  for i in world.strips.size..4 + rng.below(4) {
    pixels = 2 + rng.below(scale.width * 4)
    sixths = 2 + rng.below(24)
    speed = sixths * sixth
    at = rng.below(i + 1)
    if at <= world.ground { world.ground += 1 }
    world.strips.insert(at, Strip {
      name: "strip{i}",
      width: random_choice(edit rng, unit, pixels, 2, 1),
      rate: Choice {
        low: speed - 1,
        wanted: speed,
        high: speed + 1,
        written: "{sixths}/6 ~ 1/{unit}",
      },
    })
  }

  world
}

// Up to thirty layers that all bend a little. They share a few widths and speeds, so that many
// changes tie in size.
pub fn deep_world(edit rng: random.Rng) -> World {
  var strips = List<Strip>()
  for i in 0..10 + rng.below(21) {
    width = either_way(4 * (1 + rng.below(3)), "")
    strips.push(Strip { name: "strip{i}", width, rate: either_way(6 * (1 + rng.below(8)), "/6") })
  }

  if rng.below(2) == 0 { strips.sort_by(strip => -strip.rate.wanted) }
  ground = rng.below(strips.size)
  strips[ground].rate = either_way(6 * (2 + rng.below(15)), "/6")
  walk = random_walk(edit rng, 2, 2)
  World { walk, steps: 2, strips, ground, flipbooks: [], longest: 24 }
}

// A count of wholes, or of sixths if the suffix is "/6", that may bend by one.
fn either_way(count: Int, suffix: Str) -> Choice {
  size = if suffix.is_empty() { unit } else { sixth }
  Choice {
    low: (count - 1) * size,
    wanted: count * size,
    high: (count + 1) * size,
    written: "{count}{suffix} ~ 1{suffix}",
  }
}

pub fn World.written(self) -> Text {
  var text =
    "walk: frames {@walk.written}, steps {@steps}, stride {@strips[@ground].rate.written}\n"
  for i, strip in @strips {
    text += if i == @ground {
      "ground {strip.name}: width {strip.width.written}\n"
    } else {
      "layer {strip.name}: speed {strip.rate.written}, width {strip.width.written}\n"
    }
  }

  for flipbook in @flipbooks {
    text += "cycle {flipbook.name}: frames {flipbook.frames.written}\n"
  }

  text
}
