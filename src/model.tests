// Compares the solver with a slow model that tries every combination, on small random scenes. The
// model shares no code with the solver. It counts speeds and strides in sixths of a pixel.
import random
import ./scene_file
import ./solver

const longest = 24

data Choice { low: Int, wanted: Int, high: Int }
data Strip { width: Choice, sixths: Choice }

// The strip at `ground` holds the stride in place of a speed.
data World { walk: Choice, steps: Int, strips: List<Strip>, ground: Int, bird: Choice }
data Answer { frames: Int, walk: Int, fits: List<Fit>, bird: Int }
data Fit { width: Int, repeats: Int }

fn random_choice(edit rng: random.Rng, wanted: Int, reach: Int, least: Int = 1) -> Choice {
  if rng.below(4) == 0 { return Choice { low: wanted, wanted, high: wanted } }
  low = max(wanted - rng.below(reach + 1), least)
  Choice { low, wanted, high: wanted + rng.below(reach + 1) }
}

// Neighbors' speeds overlap, so the layers often compete, and are sometimes out of order.
fn random_world(edit rng: random.Rng) -> World {
  steps = 1 + rng.below(3)
  step_frames = 2 + rng.below(2)
  count = 1 + rng.below(4)
  ground = rng.below(count)
  var strips = List<Strip>()
  for i in 0..count {
    speed = (count - i) * 4 + rng.below(7)
    pixels = 1 + rng.below(12)
    width = random_choice(edit rng, pixels, 2)
    sixths = random_choice(edit rng, if i == ground { speed * step_frames } else { speed }, 5)
    strips.push(Strip { width, sixths })
  }

  wingbeat = 1 + rng.below(5)
  bird = random_choice(edit rng, wingbeat, 1)
  World { walk: random_choice(edit rng, steps * step_frames, 2, 2), steps, strips, ground, bird }
}

fn Choice.written(self, suffix: Str = "") -> Text {
  if @low == @high { return "{@wanted}{suffix}" }
  "{@wanted}{suffix} ~ {@low}{suffix}..{@high}{suffix}"
}

fn World.written(self) -> Text {
  stride = @strips[@ground].sixths.written("/6")
  var text = "walk: frames {@walk.written()}, steps {@steps}, stride {stride}\n"
  for i, strip in @strips {
    text += if i == @ground {
      "ground: "
    } else {
      "layer {i}: speed {strip.sixths.written("/6")}, "
    }

    text += "width {strip.width.written()}\n"
  }

  "{text}cycle bird: frames {@bird.written()}"
}

// The allowed values that divide `frames`, closest first.
fn Choice.divisors(self, frames: Int) -> List<Int> {
  var found = List<Int>()
  for n in @low..=@high {
    if frames % n == 0 { found.push(n) }
  }

  found.sorted_by(n => (n - @wanted).abs())
}

// Tries every fit for each strip from `at` on, in order of preference, and backs up at a dead end.
fn World.fits(self, frames: Int, steps: Int, at: Int, nearer_distance: Int) -> List<Fit>? {
  strip = @strips.get(at) else return List<Fit>()
  times = if at == @ground { steps } else { frames }
  var options = List<Fit>()
  for width in strip.width.low..=strip.width.high {
    for repeats in 1..=strip.sixths.high * times / (6 * width) {
      if 6 * width * repeats >= strip.sixths.low * times and width * repeats < nearer_distance {
        options.push(Fit { width, repeats })
      }
    }
  }

  options.sort_by(fit => {
    resize = (fit.width - strip.width.wanted).abs()
    drift = (6 * fit.width * fit.repeats - strip.sixths.wanted * times).abs()
    if at == @ground { (drift, resize) } else { (resize, drift) }
  })

  for fit in options {
    if @fits(frames, steps, at + 1, fit.width * fit.repeats) is some(rest) { return [fit] + rest }
  }

  none
}

fn World.answer(self, frames: Int) -> Answer? {
  bird = try @bird.divisors(frames).first()
  for walk in @walk.divisors(frames).filter(n => n % @steps == 0) {
    fits = @fits(frames, frames / walk * @steps, 0, Int.max_value()) else continue
    return Answer { frames, walk, fits, bird }
  }

  none
}

fn Answer.is_at_start(self, frame: Int) -> Bool {
  frame % @walk == 0 and frame % @bird == 0 and @fits.all(fit => frame * fit.repeats % @frames == 0)
}

fn World.answers(self) -> List<Answer> {
  var answers = List<Answer>()
  for frames in 1..=longest {
    answer = @answer(frames) else continue
    if not frames.any_below(frame => frame > 0 and answer.is_at_start(frame)) {
      answers.push(answer)
    }
  }

  answers
}

fn solved(text: Str) -> List<Answer> {
  solver.shortest_loops(scene_file.parse(text), longest, longest).map(plan => Answer {
    frames: plan.frames,
    walk: plan.walk_frames,
    fits: plan.scrolls.map(scroll => Fit { width: scroll.width, repeats: scroll.repeats }),
    bird: plan.cycle_frames[0],
  })
}

test "the solver finds the same loops as trying everything" {
  var rng = random.new(1), solvable = 0
  for _ in 0..2_000 {
    world = random_world(edit rng)
    text = world.written()
    expected = world.answers()
    expect (text, solved(text)) == (text, expected)
    if not expected.is_empty() { solvable += 1 }
  }

  // Both outcomes have to be common for the comparison to mean much.
  expect 500 < solvable < 1_500
}
