// Compares the solver with a slow model that tries every combination, on random scenes. The model
// shares no code with the solver.
import random
import ./scene_file
import ./solver
import ./worlds { Choice, Scale, World, random_world, unit }

pub data Answer { frames: Int, walk: Int, fits: List<Fit>, cycles: List<Int> }
pub data Fit { width: Int, repeats: Int }

// The allowed values that divide `frames`, closest first.
fn divisors(choice: Choice, frames: Int) -> List<Int> {
  choice.wholes().filter(n => frames % n == 0).sorted_by(n => (n * unit - choice.wanted).abs())
}

// Tries every fit for each strip from `at` on, in order of preference, and backs up at a dead end.
// With `keeps_stride`, it passes over the fits that bend the stride.
fn fits_from(
  world: World,
  frames: Int,
  steps: Int,
  at: Int,
  nearer_distance: Int,
  keeps_stride: Bool,
) -> List<Fit>? {
  strip = world.strips.get(at) else return List<Fit>()
  times = if at == world.ground { steps } else { frames }
  var options = List<Fit>()
  for width in strip.width.wholes() {
    for repeats in 0..=strip.rate.high * times / (unit * width) {
      if unit * width * repeats >= strip.rate.low * times and width * repeats < nearer_distance {
        options.push(Fit { width, repeats })
      }
    }
  }

  options.sort_by(fit => {
    resize = (fit.width * unit - strip.width.wanted).abs()
    drift = (unit * fit.width * fit.repeats - strip.rate.wanted * times).abs()
    if at == world.ground { (drift, resize) } else { (resize, drift) }
  })

  for fit in options {
    is_bent = unit * fit.width * fit.repeats != strip.rate.wanted * times
    if keeps_stride and at == world.ground and is_bent { continue }
    rest =
      fits_from(world, frames, steps, at + 1, fit.width * fit.repeats, keeps_stride) else continue
    return [fit] + rest
  }

  none
}

fn answer_for(world: World, frames: Int) -> Answer? {
  var cycles = List<Int>()
  for flipbook in world.flipbooks { cycles.push(try divisors(flipbook.frames, frames).first()) }
  for walk in divisors(world.walk, frames).filter(n => n % world.steps == 0) {
    steps = frames / walk * world.steps
    fits = fits_from(world, frames, steps, 0, Int.max_value(), keeps_stride: true)
      else fits_from(world, frames, steps, 0, Int.max_value(), keeps_stride: false)
      else continue
    return Answer { frames, walk, fits, cycles }
  }

  none
}

fn Answer.is_at_start(self, frame: Int) -> Bool {
  frame % @walk == 0
    and @cycles.all(length => frame % length == 0)
    and @fits.all(fit => frame * fit.repeats % @frames == 0)
}

// The first frame that's the same as frame 0.
pub fn Answer.period(self) -> Int {
  var frame = 1
  while not @is_at_start(frame) { frame += 1 }
  frame
}

// Every loop that --length should list, shortest first.
pub fn answers_between(world: World, shortest: Int, longest: Int) -> List<Answer> {
  var found = List<Answer>()
  for frames in shortest..=longest {
    if answer_for(world, frames) is some(answer) { found.push(answer) }
  }

  found
}

// Every loop that should be listed otherwise.
pub fn answers(world: World) -> List<Answer> {
  answers_between(world, 1, world.longest).filter(answer => answer.period() == answer.frames)
}

// Whether the strips fit in order when each goes as far as it can, nearest first.
fn has_room(world: World, frames: Int, steps: Int) -> Bool {
  var nearer_distance = Int.max_value()
  for at, strip in world.strips {
    times = if at == world.ground { steps } else { frames }
    most = min(strip.rate.high * times / unit, nearer_distance - 1)
    if most < 0 { return false }
    nearer_distance =
      strip.width.wholes().map(width => most / width * width).max() else return false
    if nearer_distance * unit < strip.rate.low * times { return false }
  }

  true
}

// Trying every fit is too slow for the lengths past a scene's limit, so this only asks whether
// there's one. `compare` checks it against `answers`.
pub fn shortest_length(world: World, longest: Int, from: Int = 1) -> Int? {
  walks = world.walk.wholes().filter(walk => walk % world.steps == 0)
  for frames in from..=longest {
    fits =
      walks.any(walk => frames % walk == 0 and has_room(world, frames, frames / walk * world.steps))
    if fits and world.flipbooks.all(book => not divisors(book.frames, frames).is_empty()) {
      return frames
    }
  }

  none
}

// How far a strip moves in one walk of this length, at this rate.
fn reach(world: World, at: Int, rate: Int, walk: Int) -> Int {
  rate * if at == world.ground { world.steps } else { walk }
}

fn may_be_slower(world: World, far: Int, near: Int) -> Bool {
  world.walk.wholes().filter(walk => walk % world.steps == 0).any(walk => {
    reach(world, far, world.strips[far].rate.low, walk)
      < reach(world, near, world.strips[near].rate.high, walk)
  })
}

// What the animator should be told about the layers' order, whatever lengths she asks for.
pub fn wrong_order(world: World) -> Text? {
  for far, strip in world.strips {
    for near in reverse 0..far {
      if may_be_slower(world, far, near) { continue }
      return "{strip.name} is listed behind {world.strips[near].name}, but can't be slower than it"
    }
  }

  none
}

// What she should be told about a scene that has no loop.
pub fn reason(world: World) -> Text {
  if wrong_order(world) is some(line) { return line }

  var partial = World { ..world, strips: [], flipbooks: [] }, fitted = "the walk"
  var shortest = answers(partial).first()?.frames else return "the walk alone is longer"
  for name in world.strips.map(strip => strip.name) + world.flipbooks.map(book => book.name) {
    if world.strips.get(partial.strips.size) is some(strip) {
      partial.strips.push(strip)
    } else {
      partial.flipbooks.push(world.flipbooks[partial.flipbooks.size])
    }

    advice = "but {name} can't join in. Let a value bend further"
    shortest = answers(partial).first()?.frames
      else return "{shortest} frames would do for {fitted}, {advice}"
    fitted += " and {name}"
  }

  panic("the scene has a loop")
}

fn solved(text: Str, longest: Int) -> List<Answer> {
  solver.shortest_loops(scene_file.parse(text), longest, longest).map(plan => Answer {
    frames: plan.frames,
    walk: plan.walk_frames,
    fits: plan.scrolls.map(scroll => Fit { width: scroll.width, repeats: scroll.repeats }),
    cycles: plan.cycle_frames.map(length => Int(length)),
  })
}

// Returns the shortest loop of each scene that has one.
fn compare(seed: u64, scale: Scale, count: Int) -> List<Answer> {
  var rng = random.new(seed), shortest = List<Answer>()
  for _ in 0..count {
    world = random_world(edit rng, scale)
    text = world.written()
    expected = answers(world)
    expect (text, solved(text, world.longest)) == (text, expected)
    expect shortest_length(world, world.longest) == expected.first()?.frames
    if expected.first() is some(first) { shortest.push(first) }
  }

  shortest
}

// Each kind of scene has to be common for the comparison to mean much.
fn expect_variety(shortest: [Answer]) {
  for count in 0..=3 {
    expect shortest.count(answer => answer.cycles.size == count) > 30
  }

  expect shortest.count(answer => answer.fits.any(fit => fit.repeats == 0)) > 30
}

test "the solver finds the same loops as trying everything" {
  shortest = compare(1, :small, 2_000)
  expect 500 < shortest.size < 1_500
  expect_variety(shortest)
}

test "the solver finds the same long loops as trying everything" {
  shortest = compare(2, :large, 1_000)
  expect 250 < shortest.size < 750
  expect shortest.count(answer => answer.frames > 100) > 100
  expect_variety(shortest)
}

test "the solver finds the same loops as trying everything, on freshly drawn scenes" (
  seed: u64,
  scale: Scale,
) {
  _ = compare(seed, scale, 5)
}
