// Tries each loop length in turn, shortest first.
import ./leeway { Leeway }
import ./lengths { Lengths }
import ./numbers { Fraction, Positive, Whole, max_number }
import ./plan { Plan }
import ./rules {
  cycles_fit, farther_is_slower, has_loop, has_no_loop_between, is_workable, keeps_stride,
  layer_fits, layers_fit, redraws_only_if_it_must,
}
import ./scene { Cycle, Layer, Scene, Walk }
import ./scroll { Course, Scroll }

// When no loop fits in the limit, the search looks on to this many times that limit.
const look_ahead = 100

// Returns up to `count` loops, each of a different length.
pub fn shortest_loops(scene: Scene, max_frames: Whole, count: Whole) -> List<Plan> {
  claim never panics
  claim every found in result { is_workable(scene, found) and found.frames <= max_frames }
  claim every found in result { redraws_only_if_it_must(scene, found) }
  claim every i in 1..result.size { result[i - 1].frames < result[i].frames }

  // If there's any workable loop, one is found, and the first is as short as any.
  claim every other: Plan {
    if is_workable(scene, other) and other.frames <= max_frames {
      result.size > 0 and result[0].frames <= other.frames
    }
  }

  var plans = List<Plan>()
  for frames in 1..max_frames + 1 {
    invariant every found in plans { is_workable(scene, found) and found.frames < frames }

    // No workable loop has been passed over while the list was empty.
    invariant every other: Plan {
      if is_workable(scene, other) and other.frames < frames {
        plans.size > 0 and plans[0].frames <= other.frames
      }
    }

    found = plan_for(scene, frames) else continue
    if plans.is_empty() or found.plays() <= 1 { plans.push(found) }
    if plans.size == count { break }
  }

  plans
}

// Returns up to `count` loops of the lengths that she asked for. Replays count here, since she has
// the time to fill.
pub fn loops_lasting(scene: Scene, asked: Lengths, count: Whole) -> List<Plan> {
  claim never panics
  claim every found in result { is_workable(scene, found) and asked.has(found.frames) }
  claim every found in result { redraws_only_if_it_must(scene, found) }
  claim every i in 1..result.size { result[i - 1].frames < result[i].frames }
  claim has_no_loop_between(
    scene,
    asked.shortest,
    (result.first()?.frames else asked.longest + 1) - 1,
  )

  var plans = List<Plan>()
  for frames in asked.shortest..asked.longest + 1 {
    if plan_for(scene, frames) is some(found) { plans.push(found) }
    if plans.size == count { break }
  }

  plans
}

// Carries on from a search that found nothing, and returns the next loop's length.
pub fn shortest_past(scene: Scene, max_frames: Whole) -> Whole? {
  claim never panics

  spec horizon = min(100 * max_frames, 1_000_000)
  claim if result is some(frames) {
    max_frames < frames <= horizon
      and has_loop(scene, frames)
      and has_no_loop_between(scene, max_frames + 1, frames - 1)
  }

  claim if result is none { has_no_loop_between(scene, max_frames + 1, horizon) }

  shortest_between(scene, max_frames + 1, min(max_frames * look_ahead, max_number))
}

// Returns the length of the shortest loop that has from `shortest` to `longest` frames.
pub fn shortest_between(scene: Scene, shortest: Positive, longest: Whole) -> Whole? {
  claim never panics
  claim if result is some(frames) { shortest <= frames <= longest and has_loop(scene, frames) }
  claim has_no_loop_between(scene, shortest, (result else longest + 1) - 1)

  for frames in shortest..longest + 1 {
    if slowest_plan(scene, frames) is not none { return frames }
  }

  none
}

// Returns the length of the longest loop that has fewer than `min_frames`.
pub fn longest_before(scene: Scene, min_frames: Whole) -> Whole? {
  claim never panics
  claim if result is some(frames) { frames < min_frames and has_loop(scene, frames) }
  claim has_no_loop_between(scene, (result else 0) + 1, min_frames - 1)

  for frames in reverse 1..min_frames {
    if slowest_plan(scene, frames) is not none { return frames }
  }

  none
}

// Returns a loop of exactly this length, with the walk's timing as close as it can be.
fn plan_for(scene: Scene, frames: Whole) -> Plan? {
  claim if result is some(found) { is_workable(scene, found) and found.frames == frames }
  claim if result is some(found) { redraws_only_if_it_must(scene, found) }
  claim if result is none {
    every other: Plan {
      if other.frames == frames { not is_workable(scene, other) }
    }
  }

  slowest = try slowest_plan(scene, frames)
  steps = slowest.steps(scene.walk)
  courses = courses_of(scene, frames, steps)

  // This is why working out their distances can't overflow.
  prove every i in 0..courses.size { slowest.scrolls[i].travel() <= scroll.max_distance } by {
    scroll.distances_between_are_allowed(courses[i], slowest.scrolls[i])
  }

  // Redrawing the walk costs her most, so any fit that keeps the stride beats all that don't.
  if scene.walk.stride.can_bend() {
    keeping = courses_of(scene, frames, steps, locks_stride: true)
    if slowest_scrolls(keeping) is some(floors) {
      return Plan { ..slowest, scrolls: closest_scrolls(keeping, floors) }
    }
  }

  Plan { ..slowest, scrolls: closest_scrolls(courses, slowest.scrolls) }
}

// The same, with every layer as slow as it can be. That's enough to tell whether there's a loop.
fn slowest_plan(scene: Scene, frames: Whole) -> Plan? {
  claim if result is some(found) { is_workable(scene, found) and found.frames == frames }
  claim if result is none {
    every other: Plan {
      if other.frames == frames { not is_workable(scene, other) }
    }
  }

  timings = scene.walk.frames.divisors_of(frames)
  for at, walk_frames in timings {
    invariant every other: Plan {
      if other.frames == frames and is_workable(scene, other) {
        timings[at..].has(other.walk_frames)
      }
    }

    if walk_frames % scene.walk.steps != 0 { continue }
    steps = scene.walk.steps_in(frames, walk_frames)
    cycle_frames = try fit_cycles(scene.cycles, frames)
    courses = courses_of(scene, frames, steps)

    // Finding the slowest scrolls can mean trying every width of every layer, so that comes last.
    if not (may_be_in_order(courses) and each_is_possible(courses)) { continue }
    scrolls = slowest_scrolls(courses) else continue
    return Plan { frames, walk_frames, scrolls, cycle_frames }
  }

  none
}

fn fit_cycles(cycles: [Cycle], frames: Whole) -> List<Whole>? {
  claim if result is some(found) { cycles_fit(cycles, found, frames) }
  claim if result is none {
    every other: List<Whole> { not cycles_fit(cycles, other, frames) }
  }

  var lengths = List<Whole>()
  for i, cycle in cycles {
    choices = cycle.frames.divisors_of(frames)
    prove every other: List<Whole> {
      if cycles_fit(cycles, other, frames) { choices.has(other[i]) }
    }

    lengths.push(try choices.first())
  }

  lengths
}

// With `locks_stride`, the stride has to be just what she wanted.
pub fn courses_of(
  scene: Scene,
  frames: Whole,
  steps: Whole,
  locks_stride: Bool = false,
) -> List<Course> {
  claim every scrolls: List<Scroll> {
    follows(result, scrolls)
      == (layers_fit(scene, scrolls, frames, steps)
        and farther_is_slower(scrolls)
        and (not locks_stride or keeps_stride(scene, scrolls, steps)))
  }

  var walk = scene.walk
  if locks_stride { walk.stride = Leeway.locked(walk.stride.wanted) }
  scene.layers.map(layer => course_of(layer, walk, frames, steps))
}

// A new speed costs the animator nothing, a new width means resizing artwork, and a new stride
// means redrawing the walk. So each layer spares whichever of its two values costs more.
pub fn course_of(layer: Layer, walk: Walk, frames: Whole, steps: Whole) -> Course {
  claim every other: Scroll {
    result.allows(other) == layer_fits(layer, walk, other, frames, steps)
  }

  match layer.pace {
    :ground => Course { width: layer.width, rate: walk.stride, count: steps, spares: :rate }
    :speed(speed) => Course { width: layer.width, rate: speed, count: frames, spares: :width }
  }
}

pub spec fn follows(courses: [Course], scrolls: [Scroll]) -> Bool {
  scrolls.size == courses.size
    and farther_is_slower(scrolls)
    and every i in 0..courses.size { courses[i].allows(scrolls[i]) }
}

// A check for scrolls that some other search has found.
pub fn are_followed_by(courses: [Course], scrolls: [Scroll]) -> Bool {
  claim result == follows(courses, scrolls)

  if scrolls.size != courses.size { return false }
  for i, course in courses {
    distance = scrolls[i].distance()
    if not course.width.has(scrolls[i].width) { return false }
    if not course.rate.has(Fraction(distance, course.count)) { return false }
    if i > 0 and distance >= scrolls[i - 1].distance() { return false }
  }

  true
}

// Whether each layer could outrun the one behind if artwork came in any width.
fn may_be_in_order(courses: [Course]) -> Bool {
  claim result or every other: List<Scroll> { not follows(courses, other) }

  var least = -1
  for i in reverse 0..courses.size {
    invariant every other: List<Scroll> {
      if follows(courses, other) {
        least <= if i < courses.size { other[i].travel() } else { -1 }
      }
    }

    least = max(courses[i].least_distance(), least + 1)
    if least > courses[i].most_distance() { return false }
  }

  true
}

// A layer with few choices is the quickest to try, and the likeliest to fail.
fn each_is_possible(courses: [Course]) -> Bool {
  claim result or every other: List<Scroll> { not follows(courses, other) }

  courses.sorted_by(course => course.choices()).all(course => course.is_possible())
}

// Works from the horizon forward, and moves each layer as little as it can while it outruns the
// one behind. That leaves the most room for the nearer layers, so if this fails, nothing fits.
pub fn slowest_scrolls(courses: [Course]) -> List<Scroll>? {
  claim if result is some(found) { follows(courses, found) }
  claim if result is none {
    every other: List<Scroll> { not follows(courses, other) }
  }

  var scrolls = List.filled(courses.size, Scroll { width: 1, repeats: 0 })
  for i in reverse 0..courses.size {
    invariant every other: List<Scroll> {
      if i < courses.size and follows(courses, other) { scrolls[i].travel() <= other[i].travel() }
    }

    to_outrun = if i + 1 < courses.size { scrolls[i + 1].distance() + 1 } else { 0 }
    slowest = scroll.slowest(courses[i].width, max(courses[i].least_distance(), to_outrun))
    if slowest.distance() > courses[i].most_distance() { return none }
    proof scroll.distances_between_are_allowed(courses[i], slowest)
    scrolls[i] = slowest
  }

  scrolls
}

// Speeds each layer up toward what was wanted. The nearest chooses first, since it shows most.
fn closest_scrolls(courses: [Course], take scrolls: List<Scroll>) -> List<Scroll> {
  proved require follows(courses, scrolls)
  claim follows(courses, result)
  claim never panics

  for i, course in courses {
    invariant follows(courses, scrolls)

    var most = course.most_distance()
    if i > 0 { most = min(most, scrolls[i - 1].distance() - 1) }
    scrolls[i] = course.closest(scrolls[i], most)
  }

  scrolls
}
