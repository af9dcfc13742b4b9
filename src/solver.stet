// Tries each loop length in turn, shortest first.
import ./numbers { Whole }
import ./plan { Plan }
import ./scene { Cycle, Layer, Scene, Walk }
import ./scroll { Course, Scroll }

// Returns up to `count` loops, each of a different length.
pub fn shortest_loops(scene: Scene, max_frames: Whole, count: Whole) -> List<Plan> {
  var plans = List<Plan>()
  for frames in 1..max_frames + 1 {
    found = plan_for(scene, frames) else continue
    if plans.is_empty() or not found.is_replay() { plans.push(found) }
    if plans.size == count { break }
  }

  plans
}

// Returns a loop of exactly this length, with the walk's timing as close as it can be.
fn plan_for(scene: Scene, frames: Whole) -> Plan? {
  for walk_frames in scene.walk.frames.divisors_of(frames) {
    if walk_frames % scene.walk.steps != 0 { continue }
    steps = frames / walk_frames * scene.walk.steps
    courses = scene.layers.map(layer => course_of(layer, scene.walk, frames, steps))
    slowest = slowest_scrolls(courses) else continue
    cycle_frames = try fit_cycles(scene.cycles, frames)
    return Plan { frames, walk_frames, scrolls: closest_scrolls(courses, slowest), cycle_frames }
  }

  none
}

fn fit_cycles(cycles: [Cycle], frames: Whole) -> List<Whole>? {
  var lengths = List<Whole>()
  for cycle in cycles { lengths.push(try cycle.frames.divisors_of(frames).first()) }
  lengths
}

// A new speed costs the animator nothing, a new width means resizing artwork, and a new stride
// means redrawing the walk. So each layer spares whichever of its two values costs more.
pub fn course_of(layer: Layer, walk: Walk, frames: Whole, steps: Whole) -> Course {
  match layer.pace {
    :ground => Course { width: layer.width, rate: walk.stride, count: steps, spares: :rate }
    :speed(speed) => Course { width: layer.width, rate: speed, count: frames, spares: :width }
  }
}

// Works from the horizon forward, and moves each layer as little as it can while it outruns the
// one behind. That leaves the most room for the nearer layers, so if this fails, nothing fits.
fn slowest_scrolls(courses: [Course]) -> List<Scroll>? {
  var scrolls = List.filled(courses.size, Scroll { width: 1, repeats: 0 })
  for i in reverse 0..courses.size {
    to_outrun = if i + 1 < courses.size { scrolls[i + 1].distance() + 1 } else { 0 }
    slowest = scroll.slowest(courses[i].width, max(courses[i].least_distance(), to_outrun))
    if slowest.distance() > courses[i].most_distance() { return none }
    scrolls[i] = slowest
  }

  scrolls
}

// Speeds each layer up toward what was wanted. The nearest chooses first, since it shows most.
fn closest_scrolls(courses: [Course], take scrolls: List<Scroll>) -> List<Scroll> {
  for i, course in courses {
    var most = course.most_distance()
    if i > 0 { most = min(most, scrolls[i - 1].distance() - 1) }
    scrolls[i] = course.closest(scrolls[i], most)
  }

  scrolls
}
