// What the animator is told when no loop has a length that she asked for.
//
// Here and in lineup.stet, `asked` is those lengths, `written` has her ranges as she wrote them,
// and `loose` has them stretched as far as they go.
import ./contender { Contender }
import ./cost { Cost }
import ./lengths { Lengths }
import ./lineup { Request }
import ./numbers { Whole }
import ./obstacle
import ./plan { Plan }
import ./report
import ./rules { cycles_fit, has_loop, has_no_loop_between, is_workable, walk_fits }
import ./scene { Cycle, Scene, Walk }
import ./solver
import ./stretch
import ./values { Change }

type Advice = changes(frames: Whole, List<Change>) | misfit(name: Text)

// A loop that her ranges could be stretched to take in. Its layers are left to the contender.
data Proposal { frames: Whole, walk_frames: Whole, cycle_frames: List<Whole>, layers: Contender }

spec fn Proposal.fits(self, scene: Scene) -> Bool {
  walk_fits(scene.walk, @walk_frames, @frames) and cycles_fit(scene.cycles, @cycle_frames, @frames)
}

// Each line is told as soon as it's known, since the advice can take a while.
pub fn explain(scene: Scene, asked: Lengths, tell: fn(Str)) {
  proved require has_no_loop_between(scene, asked.shortest, asked.longest)

  tell("no loop has {asked}")
  if obstacle.explain_order(scene) is some(line) { tell(line) }
  if solver.longest_before(scene, asked.shortest) is some(frames) {
    tell("the nearest shorter loop has {frames} frames")
  }

  if solver.shortest_past(scene, asked.longest) is some(frames) {
    tell("the nearest longer loop has {frames} frames")
  }

  match advise(scene, asked) {
    :misfit(name) => tell("{name} can't fit however far the unlocked values bend")
    :changes(frames, changes) => {
      tell("{frames} frames would do with these changes:")
      for change in changes { tell(advice_text(scene, change)) }
    }
  }
}

fn advise(scene: Scene, asked: Lengths) -> Advice {
  // If she makes the changes, there's a loop of a length that she asked for.
  claim if result is :changes(frames, changes) {
    asked.has(frames) and every edited: Scene {
      if stretch.takes_in(edited, scene, changes) { has_loop(edited, frames) }
    }
  }

  claim if result is :changes(_, changes) {
    every change in changes { stretch.is_allowed(scene, change) }
  }

  // She's told that bending can't help only if it can't.
  claim if result is :misfit(_) {
    every edited: Scene, plan: Plan {
      if stretch.bends_only_unlocked(edited, scene) and is_workable(edited, plan) {
        not asked.has(plan.frames)
      }
    }
  }

  loose = stretch.loosened(scene)
  prove every edited: Scene, plan: Plan {
    if stretch.bends_only_unlocked(edited, scene) and is_workable(edited, plan) {
      is_workable(loose, plan)
    }
  } by {
    stretch.no_bending_goes_further(scene, edited, plan)
  }

  if obstacle.misfit_name(loose, asked) is some(name) { return :misfit(name) }
  plan = cheapest_plan(scene, loose, asked) else panic("every part was found to fit")
  :changes(plan.frames, stretch.needed_for(scene, plan))
}

fn advice_text(scene: Scene, change: Change) -> Text {
  proved require stretch.is_allowed(scene, change)

  value = change.value
  percent = report.percent_text(scene, change)
  "let {values.owner_of(scene, value)} {value.quantity().in_advice} go to {change.to} ({percent})"
}

// Tries each timing of the walk, in each length that it divides.
fn cheapest_plan(scene: Scene, loose: Scene, asked: Lengths) -> Plan? {
  proved require loose == stretch.loosened(scene)
  claim if result is some(plan) { is_workable(loose, plan) and asked.has(plan.frames) }

  var best: Proposal? = none
  for walk_frames in timings(scene.walk, loose.walk, asked.longest) {
    invariant if best is some(found) { found.fits(loose) and asked.has(found.frames) }

    retiming = cost.of_whole(:walk, scene.walk.frames, walk_frames)

    // A longer loop has finer steps of speed, so it's likelier to rule the others out early.
    for plays in reverse asked.shortest.ceil_div(walk_frames)..asked.longest / walk_frames + 1 {
      if best is some(found) and found.layers.best.cost.is_below(retiming) { break }
      better = proposal_for(scene, loose, walk_frames, plays * walk_frames, retiming, edit best)
      if better is not none { best = better }
    }
  }

  Proposal { frames, walk_frames, cycle_frames, layers } = take try best
  scrolls = layers.finish()
  courses = solver.courses_of(loose, frames, scene.walk.steps_in(frames, walk_frames))
  if not solver.are_followed_by(courses, scrolls) { panic("every band is within the loose ranges") }
  Plan { frames, walk_frames, scrolls, cycle_frames }
}

// Her own timings come first, since a loop that keeps one can rule out all the others.
fn timings(written: Walk, loose: Walk, longest: Whole) -> List<Whole> {
  claim every length in result { loose.frames.allows(length) and length % loose.steps == 0 }

  var found = List<Whole>()
  for length in loose.frames.low..min(loose.frames.high, longest) + 1 {
    if length % loose.steps == 0 { found.push(length) }
  }

  found.sorted_by(length => (length - length.clamp(written.frames.low, written.frames.high)).abs())
}

// Returns a proposal with this timing and length, if there's one that beats `best`. Finding that
// out may settle more of `best`'s own cost.
fn proposal_for(
  scene: Scene,
  loose: Scene,
  walk_frames: Whole,
  frames: Whole,
  retiming: Cost,
  edit best: Proposal?,
) -> Proposal? {
  proved require loose == stretch.loosened(scene), walk_fits(loose.walk, walk_frames, frames)
  claim if result is some(found) { found.fits(loose) and found.frames == frames }

  (cycle_frames, cycles_cost) = try cheapest_cycles(scene.cycles, loose.cycles, frames)
  steps = scene.walk.steps_in(frames, walk_frames)
  request = Request {
    written: solver.courses_of(scene, frames, steps),
    loose: solver.courses_of(loose, frames, steps),
    ground: scene.ground(),
    spent: cycles_cost.plus(retiming),
  }

  found = if edit best is some(other) {
    other.layers.challenge(request, wins_a_tie: frames < other.frames)
  } else {
    contender.first(request)
  }

  Proposal { frames, walk_frames, cycle_frames, layers: try found }
}

fn cheapest_cycles(written: [Cycle], loose: [Cycle], frames: Whole) -> (List<Whole>, Cost)? {
  proved require loose.size == written.size
  proved require every i, cycle in written {
    loose[i].frames.allows(cycle.frames.low) and loose[i].frames.allows(cycle.frames.high)
  }

  claim if result is some((found, _)) { cycles_fit(loose, found, frames) }

  var lengths = List<Whole>(), total = Cost.zero()
  for i, cycle in written {
    length = cycle.frames.divisors_of(frames).first()
      else try stretch.nearest_divisor(cycle.frames, loose[i].frames, frames, frames)
    lengths.push(length)
    total = total.plus(cost.of_whole(:artwork, cycle.frames, length))
  }

  (lengths, total)
}
