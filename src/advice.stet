// What the animator is told when no loop has a length that she asked for.
import ./cost { Cost }
import ./lengths { Lengths }
import ./lineup
import ./numbers { Whole }
import ./obstacle
import ./plan { Plan }
import ./report
import ./rules { cycles_fit, has_loop, has_no_loop_between, is_workable, walk_fits }
import ./scene { Cycle, Scene, Walk }
import ./solver
import ./stretch { Stretch, Value }

type Advice = changes(frames: Whole, List<Stretch>) | misfit(name: Text)

// A loop that her ranges could be stretched to take in.
data Proposal { plan: Plan, cost: Cost }

// Each line is told as soon as it's known, since the advice can take a while.
pub fn explain(scene: Scene, asked: Lengths, tell: fn(Str)) {
  proved require has_no_loop_between(scene, asked.shortest, asked.longest)

  tell("no loop has {asked}")
  if obstacle.explain_order(scene) is some(line) { tell(line) }
  if solver.longest_before(scene, asked.shortest) is some(frames) {
    tell("the nearest shorter loop has {frames} frames")
  }

  if solver.shortest_past(scene, asked.longest) is some(frames) {
    tell("the nearest longer loop has {frames} frames")
  }

  match advise(scene, asked) {
    :misfit(name) => tell("{name} can't fit however far the unlocked values bend")
    :changes(frames, changes) => {
      tell("{frames} frames would do with these changes:")
      for change in changes { tell(advice_text(scene, change)) }
    }
  }
}

fn advise(scene: Scene, asked: Lengths) -> Advice {
  // If she makes the changes, there's a loop of a length that she asked for.
  claim if result is :changes(frames, changes) {
    asked.has(frames) and every edited: Scene {
      if stretch.takes_in(edited, scene, changes) { has_loop(edited, frames) }
    }
  }

  claim if result is :changes(_, changes) {
    every change in changes { change.is_allowed(scene) }
  }

  // She's told that bending can't help only if it can't.
  claim if result is :misfit(_) {
    every edited: Scene, plan: Plan {
      if stretch.bends_only_unlocked(edited, scene) and is_workable(edited, plan) {
        not asked.has(plan.frames)
      }
    }
  }

  loose = stretch.loosened(scene)
  prove every edited: Scene, plan: Plan {
    if stretch.bends_only_unlocked(edited, scene) and is_workable(edited, plan) {
      is_workable(loose, plan)
    }
  } by {
    stretch.no_bending_goes_further(scene, edited, plan)
  }

  if obstacle.first_misfit(loose, asked) is some(name) { return :misfit(name) }
  plan = cheapest_plan(scene, loose, asked) else panic("every part was found to fit")
  :changes(plan.frames, stretch.needed_for(scene, plan))
}

fn advice_text(scene: Scene, change: Stretch) -> Text {
  proved require change.is_allowed(scene)

  percent = report.percent_text(stretch.range_of(scene, change.value).wanted, change.to)
  "let {words_for(scene, change.value)} go to {change.to} ({percent})"
}

fn words_for(scene: Scene, value: Value) -> Text {
  match value {
    :walk_frames => "walk frames"
    :rate(i) if scene.layers[i].pace is :ground => "walk stride"
    :rate(i) => "{scene.layers[i].name} speed"
    :width(i) => "{scene.layers[i].name} width"
    :cycle_frames(i) => "{scene.cycles[i].name} frames"
  }
}

// Tries each timing of the walk, in each length that it divides.
fn cheapest_plan(scene: Scene, loose: Scene, asked: Lengths) -> Plan? {
  proved require loose == stretch.loosened(scene)
  claim if result is some(plan) { is_workable(loose, plan) and asked.has(plan.frames) }

  var best: Proposal? = none
  for walk_frames in timings(scene.walk, loose.walk, asked.longest) {
    invariant if best is some(found) {
      is_workable(loose, found.plan) and asked.has(found.plan.frames)
    }

    // A longer loop has finer steps of speed, so it's likelier to rule the others out early.
    for plays in reverse asked.shortest.ceil_div(walk_frames)..asked.longest / walk_frames + 1 {
      frames = plays * walk_frames
      better = proposal_for(scene, loose, walk_frames, frames, price => beats(price, frames, best))
      if better is not none { best = better }
    }
  }

  best?.plan
}

// Her own timings come first, since a loop that keeps one can rule out all the others.
fn timings(asked: Walk, loose: Walk, longest: Whole) -> List<Whole> {
  claim every length in result { loose.frames.allows(length) and length % loose.steps == 0 }

  var found = List<Whole>()
  for length in loose.frames.low..min(loose.frames.high, longest) + 1 {
    if length % loose.steps == 0 { found.push(length) }
  }

  found.sorted_by(length => (length - length.clamp(asked.frames.low, asked.frames.high)).abs())
}

// A tie goes to the shorter loop.
fn beats(price: Cost, frames: Whole, best: Proposal?) -> Bool {
  other = best else return true
  if frames < other.plan.frames {
    not other.cost.is_below(price)
  } else {
    price.is_below(other.cost)
  }
}

// Returns the cheapest loop with this timing and length, if there's one that she `can_afford`.
fn proposal_for(
  scene: Scene,
  loose: Scene,
  walk_frames: Whole,
  frames: Whole,
  can_afford: fn(Cost) -> Bool,
) -> Proposal? {
  proved require loose == stretch.loosened(scene), walk_fits(loose.walk, walk_frames, frames)
  claim if result is some(found) {
    is_workable(loose, found.plan) and found.plan.frames == frames
  }

  retiming = cost.of_whole(:walk, scene.walk.frames, walk_frames)
  if not can_afford(retiming) { return none }
  (cycle_frames, cycles_cost) = try cheapest_cycles(scene.cycles, loose.cycles, frames)
  spent = cycles_cost.plus(retiming)
  steps = frames / walk_frames * scene.walk.steps
  layers = try lineup.cheapest(
    solver.courses_of(scene, frames, steps),
    solver.courses_of(loose, frames, steps),
    price => can_afford(spent.plus(price)),
  )

  plan = Plan { frames, walk_frames, scrolls: layers.scrolls, cycle_frames }
  Proposal { plan, cost: spent.plus(layers.cost) }
}

fn cheapest_cycles(asked: [Cycle], loose: [Cycle], frames: Whole) -> (List<Whole>, Cost)? {
  proved require loose.size == asked.size
  proved require every i, cycle in asked {
    loose[i].frames.allows(cycle.frames.low) and loose[i].frames.allows(cycle.frames.high)
  }

  claim if result is some((found, _)) { cycles_fit(loose, found, frames) }

  var lengths = List<Whole>(), total = Cost.zero()
  for i, cycle in asked {
    length = cycle.frames.divisors_of(frames).first()
      else try stretch.nearest_divisor(cycle.frames, loose[i].frames, frames, frames)
    lengths.push(length)
    total = total.plus(cost.of_whole(:artwork, cycle.frames, length))
  }

  (lengths, total)
}
