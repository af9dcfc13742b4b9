// What the animator is told when no loop has a length that she asked for.
import ./cost { Cost }
import ./lengths { Lengths }
import ./lineup
import ./numbers { Whole }
import ./obstacle
import ./plan { Plan }
import ./report
import ./rules { has_no_loop_between }
import ./scene { Cycle, Scene, Walk }
import ./solver
import ./stretch { Stretch, Value }

// A loop that her ranges could be stretched to take in.
data Proposal { plan: Plan, cost: Cost }

// One message for each line.
pub fn explain(scene: Scene, asked: Lengths) -> List<Text> {
  proved require has_no_loop_between(scene, asked.shortest, asked.longest)

  var lines: List<Text> = ["no loop has {asked}"]
  if solver.longest_before(scene, asked.shortest) is some(frames) {
    lines.push("the nearest shorter loop has {frames} frames")
  }

  if solver.shortest_past(scene, asked.longest) is some(frames) {
    lines.push("the nearest longer loop has {frames} frames")
  }

  if obstacle.first_misfit(stretch.loosened(scene), asked) is some(name) {
    lines.push("{name} can't fit however far the unlocked values bend")
  } else {
    plan = cheapest_plan(scene, asked) else panic("every part was found to fit")
    lines.push("{plan.frames} frames would do with these changes:")
    for needed in stretch.needed_for(scene, plan) { lines.push(advice_text(scene, needed)) }
  }

  lines
}

fn advice_text(scene: Scene, needed: Stretch) -> Text {
  percent = report.percent_text(stretch.range_of(scene, needed.value).wanted, needed.to)
  "let {words_for(scene, needed.value)} go to {needed.to} ({percent})"
}

fn words_for(scene: Scene, value: Value) -> Text {
  match value {
    :walk_frames => "walk frames"
    :rate(i) if scene.layers[i].pace is :ground => "walk stride"
    :rate(i) => "{scene.layers[i].name} speed"
    :width(i) => "{scene.layers[i].name} width"
    :cycle_frames(i) => "{scene.cycles[i].name} frames"
  }
}

// Tries each timing of the walk, in each length that it divides.
fn cheapest_plan(scene: Scene, asked: Lengths) -> Plan? {
  loose = stretch.loosened(scene)
  var best: Proposal? = none
  for walk_frames in timings(scene.walk, loose.walk, asked.longest) {
    // A longer loop has finer steps of speed, so it's likelier to rule the others out early.
    for plays in reverse asked.shortest.ceil_div(walk_frames)..asked.longest / walk_frames + 1 {
      frames = plays * walk_frames
      better = proposal_for(scene, loose, walk_frames, frames, price => beats(price, frames, best))
      if better is not none { best = better }
    }
  }

  best?.plan
}

// Her own timings come first, since a loop that keeps one can rule out all the others.
fn timings(asked: Walk, loose: Walk, longest: Whole) -> List<Whole> {
  var found = List<Whole>()
  for length in loose.frames.low..min(loose.frames.high, longest) + 1 {
    if length % loose.steps == 0 { found.push(length) }
  }

  found.sorted_by(length => (length - length.clamp(asked.frames.low, asked.frames.high)).abs())
}

// A tie goes to the shorter loop.
fn beats(price: Cost, frames: Whole, best: Proposal?) -> Bool {
  other = best else return true
  if frames < other.plan.frames {
    not other.cost.is_below(price)
  } else {
    price.is_below(other.cost)
  }
}

// Returns the cheapest loop with this timing and length, if there's one that she `can_afford`.
fn proposal_for(
  scene: Scene,
  loose: Scene,
  walk_frames: Whole,
  frames: Whole,
  can_afford: fn(Cost) -> Bool,
) -> Proposal? {
  retiming = cost.of_whole(:walk, scene.walk.frames, walk_frames)
  if not can_afford(retiming) { return none }
  (cycle_frames, cycles_cost) = try cheapest_cycles(scene.cycles, loose.cycles, frames)
  spent = cycles_cost.plus(retiming)
  steps = frames / walk_frames * scene.walk.steps
  layers = try lineup.cheapest(
    solver.courses_of(scene, frames, steps),
    solver.courses_of(loose, frames, steps),
    price => can_afford(spent.plus(price)),
  )

  plan = Plan { frames, walk_frames, scrolls: layers.scrolls, cycle_frames }
  Proposal { plan, cost: spent.plus(layers.cost) }
}

fn cheapest_cycles(asked: [Cycle], loose: [Cycle], frames: Whole) -> (List<Whole>, Cost)? {
  var lengths = List<Whole>(), total = Cost.zero()
  for i, cycle in asked {
    length = cycle.frames.divisors_of(frames).first()
      else try stretch.nearest_divisor(cycle.frames, loose[i].frames, frames, frames)
    lengths.push(length)
    total = total.plus(cost.of_whole(:artwork, cycle.frames, length))
  }

  (lengths, total)
}
