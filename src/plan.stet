// A solved loop.
import ./numbers { Fraction, Whole }
import ./scene { Scene, Walk }
import ./scroll { Scroll }

// `scrolls` and `cycle_frames` follow the order of the scene's layers and cycles.
pub data Plan {
  frames: Whole,
  walk_frames: Whole,
  scrolls: List<Scroll>,
  cycle_frames: List<Whole>,
}

pub fn Plan.steps(self, walk: Walk) -> Int { walk.steps_in(@frames, @walk_frames) }

// How long one step takes.
pub spec fn Plan.step_frames(self, walk: Walk) -> Int { @walk_frames / walk.steps }

// In pixels per frame.
pub fn Plan.speed(self, layer: Size) -> Fraction { Fraction(@scrolls[layer].distance(), @frames) }

pub fn Plan.stride(self, scene: Scene) -> Fraction {
  Fraction(@scrolls[scene.ground()].distance(), @steps(scene.walk))
}

// If this is just a shorter loop that's played several times, how often the shortest such loop
// plays. Otherwise it's 1.
pub fn Plan.plays(self) -> Int {
  var plays = @frames / @walk_frames
  for scroll in @scrolls { plays = plays.gcd(scroll.repeats) }
  for length in @cycle_frames { plays = plays.gcd(@frames / length) }
  plays
}
