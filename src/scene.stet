// What the animator asks for. Lengths are in pixels, and speeds in pixels per frame.
import ./leeway { Leeway, WholeLeeway }
import ./numbers { Fraction, Whole }

// The layers are listed nearest first.
pub data Scene { fps: Fraction, walk: Walk, layers: List<Layer>, cycles: List<Cycle> }

// One cycle of the walk has this many frames and steps, and each step covers one stride.
pub data Walk { frames: WholeLeeway, steps: Whole, stride: Leeway } where frames.low >= 2

// The steps in a loop of `frames`, when each cycle of the walk takes `walk_frames`.
pub fn Walk.steps_in(self, frames: Whole, walk_frames: Whole) -> Int {
  frames / walk_frames * @steps
}

// Artwork that scrolls past, and repeats every `width` pixels.
pub data Layer { name: Text, width: WholeLeeway, pace: Pace }

// The ground has no speed of its own, since the walk drives it.
pub type Pace = ground | speed(Leeway)

// Drawings that repeat beside the walk, such as a bird's wingbeat.
pub data Cycle { name: Text, frames: WholeLeeway }

// The ground's position among the layers.
pub fn Scene.ground(self) -> Size {
  @layers.find_where(layer => layer.pace is :ground)
    else panic("a scene that was read has a ground")
}
