// The lengths that the animator has been given. They're written as frames ("192"), as seconds
// ("7.5s"), or as a range of either ("144..240", "6s..10s").
import ./numbers { Fraction, Natural, Whole }

// In frames. Both ends are included.
pub data Lengths { shortest: Whole, longest: Whole } where shortest <= longest

pub table Problem | message: Str {
  bad_form        | "has to be whole frames, seconds with at most 6 decimals, or a range of either, such as 192, 7.5s, 144..240 or 6s..10s"
  mixed_units     | "has to have frames at both ends, or seconds at both"
  no_whole_frame  | "holds no whole number of frames"
  out_of_range    | "has to be from 1 to 1,000,000 frames"
}

type Seconds = Decimal(6)
const one_second = 1_000_000  // In the units of Seconds.

pub spec fn Lengths.has(self, frames: Int) -> Bool { @shortest <= frames <= @longest }

// `with_noun` would write "1,000 frames", and --length can't take a number that has commas.
pub Lengths is Shown {
  fn text(self) -> Text {
    if @shortest < @longest { return "{@shortest} to {@longest} frames" }
    if @longest == 1 { "1 frame" } else { "{@longest} frames" }
  }
}

// A tick is a part of a frame that's small enough for any written time to be a whole number of
// them.
spec fn ticks_per_frame(fps: Fraction) -> Int { 1_000_000 * fps.denominator }

spec fn ticks_in(time: Str, fps: Fraction) -> Int {
  match time.strip_suffix("s") {
    some(seconds) => (Seconds.read(seconds)?.units else 0) * fps.numerator
    none => (time.parse_digits(10) else 0) * ticks_per_frame(fps)
  }
}

pub fn read(text: Str, fps: Fraction) -> Lengths {
  // A range holds just the whole frames inside it.
  claim if succeeds and text.cut_text("..") is (from, some(to)) {
    every frames: Int {
      result.has(frames)
        == (ticks_in(from, fps) <= frames * ticks_per_frame(fps) <= ticks_in(to, fps))
    }
  }

  // A single time goes to the nearest frame, and a half goes up.
  claim if succeeds and text.cut_text("..") is (_, none) {
    result.shortest == result.longest
      and (2 * result.shortest - 1) * ticks_per_frame(fps)
        <= 2 * ticks_in(text, fps)
        < (2 * result.shortest + 1) * ticks_per_frame(fps)
  }

  (from, some(to)) = text.cut_text("..") else {
    frames = in_range(read_frames(text, fps, :half_up))
    return Lengths { shortest: frames, longest: frames }
  }

  shortest = read_frames(from, fps, :ceiling)
  longest = read_frames(to, fps, :floor)
  if from.ends_with("s") != to.ends_with("s") { fail Problem.mixed_units }
  if shortest > longest { fail Problem.no_whole_frame }
  Lengths { shortest: in_range(shortest), longest: in_range(longest) }
}

fn in_range(frames: Int) -> Whole { Whole.of(frames) else fail Problem.out_of_range }

// `rounding` is for a time that falls between two frames.
fn read_frames(text: Str, fps: Fraction, rounding: Round) -> Int {
  digits = text.strip_suffix("s") else return read_digits(text)
  seconds = read_seconds(digits)
  seconds.units.mul_div(fps.numerator, fps.denominator * one_second, rounding)
    else fail Problem.out_of_range
}

// A Decimal would also take a sign, an exponent or a bare point.
fn read_seconds(text: Str) -> Seconds {
  if not text.split('.').all(is_digits) { fail Problem.bad_form }
  Seconds.read(text) else fail Problem.bad_form
}

fn read_digits(text: Str) -> Natural { text.parse_digits(10) else fail Problem.bad_form }

fn is_digits(text: Str) -> Bool {
  not text.is_empty() and text.bytes.all(byte => byte.is_digit())
}
