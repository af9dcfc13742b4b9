// Reads a scene from lines such as "layer hills: width 1920 ~ 5%, speed 2". README.md has the
// format.
import unicode
import ./leeway { Leeway, WholeLeeway }
import ./numbers { Fraction }
import ./scene { Cycle, Layer, Pace, Scene, Walk }

// A mistake in the scene as a whole has no line.
pub data Error { line: Int? = none, message: Text }

// A mistake in the line that's being read.
type Mistake { message: Text }

fn Mistake.new(message: Str) -> Mistake { Mistake { message } }

const default_fps = 24
const default_steps = 2

// The position sheet has columns of its own with these names.
const reserved_names: List<Text> = ["frame", "step", "walk"]

// An editor may break a line at any of these, so a comment mustn't run on past one. CR LF comes
// before CR, to count as one.
const line_endings: List<Text> = ["\r\n", "\r", "\u{b}", "\u{c}", "\u{85}", "\u{2028}", "\u{2029}"]

pub fn parse(text: Str) -> Scene {
  // The promise that the feet don't slide is about this one layer.
  claim if succeeds { result.layers.count(layer => layer.pace is :ground) == 1 }

  var draft = Draft {}
  for index, line in with_line_feeds(text).lines() {
    invariant draft.layers.count(layer => layer.pace is :ground) <= 1

    (content, _) = line.cut('#')
    if content.is_blank() { continue }
    draft.add_line(content) catch e { fail Error { line: index + 1, message: e.message } }
  }

  walk = draft.walk
    else fail Error { message: "the scene needs a line such as `walk: frames 24, stride 120`" }
  if not draft.has_ground() {
    fail Error { message: "the scene needs a line such as `ground path: width 960`" }
  }

  Scene {
    fps: draft.fps else Fraction(default_fps),
    walk,
    layers: draft.layers,
    cycles: draft.cycles,
  }
}

fn with_line_feeds(text: Str) -> Text {
  var unified: Text = text
  for ending in line_endings { unified = unified.replace(ending, "\n") }
  unified
}

// The lines that have been read so far.
type Draft {
  fps: Fraction? = none,
  walk: Walk? = none,
  layers: List<Layer> = [],
  cycles: List<Cycle> = [],
  names: Set<Text> = Set(),
}

fn Draft.has_ground(self) -> Bool { @layers.any(layer => layer.pace is :ground) }

fn Draft.add_line(edit self, line: Str) {
  (heading, some(body)) =
    line.cut(':') else fail Mistake("expected a colon, as in `layer hills: width 1920, speed 2`")
  kind = heading.words().first() else ""
  label = heading.trim().trim_prefix(kind).trim()
  match kind {
    "fps" if label.is_empty() => {
      if @fps is not none { fail Mistake("there can be only one fps") }
      @fps = read_fps(body)
    }
    "walk" if label.is_empty() => {
      if @walk is not none { fail Mistake("there can be only one walk") }
      @walk = read_walk(body)
    }
    "ground" => {
      if @has_ground() { fail Mistake("there can be only one ground") }
      name = @reserve_name(if label.is_empty() { "ground" } else { label })
      width = Fields(body, ["width"]).whole_leeway("width")
      @layers.push(Layer { name, width, pace: :ground })
    }
    "layer" => {
      name = @reserve_name(label)
      fields = Fields(body, ["width", "speed"])
      width = fields.whole_leeway("width")
      @layers.push(Layer { name, width, pace: :speed(fields.leeway("speed")) })
    }
    "cycle" => {
      name = @reserve_name(label)
      @cycles.push(Cycle { name, frames: Fields(body, ["frames"]).whole_leeway("frames") })
    }
    else => fail Mistake(
      "a line starts with `fps:`, `walk:`, `ground NAME:`, `layer NAME:` or `cycle NAME:`"
    )
  }
}

fn Draft.reserve_name(edit self, name: Str) -> Text {
  if name.is_empty() { fail Mistake("expected a name before the colon") }
  if name.chars.any(c => c.is_unsafe_to_print()) {
    fail Mistake("a name can't have control characters")
  }

  key = unicode.name_key(name)
  if reserved_names.has(key) or @names.has(key) { fail Mistake("the name `{name}` is taken") }
  @names.add(key)
  name
}

fn read_fps(body: Str) -> Fraction {
  if numbers.read_fraction(body) is some(fps) and not fps.is_zero() { return fps }
  fail Mistake("fps has to be a number above 0, such as 24 or 29.97")
}

fn read_walk(body: Str) -> Walk {
  fields = Fields(body, ["frames", "steps", "stride"])
  frames = fields.whole_leeway("frames")
  stride = fields.leeway("stride")
  steps = match fields.values.get("steps") {
    some(text) =>
      numbers.read_whole(text) else fail Mistake("steps {leeway.Problem.not_whole.message}")
    none => default_steps
  }

  if frames.low < 2 { fail Mistake("a walk needs at least 2 frames") }
  if stride.wanted.is_zero() { fail Mistake("stride has to be above 0") }
  if frames.low.round_up(steps) > frames.high {
    fail Mistake("{frames.wanted} frames can't be split into {steps} equal steps")
  }

  Walk { frames, steps, stride }
}

// What follows a line's colon, such as "width 1920, speed 2".
type Fields { values: Map<Text, Text> }

fn Fields.new(body: Str, allowed: [Str]) -> Fields {
  var values = Map<Text, Text>()
  for field in body.split(',') {
    key = field.words().first() else continue
    if not allowed.has(key) {
      fail Mistake("expected {allowed.join(" or ")}, but found `{key}`")
    }

    if values.has(key) { fail Mistake("{key} is given twice") }
    values[key] = field.trim().trim_prefix(key)
  }

  Fields { values }
}

fn Fields.required(self, key: Str) -> Text {
  @values.get(key) else fail Mistake("{key} is missing")
}

fn Fields.leeway(self, key: Str) -> Leeway {
  text = @required(key)
  leeway.read(text) catch problem { fail Mistake("{key} {problem.message}") }
}

fn Fields.whole_leeway(self, key: Str) -> WholeLeeway {
  text = @required(key)
  leeway.read_whole(text) catch problem { fail Mistake("{key} {problem.message}") }
}
