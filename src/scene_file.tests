const example: Str = embed "../examples/country-walk.scene"

test "the example is read in order" {
  scene = parse(example)
  expect scene.layers.map(layer => layer.name) == ["fence", "path", "trees", "hills", "sky"]
  expect scene.layers[1]
    == Layer { name: "path", width: leeway.read_whole("1000~50"), pace: :ground }
  expect scene.layers[3].pace == :speed(leeway.read("2~25%"))
  expect scene.cycles == [Cycle { name: "bird", frames: leeway.read_whole("9~1") }]
  expect scene.walk.stride == leeway.read("120")
}

test "fps, steps and the ground's name may be left out" {
  scene = parse(
    "\u{feff}walk: stride 9, frames 8\r\nground: width 5\r\n\tlayer\tfar hills : speed\t1, width 2 # !"
  )
  expect "{scene.fps}" == "24" and scene.walk.steps == 2
  expect scene.layers.map(layer => layer.name) == ["ground", "far hills"]
}

fn complaint(text: Str) -> Text {
  _ = parse(text) catch e { return "{e.line else 0}: {e.message}" }
  "accepted"
}

test "a mistake is reported with its line" {
  expect complaint("\n# note\nwalk 24").starts_with("3: expected a colon")
  expect complaint(each("tree: width 1", ": width 1", "walk fast: frames 2"))
    .starts_with("1: a line starts")
  expect complaint("fps: 0").starts_with("1: fps has to be a number above 0")
  expect complaint("layer: width 1, speed 1") == "1: expected a name before the colon"
  expect complaint("layer a: width 1") == "1: speed is missing"
  expect complaint("layer a: width 1, width 2") == "1: width is given twice"
  expect complaint("layer a: width 1,920, speed 2") == "1: expected width or speed, but found `920`"
  expect complaint("layer a: width 5 ~ 5, speed 1") == "1: width has to stay above 0 when it bends"
  expect complaint("ground: width 1, speed 2") == "1: expected width, but found `speed`"
}

test "each name is used once" {
  expect complaint("cycle a: frames 2\nground A: width 1") == "2: the name `A` is taken"
  expect complaint("cycle walk: frames 2") == "1: the name `walk` is taken"
  expect complaint("cycle a\u{1b}b: frames 2") == "1: a name can't have control characters"
}

test "a scene has one walk and one ground" {
  expect complaint("").starts_with("0: the scene needs a line such as `walk")
  expect complaint("walk: frames 2, stride 1")
    .starts_with("0: the scene needs a line such as `ground")
  expect complaint("walk: frames 2, stride 1\n".repeat(2)) == "2: there can be only one walk"
  expect complaint("ground a: width 1\nground b: width 1") == "2: there can be only one ground"
  expect complaint("fps: 24\nfps: 24") == "2: there can be only one fps"
}

test "a walk has to move, in steps of whole frames" {
  expect complaint("walk: frames 25, stride 1") == "1: 25 frames can't be split into 2 equal steps"
  expect complaint("walk: frames 25 ~ 1, stride 1\nground: width 1") == "accepted"
  expect complaint("walk: frames 1, steps 1, stride 1") == "1: a walk needs at least 2 frames"
  expect complaint("walk: frames 2, stride 0") == "1: stride has to be above 0"
  expect complaint("walk: frames 2, steps 0, stride 1").starts_with("1: steps has to be a whole")
}

test "a damaged scene is read or refused, without a panic" (position: u16, new_byte: u8?) {
  var input = copy example.bytes
  index = Int(position) % input.size
  if new_byte is some(byte) { input[index] = byte } else { input.truncate(index) }
  _ = complaint(input.utf8_lossy())
}

test "a comment ends at a lone carriage return" {
  scene =
    parse("walk: frames 2, stride 1\nground: width 2 # gravel\rlayer hills: width 9, speed 0\n")
  expect scene.layers.map(layer => layer.name) == ["ground", "hills"]
}

// Unicode says that a line has to break at each of these.
const endings: List<Text> = ["\n", "\r\n", "\r", "\u{b}", "\u{c}", "\u{85}", "\u{2028}", "\u{2029}"]

test "a scene means the same however its lines end, in any mixture" {
  mixture = [endings[each(0..endings.size)], endings[each(0..endings.size)]]
  remark = each(" ", " # a note")
  var text = ""
  for index, line in example.lines() { text += "{line}{remark}{mixture[index % 2]}" }
  expect parse(text) == parse(example)
  expect complaint("{text}oops").starts_with("{example.lines().size + 1}: expected a colon")
}
