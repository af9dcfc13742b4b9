// Reads what the command printed for a random scene, as an animator would, and checks each figure
// against the model's loops. It uses none of the program's code.
import ./bending { Price, Word }
import ./model { Answer }
import ./worlds { Choice, World, unit }

data Ratio { above: Int, below: Int }

// A value that isn't what was wanted.
data Bend { name: Text, quantity: Text, wanted: Ratio, actual: Ratio }

fn Ratio.new(above: Int, below: Int = 1) -> Ratio {
  Ratio { above: above / above.gcd(below), below: below / above.gcd(below) }
}

// Long division, which gives up after six places.
Ratio is Shown {
  fn text(self) -> Text {
    whole = @above / @below
    var digits = "", rest = @above % @below
    while rest != 0 and digits.size < 6 {
      digits += "{rest * 10 / @below}"
      rest = rest * 10 % @below
    }

    if rest == 0 {
      return if digits.is_empty() { "{whole}" } else { "{whole}.{digits}" }
    }

    fraction = "{@above % @below}/{@below}"
    if whole == 0 { fraction } else { "{whole} {fraction}" }
  }
}

// Whether `text` is this ratio to two decimals. A float may take an exact tie either way.
fn Ratio.rounds_to(self, text: Str) -> Bool {
  (whole, decimals) = text.cut('.')
  hundredths = "{whole}{(decimals else "").pad_end(2, '0')}".to_int() else return false
  2 * (hundredths * @below - 100 * @above).abs() <= @below
}

fn Bend.percent(self) -> Ratio {
  base = @wanted.above * @actual.below
  Ratio(100 * (@actual.above * @wanted.below - base).abs(), base)
}

fn Bend.is_shown_as(self, text: Str) -> Bool {
  sign = if @actual.above * @wanted.below < @wanted.above * @actual.below { "-" } else { "+" }
  if text == "under 0.01%" { return @percent().rounds_to("0") }
  text.strip_prefix(sign)?.strip_suffix("%") is some(size) and @percent().rounds_to(size)
}

fn Bend.is_larger_than(self, other: Bend) -> Bool {
  @percent().above * other.percent().below > other.percent().above * @percent().below
}

fn steps_in(world: World, answer: Answer) -> Int { answer.frames * world.steps / answer.walk }

fn distance(answer: Answer, i: Int) -> Int { answer.fits[i].width * answer.fits[i].repeats }

fn stride_in(world: World, answer: Answer) -> Ratio {
  Ratio(distance(answer, world.ground), steps_in(world, answer))
}

// The stride as the report spells it, if it isn't a whole number.
pub fn uneven_stride(world: World, answer: Answer) -> Text? {
  stride = stride_in(world, answer)
  if stride.below == 1 { none } else { "{stride}" }
}

fn bend(name: Str, quantity: Str, asked: Choice, actual: Ratio) -> Bend {
  Bend { name, quantity, wanted: Ratio(asked.wanted, unit), actual }
}

fn bends_in(world: World, answer: Answer) -> List<Bend> {
  var all: List<Bend> = [
    bend("walk", "length", world.walk, Ratio(answer.walk)),
    bend("walk", "stride", world.strips[world.ground].rate, stride_in(world, answer)),
  ]
  for i, strip in world.strips {
    all.push(bend(strip.name, "width", strip.width, Ratio(answer.fits[i].width)))
    speed = Ratio(distance(answer, i), answer.frames)
    if i != world.ground { all.push(bend(strip.name, "speed", strip.rate, speed)) }
  }

  for i, flipbook in world.flipbooks {
    all.push(bend(flipbook.name, "length", flipbook.frames, Ratio(answer.cycles[i])))
  }

  all.filter(each => each.actual != each.wanted)
}

// A line for each of these, with the words before the name and after the numbers.
fn Bend.task(self) -> (Str, Str)? {
  match @quantity {
    "width" => ("Resize", "px")
    "length" => ("Retime", "frames")
    "stride" => ("Redraw the stride of", "px")
    else => none
  }
}

fn expect_overview_row(world: World, answer: Answer, number: Int, line: Str) {
  bends = bends_in(world, answer)
  words = line.words().list()
  tasks = bends.count(each => each.task() is not none)
  expect words[..2].join(" ") == "{number} {answer.frames}"
  expect Ratio(answer.frames, 24).rounds_to(words[2])
  expect words[3..5].join(" ") == "{steps_in(world, answer)} {tasks}"
  if bends.is_empty() {
    expect words[5..].join(" ") == "none"
  } else {
    named = bends.first_where(each => each.name == words[5] and each.quantity == words[6])
    expect named is some(largest)
      and largest.is_shown_as(words[7..].join(" "))
      and not bends.any(other => other.is_larger_than(largest))
  }
}

fn layer_lines(world: World, answer: Answer) -> List<Text> {
  var lines: List<Text> = ["Layer Width Repeats Px/frame"]
  for i, strip in world.strips {
    speed = Ratio(distance(answer, i), answer.frames)
    wanted = Ratio(strip.rate.wanted, unit)
    var line = "{strip.name} {answer.fits[i].width} {answer.fits[i].repeats} {speed}"
    if i == world.ground {
      line += " (one stride per step)"
    } else if speed != wanted {
      line += " (wanted {wanted})"
    }

    lines.push(line)
  }

  lines
}

fn cycle_lines(world: World, answer: Answer) -> List<Text> {
  var lines: List<Text> = [
    "Cycle Frames Repeats",
    "walk {answer.walk} {answer.frames / answer.walk}",
  ]
  for i, length in answer.cycles {
    lines.push("{world.flipbooks[i].name} {length} {answer.frames / length}")
  }

  lines
}

// `if_unchanged` is what's said when no artwork changes.
fn expect_tasks(world: World, answer: Answer, lines: [Text], if_unchanged: [Text]) {
  tasks = bends_in(world, answer).filter(each => each.task() is not none)
  if tasks.is_empty() {
    expect lines == if_unchanged
    return
  }

  expect lines.size == tasks.size
  for i, task in tasks {
    (verb, units) = task.task() else panic("the others were filtered out")
    (sentence, percent) = lines[i].cut_text(" (")
    expect sentence == "{verb} {task.name} from {task.wanted} to {task.actual} {units}"
    expect percent?.strip_suffix(").") is some(shown) and task.is_shown_as(shown)
  }
}

// The warnings come last, after the tasks.
fn expect_notes(world: World, answer: Answer, lines: [Text], if_unchanged: [Text]) {
  var warnings = List<Text>()
  for i, strip in world.strips {
    if 2 * distance(answer, i) >= answer.fits[i].width * answer.frames {
      warnings.push(warning(strip.name))
    }
  }

  expect lines.last_items(warnings.size) == warnings
  expect_tasks(world, answer, lines[..lines.size - warnings.size], if_unchanged)
}

pub fn warning(name: Str) -> Text {
  "Warning: {name} moves half its width or more in a frame, so it may seem to stand still or go backward."
}

pub fn expect_csv_notes(world: World, answer: Answer, messages: [Text]) {
  expect_notes(world, answer, messages, [])
}

// The offset is counted in `parts` of a pixel.
fn position(offset: Int, parts: Int, width: Int, is_whole: Bool) -> Text {
  if is_whole {
    pixel = offset / parts + if 2 * (offset % parts) >= parts { 1 } else { 0 }
    return if pixel == width { "0" } else { "{pixel}" }
  }

  nearest = (2_000 * offset + parts) / (2 * parts) % (1_000 * width)
  "{nearest / 1_000}.{(nearest % 1_000).zero_pad(3)}"
}

// Plays the loop a frame at a time, where the program works each row out from its number.
pub fn sheet_lines(world: World, answer: Answer, is_whole: Bool) -> List<Text> {
  names = world.flipbooks.map(flipbook => flipbook.name) + world.strips.map(strip => strip.name)
  lengths = [answer.walk] + answer.cycles
  var lines: List<Text> = ["frame step walk {names.join(" ")}"]
  var drawings = lengths.map(_ => 1), step = 1, frames_into_step = 0
  var offsets = answer.fits.map(_ => 0)  // In pixels times the loop's length.
  for frame in 1..=answer.frames {
    var line = "{frame} {step}"
    for i, length in lengths {
      line += " {drawings[i]}"
      drawings[i] = if drawings[i] == length { 1 } else { drawings[i] + 1 }
    }

    for i, fit in answer.fits {
      line += " {position(offsets[i], answer.frames, fit.width, is_whole)}"
      offsets[i] = (offsets[i] + distance(answer, i)) % (fit.width * answer.frames)
    }

    lines.push(line)
    frames_into_step += 1
    if frames_into_step * world.steps == answer.walk {
      step += 1
      frames_into_step = 0
    }
  }

  expect drawings.all(drawing => drawing == 1) and offsets.all(offset => offset == 0)
  lines
}

// The lines between blank ones, with one space between their words.
fn paragraphs(output: Str) -> List<List<Text>> {
  output.split_text("\n\n").map(part => part.lines().map(line => line.words().list().join(" ")))
}

// `pick` counts from 1.
pub fn expect_report(world: World, listed: [Answer], pick: Int, is_whole: Bool, output: Str) {
  parts = paragraphs(output)
  expect parts.size == 8 and parts[0].size == 1 + listed.size
  for i, each in listed { expect_overview_row(world, each, i + 1, parts[0][1 + i]) }

  answer = listed[pick - 1]
  seconds = parts[0][pick].words().list()[2]
  steps = steps_in(world, answer).with_noun("step")
  length = "{answer.frames} frames, {seconds} s at 24 fps"
  var heading: List<Text> = ["Loop {pick}: {length}, {steps} of {stride_in(world, answer)} px"]
  period = answer.period()
  if period < answer.frames {
    heading.push("This is a {period}-frame loop played {answer.frames / period} times.")
  }

  expect parts[1] == heading
  expect parts[2] == layer_lines(world, answer)
  expect parts[3] == cycle_lines(world, answer)
  expect_notes(world, answer, parts[4], ["No artwork needs to change."])
  expect parts[6] == sheet_lines(world, answer, is_whole)
  expect parts[7]
    == ["Export frames 1 to {answer.frames}. Frame {answer.frames + 1} would be frame 1 again."]
}

// Reads a number such as "3", "2.5", "1/3" or "3 1/3".
fn read_ratio(text: Str) -> Ratio? {
  (before, some(after)) = text.cut('/') else {
    (whole, decimals) = text.cut('.')
    return Ratio(try "{whole}{decimals else ""}".to_int(), Int(10).pow((decimals else "").size))
  }

  below = try after.to_int()
  (whole, some(part)) = before.cut(' ') else return Ratio(try before.to_int(), below)
  Ratio((try whole.to_int()) * below + (try part.to_int()), below)
}

// The lines of advice that haven't been read yet, and the price of those that have.
data Advice { lines: List<Text>, price: Price = Price {} }

// If the next line is about this value, this writes its number into the value's range.
fn Advice.follow(edit self, name: Str, word: Word, edit choice: Choice) {
  line = copy @lines.first() else return
  rest = line.strip_prefix("let {name} {word.name} go to ") else return
  @lines.remove(0)
  (number, percent) = rest.cut_text(" (")
  to = read_ratio(number) else panic("{number} isn't a number")
  expect number == "{to}"
  expect percent?.strip_suffix(")") is some(shown)
    and bend(name, word.name, choice, to).is_shown_as(shown)

  price = bending.price_of(name, word, choice, to.above, to.below) else panic("{line}: it's locked")
  expect price != Price {}
  @price = @price.plus(price)

  (low, high) = bending.ends_of(choice, word)
  is_lower = to.above * unit < low * to.below
  range = if is_lower { "{number}..{Ratio(high, unit)}" } else { "{Ratio(low, unit)}..{number}" }
  choice.written = "{Ratio(choice.wanted, unit)} ~ {range}"
}

// Returns the scene as she'd write it after following the advice, and the price of that.
pub fn follow_advice(take world: World, lines: [Text]) -> (Text, Price) {
  var advice = Advice { lines }
  advice.follow("walk", :frames, edit world.walk)
  advice.follow("walk", :stride, edit world.strips[world.ground].rate)
  for i, edit strip in world.strips {
    advice.follow(strip.name, :width, edit strip.width)
    if i != world.ground { advice.follow(strip.name, :speed, edit strip.rate) }
  }

  for edit flipbook in world.flipbooks {
    advice.follow(flipbook.name, :frames, edit flipbook.frames)
  }

  expect advice.lines == []
  (world.written(), advice.price)
}
