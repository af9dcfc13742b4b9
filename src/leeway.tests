fn ends(text: Str) -> Text {
  leeway = read(text)
  "{leeway.low}, {leeway.wanted}, {leeway.high}"
}

test "a value is locked unless it says how far it bends" {
  expect ends("2.5") == "2.5, 2.5, 2.5"
  expect ends("0") == "0, 0, 0"
  expect ends(each("120~5%", "120 ~ 6", "120 ~ 114 .. 126")) == "114, 120, 126"
  expect ends("10/3 ~ 10%") == "3, 3 1/3, 3 2/3"
  expect ends("120 ~ 100..120") == "100, 120, 120"
}

test "a range that holds one number can't bend, however it's written" {
  expect not read(each("2", "2 ~ 0", "2 ~ 0%", "2 ~ 4/2..2")).can_bend()
  expect not read_whole(each("10", "10 ~ 5%")).can_bend()
  expect read("2 ~ 0.000001").can_bend() and read_whole("10 ~ 10..11").can_bend()
}

test "a whole value never bends further than was written" {
  expect read_whole("24 ~ 10%") == WholeLeeway { low: 22, wanted: 24, high: 26 }
  expect read_whole("24 ~ 0.9") == WholeLeeway { low: 24, wanted: 24, high: 24 }
  expect read_whole("24.5") fails :not_whole
}

test "a bend that makes no sense is refused" {
  expect read("fast ~ 5%") fails :not_a_number
  expect read(
    each("5 ~", "5 ~ -1", "5 ~ -1%", "5 ~ 1..", "5 ~ 1 ~ 1", "5 ~ 0.001%")
  ) fails :bad_bend
  expect read(each("5 ~ 6..7", "5 ~ 3..4", "5 ~ 6..4")) fails :outside_range
  expect read(each("5 ~ 5", "5 ~ 6", "5 ~ 100%", "5 ~ 0..6", "0 ~ 1")) fails :bends_to_zero
}

test "the largest numbers don't overflow" {
  expect read(each("1000000 ~ 999999.999999", "1000000 ~ 99.99%")) fails :bends_too_high
  expect read("1000000 ~ 90000000000000000%") fails :bends_to_zero
  expect ends("500000 ~ 499999.999999") == "0.000001, 500000, 999999.999999"
}

test "divisors come closest first" {
  expect read_whole("10 ~ 9").divisors_of(24) == [8, 12, 6, 4, 3, 2, 1]
  expect read_whole("10 ~ 1").divisors_of(24) == []
}

// The numbers below are written out from digits, and compared in whole units.
fn Fraction.is_ratio(self, numerator: i128, denominator: i128) -> Bool {
  @numerator * denominator == numerator * @denominator
}

test "every percentage is read exactly, and never rounded" {
  for hundredths in 0..10_000 {
    percent = "{hundredths / 100}.{(hundredths % 100).zero_pad(2)}%"
    speed = read("7/3 ~ {percent}")
    expect speed.low.is_ratio(7 * (10_000 - hundredths), 30_000)
    expect speed.high.is_ratio(7 * (10_000 + hundredths), 30_000)

    reach = 1_920 * hundredths / 10_000
    expect read_whole("1920 ~ {percent}")
      == WholeLeeway { low: 1_920 - reach, wanted: 1_920, high: 1_920 + reach }
  }
}

type Millionths = Int where 0 <= it <= 1_000_000_000_000

fn decimal_text(number: Millionths) -> Text {
  "{number / 1_000_000}.{(number % 1_000_000).zero_pad(6)}"
}

test "an amount is read exactly, or refused if it reaches too far" (a: Millionths, b: Millionths) {
  (wanted, reach) = (max(a, b), min(a, b))
  text = "{decimal_text(wanted)} ~ {decimal_text(reach)}"
  if reach == wanted {
    expect read(text) fails :bends_to_zero
  } else if wanted + reach > 1_000_000_000_000 {
    expect read(text) fails :bends_too_high
  } else {
    leeway = read(text)
    expect leeway.low.is_ratio(wanted - reach, 1_000_000)
    expect leeway.wanted.is_ratio(wanted, 1_000_000)
    expect leeway.high.is_ratio(wanted + reach, 1_000_000)
  }
}

test "a whole value's range is rounded inward at both ends" {
  expect read_whole(each("24 ~ 21.1..26.9", "24 ~ 2 9/10", "24 ~ 12.49%"))
    == WholeLeeway { low: 22, wanted: 24, high: 26 }
  expect read_whole("24 ~ 12.5%") == WholeLeeway { low: 21, wanted: 24, high: 27 }
}

test "a bend with a sign isn't taken to go both ways" {
  expect read_whole(each("1000 ~ +5%", "1000 ~ +50")) fails :bad_bend
  expect read(each("2 ~ +1..+3", "2 ~ 1 .. +3", "2 ~ -0%")) fails :bad_bend
}

test "a range's third dot isn't taken for a decimal point" {
  expect read(each("0.1 ~ 0.05...1", "2 ~ 1...3")) fails :bad_bend
}

// Each run of digits becomes an n, so "2.25%" has the shape "n.n%".
fn shape_of(bend: Str) -> Text {
  var shape = ""
  for c in bend.chars {
    if not c.is_digit() { shape.push_char(c) } else if not shape.ends_with("n") { shape += "n" }
  }

  shape
}

// An amount, a percentage, or two ends with just two dots between them.
fn meaningful_shapes() -> List<Text> {
  var shapes: List<Text> = ["n", "n.n", ".n", "n.", "n/n", "n%", "n.n%", ".n%", "n.%"]
  for low in ["n", "n.n", ".n", "n/n"] {
    for high in ["n", "n.n", "n.", "n/n"] { shapes.push("{low}..{high}") }
  }

  shapes
}

// The claims read a bend's numbers just as the code does, so they can't say how one may be spelled.
test "of all short bends, only those that have a meaning are accepted" {
  pieces: List<Text> = ["9", "0.2", "1/3", ".", "..", "/", "%", "+", "-"]
  var bends: List<Text> = [""], accepted = Set<Text>()
  for _ in 0..5 {
    bends = bends.flat_map(bend => pieces.map(piece => bend + piece))
    for bend in bends {
      for wanted in ["0.3", "1", "10"] {
        _ = read("{wanted} ~ {bend}") catch _ { continue }
        accepted.add(shape_of(bend))
      }
    }
  }

  expect accepted.keys().sorted() == meaningful_shapes().sorted()
}
