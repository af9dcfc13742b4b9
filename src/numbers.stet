// Exact numbers. No speed or position is ever held in a float, so none can drift.

// A speed times a loop's length times a frame number has to fit in an Int.
pub const max_number = 1_000_000

// A width in pixels, or a count of frames or steps.
pub type Whole = Int where 1 <= it <= max_number
pub type Natural = Int where it >= 0
pub type Positive = Int where it >= 1

// It may not be in lowest terms, so compare with `equals` and not with `==`.
pub data Fraction { numerator: Natural, denominator: Positive }

type Millionths = Decimal(6)
const million = 1_000_000

pub fn Fraction.new(numerator: Natural, denominator: Positive = 1) -> Fraction {
  Fraction { numerator, denominator }
}

pub fn Fraction.is_zero(self) -> Bool { @numerator == 0 }

pub fn Fraction.is_whole(self) -> Bool { @numerator % @denominator == 0 }

// Whether this is exactly `numerator / denominator`.
pub spec fn Fraction.is_exactly(self, numerator: Int, denominator: Int) -> Bool {
  @numerator * denominator == numerator * @denominator
}

// The promises are worded with this and `equals`, so both say what they mean.
pub fn Fraction.is_below(self, other: Fraction) -> Bool {
  claim result == (@numerator * other.denominator < other.numerator * @denominator)

  i128(@numerator) * other.denominator < i128(other.numerator) * @denominator
}

pub fn Fraction.equals(self, other: Fraction) -> Bool {
  claim result == @is_exactly(other.numerator, other.denominator)

  not @is_below(other) and not other.is_below(self)
}

// This rounds, so it's only for figures that are shown as a rough guide.
pub fn Fraction.to_float(self) -> F64 { F64(@numerator) / F64(@denominator) }

// The text is exact: a decimal if one of six places will do, and otherwise a form like "3 1/3".
pub Fraction is Shown {
  fn text(self) -> Text {
    common = @numerator.gcd(@denominator)
    numerator = @numerator / common
    denominator = @denominator / common
    whole = numerator / denominator
    rest = numerator % denominator
    if million % denominator == 0 {
      "{whole}.{(rest * million / denominator).zero_pad(6)}".without_trailing_zeros()
    } else if whole == 0 {
      "{rest}/{denominator}"
    } else {
      "{whole} {rest}/{denominator}"
    }
  }
}

pub fn read_whole(text: Str) -> Whole? { Whole.of(try text.trim().parse_digits(10)) }

// Reads a number from 0 to `max_number`, such as "12", "2.5", "10/3" or "3 1/3". The result's
// denominator is at most a million.
pub fn read_fraction(text: Str) -> Fraction? {
  number = match text.cut('/') {
    (above, some(below)) => try read_mixed_number(above, try read_whole(below))
    (decimal, none) => try read_decimal(decimal)
  }

  if Fraction(max_number).is_below(number) { none } else { number }
}

fn read_decimal(text: Str) -> Fraction? {
  decimal = try Millionths.read(text.trim())
  Fraction(try Natural.of(decimal.units), million)
}

fn read_mixed_number(above: Str, denominator: Whole) -> Fraction? {
  match above.words().list() {
    [part] => Fraction(try read_whole(part), denominator)
    [whole, part] =>
      Fraction((try read_whole(whole)) * denominator + (try read_whole(part)), denominator)
    else => none
  }
}
