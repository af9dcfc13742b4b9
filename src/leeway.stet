// A value that the animator wants, and how far it may bend. It's written in one of four ways:
// "120" is locked, and "120 ~ 5%", "120 ~ 6" and "120 ~ 114..126" all allow the same range.
import ./numbers { Fraction, Natural, Positive, Whole, max_number }

// Both ends are allowed. A locked value has the same number in all three fields.
pub data Leeway { low: Fraction, wanted: Fraction, high: Fraction }
  where not wanted.is_below(low)
    and not high.is_below(wanted)
    and not Fraction(max_number).is_below(high)
    and wanted.denominator <= max_number

pub data WholeLeeway { low: Whole, wanted: Whole, high: Whole } where low <= wanted <= high

pub table Problem | message: Str {
  not_a_number    | "has to be a number up to 1,000,000, such as 12, 2.5 or 10/3, with at most 6 decimals"
  not_whole       | "has to be a whole number from 1 to 1,000,000"
  bad_bend        | "needs a bend with no sign, such as ~ 5%, ~ 2.25%, ~ 6 or, for one way only, ~ 120..126"
  outside_range   | "has to be inside the range that follows its ~"
  bends_to_zero   | "has to stay above 0 when it bends"
  bends_too_high  | "can't bend past 1,000,000"
}

type Percent = Decimal(2)
const hundred_percent = 10_000  // In a Percent's units.

// Whether the fraction `total / count` is in the range.
pub spec fn Leeway.allows(self, total: Int, count: Int) -> Bool {
  @low.numerator * count <= total * @low.denominator
    and total * @high.denominator <= @high.numerator * count
}

pub spec fn WholeLeeway.allows(self, value: Int) -> Bool { @low <= value <= @high }

// A value is locked if its range holds just one number, even if it's written like "2 ~ 0".
pub spec fn Leeway.is_locked(self) -> Bool { @low.is_exactly(@high.numerator, @high.denominator) }

pub spec fn WholeLeeway.is_locked(self) -> Bool { @low == @high }

// This is how a value with no ~ is locked.
spec fn Leeway.ends_at_wanted(self) -> Bool { @low == @wanted and @high == @wanted }

pub spec fn Leeway.covers(self, other: Leeway) -> Bool {
  @allows(other.low.numerator, other.low.denominator)
    and @allows(other.high.numerator, other.high.denominator)
}

// Whether `low` and `high` are exactly the ends that the text after a ~ asks for.
spec fn are_written_ends(low: Fraction, high: Fraction, wanted: Fraction, bend: Str) -> Bool {
  if bend.cut_text("..") is (from, some(to)) {
    numbers.read_fraction(from) == low and numbers.read_fraction(to) == high
  } else if bend.strip_suffix("%") is some(digits) {
    Percent.read(digits.trim()) is some(percent)
      and low.is_exactly(wanted.numerator * (10_000 - percent.units), wanted.denominator * 10_000)
      and high.is_exactly(wanted.numerator * (10_000 + percent.units), wanted.denominator * 10_000)
  } else {
    numbers.read_fraction(bend) is some(amount)
      and is_sum(wanted, low, amount)
      and is_sum(high, wanted, amount)
  }
}

spec fn is_sum(total: Fraction, a: Fraction, b: Fraction) -> Bool {
  total.is_exactly(
    a.numerator * b.denominator + b.numerator * a.denominator,
    a.denominator * b.denominator,
  )
}

// Whether the range is the one that `text` gives to its value: no wider, and no narrower.
spec fn Leeway.bends_as_written(self, text: Str) -> Bool {
  match text.cut('~') {
    (_, some(bend)) => are_written_ends(@low, @high, @wanted, bend.trim())
    (_, none) => @ends_at_wanted()
  }
}

pub fn Leeway.locked(value: Fraction) -> Leeway {
  Leeway { low: value, wanted: value, high: value }
}

pub fn Leeway.can_bend(self) -> Bool {
  claim result == not @is_locked()

  not @low.equals(@high)
}

pub fn WholeLeeway.can_bend(self) -> Bool {
  claim result == not @is_locked()

  @low < @high
}

pub fn Leeway.has(self, number: Fraction) -> Bool {
  claim result == @allows(number.numerator, number.denominator)

  not number.is_below(@low) and not @high.is_below(number)
}

pub fn WholeLeeway.has(self, number: Whole) -> Bool { @low <= number <= @high }

pub fn WholeLeeway.as_fractions(self) -> Leeway {
  Leeway { low: Fraction(@low), wanted: Fraction(@wanted), high: Fraction(@high) }
}

// The allowed values that divide `total`, closest first. A tie goes to the smaller one.
pub fn WholeLeeway.divisors_of(self, total: Whole) -> List<Whole> {
  claim every divisor in result { @allows(divisor) and total % divisor == 0 }
  claim every n in @low..=@high {
    if total % n == 0 { result.has(n) }
  }

  var divisors = List<Whole>(), value: Positive = @low
  while value <= min(@high, total) {
    invariant value >= @low

    if total % value == 0 {
      divisors.push(value)
      value += 1
    } else {
      value = total.ceil_div(total / value)  // Nothing in between has a whole quotient.
    }
  }

  divisors.sorted_by(divisor => (divisor - @wanted).abs())
}

pub fn read(text: Str) -> Leeway {
  claim if succeeds and not text.has('~') { result.is_locked() and result.ends_at_wanted() }
  claim if succeeds {
    numbers.read_fraction(text.cut('~').0) == result.wanted and result.bends_as_written(text)
  }

  (value, bend) = text.cut('~')
  wanted = numbers.read_fraction(value) else fail Problem.not_a_number
  around(wanted, bend)
}

// The range holds the whole numbers that are inside the one that was written.
pub fn read_whole(text: Str) -> WholeLeeway {
  claim if succeeds and not text.has('~') { result.is_locked() }
  claim if succeeds { numbers.read_whole(text.cut('~').0) == result.wanted }
  claim if succeeds {
    any written: Leeway {
      written.wanted == Fraction(result.wanted)
        and written.bends_as_written(text)
        and every n: Whole { result.allows(n) == written.allows(n, 1) }
    }
  }

  (value, bend) = text.cut('~')
  wanted = numbers.read_whole(value) else fail Problem.not_whole
  exact = around(Fraction(wanted), bend)
  WholeLeeway {
    low: exact.low.numerator.ceil_div(exact.low.denominator),
    wanted,
    high: exact.high.numerator / exact.high.denominator,
  }
}

fn around(wanted: Fraction, bend: Str?) -> Leeway {
  text = bend else return Leeway.locked(wanted)
  (low, high) = read_ends(wanted, text.trim())
  if wanted.is_below(low) or high.is_below(wanted) { fail Problem.outside_range }
  if low.is_zero() { fail Problem.bends_to_zero }
  if Fraction(max_number).is_below(high) { fail Problem.bends_too_high }
  Leeway { low, wanted, high }
}

// The products fit because a number that was read, and its denominator, are at most a million.
fn read_ends(wanted: Fraction, bend: Str) -> (Fraction, Fraction) {
  claim if succeeds { are_written_ends(result.0, result.1, wanted, bend) }

  // "+5%" looks as if it only goes one way, and "0.2...9" could end at 9 or at .9.
  if bend.has('+') or bend.has('-') or bend.contains("...") { fail Problem.bad_bend }

  if bend.cut_text("..") is (low, some(high)) { return (read_amount(low), read_amount(high)) }
  if bend.strip_suffix("%") is some(digits) {
    percent = Percent.read(digits.trim()) else fail Problem.bad_bend
    if percent >= 100 { fail Problem.bends_to_zero }
    return either_side(
      wanted.numerator * hundred_percent,
      wanted.numerator * percent.units,
      wanted.denominator * hundred_percent,
    )
  }

  amount = read_amount(bend)
  either_side(
    wanted.numerator * amount.denominator,
    amount.numerator * wanted.denominator,
    wanted.denominator * amount.denominator,
  )
}

fn read_amount(text: Str) -> Fraction { numbers.read_fraction(text) else fail Problem.bad_bend }

fn either_side(middle: Int, reach: Int, denominator: Int) -> (Fraction, Fraction) {
  low = Natural.of(middle - reach) else fail Problem.bends_to_zero
  (Fraction(low, denominator), Fraction(middle + reach, denominator))
}
