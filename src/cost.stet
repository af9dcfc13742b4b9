// How much a set of changes asks of the animator, so that the advice can be the one that asks
// least. lineup.stet explains marks and blurring, with an example.
import big
import ./leeway { Leeway, WholeLeeway }
import ./numbers { Natural, Whole }

pub table Kind | redraws: Size | non_speeds: Size {
  walk         | 1             | 1
  artwork      | 0             | 1
  speed        | 0             | 0
}

// A change's size. A bent range's end can have a denominator of 10^12, and so can a distance's
// numerator, so this doesn't fit in a Fraction.
pub data Ratio { larger: i128, smaller: i128 }

pub const unchanged = Ratio { larger: 1, smaller: 1 }

// `sizes` has one for each change, largest first, but a *blurred* cost leaves out the smallest.
// Adding the same changes to two costs never reverses their order, which is why each part of a
// scene can be chosen by itself.
pub type Cost { redraws: Int, pub readonly changes: Int, sizes: List<Ratio>, non_speeds: Int }

// The last whole number inside a stretched range. It's exact if the range ends right there.
pub data End { total: i128, is_exact: Bool }

pub fn Cost.zero() -> Cost { Cost { redraws: 0, changes: 0, sizes: [], non_speeds: 0 } }

// For one change whose size is left out.
pub fn Cost.small(kind: Kind) -> Cost {
  Cost { redraws: kind.redraws, changes: 1, sizes: [], non_speeds: kind.non_speeds }
}

pub fn Cost.of(kind: Kind, larger: i128, smaller: i128) -> Cost {
  Cost { ..Cost.small(kind), sizes: [Ratio { larger, smaller }] }
}

// For stretching the range to take in `number`.
pub fn of_whole(kind: Kind, range: WholeLeeway, number: Whole) -> Cost {
  if number < range.low { return Cost.of(kind, range.low, number) }
  if number > range.high { return Cost.of(kind, number, range.high) }
  Cost.zero()
}

// For stretching the range to take in `total / count`.
pub fn of_rate(kind: Kind, range: Leeway, total: Natural, count: Whole) -> Cost {
  // Each end is compared with that fraction over a common denominator.
  low_end = i128(range.low.numerator) * count
  beside_low = i128(total) * range.low.denominator
  if beside_low < low_end { return Cost.of(kind, low_end, beside_low) }

  high_end = i128(range.high.numerator) * count
  beside_high = i128(total) * range.high.denominator
  if beside_high > high_end { return Cost.of(kind, beside_high, high_end) }
  Cost.zero()
}

// The least and the most that `total` can be there, with a change of this size or less.
pub fn reach(range: Leeway, count: Whole, size: Ratio) -> (End, End) {
  (low, high) = (range.low, range.high)
  least = scaled(i128(low.numerator) * count, low.denominator, size.smaller, size.larger)
  most = scaled(i128(high.numerator) * count, high.denominator, size.larger, size.smaller)
  (if least.is_exact { least } else { End { ..least, total: least.total + 1 } }, most)
}

// Works out a / b * c / d, and rounds it down.
fn scaled(a: i128, b: i128, c: i128, d: i128) -> End {
  if a.checked_mul(c) is some(above) and b.checked_mul(d) is some(below) {
    total = above / below
    return End { total, is_exact: total * below == above }
  }

  division = product(a, c).div_rem_floor(product(b, d)) else panic("no denominator is 0")
  total = division.quotient.to_i128() else panic("a distance and a size are each at most 10^12")
  End { total, is_exact: division.remainder.is_zero() }
}

pub fn Cost.plus(take self, other: Cost) -> Cost {
  for size in other.sizes {
    @sizes.insert(@sizes.partition_point(each => each.compare(size) > 0), size)
  }

  @redraws += other.redraws
  @changes += other.changes
  @non_speeds += other.non_speeds
  self
}

// Leaves out the sizes that are below every mark. The marks are largest first.
pub fn Cost.blurred(self, marks: [Ratio]) -> Cost {
  sizes = @sizes[..@count_marked(marks)]
  Cost { redraws: @redraws, changes: @changes, sizes, non_speeds: @non_speeds }
}

// The largest size that `blurred` would leave out.
pub fn Cost.largest_below(self, marks: [Ratio]) -> Ratio? { @sizes.get(@count_marked(marks)) }

fn Cost.count_marked(self, marks: [Ratio]) -> Size {
  smallest = marks.last() else return 0
  @sizes.partition_point(size => size.compare(smallest) >= 0)
}

// Two costs that are blurred by the same marks keep their order, or else tie. `non_speeds` ranks
// after every size, so it can't break a tie while some are left out.
pub fn Cost.is_below(self, other: Cost) -> Bool {
  if @redraws != other.redraws { return @redraws < other.redraws }
  if @changes != other.changes { return @changes < other.changes }
  for i in 0..min(@sizes.size, other.sizes.size) {
    order = @sizes[i].compare(other.sizes[i])
    if order != 0 { return order < 0 }
  }

  if @sizes.size != other.sizes.size { return @sizes.size < other.sizes.size }
  @sizes.size == @changes and @non_speeds < other.non_speeds
}

// Returns -1, 0 or 1.
pub fn Ratio.compare(self, other: Ratio) -> Int {
  if @larger.checked_mul(other.smaller) is some(mine)
      and other.larger.checked_mul(@smaller) is some(theirs) {
    return if mine < theirs { -1 } else if mine > theirs { 1 } else { 0 }
  }

  product(@larger, other.smaller).compare(product(other.larger, @smaller))
}

fn product(a: i128, b: i128) -> big.Integer {
  big.Integer.from_i128(a).mul(big.Integer.from_i128(b))
}
