// How much a set of changes asks of the animator, so that the advice can be the one that asks
// least.
import big
import ./leeway { Leeway, WholeLeeway }
import ./numbers { Natural, Whole }

pub table Kind | redraws: Size | non_speeds: Size {
  walk         | 1             | 1
  artwork      | 0             | 1
  speed        | 0             | 0
}

// A change's size. A bent range's end can have a denominator of 10^12, and so can a distance's
// numerator, so this doesn't fit in a Fraction.
data Ratio { larger: i128, smaller: i128 }

// `sizes` has one for each change, largest first. Adding the same changes to two costs never
// reverses their order, which is why each part of a scene can be chosen by itself.
pub type Cost { redraws: Int, sizes: List<Ratio>, non_speeds: Int }

pub fn Cost.zero() -> Cost { Cost { redraws: 0, sizes: [], non_speeds: 0 } }

fn Cost.of(kind: Kind, larger: i128, smaller: i128) -> Cost {
  Cost { redraws: kind.redraws, sizes: [Ratio { larger, smaller }], non_speeds: kind.non_speeds }
}

// For stretching the range to take in `number`.
pub fn of_whole(kind: Kind, range: WholeLeeway, number: Whole) -> Cost {
  if number < range.low { return Cost.of(kind, range.low, number) }
  if number > range.high { return Cost.of(kind, number, range.high) }
  Cost.zero()
}

// For stretching the range to take in `total / count`.
pub fn of_rate(kind: Kind, range: Leeway, total: Natural, count: Whole) -> Cost {
  low = (i128(range.low.numerator) * count, i128(total) * range.low.denominator)
  if low.0 > low.1 { return Cost.of(kind, low.0, low.1) }
  high = (i128(total) * range.high.denominator, i128(range.high.numerator) * count)
  if high.0 > high.1 { return Cost.of(kind, high.0, high.1) }
  Cost.zero()
}

pub fn Cost.plus(take self, other: Cost) -> Cost {
  for size in other.sizes {
    @sizes.insert(@sizes.partition_point(each => each.compare(size) > 0), size)
  }

  @redraws += other.redraws
  @non_speeds += other.non_speeds
  self
}

pub fn Cost.is_below(self, other: Cost) -> Bool {
  if @redraws != other.redraws { return @redraws < other.redraws }
  if @sizes.size != other.sizes.size { return @sizes.size < other.sizes.size }
  for i, size in @sizes {
    order = size.compare(other.sizes[i])
    if order != 0 { return order < 0 }
  }

  @non_speeds < other.non_speeds
}

// Returns -1, 0 or 1.
fn Ratio.compare(self, other: Ratio) -> Int {
  if @larger.checked_mul(other.smaller) is some(mine)
      and other.larger.checked_mul(@smaller) is some(theirs) {
    return if mine < theirs { -1 } else if mine > theirs { 1 } else { 0 }
  }

  product(@larger, other.smaller).compare(product(other.larger, @smaller))
}

fn product(a: i128, b: i128) -> big.Integer {
  big.Integer.from_i128(a).mul(big.Integer.from_i128(b))
}
