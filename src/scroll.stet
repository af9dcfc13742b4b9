// Fits one layer to a loop of a given length. A layer is back at its start when it has moved a
// whole number of widths, so its speed has to be the fraction repeats * width / frames.
import ./leeway { Leeway, WholeLeeway }
import ./numbers { Natural, Whole, max_number }

// The highest speed, kept up for the longest loop.
pub const max_distance = max_number * max_number

pub type Distance = Int where 0 <= it <= max_distance

pub data Scroll { width: Whole, repeats: Natural }

// How far the layer moves in the whole loop.
pub fn Scroll.distance(self) -> Natural { @width * @repeats }

// The same for claims, where it can't overflow.
pub spec fn Scroll.travel(self) -> Int { @width * @repeats }

// What a loop asks of one layer: to move by `rate`, `count` times over. For the ground that's a
// stride and the loop's steps, and for any other layer it's a speed and the loop's frames.
pub data Course { width: WholeLeeway, rate: Leeway, count: Whole, spares: Spared }

// The value that's kept as close as it can be, at the other's expense.
pub type Spared = width | rate

pub spec fn Course.allows(self, scroll: Scroll) -> Bool {
  @width.allows(scroll.width) and @rate.allows(scroll.travel(), @count)
}

pub fn Course.least_distance(self) -> Natural {
  claim (result - 1) * @rate.low.denominator
    < @rate.low.numerator * @count
    <= result * @rate.low.denominator
  claim result <= max_distance
  claim never panics

  prove @rate.wanted.numerator <= max_number * @rate.wanted.denominator
  prove @rate.low.numerator <= max_number * @rate.low.denominator
  @rate.low.numerator.mul_div(@count, @rate.low.denominator, :ceiling)
    else panic("a rate and a count are each at most a million")
}

pub fn Course.most_distance(self) -> Natural {
  claim result * @rate.high.denominator
    <= @rate.high.numerator * @count
    < (result + 1) * @rate.high.denominator
  claim result <= max_distance
  claim never panics

  @rate.high.numerator.mul_div(@count, @rate.high.denominator, :floor)
    else panic("a rate and a count are each at most a million")
}

pub proof fn distances_between_are_allowed(course: Course, scroll: Scroll) {
  claim course.rate.allows(scroll.travel(), course.count)
    == (course.least_distance() <= scroll.travel() <= course.most_distance())
}

// Roughly how many ways there are to fit the layer: a choice of widths, or of repeats if that's
// fewer.
pub fn Course.choices(self) -> Int {
  min(@width.high - @width.low, @most_distance() / @width.low - @least_distance() / @width.high)
}

// Whether the layer would fit the loop if it were the only one.
pub fn Course.is_possible(self) -> Bool {
  claim result or every other: Scroll { not @allows(other) }

  least = @least_distance()
  most = @most_distance()
  least <= most and slowest(@width, least, slow_enough: most).distance() <= most
}

// Returns the scroll that moves least, among those that move at least `least`. It stops early if it
// finds one that moves no further than `slow_enough`.
pub fn slowest(widths: WholeLeeway, least: Natural, slow_enough: Natural = 0) -> Scroll {
  proved require least <= max_distance + 1
  claim never panics
  claim result.travel() < least + widths.low
  claim widths.allows(result.width) and result.travel() >= least
  claim result.travel() <= slow_enough or every other: Scroll {
    if widths.allows(other.width) and other.travel() >= least { result.travel() <= other.travel() }
  }

  var best = Scroll { width: widths.low, repeats: least.ceil_div(widths.low) }
  var repeats = best.repeats

  // Wider artwork only helps if it takes fewer repeats, so this skips to the next width that does.
  while repeats > 1 and best.distance() > max(least, slow_enough) {
    invariant (repeats - 1) * widths.low < least
    invariant every other: Scroll {
      if widths.allows(other.width) and other.travel() >= least and other.repeats >= repeats {
        best.travel() <= other.travel()
      }
    }

    width = least.ceil_div(repeats - 1)
    if width > widths.high { break }
    repeats = least.ceil_div(width)
    if width * repeats < best.distance() { best = Scroll { width, repeats } }
  }

  best
}

// Returns the scroll that moves furthest, among those that move no further than `most`.
pub fn fastest(widths: WholeLeeway, most: Natural) -> Scroll {
  claim widths.allows(result.width) and result.travel() <= most

  var best = Scroll { width: widths.high, repeats: most / widths.high }
  var repeats = best.repeats

  // Narrower artwork only helps if it takes more repeats, so this skips to the next width that
  // does.
  while best.distance() < most {
    width = most / (repeats + 1)
    if width < widths.low { break }
    repeats = most / width
    if width * repeats > best.distance() { best = Scroll { width, repeats } }
  }

  best
}

// Returns the scroll that's closest to what was wanted, among those that move at least as far as
// `floor` and no further than `most`.
pub fn Course.closest(self, floor: Scroll, most: Int) -> Scroll {
  claim if @width.allows(floor.width) { @width.allows(result.width) }
  claim floor.travel() <= result.travel() <= max(floor.travel(), most)

  if @closest_with_width(@width.wanted, floor.distance(), most) is some(unresized) {
    if @spares is :width or @rate_miss(unresized) == 0 { return unresized }
  }

  var best = floor
  for width in @width.low..@width.high + 1 {
    candidate = @closest_with_width(width, floor.distance(), most) else continue
    if @rank(candidate) < @rank(best) { best = candidate }
  }

  best
}

fn Course.closest_with_width(self, width: Whole, least: Natural, most: Int) -> Scroll? {
  fewest_repeats = least.ceil_div(width)
  most_repeats = most.floor_div(width)
  if fewest_repeats > most_repeats { return none }
  Scroll { width, repeats: @nearest_repeats(width).clamp(fewest_repeats, most_repeats) }
}

fn Course.nearest_repeats(self, width: Whole) -> Int {
  @rate.wanted.numerator.mul_div(@count, @rate.wanted.denominator * width, :half_down)
    else panic("a rate and a count are each at most a million")
}

// Lower is better. A tie goes to the narrower artwork, and then to the slower speed.
fn Course.rank(self, scroll: Scroll) -> (i128, i128, Int, Int) {
  width_miss = i128(scroll.width - @width.wanted).abs()
  rate_miss = @rate_miss(scroll)
  match @spares {
    :width => (width_miss, rate_miss, scroll.width, scroll.repeats)
    :rate => (rate_miss, width_miss, scroll.width, scroll.repeats)
  }
}

// How far the rate is from what was wanted, on a scale that's the same for the whole course.
fn Course.rate_miss(self, scroll: Scroll) -> i128 {
  wanted = @rate.wanted
  (i128(scroll.distance()) * wanted.denominator - i128(wanted.numerator) * @count).abs()
}
