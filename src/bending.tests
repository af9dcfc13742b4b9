// A slow model of the advice for --length, which ranks changes as README.md says. It tries every
// width at every distance, and shares no code with the program.
import ./worlds { Choice, World, unit }

// A change's size.
data Factor { larger: Int, smaller: Int }

// What a set of changes is judged by. The sizes are largest first.
pub data Price { walk: Int = 0, sizes: List<Factor> = [], non_speeds: Int = 0 }

pub data Best { frames: Int, price: Price }

pub table Word | is_whole: Bool {
  frames       | true
  stride       | false
  width        | true
  speed        | false
}

fn Factor.exceeds(self, other: Factor) -> Bool { @larger * other.smaller > other.larger * @smaller }

pub fn Price.plus(self, other: Price) -> Price {
  var sizes = @sizes + other.sizes
  sizes.sort_with((a, b) => a.exceeds(b))
  Price { walk: @walk + other.walk, sizes, non_speeds: @non_speeds + other.non_speeds }
}

fn Price.beats(self, other: Price) -> Bool {
  if @walk != other.walk { return @walk < other.walk }
  if @sizes.size != other.sizes.size { return @sizes.size < other.sizes.size }
  for i, size in @sizes {
    if size != other.sizes[i] { return other.sizes[i].exceeds(size) }
  }

  @non_speeds < other.non_speeds
}

fn keep_better(edit best: Price?, price: Price) {
  if best is some(had) and not price.beats(had) { return }
  best = price
}

// A whole value's range ends at the whole numbers inside it.
pub fn ends_of(choice: Choice, word: Word) -> (Int, Int) {
  if not word.is_whole { return (choice.low, choice.high) }
  (choice.low.round_up(unit), choice.high.round_down(unit))
}

// The price of letting a value be `above / below`, or none if it can't be.
pub fn price_of(name: Str, word: Word, choice: Choice, above: Int, below: Int = 1) -> Price? {
  (low, high) = ends_of(choice, word)
  number = above * unit
  if low * below <= number <= high * below { return Price {} }
  if low == high or above == 0 { return none }
  end = below * if number < low * below { low } else { high }
  common = number.gcd(end)
  Price {
    walk: if name == "walk" { 1 } else { 0 },
    sizes: [Factor { larger: max(number, end) / common, smaller: min(number, end) / common }],
    non_speeds: if word is :speed { 0 } else { 1 },
  }
}

fn strips_price(world: World, frames: Int, steps: Int) -> Price? {
  // A strip that's faster than every range, and a whole width ahead of the next, could slow down.
  var limit = 1
  for at, strip in world.strips {
    limit =
      max(limit, strip.rate.high * (if at == world.ground { steps } else { frames }) / unit + 1)
  }

  limit += world.strips.sum(strip => strip.width.high / unit)

  // For each distance, the best price for the strips so far if they all go less far than that.
  var slower: List<Price?> = List.filled(limit + 1, Price {})
  for at, strip in reverse world.strips {
    var exactly: List<Price?> = List.filled(limit, none)
    for width in 1..=limit {
      resizing = price_of(strip.name, :width, strip.width, width) else continue
      for distance in 0..limit by width {
        behind = slower[distance] else continue
        pace = if at == world.ground {
          price_of("walk", :stride, strip.rate, distance, steps)
        } else {
          price_of(strip.name, :speed, strip.rate, distance, frames)
        }

        keep_better(edit exactly[distance], behind.plus(resizing.plus(pace else continue)))
      }
    }

    slower[0] = none
    for distance, price in exactly {
      slower[distance + 1] = slower[distance]
      if price is some(found) { keep_better(edit slower[distance + 1], found) }
    }
  }

  slower[limit]
}

fn price_for(world: World, frames: Int) -> Price? {
  var cycles = Price {}
  for flipbook in world.flipbooks {
    var best: Price? = none
    for length in 1..=frames {
      if frames % length != 0 { continue }
      keep_better(
        edit best,
        price_of(flipbook.name, :frames, flipbook.frames, length) else continue,
      )
    }

    cycles = cycles.plus(try best)
  }

  var best: Price? = none
  for walk in 2..=frames {
    if frames % walk != 0 or walk % world.steps != 0 { continue }
    retiming = price_of("walk", :frames, world.walk, walk) else continue
    strips = strips_price(world, frames, frames / walk * world.steps) else continue
    keep_better(edit best, cycles.plus(retiming).plus(strips))
  }

  best
}

// Returns none if no changes would do.
pub fn best_between(world: World, shortest: Int, longest: Int) -> Best? {
  var best: Best? = none
  for frames in shortest..=longest {
    price = price_for(world, frames) else continue
    if best is some(had) and not price.beats(had.price) { continue }
    best = Best { frames, price }
  }

  best
}

// The part to name when no changes would do.
pub fn misfit(world: World, shortest: Int, longest: Int) -> Text {
  var partial = World { ..world, strips: [], flipbooks: [] }
  if best_between(partial, shortest, longest) is none { return "walk" }
  for strip in world.strips {
    partial.strips.push(strip)
    if best_between(partial, shortest, longest) is none { return strip.name }
  }

  for flipbook in world.flipbooks {
    partial.flipbooks.push(flipbook)
    if best_between(partial, shortest, longest) is none { return flipbook.name }
  }

  panic("some changes would do")
}
