// Finds the cheapest lineup for any of many requests, by holding on to one contender and letting
// each other request challenge it. lineup.stet explains the words, with an example.
//
// A cost is settled in the order that costs are ranked: the number of changes, the largest size,
// the next largest and so on. Most requests lose on the first two, so the rest is put off until
// there's a tie, or a winner.
import ./cost { Ratio }
import ./lineup { Lineup, Request }
import ./scroll { Scroll }

// This only affects how long the advice takes.
const few_changes = 3

// A request, and the cheapest lineup that's been found for it so far. `marks` are the sizes that
// are settled: the largest in `best`, each just once. No lineup for the request is cheaper than
// `best`, when both are blurred by them.
pub type Contender { request: Request, pub readonly best: Lineup, marks: List<Ratio> }

// Returns none if the layers can't fit however they're stretched.
pub fn first(take request: Request) -> Contender? {
  best = try request.cheapest([], _ => true)
  Contender { request, best, marks: [] }
}

// Returns the rival as the new contender, if it will end with a cheaper lineup than this one.
pub fn Contender.challenge(edit self, take rival: Request, wins_a_tie: Bool) -> Contender? {
  if @quickly_rules_out(rival) { return none }

  // The two are compared by their first `depth` marks, and one more after each tie.
  var depth = 0
  loop {
    to_beat = @best.cost.blurred(@marks[..depth])
    best = try rival.cheapest(@marks[..depth], price => not to_beat.is_below(price))
    if best.cost.blurred(@marks[..depth]).is_below(to_beat) {
      // It won on the last of those marks, so it only shares the ones before.
      return Contender { request: rival, best, marks: @marks[..max(depth - 1, 0)] }
    }

    if depth == @marks.size and not @add_mark() {
      return if wins_a_tie { Contender { request: rival, best, marks: @marks } } else { none }
    }

    depth += 1
  }
}

// A tie in the number of changes takes every layer to find. If there are only a few changes, it's
// quicker to see that the rival has no fewer, and no smaller ones.
fn Contender.quickly_rules_out(self, rival: Request) -> Bool {
  if @best.cost.changes > few_changes or @marks.is_empty() { return false }
  count = @best.cost.blurred([])
  largest = @best.cost.blurred(@marks[..1])
  rival.cheapest([], price => price.is_below(count)) is none
    and rival.cheapest(@marks[..1], price => not largest.is_below(price)) is none
}

// Returns the scrolls of the request's cheapest lineup.
pub fn Contender.finish(take self) -> List<Scroll> {
  while @add_mark() {}
  @best.scrolls
}

// Makes the next size of change as small as it can be, and marks it. Returns false if every size
// is marked already.
fn Contender.add_mark(edit self) -> Bool {
  var too_small = cost.unchanged
  while @best.cost.largest_below(@marks) is some(size) {
    _ = @improve(size)
    lowered = @best.cost.largest_below(@marks) else panic("the number of changes is settled")
    if lowered.compare(size) == 0 {
      @marks.push(size)
      return true
    }

    // That may gain as little as a pixel each time, so this halves what's left to try.
    middle = roughly_between(too_small, lowered)
    if not @improve(middle) { too_small = middle }
  }

  false
}

// Looks for a cheaper lineup, whose unmarked changes are no larger than `size`.
fn Contender.improve(edit self, size: Ratio) -> Bool {
  marks = @marks + [size]
  to_beat = @best.cost.blurred(marks)
  found = @request.cheapest(marks, price => not to_beat.is_below(price)) else return false
  if not found.cost.is_below(@best.cost) { return false }
  @best = found
  true
}

// This only chooses what to try next, so rounding can't change the answer.
fn roughly_between(low: Ratio, high: Ratio) -> Ratio {
  middle = (F64(low.larger) / F64(low.smaller) * F64(high.larger) / F64(high.smaller)).sqrt()

  // The larger part is as large as a float can count exactly.
  smaller = (1.0 / F64.epsilon() / middle).to_int() else panic("a size is from 1 to 10^12")
  larger = (middle * F64(smaller)).to_int() else panic("a size is from 1 to 10^12")
  Ratio { larger, smaller }
}
