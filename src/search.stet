// Finds the cheapest lineup for any of many requests. It settles a cost in the order that costs are
// ranked: the number of changes, the largest size, the next largest and so on. Most requests lose
// on the first two, so the rest is put off until there's a tie, or a winner.
import ./cost { Ratio }
import ./lineup { Lineup, Request }
import ./scroll { Scroll }

// This only affects how long the search takes.
const few_changes = 3

// `marks` are the largest sizes of change in `best`, each just once. No lineup for the request is
// cheaper than `best`, when both are blurred by them.
pub type Search { request: Request, pub readonly best: Lineup, marks: List<Ratio> }

// Returns none if the layers can't fit however they're stretched.
pub fn start(take request: Request) -> Search? {
  best = try request.cheapest([], _ => true)
  Search { request, best, marks: [] }
}

// Returns a search for the rival, if that will end with a cheaper lineup than this one.
pub fn Search.challenge(edit self, take rival: Request, wins_a_tie: Bool) -> Search? {
  if @quickly_rules_out(rival) { return none }

  // Each round uses one more mark. While the rival ties, its cheapest lineup has those sizes too.
  var tied = List<Ratio>(), marks = List<Ratio>()
  loop {
    to_beat = @best.cost.blurred(marks)
    best = try rival.cheapest(marks, price => not to_beat.is_below(price))
    if best.cost.blurred(marks).is_below(to_beat) {
      return Search { request: rival, best, marks: tied }
    }

    if marks.size == @marks.size and not @add_mark() {
      return if wins_a_tie { Search { request: rival, best, marks } } else { none }
    }

    tied = marks
    marks.push(@marks[marks.size])
  }
}

// A tie in the number of changes takes every layer to find. If there are only a few changes, it's
// quicker to see that the rival has no fewer, and no smaller ones.
fn Search.quickly_rules_out(self, rival: Request) -> Bool {
  if @best.cost.changes > few_changes or @marks.is_empty() { return false }
  count = @best.cost.blurred([])
  largest = @best.cost.blurred(@marks[..1])
  rival.cheapest([], price => price.is_below(count)) is none
    and rival.cheapest(@marks[..1], price => not largest.is_below(price)) is none
}

// Returns the scrolls of the request's cheapest lineup.
pub fn Search.finish(take self) -> List<Scroll> {
  while @add_mark() {}
  @best.scrolls
}

// Makes the next size of change as small as it can be, and marks it. Returns false if every size
// is marked already.
fn Search.add_mark(edit self) -> Bool {
  var too_small = cost.unchanged
  while @best.cost.largest_below(@marks) is some(size) {
    _ = @improve(size)
    lowered = @best.cost.largest_below(@marks) else panic("the number of changes is settled")
    if lowered.compare(size) == 0 {
      @marks.push(size)
      return true
    }

    // That may gain as little as a pixel each time, so this halves what's left to try.
    middle = roughly_between(too_small, lowered)
    if not @improve(middle) { too_small = middle }
  }

  false
}

// Looks for a cheaper lineup, whose unmarked changes are no larger than `size`.
fn Search.improve(edit self, size: Ratio) -> Bool {
  marks = @marks + [size]
  to_beat = @best.cost.blurred(marks)
  found = @request.cheapest(marks, price => not to_beat.is_below(price)) else return false
  if not found.cost.is_below(@best.cost) { return false }
  @best = found
  true
}

// This only chooses what to try next, so rounding can't change the answer.
fn roughly_between(low: Ratio, high: Ratio) -> Ratio {
  middle = (F64(low.larger) / F64(low.smaller) * F64(high.larger) / F64(high.smaller)).sqrt()

  // The larger part is as large as a float can count exactly.
  smaller = (1.0 / F64.epsilon() / middle).to_int() else panic("a size is from 1 to 10^12")
  larger = (middle * F64(smaller)).to_int() else panic("a size is from 1 to 10^12")
  Ratio { larger, smaller }
}
