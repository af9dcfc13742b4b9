// Fits all the layers to one loop as cheaply as it can, when their ranges may be stretched.
//
// A layer may have 10^12 distances to choose from, each at its own cost. That's too many to try, so
// most are treated alike:
//
// - A change's *size* is its ratio to the nearer end of her range, so halving has a size of 2.
// - The *marks* are a few sizes, largest first. A change has to be the size of a mark, or else
//   smaller than them all, and it's then called small.
// - A *blurred* cost counts the small changes, but leaves out their sizes.
// - A *band* is a run of widths, or of distances, with one blurred cost. A layer has only a few,
//   and in each it leaves the most room in front by being as slow as it can.
// - A *stack* is a way to fit one layer and all those behind it. It's only kept if it's cheaper
//   than every slower one.
//
// For example, say that two layers are locked at 10 px wide, and are out of order. In this loop the
// trees may go 10 to 20 px, and the hills behind them 80 to 90. Either the hills slow down to 10,
// which has a size of 8, or the trees speed up to 90, which has a size of 4.5.
//
// With no marks, each of those is one small change, so the slower stack is kept: trees at 20 on
// hills at 10. With a mark of 8, the hills' bands are 80 to 90 for nothing, 10 or 720 for a change
// of that size, and 11 to 719 for a small one. Their stacks are at 10, 20 and 80. Trees at 90 on
// the last of those have just a small change, which is now cheaper than the hills' marked one. A
// mark of 4.5 finds nothing cheaper still, so that answer is exact.
//
// contender.stet chooses the marks in that way, and lineup.tests runs this example.
import ./cost { Cost, Kind, Ratio }
import ./leeway { Leeway, WholeLeeway }
import ./numbers { Natural, Whole }
import ./scroll { Course, Distance, Scroll, fastest, max_distance, slowest }
import ./stretch

// One length and timing, with a course for each layer. `ground` is that layer's position, and
// `spent` is the cost of the walk's frames and the cycles.
pub data Request { written: List<Course>, loose: List<Course>, ground: Size, spent: Cost }

// A scroll for each layer, nearest first. The cost is exact, and includes what was spent.
pub data Lineup { scrolls: List<Scroll>, cost: Cost }

// The widths, or the distances, that a layer could have if its range were stretched all the way.
data Limits { least: Distance, most: Distance }

// Widths, or distances, that a layer can have for the same blurred cost.
data Band { least: Distance, most: Distance, cost: Cost }

// A way to fit one layer and all those behind it.
data Stack {
  scroll: Scroll,
  to_outrun: Natural,  // The least distance for a layer in front.
  behind: Size,        // Which of the next layer's stacks this one is built on.
  cost: Cost,          // It's blurred.
}

// Returns a lineup whose blurred cost is least, if the marks allow one that she `can_afford`.
pub fn Request.cheapest(self, marks: [Ratio], can_afford: fn(Cost) -> Bool) -> Lineup? {
  scrolls = @trace_cheapest(try @stack_up(marks, can_afford))
  total = @exact_cost(scrolls)
  Lineup { scrolls, cost: total }
}

// Returns each layer's stacks, which it builds from the horizon forward.
fn Request.stack_up(self, marks: [Ratio], can_afford: fn(Cost) -> Bool) -> List<List<Stack>>? {
  // The farthest layer is built on a stack that has no layers, and so needn't be outrun.
  still = Scroll { width: 1, repeats: 0 }
  var stacks = @written.map(_ => List<Stack>())
  stacks.push([Stack { scroll: still, to_outrun: 0, behind: 0, cost: @spent.blurred(marks) }])
  for layer in reverse 0..@written.size {
    stacks[layer] = @stacks_on(stacks[layer + 1], layer, marks, can_afford)
    if stacks[layer].is_empty() { return none }
  }

  stacks
}

// Follows the nearest layer's cheapest stack, which is its last, back to the horizon.
fn Request.trace_cheapest(self, stacks: [List<Stack>]) -> List<Scroll> {
  var scrolls = List<Scroll>(), at = stacks[0].size - 1, room = max_distance
  for layer, course in @written {
    scroll = eased(stacks[layer][at].scroll, course, @loose[layer], room)
    scrolls.push(scroll)
    at = stacks[layer][at].behind
    room = scroll.distance() - 1
  }

  scrolls
}

fn Request.exact_cost(self, scrolls: [Scroll]) -> Cost {
  var total = @spent
  for layer, course in @written {
    scroll = scrolls[layer]
    total = total
      .plus(cost.of_whole(:artwork, course.width, scroll.width))
      .plus(cost.of_rate(@rate_kind(layer), course.rate, scroll.distance(), course.count))
  }

  total
}

// The ground's rate is the stride, so changing it means redrawing the walk.
fn Request.rate_kind(self, layer: Size) -> Kind {
  if layer == @ground { :walk } else { :speed }
}

// Puts one more layer in front. Both `behind` and the result are as `worth_keeping` returns them.
fn Request.stacks_on(
  self,
  behind: [Stack],
  layer: Size,
  marks: [Ratio],
  can_afford: fn(Cost) -> Bool,
) -> List<Stack> {
  written = @written[layer]
  loose = @loose[layer]
  width_limits = Limits { least: loose.width.low, most: loose.width.high }
  widths = bands(:artwork, written.width.as_fractions(), 1, width_limits, marks)
  distance_limits = Limits { least: loose.least_distance(), most: loose.most_distance() }
  distances = bands(@rate_kind(layer), written.rate, written.count, distance_limits, marks)
  var found = List<Stack>()
  for width in widths {
    range = WholeLeeway { low: width.least, wanted: width.least, high: width.most }
    for distance in distances {
      // `plus` takes the cost that it adds to, so starting from `width.cost` would copy it each
      // time, which is slower.
      own = Cost.zero().plus(width.cost).plus(distance.cost)
      var next = behind.partition_point(stack => not can_afford(stack.cost.plus(own)))
      while next < behind.size and behind[next].to_outrun <= distance.most {
        scroll = slowest(range, max(behind[next].to_outrun, distance.least))
        if scroll.distance() > distance.most { break }

        // This scroll may outrun several stacks, and the last of them is the cheapest.
        next = behind.partition_point(stack => stack.to_outrun <= scroll.distance())
        total = behind[next - 1].cost.plus(own)
        found.push(Stack {
          scroll,
          to_outrun: scroll.distance() + 1,
          behind: next - 1,
          cost: total,
        })
      }
    }
  }

  worth_keeping(found)
}

// Sorts the stacks from slowest to fastest, and keeps each that's cheaper than all the slower ones.
fn worth_keeping(take stacks: List<Stack>) -> List<Stack> {
  stacks.sort_by(stack => stack.to_outrun)
  var kept = List<Stack>()
  for stack in take stacks {
    if kept.last() is some(last) {
      if not stack.cost.is_below(last.cost) { continue }
      if last.to_outrun == stack.to_outrun { _ = kept.pop() }
    }

    kept.push(stack)
  }

  kept
}

// What the marks allow of a range that's taken `count` times over, within the limits of any
// stretch. The band of small changes overlaps her own range, where the free band is the cheaper.
fn bands(kind: Kind, range: Leeway, count: Whole, limits: Limits, marks: [Ratio]) -> List<Band> {
  (low, high) = cost.reach(range, count, cost.unchanged)
  var found = List<Band>(), least = i128(limits.least), most = i128(limits.most)
  if low.total <= high.total { found.push(Band(low.total, high.total, Cost.zero())) }
  if low.total <= least and most <= high.total { return found }
  for mark in marks {
    (below, above) = cost.reach(range, count, mark)
    for end in [below, above] {
      if end.is_exact and least <= end.total <= most {
        found.push(Band(end.total, end.total, Cost.of(kind, mark.larger, mark.smaller)))
      }
    }

    least = max(least, if below.is_exact { below.total + 1 } else { below.total })
    most = min(most, if above.is_exact { above.total - 1 } else { above.total })
  }

  if least <= most { found.push(Band(least, most, Cost.small(kind))) }
  found
}

fn Band.new(least: i128, most: i128, take cost: Cost) -> Band {
  Band { least: Int(least), most: Int(most), cost }
}

// Lets a layer speed up toward its range, as far as `room`, which never costs more. Otherwise a
// small change is often only just under the marks, and the search takes many more tries.
fn eased(scroll: Scroll, written: Course, loose: Course, room: Natural) -> Scroll {
  most = max(scroll.distance(), min(room, written.most_distance()))
  if written.width.has(scroll.width) { return fastest(written.width, most) }
  width = stretch.nearest_divisor(written.width, loose.width, scroll.distance(), most)
    else panic("the scroll's own width would do")
  Scroll { width, repeats: most / width }
}
