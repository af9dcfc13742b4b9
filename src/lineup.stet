// Fits all the layers to one loop as cheaply as it can, when their ranges may be stretched.
//
// A layer may have 10^12 distances to choose from, each at its own cost. So costs are blurred by
// some marks, which are sizes of change, largest first. A change has to be the size of a mark, or
// else smaller than them all, and the small ones count alike. That leaves a layer just a few
// choices, and in each it leaves the most room in front by being as slow as it can. search.stet
// finds the marks that make the answer exact.
import ./cost { Cost, Kind, Ratio }
import ./leeway { Leeway, WholeLeeway }
import ./numbers { Natural, Whole }
import ./scroll { Course, Distance, Scroll, fastest, max_distance, slowest }
import ./stretch

// One length and timing. `written` has her own ranges, and `loose` has them stretched as far as
// they go. `spent` is the cost of the walk's frames and the cycles.
pub data Request { written: List<Course>, loose: List<Course>, spent: Cost }

// A scroll for each layer, nearest first. The cost is exact, and includes what was spent.
pub data Lineup { scrolls: List<Scroll>, cost: Cost }

// Widths, or distances, that a layer can have for the same blurred cost.
data Band { least: Distance, most: Distance, cost: Cost }

// A way to fit one layer and all those behind it.
data Stack {
  scroll: Scroll,
  to_outrun: Natural,  // The least distance for a layer in front.
  behind: Size,        // Which of the next layer's stacks this one is built on.
  cost: Cost,          // It's blurred.
}

// Returns a lineup whose blurred cost is least, if the marks allow one that she `can_afford`.
pub fn Request.cheapest(self, marks: [Ratio], can_afford: fn(Cost) -> Bool) -> Lineup? {
  still = Scroll { width: 1, repeats: 0 }
  var stacks = @written.map(_ => List<Stack>())
  stacks.push([Stack { scroll: still, to_outrun: 0, behind: 0, cost: @spent.blurred(marks) }])
  for i in reverse 0..@written.size {
    stacks[i] = stacks_on(stacks[i + 1], @written[i], @loose[i], marks, can_afford)
    if stacks[i].is_empty() { return none }
  }

  var scrolls = List<Scroll>(), total = @spent, at = stacks[0].size - 1, room = max_distance
  for i, course in @written {
    scroll = eased(stacks[i][at].scroll, course, @loose[i], room)
    scrolls.push(scroll)
    total = total
      .plus(cost.of_whole(:artwork, course.width, scroll.width))
      .plus(cost.of_rate(rate_kind(course), course.rate, scroll.distance(), course.count))
    at = stacks[i][at].behind
    room = scroll.distance() - 1
  }

  Lineup { scrolls, cost: total }
}

fn rate_kind(course: Course) -> Kind {
  if course.spares is :rate { :walk } else { :speed }
}

// Puts one more layer in front. Both `behind` and the result are as `worth_keeping` returns them.
fn stacks_on(
  behind: [Stack],
  written: Course,
  loose: Course,
  marks: [Ratio],
  can_afford: fn(Cost) -> Bool,
) -> List<Stack> {
  widths =
    bands(:artwork, written.width.as_fractions(), 1, (loose.width.low, loose.width.high), marks)
  limits = (loose.least_distance(), loose.most_distance())
  distances = bands(rate_kind(written), written.rate, written.count, limits, marks)
  var found = List<Stack>()
  for width in widths {
    range = WholeLeeway { low: width.least, wanted: width.least, high: width.most }
    for distance in distances {
      own = Cost.zero().plus(width.cost).plus(distance.cost)
      var next = behind.partition_point(stack => not can_afford(stack.cost.plus(own)))
      while next < behind.size and behind[next].to_outrun <= distance.most {
        scroll = slowest(range, max(behind[next].to_outrun, distance.least))
        if scroll.distance() > distance.most { break }

        // This scroll may outrun several stacks, and the last of them is the cheapest.
        next = behind.partition_point(stack => stack.to_outrun <= scroll.distance())
        total = behind[next - 1].cost.plus(own)
        found.push(Stack {
          scroll,
          to_outrun: scroll.distance() + 1,
          behind: next - 1,
          cost: total,
        })
      }
    }
  }

  worth_keeping(found)
}

// Sorts the stacks from slowest to fastest, and keeps each that's cheaper than all the slower ones.
fn worth_keeping(take stacks: List<Stack>) -> List<Stack> {
  stacks.sort_by(stack => stack.to_outrun)
  var kept = List<Stack>()
  for stack in take stacks {
    if kept.last() is some(last) {
      if not stack.cost.is_below(last.cost) { continue }
      if last.to_outrun == stack.to_outrun { _ = kept.pop() }
    }

    kept.push(stack)
  }

  kept
}

// What the marks allow of a range that's taken `count` times over, within the limits of any
// stretch. The band of small changes overlaps her own range, where the free band is the cheaper.
fn bands(
  kind: Kind,
  range: Leeway,
  count: Whole,
  limits: (Natural, Natural),
  marks: [Ratio],
) -> List<Band> {
  (low, high) = cost.reach(range, count, cost.unchanged)
  var found = List<Band>(), least = i128(limits.0), most = i128(limits.1)
  if low.total <= high.total { found.push(Band(low.total, high.total, Cost.zero())) }
  if low.total <= least and most <= high.total { return found }
  for mark in marks {
    (below, above) = cost.reach(range, count, mark)
    for end in [below, above] {
      if end.is_exact and least <= end.total <= most {
        found.push(Band(end.total, end.total, Cost.of(kind, mark.larger, mark.smaller)))
      }
    }

    least = max(least, if below.is_exact { below.total + 1 } else { below.total })
    most = min(most, if above.is_exact { above.total - 1 } else { above.total })
  }

  if least <= most { found.push(Band(least, most, Cost.small(kind))) }
  found
}

fn Band.new(least: i128, most: i128, take cost: Cost) -> Band {
  Band { least: Int(least), most: Int(most), cost }
}

// Lets a layer speed up toward its range, as far as `room`, which never costs more. Otherwise a
// small change is often only just under the marks, and the search takes many more tries.
fn eased(scroll: Scroll, written: Course, loose: Course, room: Natural) -> Scroll {
  most = max(scroll.distance(), min(room, written.most_distance()))
  if written.width.has(scroll.width) { return fastest(written.width, most) }
  width = stretch.nearest_divisor(written.width, loose.width, scroll.distance(), most)
    else panic("the scroll's own width would do")
  Scroll { width, repeats: most / width }
}
