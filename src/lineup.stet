// Finds the cheapest way to fit all the layers to one loop, when their ranges may be stretched.
//
// A layer may have 10^12 distances to choose from, so they're kept in spans. Each span has a bound,
// which is a cost that none of its distances can beat. The span with the lowest bound is refined
// until it's known to meet its bound, and then no other distance can do better.
import ./cost { Cost, Kind }
import ./numbers { Natural }
import ./scroll { Course, Distance, Scroll, fastest, max_distance, slowest }
import ./solver
import ./stretch

// A scroll for each layer, nearest first.
pub data Lineup { scrolls: List<Scroll>, cost: Cost }

// The distances from `least` to `most`, which are all too slow for the layer's range, all inside it
// or all too fast.
type Span {
  least: Natural,
  most: Natural,
  scroll: Scroll,            // The most promising one.
  hoped_for: Natural,        // The distance that `own` supposes, which may not be the scroll's.
  own: Cost,                 // No scroll in the span costs this layer less.
  behind: Cost,              // Nor can the layers behind it cost less than this.
  bound: Cost,               // The sum of those two.
  is_settled: Bool = false,  // Whether `scroll` is known to meet the bound.
}

// `asked` has her own ranges, and `loose` has them stretched as far as they go. Each layer's spans
// hold every distance that it can have, and are sorted by their bounds.
type Search { asked: List<Course>, loose: List<Course>, spans: List<List<Span>> }

// Returns none if the layers can't fit however they're stretched, or as soon as it's clear that
// they'd cost more than `can_afford` allows.
pub fn cheapest(asked: [Course], loose: [Course], can_afford: fn(Cost) -> Bool) -> Lineup? {
  claim if result is some(found) { solver.follows(loose, found.scrolls) }

  floors = try solver.slowest_scrolls(loose)
  var search = Search { asked, loose, spans: asked.map(_ => List<Span>()) }
  for layer in reverse 0..asked.size {
    least = floors[layer].distance()
    low = asked[layer].least_distance()
    high = asked[layer].most_distance()
    search.add_span(layer, least, low - 1)
    search.add_span(layer, max(least, low), high)
    search.add_span(layer, max(least, high + 1), loose[layer].most_distance())
    if not can_afford(search.bound(layer, max_distance)) { return none }
  }

  var scrolls = List<Scroll>(), most = max_distance
  for layer in 0..asked.size {
    while not search.refine(layer, most) {
      if not can_afford(search.bound(0, max_distance)) { return none }
    }

    scrolls.push(search.spans[layer][search.lowest(layer, most)].scroll)
    most = scrolls[layer].distance() - 1
  }

  if not solver.are_followed_by(loose, scrolls) { panic("every span is within the loose ranges") }
  Lineup { scrolls, cost: search.bound(0, max_distance) }
}

// Finds the span with the lowest bound, for a layer that may go no further than `most`.
fn Search.lowest(self, layer: Size, most: Int) -> Size {
  @spans[layer].find_where(span => span.least <= most)
    else panic("a nearer layer always leaves room for this one's slowest scroll")
}

// This layer and those behind it can't cost less than this, if it goes no further than `most`.
fn Search.bound(self, layer: Size, most: Int) -> Cost {
  if layer == @spans.size { Cost.zero() } else { @spans[layer][@lowest(layer, most)].bound }
}

// Returns true if the lowest span's scroll meets its bound within `most`, and otherwise takes one
// step toward that. Most lengths turn out to cost too much long before their search would end.
fn Search.refine(edit self, layer: Size, most: Int) -> Bool {
  at = @lowest(layer, most)
  room = @spans[layer][at].most - 1
  hoped_for = @spans[layer][at].hoped_for
  distance = @spans[layer][at].scroll.distance()
  if @spans[layer][at].is_settled and distance <= most { return true }
  if room >= most {
    @split(layer, at, most)
    return false
  }

  // The bound gives the layers behind all the room that the span could, and the scroll may not.
  // They're settled first, since splitting for a guess of theirs makes far more spans.
  if layer + 1 < @spans.size {
    if @raise_bound(layer, at) or not @refine(layer + 1, room) { return false }
    rival = @spans[layer + 1][@lowest(layer + 1, room)].scroll.distance()
    if rival >= distance {
      @split(layer, at, (distance + rival) / 2)
      return false
    }
  }

  if hoped_for != distance {
    @split(layer, at, (hoped_for + distance - 1) / 2)
    return false
  }

  @spans[layer][at].is_settled = true
  true
}

// Returns true if the layers behind have turned out to cost more than the span's bound allowed for.
fn Search.raise_bound(edit self, layer: Size, at: Size) -> Bool {
  behind = @spans[layer + 1][@lowest(layer + 1, @spans[layer][at].most - 1)].bound
  if not @spans[layer][at].behind.is_below(behind) { return false }
  raised = Span { ..@spans[layer][at], behind, bound: behind.plus(@spans[layer][at].own) }
  @spans[layer].remove(at)
  @insert(layer, raised)
  true
}

// The first part ends at `cut`.
fn Search.split(edit self, layer: Size, at: Size, cut: Natural) {
  span = @spans[layer].remove(at)
  @add_span(layer, span.least, cut)
  @add_span(layer, cut + 1, span.most)
}

// A span that the layer has no scroll for is left out.
fn Search.add_span(edit self, layer: Size, least: Natural, most: Int) {
  if least > most { return }
  course = @asked[layer]
  scroll = promising_scroll(course, @loose[layer], least, most) else return

  // If both values have to change, another width may let the rate come closer to its range.
  is_resized = not course.width.has(scroll.width)
  hoped_for = if is_resized and least > course.most_distance() {
    least
  } else if is_resized and most < course.least_distance() {
    most
  } else {
    scroll.distance()
  }

  rate_kind: Kind = if course.spares is :rate { :walk } else { :speed }
  own = cost.of_whole(:artwork, course.width, scroll.width)
    .plus(cost.of_rate(rate_kind, course.rate, hoped_for, course.count))
  behind = @bound(layer + 1, most - 1)
  @insert(layer, Span { least, most, scroll, hoped_for, bound: behind.plus(own), own, behind })
}

// It goes ahead of any that it ties with, so that one span is followed down to its end.
fn Search.insert(edit self, layer: Size, take span: Span) {
  at = @spans[layer].partition_point(other => other.bound.is_below(span.bound))
  @spans[layer].insert(at, span)
}

// Chooses among the scrolls from `least` to `most` whose width costs least. If they're too fast it
// returns the slowest, and otherwise the fastest, which leaves the most room behind it.
fn promising_scroll(asked: Course, loose: Course, least: Distance, most: Distance) -> Scroll? {
  is_too_fast = least > asked.most_distance()
  unresized = if is_too_fast { slowest(asked.width, least) } else { fastest(asked.width, most) }
  if least <= unresized.distance() <= most { return unresized }

  width = try stretch.nearest_divisor(asked.width, loose.width, least, most)
  Scroll { width, repeats: if is_too_fast { least.ceil_div(width) } else { most / width } }
}
