// A loop that fits one scene fits any other whose ranges have each of its numbers.
part of stretch

spec fn keeps_to(scene: Scene, plan: Plan, value: Value) -> Bool {
  has_value(scene, value)
    and range_of(scene, value).allows(total_in(plan, value), count_in(scene, plan, value))
}

spec fn is_provided_for(scene: Scene, plan: Plan, value: Value, changes: [Change]) -> Bool {
  keeps_to(scene, plan, value) or any change in changes { change.is_for(scene, plan, value) }
}

// The least number that a value can have in any loop, unless it's still.
spec fn floor_of(value: Value) -> Fraction {
  match value {
    :walk_frames => Fraction(2)
    :stride(_) | :speed(_) => Fraction(1, 1_000_000)
    :width(_) | :cycle_frames(_) => Fraction(1)
  }
}

spec fn is_loosest(range: Leeway, loose: Leeway, floor: Fraction) -> Bool {
  if range.is_locked() {
    loose == range
  } else {
    not floor.is_below(loose.low)
      and loose.high == Fraction(1_000_000)
      and (range.low.is_zero() or not loose.low.is_zero())
  }
}

proof fn a_workable_loop_keeps_to(scene: Scene, plan: Plan, value: Value) {
  require is_workable(scene, plan), has_value(scene, value)
  claim keeps_to(scene, plan, value)

  spec total = total_in(plan, value)
  spec count = count_in(scene, plan, value)
  claim 0 < count <= 1_000_000
  claim total == 0 or total * floor_of(value).denominator >= floor_of(value).numerator * count
}

proof fn only_the_ranges_matter(scene: Scene, other: Scene, plan: Plan) {
  require is_workable(scene, plan), has_same_parts(scene, other)
  require every value: Value {
    if has_value(other, value) { keeps_to(other, plan, value) }
  }

  claim is_workable(other, plan)

  prove keeps_to(other, plan, :walk_frames)
  prove every i in 0..other.cycles.size { keeps_to(other, plan, :cycle_frames(i)) }
  prove every i in 0..other.layers.size {
    keeps_to(other, plan, :width(i))
      and keeps_to(
        other,
        plan,
        if other.layers[i].pace is :ground { :stride(i) } else { :speed(i) },
      )
  }
}

proof fn no_range_passes_a_million(range: Leeway, total: Int, count: Int) {
  require count > 0, range.allows(total, count)
  claim 0 <= total <= 1_000_000 * count
}

proof fn a_number_outside_is_allowed(scene: Scene, plan: Plan, value: Value) {
  require is_workable(loosened(scene), plan), has_value(scene, value)

  spec total = total_in(plan, value)
  spec count = count_in(scene, plan, value)
  claim keeps_to(scene, plan, value) or (total > 0 and not range_of(scene, value).is_locked())
  claim total <= 1_000_000 * count

  no_range_passes_a_million(range_of(loosened(scene), value), total, count)
}

proof fn stretching_is_enough(
  scene: Scene,
  loose: Scene,
  edited: Scene,
  plan: Plan,
  changes: [Change],
) {
  require is_workable(loose, plan), has_same_parts(scene, loose), takes_in(edited, scene, changes)
  require every value: Value {
    if has_value(scene, value) { is_provided_for(scene, plan, value, changes) }
  }

  claim is_workable(edited, plan)

  only_the_ranges_matter(loose, edited, plan)
}

proof fn the_loosest_range_allows_it(
  range: Leeway,
  loose: Leeway,
  edited: Leeway,
  floor: Fraction,
  total: Int,
  count: Int,
) {
  require is_loosest(range, loose, floor), may_become(range, edited), edited.allows(total, count)
  require count > 0, total == 0 or total * floor.denominator >= floor.numerator * count
  claim loose.allows(total, count)
}

pub proof fn no_bending_goes_further(scene: Scene, edited: Scene, plan: Plan) {
  require bends_only_unlocked(edited, scene), is_workable(edited, plan)
  claim is_workable(loosened(scene), plan)

  spec loose = loosened(scene)
  prove every value: Value {
    if has_value(loose, value) { keeps_to(loose, plan, value) }
  } by {
    a_workable_loop_keeps_to(edited, plan, value)
    the_loosest_range_allows_it(
      range_of(scene, value),
      range_of(loose, value),
      range_of(edited, value),
      floor_of(value),
      total_in(plan, value),
      count_in(edited, plan, value),
    )
  }

  only_the_ranges_matter(edited, loose, plan)
}
