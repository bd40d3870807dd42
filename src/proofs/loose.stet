// Why the search for loose strands misses nothing.
part of loose

spec fn is_row_after(order: [Int], made: [Crossing]) -> Bool {
  every place in 0..order.size { order[place] == strand_at(made, place) }
}

spec fn is_over_within(steady: Steady, cycles: Int, a: Int, b: Int) -> Bool {
  any cycle in 0..cycles {
    goes_over(steady.lead_in + repeated(steady.body, cycle), steady.body, a, b)
  }
}

spec fn end_alike(strands: Int, one: [Crossing], other: [Crossing]) -> Bool {
  every place in 0..strands { strand_at(one, place) == strand_at(other, place) }
}

proof fn go_on_alike(
  strands: Int,
  one: [Crossing],
  other: [Crossing],
  stretch: [Crossing],
  a: Int,
  b: Int,
) {
  require end_alike(strands, one, other), every crossing in stretch { crossing.gap + 1 < strands }
  claim end_alike(strands, one + stretch, other + stretch)
  claim goes_over(one, stretch, a, b) == goes_over(other, stretch, a, b)

  if stretch.size > 0 {
    go_on_alike(strands, one, other, stretch[..stretch.size - 1], a, b)
  }
}

// Once every strand is back, each cycle is like the one that came `period` cycles before it.
proof fn cycles_recur(strands: Int, steady: Steady, period: Int, cycles: Int) {
  require 1 <= period <= cycles, every crossing in steady.body { crossing.gap + 1 < strands }
  require end_alike(strands, steady.lead_in + repeated(steady.body, period), steady.lead_in)
  claim end_alike(
    strands,
    steady.lead_in + repeated(steady.body, cycles),
    steady.lead_in + repeated(steady.body, cycles - period),
  )

  if cycles > period {
    cycles_recur(strands, steady, period, cycles - 1)
    go_on_alike(
      strands,
      steady.lead_in + repeated(steady.body, cycles - 1),
      steady.lead_in + repeated(steady.body, cycles - 1 - period),
      steady.body,
      0,
      0,
    )
  }
}

proof fn seen_before(strands: Int, steady: Steady, period: Int, cycles: Int, a: Int, b: Int) {
  require period >= 1, cycles >= 0, every crossing in steady.body { crossing.gap + 1 < strands }
  require end_alike(strands, steady.lead_in + repeated(steady.body, period), steady.lead_in)
  require goes_over(steady.lead_in + repeated(steady.body, cycles), steady.body, a, b)
  claim is_over_within(steady, period, a, b)

  if cycles >= period {
    cycles_recur(strands, steady, period, cycles)
    go_on_alike(
      strands,
      steady.lead_in + repeated(steady.body, cycles),
      steady.lead_in + repeated(steady.body, cycles - period),
      steady.body,
      a,
      b,
    )
    seen_before(strands, steady, period, cycles - period, a, b)
  }
}

proof fn one_period_is_enough(strands: Int, steady: Steady, period: Int, a: Int, b: Int) {
  require 1 <= period <= common_period, every crossing in steady.body { crossing.gap + 1 < strands }
  require end_alike(strands, steady.lead_in + repeated(steady.body, period), steady.lead_in)
  claim is_ever_over(steady, a, b) == is_over_within(steady, period, a, b)

  prove every cycles: Int {
    if cycles >= 0
        and goes_over(steady.lead_in + repeated(steady.body, cycles), steady.body, a, b) {
      is_over_within(steady, period, a, b)
    }
  } by {
    seen_before(strands, steady, period, cycles, a, b)
  }
}

proof fn goes_over_renamed(
  set_up: [Crossing],
  above: [Crossing],
  stretch: [Crossing],
  a: Int,
  b: Int,
) {
  claim goes_over(set_up + above, stretch, strand_at(set_up, a), strand_at(set_up, b))
    == goes_over(above, stretch, a, b)

  if stretch.last() is some(last) {
    rest = stretch[..stretch.size - 1]
    goes_over_renamed(set_up, above, rest, a, b)

    // The set-up renames both strands of the last crossing, and gives no two the same name.
    crossings.strand_after_both(set_up, above + rest, last.gap)
    crossings.strand_after_both(set_up, above + rest, last.gap + 1)
    (left, right) = (strand_at(above + rest, last.gap), strand_at(above + rest, last.gap + 1))
    if a != left { crossings.one_place_each(set_up, a, left) }
    if a != right { crossings.one_place_each(set_up, a, right) }
    if b != left { crossings.one_place_each(set_up, b, left) }
    if b != right { crossings.one_place_each(set_up, b, right) }
  }
}

proof fn set_up_only_renames(set_up: [Crossing], alone: Steady, below: Steady, a: Int, b: Int) {
  require below.lead_in == set_up + alone.lead_in, below.body == alone.body
  claim is_ever_over(below, strand_at(set_up, a), strand_at(set_up, b)) == is_ever_over(alone, a, b)

  prove every cycles: Int {
    goes_over(
      below.lead_in + repeated(below.body, cycles),
      below.body,
      strand_at(set_up, a),
      strand_at(set_up, b),
    ) == goes_over(alone.lead_in + repeated(alone.body, cycles), alone.body, a, b)
  } by {
    goes_over_renamed(set_up, alone.lead_in + repeated(alone.body, cycles), alone.body, a, b)
  }
}

proof fn same_group(over: Relation, a: Int, b: Int) {
  require 0 <= a < over.strands(), 0 <= b < over.strands()
  claim group_of(over, a).has(b) == (group_of(over, a) == group_of(over, b))

  if group_of(over, a).has(b) {
    filter_same(
      range_list(0, over.strands()),
      c => are_joined(over, a, c),
      c => are_joined(over, b, c),
    )
  }
}

proof fn circle_as_group(over: Relation, groups: [Strands], a: Int) {
  require lists_groups(groups, over), 0 <= a < over.strands()
  claim groups.has(over.circle_of(a)) == (over.circle_of(a) == group_of(over, a))

  prove every b in 0..over.strands() {
    if group_of(over, b).has(a) { group_of(over, b) == group_of(over, a) }
  } by {
    same_group(over, b, a)
  }
}

proof fn main_is_largest(over: Relation, circles: [Strands], main: [Int], a: Int) {
  require 0 <= a < over.strands()
  require every b in 0..over.strands() { circles.has(over.circle_of(b)) }
  require every circle in circles {
    any b in 0..over.strands() { circle == over.circle_of(b) }
  }

  require main.size == 0 or circles.has(main)
  require every circle in circles {
    if circle.size > 0 {
      (main == circle) == every other in circles { other == circle or other.size < circle.size }
    }
  }

  claim main.has(a) == (main == over.circle_of(a))
  claim main.has(a) == is_in_main_weave(over, a)

  relation.same_circle(over, a, a)
  prove circles.has(over.circle_of(a)) and over.circle_of(a).size > 0
}

spec fn is_one_circle(over: Relation) -> Bool {
  every a in 0..over.strands() {
    every b in 0..over.strands() { over.leads(a, b) }
  }
}

proof fn splits_unless_one_circle(over: Relation, strands: Int, steady: Steady) {
  require lists_overs(over, strands, steady)
  claim can_be_split(strands, steady) == not is_one_circle(over)
}

proof fn holds_if_one_circle(weave: Weave, over: Relation) {
  require weave.follows_from(over), over.strands() > 0
  claim weave.holds_together() == is_one_circle(over)
  claim is_one_circle(over) == every a in 0..over.strands() { not weave.is_loose(a) }

  all = range_list(0, over.strands())
  if is_one_circle(over) {
    prove every a in 0..over.strands() {
      over.circle_of(a) == all and group_of(over, a) == all
    } by {
      filter_all(all, b => over.leads(a, b) and over.leads(b, a))
      prove every b in 0..over.strands() { are_joined(over, a, b) } by {
        prove over.leads(a, b) and over.leads(b, a)
      }
    }

    prove weave.groups.has(group_of(over, 0))
    prove every group in weave.groups { group == all }
    if weave.groups.size > 1 { prove weave.groups[0] != weave.groups[1] }
    if weave.loose_layers.size > 0 { prove weave.loose_layers[0].strands == all }
  }

  if weave.holds_together() {
    prove every a in 0..over.strands() {
      group_of(over, a) == weave.groups[0] and weave.groups[0].has(a)
    }

    prove every a in 0..over.strands() { is_in_main_weave(over, a) } by {
      prove not is_in_loose_layer(over, a)
    }
  }

  if every a in 0..over.strands() { is_in_main_weave(over, a) } {
    prove every a in 0..over.strands() {
      every b in 0..over.strands() { over.leads(a, b) }
    } by {
      prove is_in_main_weave(over, a) and is_in_main_weave(over, b)
    }
  }
}
