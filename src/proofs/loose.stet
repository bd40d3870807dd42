// Why the search for loose strands misses nothing.
part of loose

spec fn is_row_after(order: [Int], made: [Crossing]) -> Bool {
  every place in 0..order.size { order[place] == strand_at(made, place) }
}

spec fn is_over_within(steady: Steady, cycles: Int, a: Int, b: Int) -> Bool {
  any cycle in 0..cycles {
    goes_over(steady.lead_in + repeated(steady.body, cycle), steady.body, a, b)
  }
}

spec fn end_alike(strands: Int, one: [Crossing], other: [Crossing]) -> Bool {
  every place in 0..strands { strand_at(one, place) == strand_at(other, place) }
}

proof fn go_on_alike(
  strands: Int,
  one: [Crossing],
  other: [Crossing],
  stretch: [Crossing],
  a: Int,
  b: Int,
) {
  require end_alike(strands, one, other), every crossing in stretch { crossing.gap + 1 < strands }
  claim end_alike(strands, one + stretch, other + stretch)
  claim goes_over(one, stretch, a, b) == goes_over(other, stretch, a, b)

  if stretch.size > 0 {
    go_on_alike(strands, one, other, stretch[..stretch.size - 1], a, b)
  }
}

// Once every strand is back, each cycle is like the one that came `period` cycles before it.
proof fn cycles_recur(strands: Int, steady: Steady, period: Int, cycles: Int) {
  require 1 <= period <= cycles, every crossing in steady.body { crossing.gap + 1 < strands }
  require end_alike(strands, steady.lead_in + repeated(steady.body, period), steady.lead_in)
  claim end_alike(
    strands,
    steady.lead_in + repeated(steady.body, cycles),
    steady.lead_in + repeated(steady.body, cycles - period),
  )

  if cycles > period {
    cycles_recur(strands, steady, period, cycles - 1)
    go_on_alike(
      strands,
      steady.lead_in + repeated(steady.body, cycles - 1),
      steady.lead_in + repeated(steady.body, cycles - 1 - period),
      steady.body,
      0,
      0,
    )
  }
}

proof fn seen_before(strands: Int, steady: Steady, period: Int, cycles: Int, a: Int, b: Int) {
  require period >= 1, cycles >= 0, every crossing in steady.body { crossing.gap + 1 < strands }
  require end_alike(strands, steady.lead_in + repeated(steady.body, period), steady.lead_in)
  require goes_over(steady.lead_in + repeated(steady.body, cycles), steady.body, a, b)
  claim is_over_within(steady, period, a, b)

  if cycles >= period {
    cycles_recur(strands, steady, period, cycles)
    go_on_alike(
      strands,
      steady.lead_in + repeated(steady.body, cycles),
      steady.lead_in + repeated(steady.body, cycles - period),
      steady.body,
      a,
      b,
    )
    seen_before(strands, steady, period, cycles - period, a, b)
  }
}

proof fn one_period_is_enough(strands: Int, steady: Steady, period: Int, a: Int, b: Int) {
  require 1 <= period <= common_period, every crossing in steady.body { crossing.gap + 1 < strands }
  require end_alike(strands, steady.lead_in + repeated(steady.body, period), steady.lead_in)
  claim is_ever_over(steady, a, b) == is_over_within(steady, period, a, b)

  prove every cycles: Int {
    if cycles >= 0
        and goes_over(steady.lead_in + repeated(steady.body, cycles), steady.body, a, b) {
      is_over_within(steady, period, a, b)
    }
  } by {
    seen_before(strands, steady, period, cycles, a, b)
  }
}
