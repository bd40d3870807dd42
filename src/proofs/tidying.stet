// Longer ways to tidy, built from the two single steps.
part of tidying

proof fn tidies_by(before: [Crossing], tidying: Tidying) {
  claim tidies_to(before, tidied(before, tidying.spots))
}

pub proof fn tidies_to_itself(crossings: [Crossing]) { claim tidies_to(crossings, crossings) }

proof fn one_more_step(start: [Crossing], now: [Crossing], at: Int) {
  require tidies_to(start, now)
  claim tidies_to(start, tidied_at(now, at))

  prove every tidying: Tidying {
    if tidied(start, tidying.spots) == now { tidies_to(start, tidied_at(now, at)) }
  } by {
    tidies_by(start, Tidying { spots: tidying.spots + [at] })
  }
}

proof fn steps_within(
  start: [Crossing],
  above: [Crossing],
  stretch: [Crossing],
  below: [Crossing],
  spots: [Int],
) {
  require tidies_to(start, above + stretch + below)
  claim tidies_to(start, above + tidied(stretch, spots) + below)

  if spots.last() is some(at) {
    steps_within(start, above, stretch, below, spots[..spots.size - 1])
    now = tidied(stretch, spots[..spots.size - 1])
    if 0 <= at < now.size - 1 { one_more_step(start, above + now + below, above.size + at) }
  }
}

// Tidying can carry on in any one stretch of the crossings.
pub proof fn goes_on_within(
  start: [Crossing],
  above: [Crossing],
  before: [Crossing],
  after: [Crossing],
  below: [Crossing],
) {
  require tidies_to(start, above + before + below), tidies_to(before, after)
  claim tidies_to(start, above + after + below)

  prove every tidying: Tidying {
    if tidied(before, tidying.spots) == after { tidies_to(start, above + after + below) }
  } by {
    steps_within(start, above, before, below, tidying.spots)
  }
}

pub proof fn goes_on(start: [Crossing], before: [Crossing], after: [Crossing]) {
  require tidies_to(start, before), tidies_to(before, after)
  claim tidies_to(start, after)

  goes_on_within(start, [], before, after, [])
}

pub proof fn tidies_within(
  above: [Crossing],
  before: [Crossing],
  after: [Crossing],
  below: [Crossing],
) {
  require tidies_to(before, after)
  claim tidies_to(above + before + below, above + after + below)

  goes_on_within(above + before + below, above, before, after, below)
}

pub proof fn tidies_each_cycle(before: [Crossing], after: [Crossing], cycles: Int) {
  require tidies_to(before, after)
  claim tidies_to(repeated(before, cycles), repeated(after, cycles))

  if cycles > 0 {
    tidies_each_cycle(before, after, cycles - 1)
    tidies_within([], repeated(before, cycles - 1), repeated(after, cycles - 1), before)
    goes_on_within(repeated(before, cycles), repeated(after, cycles - 1), before, after, [])
  }
}

// A crossing slides either way past others that don't touch it.
pub proof fn slides(crossing: Crossing, others: [Crossing]) {
  require every other in others { other.is_apart_from(crossing) }
  claim tidies_to(others + [crossing], [crossing] + others)
  claim tidies_to([crossing] + others, others + [crossing])

  tidies_to_itself(others + [crossing])
  if others.last() is some(last) {
    rest = others[..others.size - 1]
    slides(crossing, rest)

    one_more_step(others + [crossing], others + [crossing], rest.size)
    goes_on_within(others + [crossing], [], rest + [crossing], [crossing] + rest, [last])

    tidies_within([], [crossing] + rest, rest + [crossing], [last])
    one_more_step([crossing] + others, rest + [crossing] + [last], rest.size)
  }
}

pub proof fn strikes_out(crossings: [Crossing], at: Int, next: Crossing) {
  require would_undo(crossings, at, next)
  claim tidies_to(crossings + [next], crossings.without(at))

  (above, between) = (crossings[..at + 1], crossings[at + 1..])
  slides(next, between)
  tidies_within(above, between + [next], [next] + between, [])
  one_more_step(crossings + [next], above + [next] + between, at)
}

proof fn stays_unharmed(before: [Crossing], after: [Crossing], below: [Crossing]) {
  require is_unharmed(before, after)
  claim is_unharmed(before + below, after + below)

  if below.size > 0 { stays_unharmed(before, after, below[..below.size - 1]) }
}

proof fn step_does_no_harm(crossings: [Crossing], at: Int) {
  claim is_unharmed(crossings, tidied_at(crossings, at))

  if 0 <= at < crossings.size - 1 {
    (above, first, second, below) =
      (crossings[..at], crossings[at], crossings[at + 1], crossings[at + 2..])
    if first.is_apart_from(second) {
      stays_unharmed(above + [first] + [second], above + [second] + [first], below)
    } else if undoes(second, first) {
      stays_unharmed(above + [first] + [second], above, below)
    }
  }
}

proof fn steps_do_no_harm(crossings: [Crossing], spots: [Int]) {
  claim is_unharmed(crossings, tidied(crossings, spots))

  if spots.last() is some(at) {
    steps_do_no_harm(crossings, spots[..spots.size - 1])
    step_does_no_harm(tidied(crossings, spots[..spots.size - 1]), at)
  }
}

pub proof fn does_no_harm(before: [Crossing], after: [Crossing]) {
  require tidies_to(before, after)
  claim is_unharmed(before, after)

  prove every tidying: Tidying {
    if tidied(before, tidying.spots) == after { is_unharmed(before, after) }
  } by {
    steps_do_no_harm(before, tidying.spots)
  }
}

proof fn steps_expose_nothing(crossings: [Crossing], spots: [Int]) {
  require has_no_undoing(crossings)
  claim has_no_undoing(tidied(crossings, spots)) and tidied(crossings, spots).size == crossings.size

  if spots.last() is some(at) { steps_expose_nothing(crossings, spots[..spots.size - 1]) }
}

// Once nothing is left to cancel, no sliding brings a pair together.
pub proof fn stays_tidy(before: [Crossing], after: [Crossing]) {
  require has_no_undoing(before), tidies_to(before, after)
  claim has_no_undoing(after) and after.size == before.size

  prove every tidying: Tidying {
    if tidied(before, tidying.spots) == after {
      has_no_undoing(after) and after.size == before.size
    }
  } by {
    steps_expose_nothing(before, tidying.spots)
  }
}
