// Why canceling leaves nothing to cancel, within a cycle or from one to the next.
part of cancel

// Nothing after the removed crossing touches its strands, so it wasn't keeping another pair apart.
proof fn canceling_exposes_nothing(kept: [Crossing], at: Int, next: Crossing) {
  require has_no_undoing(kept), would_undo(kept, at, next)
  claim has_no_undoing(kept.without(at))
}

// Nor was one that nothing touches before it.
proof fn first_exposes_nothing(kept: [Crossing], at: Int) {
  require has_no_undoing(kept), 0 <= at < kept.size
  require every earlier in 0..at { kept[earlier].is_apart_from(kept[at]) }
  claim has_no_undoing(kept.without(at))
}

proof fn peeling_exposes_nothing(body: [Crossing], first: Crossing, rest: [Crossing], at: Int) {
  require has_no_undoing(body + [first] + rest + body)
  require every earlier in body { earlier.is_apart_from(first) }
  require would_undo(rest, at, first)
  claim has_no_undoing(body + rest.without(at) + body)

  twice = body + [first] + rest + body
  first_exposes_nothing(twice, body.size)
  prove twice.without(body.size) == body + rest + body
  canceling_exposes_nothing(body + rest + body, body.size + at, first)
  prove (body + rest + body).without(body.size + at) == body + rest.without(at) + body
}

proof fn keeping_exposes_nothing(body: [Crossing], next: Crossing, rest: [Crossing]) {
  require has_no_undoing(body + [next] + rest + body)
  require if every earlier in body { earlier.is_apart_from(next) } {
    every at in 0..rest.size { not would_undo(rest, at, next) }
  }

  claim has_no_undoing(body + [next] + rest + body + [next])

  twice = body + [next] + rest + body
  prove every at in 0..twice.size { not would_undo(twice, at, next) } by {
    second = body.size + 1 + rest.size
    if at >= second {
      prove not would_undo(twice[..body.size], at - second, twice[body.size])
    } else if would_undo(twice, at, next) {
      prove every earlier in 0..body.size { body[earlier].is_apart_from(next) } by {
        prove twice[second + earlier].is_apart_from(next)
      }

      if at > body.size { prove would_undo(rest, at - body.size - 1, next) }
    }
  }
}

proof fn peeling_tidies(
  cycle: [Crossing],
  lead_in: [Crossing],
  body: [Crossing],
  first: Crossing,
  rest: [Crossing],
  at: Int,
) {
  require tidies_to(cycle, between_ends(lead_in, body + [first] + rest))
  require every earlier in body { earlier.is_apart_from(first) }
  require would_undo(rest, at, first)
  claim tidies_to(cycle, between_ends(lead_in + [first], body + rest.without(at)))

  (before, last, after) = (rest[..at], rest[at], rest[at + 1..])
  prove rest == before + [last] + after
  tidying.slides(first, body)
  tidying.goes_on_within(cycle, lead_in, body + [first], [first] + body, rest + lead_out(lead_in))
  tidying.slides(last, after)
  tidying.goes_on_within(
    cycle,
    lead_in + [first] + body + before,
    [last] + after,
    after + [last],
    lead_out(lead_in),
  )
  prove lead_out(lead_in + [first]) == [last] + lead_out(lead_in)
  prove rest.without(at) == before + after
}

proof fn undoing_cancels(crossings: [Crossing]) {
  claim tidies_to(lead_out(crossings) + crossings, [])

  tidying.tidies_to_itself([])
  if crossings.last() is some(last) {
    (rest, back) = (crossings[..crossings.size - 1], Crossing { ..last, top: last.top.opposite() })
    undoing_cancels(rest)
    tidying.tidies_within([back], lead_out(rest) + rest, [], [last])
    tidying.strikes_out([back], 0, last)
    tidying.goes_on(lead_out(crossings) + crossings, [back] + [last], [])
  }
}

// Each cycle's lead-in cancels the end of the one before.
proof fn ends_cancel(cycle: [Crossing], lead_in: [Crossing], body: [Crossing], cycles: Int) {
  require cycles >= 1, tidies_to(cycle, between_ends(lead_in, body))
  claim tidies_to(repeated(cycle, cycles), between_ends(lead_in, repeated(body, cycles)))

  if cycles > 1 {
    (whole, bodies) = (repeated(cycle, cycles), repeated(body, cycles - 1))
    ends_cancel(cycle, lead_in, body, cycles - 1)
    tidying.tidies_within([], repeated(cycle, cycles - 1), between_ends(lead_in, bodies), cycle)
    tidying.goes_on_within(
      whole,
      between_ends(lead_in, bodies),
      cycle,
      between_ends(lead_in, body),
      [],
    )
    undoing_cancels(lead_in)
    tidying.goes_on_within(
      whole,
      lead_in + bodies,
      lead_out(lead_in) + lead_in,
      [],
      body + lead_out(lead_in),
    )
  }
}

// A pair that could cancel has no room for a whole body between its two crossings, unless the body
// doesn't touch them.
proof fn one_more_body(above: [Crossing], body: [Crossing], below: [Crossing]) {
  require has_no_undoing(above + body + below), has_no_undoing(body + body)
  claim has_no_undoing(above + body + body + below)
}

proof fn bodies_dont_cancel(above: [Crossing], body: [Crossing], below: [Crossing], cycles: Int) {
  require cycles >= 1, has_no_undoing(above + body + below), has_no_undoing(body + body)
  claim has_no_undoing(above + repeated(body, cycles) + below)

  if cycles > 1 {
    bodies_dont_cancel(above, body, below, cycles - 1)
    one_more_body(above + repeated(body, cycles - 2), body, below)
  }
}

proof fn stretch_has_no_undoing(above: [Crossing], stretch: [Crossing], below: [Crossing]) {
  require has_no_undoing(above + stretch + below)
  claim has_no_undoing(stretch)

  whole = above + stretch + below
  prove every second in 0..stretch.size {
    every first in 0..second { not would_undo(stretch[..second], first, stretch[second]) }
  } by {
    prove not would_undo(
      whole[..above.size + second],
      above.size + first,
      whole[above.size + second],
    )
  }
}

pub proof fn body_never_cancels(steady: Steady, cycle: [Crossing]) {
  require steady.describes(cycle)
  claim every cycles: Int { has_no_undoing(repeated(steady.body, cycles)) } by {
    if cycles >= 1 {
      stretch_has_no_undoing(
        steady.lead_in,
        repeated(steady.body, cycles),
        lead_out(steady.lead_in),
      )
    }
  }
}
