// Why canceling leaves nothing to cancel, within a cycle or from one to the next.
part of cancel

// Nothing after the removed crossing touches its strands, so it wasn't keeping another pair apart.
proof fn canceling_exposes_nothing(kept: [Crossing], at: Int, next: Crossing) {
  require has_no_undoing(kept), would_undo(kept, at, next)
  claim has_no_undoing(kept.without(at))
}

proof fn peeling_exposes_nothing(body: [Crossing], first: Crossing, rest: [Crossing], at: Int) {
  require has_no_undoing(body + [first] + rest + body)
  require every earlier in body { earlier.is_apart_from(first) }
  require would_undo(rest, at, first)
  claim has_no_undoing(body + rest.without(at) + body)

  canceling_exposes_nothing(body + rest + body, body.size + at, first)
}

proof fn keeping_exposes_nothing(body: [Crossing], next: Crossing, rest: [Crossing]) {
  require has_no_undoing(body + [next] + rest + body)
  require if every earlier in body { earlier.is_apart_from(next) } {
    every at in 0..rest.size { not would_undo(rest, at, next) }
  }

  claim has_no_undoing(body + [next] + rest + body + [next])
}

proof fn peeling_tidies(
  cycle: [Crossing],
  lead_in: [Crossing],
  body: [Crossing],
  first: Crossing,
  rest: [Crossing],
  at: Int,
) {
  require tidies_to(cycle, between_ends(lead_in, body + [first] + rest))
  require every earlier in body { earlier.is_apart_from(first) }
  require would_undo(rest, at, first)
  claim tidies_to(cycle, between_ends(lead_in + [first], body + rest.without(at)))

  (before, last, after) = (rest[..at], rest[at], rest[at + 1..])
  tidying.slides(first, body)
  tidying.goes_on_within(cycle, lead_in, body + [first], [first] + body, rest + lead_out(lead_in))
  tidying.slides(last, after)
  tidying.goes_on_within(
    cycle,
    lead_in + [first] + body + before,
    [last] + after,
    after + [last],
    lead_out(lead_in),
  )
}

proof fn undoing_cancels(crossings: [Crossing]) {
  claim tidies_to(lead_out(crossings) + crossings, [])

  if crossings.last() is some(last) {
    (rest, back) = (crossings[..crossings.size - 1], Crossing { ..last, top: last.top.opposite() })
    undoing_cancels(rest)
    tidying.tidies_within([back], lead_out(rest) + rest, [], [last])
    tidying.strikes_out([back], 0, last)
    tidying.goes_on(lead_out(crossings) + crossings, [back] + [last], [])
  }
}

// Each cycle's lead-in cancels the end of the one before.
proof fn ends_cancel(cycle: [Crossing], lead_in: [Crossing], body: [Crossing], cycles: Int) {
  require cycles >= 1, tidies_to(cycle, between_ends(lead_in, body))
  claim tidies_to(repeated(cycle, cycles), between_ends(lead_in, repeated(body, cycles)))

  if cycles > 1 {
    (whole, bodies) = (repeated(cycle, cycles), repeated(body, cycles - 1))
    ends_cancel(cycle, lead_in, body, cycles - 1)
    tidying.tidies_within([], repeated(cycle, cycles - 1), between_ends(lead_in, bodies), cycle)
    tidying.goes_on_within(
      whole,
      between_ends(lead_in, bodies),
      cycle,
      between_ends(lead_in, body),
      [],
    )
    undoing_cancels(lead_in)
    tidying.goes_on_within(
      whole,
      lead_in + bodies,
      lead_out(lead_in) + lead_in,
      [],
      body + lead_out(lead_in),
    )
  }
}

// A pair that could cancel has no room for a whole body between its two crossings, unless the body
// doesn't touch them.
proof fn one_more_body(above: [Crossing], body: [Crossing], below: [Crossing]) {
  require has_no_undoing(above + body + below), has_no_undoing(body + body)
  claim has_no_undoing(above + body + body + below)
}

proof fn bodies_dont_cancel(above: [Crossing], body: [Crossing], below: [Crossing], cycles: Int) {
  require cycles >= 1, has_no_undoing(above + body + below), has_no_undoing(body + body)
  claim has_no_undoing(above + repeated(body, cycles) + below)

  if cycles > 1 {
    bodies_dont_cancel(above, body, below, cycles - 1)
    one_more_body(above + repeated(body, cycles - 2), body, below)
  }
}
