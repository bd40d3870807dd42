// Takes out the crossings that immediately undo each other.
part proofs/cancel

import ./crossings { Crossing, repeated }
import ./tidying { has_no_undoing, is_unharmed, tidies_to, would_undo }

// Finds the crossing that `next` would undo.
fn find_undone(crossings: [Crossing], next: Crossing) -> Int? {
  claim match result {
    some(at) => would_undo(crossings, at, next)
    none => every at in 0..crossings.size { not would_undo(crossings, at, next) }
  }

  at = try crossings.find_last_where(earlier => not earlier.is_apart_from(next))
  if crossings[at].gap == next.gap and crossings[at].top != next.top { at } else { none }
}

// Adds a crossing, or removes the one that it undoes. Returns true if it canceled.
fn add_or_cancel(edit kept: List<Crossing>, next: Crossing) -> Bool {
  claim if result {
    any at in 0..old kept.size {
      would_undo(old kept, at, next) and kept == (old kept).without(at)
    }
  } else {
    kept == old kept + [next]
      and every at in 0..old kept.size { not would_undo(old kept, at, next) }
  }

  if find_undone(kept, next) is some(at) {
    _ = kept.remove(at)
    return true
  }

  kept.push(next)
  false
}

pub fn cancel(crossings: [Crossing]) -> List<Crossing> {
  claim tidies_to(crossings, result)
  claim has_no_undoing(result)
  claim is_unharmed(crossings, result) by { tidying.does_no_harm(crossings, result) }

  var kept = List<Crossing>()
  for index, crossing in crossings {
    // What's kept is always the same braid as what has been read.
    invariant tidies_to(crossings[..index], kept)

    spec before = kept
    proof tidying.tidies_within([], crossings[..index], before, [crossing])
    if add_or_cancel(edit kept, crossing) {
      prove every at in 0..before.size {
        if would_undo(before, at, crossing) {
          tidies_to(crossings[..index + 1], before.without(at))
            and has_no_undoing(before.without(at))
        }
      } by {
        tidying.strikes_out(before, at, crossing)
        tidying.goes_on(crossings[..index + 1], before + [crossing], before.without(at))
        canceling_exposes_nothing(before, at, crossing)
      }
    }
  }

  kept
}

// A cycle may end with crossings that the next one starts by undoing. Then a long plait is
// `lead_in` once, `body` once for each cycle, and `lead_in` undone.
pub data Steady { lead_in: List<Crossing>, body: List<Crossing> }

// The crossings that take these out again.
spec fn lead_out(crossings: [Crossing]) -> [Crossing] {
  last = crossings.last() else return []
  [Crossing { ..last, top: last.top.opposite() }] + lead_out(crossings[..crossings.size - 1])
}

spec fn between_ends(lead_in: [Crossing], middle: [Crossing]) -> [Crossing] {
  lead_in + middle + lead_out(lead_in)
}

// A plait of any length tidies to that form, and then nothing is left to cancel.
pub spec fn Steady.describes(self, cycle: [Crossing]) -> Bool {
  every cycles: Int {
    if cycles >= 1 {
      plait = between_ends(@lead_in, repeated(@body, cycles))
      tidies_to(repeated(cycle, cycles), plait) and has_no_undoing(plait)
    }
  }
}

// Peels off each crossing that could come first, along with the one that it would undo at the end
// of the cycle before.
pub fn steady_cycle(cycle: [Crossing]) -> Steady {
  claim result.describes(cycle)

  var once = cancel(cycle), lead_in = List<Crossing>(), body = List<Crossing>(), next = 0
  spec tidy = once
  while next < once.size {
    invariant tidies_to(tidy, between_ends(lead_in, body + once[next..]))
    invariant has_no_undoing(body + once[next..] + body)

    crossing = once[next]
    next += 1
    is_first = body.find_last_where(earlier => not earlier.is_apart_from(crossing)) is none
    if is_first and find_undone(once[next..], crossing) is some(at) {
      proof peeling_tidies(tidy, lead_in, body, crossing, once[next..], at)
      proof peeling_exposes_nothing(body, crossing, once[next..], at)
      spec rest = once[next..].without(at)
      _ = once.remove(next + at)
      prove once[next..] == rest
      lead_in.push(crossing)
    } else {
      proof keeping_exposes_nothing(body, crossing, once[next..])
      body.push(crossing)
    }
  }

  proof tidying.stays_tidy(tidy, between_ends(lead_in, body))
  proof tidying.goes_on(cycle, tidy, between_ends(lead_in, body))
  prove every cycles: Int {
    if cycles >= 1 {
      plait = between_ends(lead_in, repeated(body, cycles))
      tidies_to(repeated(cycle, cycles), plait) and has_no_undoing(plait)
    }
  } by {
    ends_cancel(cycle, lead_in, body, cycles)
    bodies_dont_cancel(lead_in, body, lead_out(lead_in), cycles)
  }

  Steady { lead_in, body }
}
