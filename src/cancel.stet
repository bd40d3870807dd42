// Takes out the crossings that immediately undo each other.
import ./crossings { Crossing }
import ./tidying { has_no_undoing, is_unharmed, tidies_to, would_undo }

// Adds a crossing, or removes the one that it undoes. Returns true if it canceled.
fn add_or_cancel(edit kept: List<Crossing>, next: Crossing) -> Bool {
  claim if result {
    any at in 0..old kept.size {
      would_undo(old kept, at, next) and kept == (old kept).without(at)
    }
  } else {
    kept == old kept + [next]
      and every at in 0..old kept.size { not would_undo(old kept, at, next) }
  }

  if kept.find_last_where(earlier => not earlier.is_apart_from(next)) is some(at)
      and kept[at].gap == next.gap
      and kept[at].top != next.top {
    _ = kept.remove(at)
    return true
  }

  kept.push(next)
  false
}

pub fn cancel(crossings: [Crossing]) -> List<Crossing> {
  claim tidies_to(crossings, result)
  claim has_no_undoing(result)
  claim is_unharmed(crossings, result) by { tidying.does_no_harm(crossings, result) }

  var kept = List<Crossing>()
  proof tidying.tidies_to_itself([])
  for index, crossing in crossings {
    invariant tidies_to(crossings[..index], kept)

    spec before = kept
    proof tidying.tidies_within([], crossings[..index], before, [crossing])
    if add_or_cancel(edit kept, crossing) {
      prove every at in 0..before.size {
        if would_undo(before, at, crossing) {
          tidies_to(crossings[..index + 1], before.without(at))
            and has_no_undoing(before.without(at))
        }
      } by {
        tidying.strikes_out(before, at, crossing)
        tidying.goes_on(crossings[..index + 1], before + [crossing], before.without(at))
        canceling_exposes_nothing(before, at, crossing)
      }
    }
  }

  kept
}

// A cycle may end with crossings that the next one starts by undoing. Then a long plait is
// `lead_in` once, `body` once for each cycle, and `lead_in` undone.
pub data Steady { lead_in: List<Crossing>, body: List<Crossing> }

pub fn steady_cycle(cycle: [Crossing]) -> Steady {
  once = cancel(cycle)
  var twice = copy once, lead_in = List<Crossing>(), rest = List<Crossing>()
  for crossing in once {
    if add_or_cancel(edit twice, crossing) { lead_in.push(crossing) } else { rest.push(crossing) }
  }

  Steady { lead_in, body: cancel(rest + lead_in) }
}

// Nothing after the removed crossing touches its strands, so it wasn't keeping another pair apart.
proof fn canceling_exposes_nothing(kept: [Crossing], at: Int, next: Crossing) {
  require has_no_undoing(kept), would_undo(kept, at, next)
  claim has_no_undoing(kept.without(at))
}
