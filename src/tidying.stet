// What may be done to a list of crossings without changing the braid. Only claims use this.
part proofs/tidying

import ./crossings { Crossing, max_strands, repeated, strand_at, winding }

// The upper strand of `first` goes straight back over the lower one in `second`.
pub spec fn undoes(second: Crossing, first: Crossing) -> Bool {
  second.gap == first.gap and second.top_place() == first.moved(first.top_place())
}

// `next` would undo the crossing at `at`, whose strands nothing has touched since.
pub spec fn would_undo(crossings: [Crossing], at: Int, next: Crossing) -> Bool {
  0 <= at < crossings.size
    and undoes(next, crossings[at])
    and every between in at + 1..crossings.size { crossings[between].is_apart_from(next) }
}

pub spec fn has_no_undoing(crossings: [Crossing]) -> Bool {
  every second in 0..crossings.size {
    every first in 0..second {
      not would_undo(crossings[..second], first, crossings[second])
    }
  }
}

// Two crossings in a row change places if they share no strand, and both go if the second undoes
// the first. Nothing else is allowed.
spec fn tidied_at(crossings: [Crossing], at: Int) -> [Crossing] {
  if not (0 <= at < crossings.size - 1) { return crossings }

  (first, second) = (crossings[at], crossings[at + 1])
  if first.is_apart_from(second) {
    crossings[..at] + [second, first] + crossings[at + 2..]
  } else if undoes(second, first) {
    crossings[..at] + crossings[at + 2..]
  } else {
    crossings
  }
}

spec fn tidied(crossings: [Crossing], spots: [Int]) -> [Crossing] {
  last = spots.last() else return crossings
  tidied_at(tidied(crossings, spots[..spots.size - 1]), last)
}

spec data Tidying { spots: List<Int> }

// Some number of those steps turns the one list into the other.
pub spec fn tidies_to(before: [Crossing], after: [Crossing]) -> Bool {
  opaque
  any tidying: Tidying { tidied(before, tidying.spots) == after }
}

// No ribbon ends up anywhere else, and no twist is lost, added or flipped.
pub spec fn is_unharmed(before: [Crossing], after: [Crossing]) -> Bool {
  every a in 0..max_strands {
    strand_at(after, a) == strand_at(before, a)
      and every b in 0..max_strands { winding(after, a, b) == winding(before, a, b) }
  }
}
