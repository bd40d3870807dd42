// Finds the strands that never get woven in.
//
// Strands hold each other when "lies over" goes around in a circle among them, as when A lies over
// B in one place and B over A in another. Where it doesn't, one layer can be lifted off the other.
part proofs/loose

import ./cancel { Steady }
import ./crossings {
  Crossing, StrandCount, common_period, reorder, repeated, starting_order, strand_at,
}
import ./relation { Relation }

// In increasing order.
pub type Strands = List<Int>

pub type Depth = above | between | beneath

// Strands that cross others, but are held by none of them.
pub data Layer { strands: Strands, depth: Depth }

pub data Weave {
  // No strand ever crosses one of another group. A plait that holds together has one group.
  groups: List<Strands>,
  // Those above come first, and those beneath last. The main weave isn't among them.
  loose_layers: List<Layer>,
  // The most strands that hold each other, or none of them if there's a tie.
  main: Strands,
}

// `stretch` comes after the crossings `above`, and somewhere in it strand a goes over strand b.
spec fn goes_over(above: [Crossing], stretch: [Crossing], a: Int, b: Int) -> Bool {
  last = stretch.last() else return false
  rest = stretch[..stretch.size - 1]
  (left, right) = (strand_at(above + rest, last.gap), strand_at(above + rest, last.gap + 1))
  goes_over(above, rest, a, b)
    or if last.top is :left { a == left and b == right } else { a == right and b == left }
}

// Strand a goes over strand b in some cycle of a long plait, not counting its two ends.
spec fn is_ever_over(steady: Steady, a: Int, b: Int) -> Bool {
  opaque
  any cycles: Int {
    cycles >= 0 and goes_over(steady.lead_in + repeated(steady.body, cycles), steady.body, a, b)
  }
}

// Which strands ever lie directly over which. Each cycle finds them in other places, so this
// follows them until they're all back, whatever their colors.
fn lies_over(strands: StrandCount, steady: Steady) -> Relation {
  require steady.body.all(crossing => crossing.gap + 1 < strands)
  claim result.strands() == strands
  claim every a in 0..strands {
    every b in 0..strands { result.has(a, b) == is_ever_over(steady, a, b) }
  }

  claim terminates

  var first = starting_order(strands)
  reorder(edit first, steady.lead_in)

  proof crossings.all_come_home(steady.body)
  var order = copy first, over = Relation.of(strands, (_, _) => false)
  spec var cycles = 0
  loop {
    decreases common_period - cycles
    invariant 0 <= cycles < common_period and over.strands() == strands and order.size == strands
    invariant is_row_after(order, steady.lead_in + repeated(steady.body, cycles))
    invariant every a in 0..strands {
      every b in 0..strands { over.has(a, b) == is_over_within(steady, cycles, a, b) }
    }

    spec above = steady.lead_in + repeated(steady.body, cycles)
    for at, crossing in steady.body {
      invariant over.strands() == strands and order.size == strands
      invariant is_row_after(order, above + steady.body[..at])
      invariant every a in 0..strands {
        every b in 0..strands {
          over.has(a, b)
            == (is_over_within(steady, cycles, a, b) or goes_over(above, steady.body[..at], a, b))
        }
      }

      top = crossing.top_place()
      over.add(order[top], order[crossing.moved(top)])
      order.swap(crossing.gap, crossing.gap + 1)
    }

    spec cycles += 1
    prove every place in 0..strands {
      order[place] == strand_at(steady.lead_in, strand_at(repeated(steady.body, cycles), place))
    } by {
      crossings.strand_after_both(steady.lead_in, repeated(steady.body, cycles), place)
    }

    if order == first {
      prove every a in 0..strands {
        every b in 0..strands {
          is_ever_over(steady, a, b) == is_over_within(steady, cycles, a, b)
        }
      } by {
        one_period_is_enough(strands, steady, cycles, a, b)
      }

      return over
    }
  }
}

fn main_weave(circles: [Strands]) -> Strands {
  largest = circles.max_by(circle => circle.size) else panic("every strand is in a circle")
  if circles.count(circle => circle.size == largest.size) == 1 { largest } else { [] }
}

pub fn examine(strands: StrandCount, steady: Steady) -> Weave {
  over = lies_over(strands, steady)
  groups = Relation.of(strands, (a, b) => over.has(a, b) or over.has(b, a)).circles()
  circles = over.circles()
  main = main_weave(circles)

  covers = over.chained()
  var loose_layers = List<Layer>()
  for circle in circles {
    if circle == main or groups.has(circle) { continue }

    others = starting_order(strands).filter(other => not circle.has(other))
    is_covered = others.any(other => covers.has(other, circle[0]))
    is_covering = others.any(other => covers.has(circle[0], other))
    depth: Depth = if not is_covered { :above } else if is_covering { :between } else { :beneath }
    loose_layers.push(Layer { strands: circle, depth })
  }

  loose_layers.sort_by(layer => Int(layer.depth))
  Weave { groups, loose_layers, main }
}

pub fn Weave.is_loose(self, strand: Int) -> Bool { not @main.has(strand) }

pub fn Weave.holds_together(self) -> Bool { @groups.size == 1 and @loose_layers.is_empty() }
