// Finds the strands that never get woven in.
//
// Strands hold each other when "lies over" goes around in a circle among them, as when A lies over
// B in one place and B over A in another. Where it doesn't, one layer can be lifted off the other.
part loose_rules, proofs/loose

import ./cancel { Steady }
import ./crossings {
  Crossing, StrandCount, common_period, reorder, repeated, starting_order, strand_at,
}
import ./relation { Relation }

// In increasing order.
pub type Strands = List<Int>

pub type Depth = above | between | beneath

// Strands that cross others, but are held by none of them.
pub data Layer { strands: Strands, depth: Depth }

pub data Weave {
  // No strand ever crosses one of another group. A plait that holds together has one group.
  groups: List<Strands>,
  // Those above come first, and those beneath last. The main weave isn't among them.
  loose_layers: List<Layer>,
  // The most strands that hold each other, or none of them if there's a tie.
  main: Strands,
}

// Which strands ever lie directly over which. Each cycle finds them in other places, so this
// follows them until they're all back, whatever their colors.
fn lies_over(strands: StrandCount, steady: Steady) -> Relation {
  require steady.body.all(crossing => crossing.gap + 1 < strands)
  claim lists_overs(result, strands, steady)
  claim terminates

  var first = starting_order(strands)
  reorder(edit first, steady.lead_in)

  proof crossings.all_come_home(steady.body)
  var order = copy first, over = Relation.of(strands, (_, _) => false)
  spec var cycles = 0
  loop {
    decreases common_period - cycles
    invariant 0 <= cycles < common_period and over.strands() == strands and order.size == strands

    // `over` has just the pairs that the cycles so far have made.
    invariant every a in 0..strands {
      every b in 0..strands { over.has(a, b) == is_over_within(steady, cycles, a, b) }
    }

    spec above = steady.lead_in + repeated(steady.body, cycles)
    for at, crossing in steady.body {
      invariant is_row_after(order, above + steady.body[..at])
      invariant every a in 0..strands {
        every b in 0..strands {
          over.has(a, b)
            == (is_over_within(steady, cycles, a, b) or goes_over(above, steady.body[..at], a, b))
        }
      }

      top = crossing.top_place()
      over.add(order[top], order[crossing.moved(top)])
      order.swap(crossing.gap, crossing.gap + 1)
    }

    spec cycles += 1
    prove every place in 0..strands {
      order[place] == strand_at(steady.lead_in, strand_at(repeated(steady.body, cycles), place))
    } by {
      crossings.strand_after_both(steady.lead_in, repeated(steady.body, cycles), place)
    }

    if order == first {
      prove every a in 0..strands {
        every b in 0..strands {
          is_ever_over(steady, a, b) == is_over_within(steady, cycles, a, b)
        }
      } by {
        one_period_is_enough(strands, steady, cycles, a, b)
      }

      return over
    }
  }
}

fn find_groups(over: Relation) -> List<Strands> {
  claim lists_groups(result, over)

  meets = Relation.of(over.strands(), (a, b) => over.has(a, b) or over.has(b, a))
  prove every a in 0..over.strands() { meets.circle_of(a) == group_of(over, a) } by {
    prove every set: Strands { meets.is_closed(set) == comes_away(over, set) }
    prove every b in 0..over.strands() {
      are_joined(over, a, b) == (meets.leads(a, b) and meets.leads(b, a))
    }
  }

  meets.circles()
}

fn main_weave(circles: [Strands]) -> Strands {
  proved require circles.all_distinct(circle => circle)
  claim result.is_empty() or circles.has(result)
  claim every circle in circles {
    if circle.size > 0 {
      (result == circle) == every other in circles { other == circle or other.size < circle.size }
    }
  }

  largest = circles.max_by(circle => circle.size) else panic("every strand is in a circle")
  if circles.count(circle => circle.size == largest.size) == 1 { largest } else { [] }
}

fn find_depth(over: Relation, circle: Strands) -> Depth {
  proved require every strand in circle { 0 <= strand < over.strands() }
  claim result == depth_of(over, circle)

  others = starting_order(over.strands()).filter(other => not circle.has(other))
  is_covered = others.any(other => circle.any(strand => over.has(other, strand)))
  is_covering = others.any(other => circle.any(strand => over.has(strand, other)))
  if not is_covered { :above } else if is_covering { :between } else { :beneath }
}

// Gives each of these circles its depth, and lists them from the top down.
fn stack(over: Relation, circles: [Strands]) -> List<Layer> {
  proved require circles.all_distinct(circle => circle)
  proved require every circle in circles {
    every strand in circle { 0 <= strand < over.strands() }
  }

  claim result.all_distinct(layer => layer.strands)
  claim every circle in circles {
    any layer in result { layer.strands == circle }
  }

  claim every layer in result {
    circles.has(layer.strands) and layer.depth == depth_of(over, layer.strands)
  }

  layers = circles.map(circle => Layer { strands: circle, depth: find_depth(over, circle) })
  layers.sorted_by(layer => Int(layer.depth))
}

fn Weave.of(over: Relation) -> Weave {
  claim result.follows_from(over)

  groups = find_groups(over)
  circles = over.circles()
  main = main_weave(circles)
  loose = circles.filter(circle => circle != main and not groups.has(circle))
  prove every a in 0..over.strands() {
    main.has(a) == is_in_main_weave(over, a)
      and loose.has(over.circle_of(a)) == is_in_loose_layer(over, a)
  } by {
    main_is_largest(over, circles, main, a)
    circle_as_group(over, groups, a)
  }

  Weave { groups, loose_layers: stack(over, loose), main }
}

// The same plait below a set-up, which holds just the top end, as the lead-in does.
pub fn after_set_up(set_up: [Crossing], steady: Steady) -> Steady {
  // Each ribbon lies over and under others just as the place that the set-up takes it to would.
  claim every a: Int {
    every b: Int {
      is_ever_over(result, strand_at(set_up, a), strand_at(set_up, b)) == is_ever_over(steady, a, b)
    }
  } by {
    set_up_only_renames(set_up, steady, result, a, b)
  }

  Steady { ..steady, lead_in: set_up + steady.lead_in }
}

pub fn examine(strands: StrandCount, steady: Steady) -> Weave {
  claim result.describes(strands, steady)

  // A plait that comes apart is never called woven, and one that holds is never called loose.
  claim result.holds_together() == not can_be_split(strands, steady)
  claim result.holds_together() == every strand in 0..strands { not result.is_loose(strand) }
  claim terminates

  over = lies_over(strands, steady)
  weave = Weave.of(over)
  proof holds_if_one_circle(weave, over)
  proof splits_unless_one_circle(over, strands, steady)
  weave
}

pub fn Weave.is_loose(self, strand: Int) -> Bool { not @main.has(strand) }

pub fn Weave.holds_together(self) -> Bool { @groups.size == 1 and @loose_layers.is_empty() }
