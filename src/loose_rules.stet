// What it means for strands to be loose. Only claims use this.
part of loose

// `stretch` comes after the crossings `above`, and somewhere in it strand a goes over strand b.
spec fn goes_over(above: [Crossing], stretch: [Crossing], a: Int, b: Int) -> Bool {
  last = stretch.last() else return false
  rest = stretch[..stretch.size - 1]
  (left, right) = (strand_at(above + rest, last.gap), strand_at(above + rest, last.gap + 1))
  goes_over(above, rest, a, b)
    or if last.top is :left { a == left and b == right } else { a == right and b == left }
}

// Strand a goes over strand b in some cycle of a long plait, not counting its two ends.
spec fn is_ever_over(steady: Steady, a: Int, b: Int) -> Bool {
  opaque
  any cycles: Int {
    cycles >= 0 and goes_over(steady.lead_in + repeated(steady.body, cycles), steady.body, a, b)
  }
}

// Some strands can be lifted off all the others, since none of those ever goes over them.
pub spec fn can_be_split(strands: Int, steady: Steady) -> Bool {
  any lifted: Strands {
    (any a in 0..strands { lifted.has(a) })
      and (any a in 0..strands { not lifted.has(a) })
      and every a in 0..strands {
        every b in 0..strands {
          if lifted.has(b) and not lifted.has(a) { not is_ever_over(steady, a, b) }
        }
      }
  }
}

spec fn lists_overs(over: Relation, strands: Int, steady: Steady) -> Bool {
  over.strands() == strands and every a in 0..strands {
    every b in 0..strands { over.has(a, b) == is_ever_over(steady, a, b) }
  }
}

// In the rules below, `over` says which strands ever go over which. So a set that's closed can be
// lifted off the rest, and a strand's circle is all that can't be lifted away from it.

// No strand of the set crosses one that's outside it.
spec fn comes_away(over: Relation, set: [Int]) -> Bool {
  every a in 0..over.strands() {
    every b in 0..over.strands() {
      if over.has(a, b) { set.has(a) == set.has(b) }
    }
  }
}

spec fn are_joined(over: Relation, a: Int, b: Int) -> Bool {
  opaque
  every set: Strands {
    if comes_away(over, set) { set.has(a) == set.has(b) }
  }
}

spec fn group_of(over: Relation, a: Int) -> [Int] {
  claim every b: Int {
    result.has(b) == (0 <= b < over.strands() and are_joined(over, a, b))
  }

  range_list(0, over.strands()).filter(b => are_joined(over, a, b))
}

spec fn is_in_main_weave(over: Relation, a: Int) -> Bool {
  every b in 0..over.strands() {
    over.circle_of(b) == over.circle_of(a) or over.circle_of(b).size < over.circle_of(a).size
  }
}

spec fn depth_of(over: Relation, set: [Int]) -> Depth {
  opaque
  is_over_none = every a in set {
    every b in 0..over.strands() {
      if 0 <= a < over.strands() and over.has(a, b) { set.has(b) }
    }
  }

  if over.is_closed(set) { :above } else if is_over_none { :beneath } else { :between }
}

spec fn is_in_loose_layer(over: Relation, a: Int) -> Bool {
  not is_in_main_weave(over, a) and over.circle_of(a) != group_of(over, a)
}

spec fn lists_groups(groups: [Strands], over: Relation) -> Bool {
  groups.all_distinct(group => group)
    and (every a in 0..over.strands() { groups.has(group_of(over, a)) })
    and every group in groups {
      any a in 0..over.strands() { group == group_of(over, a) }
    }
}

spec fn lists_layers(layers: [Layer], over: Relation) -> Bool {
  layers.all_distinct(layer => layer.strands)
    and (every a in 0..over.strands() {
      if is_in_loose_layer(over, a) {
        any layer in layers { layer.strands == over.circle_of(a) }
      }
    })
    and every layer in layers {
      layer.depth == depth_of(over, layer.strands) and any a in 0..over.strands() {
        is_in_loose_layer(over, a) and layer.strands == over.circle_of(a)
      }
    }
}

spec fn Weave.follows_from(self, over: Relation) -> Bool {
  lists_groups(@groups, over)
    and lists_layers(@loose_layers, over)
    and every a in 0..over.strands() { @is_loose(a) == not is_in_main_weave(over, a) }
}

pub spec fn Weave.describes(self, strands: Int, steady: Steady) -> Bool {
  any over: Relation { lists_overs(over, strands, steady) and @follows_from(over) }
}
