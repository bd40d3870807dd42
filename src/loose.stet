// Finds the strands that never get woven in.
//
// Strands hold each other when "lies over" goes around in a circle among them, as when A lies over
// B in one place and B over A in another. Where it doesn't, one layer can be lifted off the other.
import ./cancel { Steady }
import ./crossings { StrandCount, reorder, starting_order }

// In increasing order.
pub type Strands = List<Int>

pub type Depth = above | between | beneath

// Strands that cross others, but are held by none of them.
pub data Layer { strands: Strands, depth: Depth }

pub data Weave {
  // No strand ever crosses one of another group. A plait that holds together has one group.
  groups: List<Strands>,
  // Those above come first, and those beneath last. The main weave isn't among them.
  loose_layers: List<Layer>,
  // The most strands that hold each other, or none of them if there's a tie.
  main: Strands,
}

// `pairs[a][b]` says whether strand a is related to strand b.
type Relation { pairs: List<List<Bool>> }

fn Relation.of(strands: StrandCount, is_related: fn(Int, Int) -> Bool) -> Relation {
  Relation { pairs: List.filled_by(strands, a => List.filled_by(strands, b => is_related(a, b))) }
}

fn Relation.has(self, a: Int, b: Int) -> Bool { @pairs[a][b] }

// Relates each strand to itself, and to all that a chain of pairs leads to.
fn Relation.chained(self) -> Relation {
  var pairs = copy @pairs
  for via in 0..pairs.size {
    pairs[via][via] = true
    for a in 0..pairs.size {
      for b in 0..pairs.size {
        if pairs[a][via] and pairs[via][b] { pairs[a][b] = true }
      }
    }
  }

  Relation { pairs }
}

// Sorts the strands into sets in which a chain leads from each to each.
fn Relation.circles(self) -> List<Strands> {
  reaches = @chained()
  all = starting_order(@pairs.size)
  var found = List<Strands>()
  for a in all {
    found.push_unique(all.filter(b => reaches.has(a, b) and reaches.has(b, a)))
  }

  found
}

// Which strands ever lie directly over which. Each cycle finds them in other places, so this
// follows them until they're all back, whatever their colors.
fn lies_over(strands: StrandCount, steady: Steady) -> Relation {
  var first = starting_order(strands)
  reorder(edit first, steady.lead_in)

  var order = copy first, relation = Relation.of(strands, (_, _) => false)
  loop {
    for crossing in steady.body {
      top = crossing.top_place()
      relation.pairs[order[top]][order[crossing.moved(top)]] = true
      order.swap(crossing.gap, crossing.gap + 1)
    }

    if order == first { return relation }
  }
}

fn main_weave(circles: [Strands]) -> Strands {
  largest = circles.max_by(circle => circle.size) else panic("every strand is in a circle")
  if circles.count(circle => circle.size == largest.size) == 1 { largest } else { [] }
}

pub fn examine(strands: StrandCount, steady: Steady) -> Weave {
  over = lies_over(strands, steady)
  groups = Relation.of(strands, (a, b) => over.has(a, b) or over.has(b, a)).circles()
  circles = over.circles()
  main = main_weave(circles)

  covers = over.chained()
  var loose_layers = List<Layer>()
  for circle in circles {
    if circle == main or groups.has(circle) { continue }

    others = starting_order(strands).filter(other => not circle.has(other))
    is_covered = others.any(other => covers.has(other, circle[0]))
    is_covering = others.any(other => covers.has(circle[0], other))
    depth: Depth = if not is_covered { :above } else if is_covering { :between } else { :beneath }
    loose_layers.push(Layer { strands: circle, depth })
  }

  loose_layers.sort_by(layer => Int(layer.depth))
  Weave { groups, loose_layers, main }
}

pub fn Weave.is_loose(self, strand: Int) -> Bool { not @main.has(strand) }

pub fn Weave.holds_together(self) -> Bool { @groups.size == 1 and @loose_layers.is_empty() }
