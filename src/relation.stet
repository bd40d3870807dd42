// Pairs of strands, and the chains and circles that they make.
part proofs/relation

import ./crossings { StrandCount, starting_order }

// `pairs[a][b]` says whether strand a is related to strand b.
pub type Relation { pairs: List<List<Bool>> }
  claim every row in @pairs { row.size == @pairs.size }

pub fn Relation.of(strands: StrandCount, is_related: fn(Int, Int) -> Bool) -> Relation {
  Relation { pairs: List.filled_by(strands, a => List.filled_by(strands, b => is_related(a, b))) }
}

pub fn Relation.strands(self) -> Int { @pairs.size }

pub fn Relation.has(self, a: Int, b: Int) -> Bool { @pairs[a][b] }

pub fn Relation.add(edit self, a: Int, b: Int) { @pairs[a][b] = true }

// No pair leads into the set from outside it.
pub spec fn Relation.is_closed(self, set: [Int]) -> Bool {
  every a in 0..@strands() {
    every b in 0..@strands() {
      if @has(a, b) and set.has(b) { set.has(a) }
    }
  }
}

// A chain leads from a to b just if no closed set has b without a.
pub spec fn Relation.leads(self, a: Int, b: Int) -> Bool {
  opaque
  every set: List<Int> {
    if @is_closed(set) and set.has(b) { set.has(a) }
  }
}

// Relates each strand to itself, and to all that a chain of pairs leads to.
pub fn Relation.chained(self) -> Relation {
  claim result.strands() == @strands()
  claim every a in 0..@strands() {
    every b in 0..@strands() { result.has(a, b) == @leads(a, b) }
  }

  var pairs = copy @pairs
  for via in 0..pairs.size {
    invariant is_between(self, pairs) and is_chained_through(pairs, via)

    pairs[via][via] = true
    spec before = pairs
    for a in 0..pairs.size {
      for b in 0..pairs.size {
        invariant every x in 0..pairs.size {
          every y in 0..pairs.size {
            pairs[x][y]
              == (before[x][y]
                or ((x < a or (x == a and y < b)) and before[x][via] and before[via][y]))
          }
        }

        if pairs[a][via] and pairs[via][b] { pairs[a][b] = true }
      }
    }
  }

  prove every a in 0..@strands() {
    every b in 0..@strands() {
      if @leads(a, b) { pairs[a][b] }
    }
  } by {
    spec sources = range_list(0, pairs.size).filter(source => pairs[source][b])
    prove @is_closed(sources) and sources.has(b)
  }

  Relation { pairs }
}

// The strands that a chain leads to from this one, and back again.
pub spec fn Relation.circle_of(self, a: Int) -> [Int] {
  claim every b: Int {
    result.has(b) == (0 <= b < @strands() and @leads(a, b) and @leads(b, a))
  }

  range_list(0, @strands()).filter(b => @leads(a, b) and @leads(b, a))
}

// Sorts the strands into sets in which a chain leads from each to each.
pub fn Relation.circles(self) -> List<List<Int>> {
  claim every a in 0..@strands() { result.has(@circle_of(a)) }
  claim every circle in result {
    any a in 0..@strands() { circle == @circle_of(a) }
  }

  claim result.all_distinct(circle => circle)

  reaches = @chained()
  all = starting_order(@pairs.size)
  prove all == range_list(0, @strands())
  var found = List<List<Int>>()
  for index, a in all {
    invariant every circle in found {
      any done in 0..index { circle == @circle_of(done) }
    }

    found.push_unique(all.filter(b => reaches.has(a, b) and reaches.has(b, a)))
  }

  found
}
