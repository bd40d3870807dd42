// Facts about chains and circles.
part of relation

// `pairs` has all of the relation's pairs, and only those that a chain gives.
spec fn is_between(relation: Relation, pairs: [List<Bool>]) -> Bool {
  pairs.size == relation.strands()
    and (every row in pairs { row.size == pairs.size })
    and every a in 0..pairs.size {
      every b in 0..pairs.size {
        (if relation.has(a, b) { pairs[a][b] }) and (if pairs[a][b] { relation.leads(a, b) })
      }
    }
}

spec fn is_chained_through(pairs: [List<Bool>], done: Int) -> Bool {
  require done <= pairs.size, every row in pairs { row.size == pairs.size }

  every via in 0..done {
    pairs[via][via] and every a in 0..pairs.size {
      every b in 0..pairs.size {
        if pairs[a][via] and pairs[via][b] { pairs[a][b] }
      }
    }
  }
}
