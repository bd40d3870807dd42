// Facts about chains and circles.
part of relation

// `pairs` has all of the relation's pairs, and only those that a chain gives.
spec fn is_between(relation: Relation, pairs: [List<Bool>]) -> Bool {
  pairs.size == relation.strands()
    and (every row in pairs { row.size == pairs.size })
    and every a in 0..pairs.size {
      every b in 0..pairs.size {
        (if relation.has(a, b) { pairs[a][b] }) and (if pairs[a][b] { relation.leads(a, b) })
      }
    }
}

spec fn is_chained_through(pairs: [List<Bool>], done: Int) -> Bool {
  require done <= pairs.size, every row in pairs { row.size == pairs.size }

  every via in 0..done {
    pairs[via][via] and every a in 0..pairs.size {
      every b in 0..pairs.size {
        if pairs[a][via] and pairs[via][b] { pairs[a][b] }
      }
    }
  }
}

pub proof fn same_circle(relation: Relation, a: Int, b: Int) {
  require 0 <= a < relation.strands(), 0 <= b < relation.strands()
  claim relation.circle_of(a).has(b) == (relation.circle_of(a) == relation.circle_of(b))

  if relation.circle_of(a).has(b) {
    filter_same(
      range_list(0, relation.strands()),
      c => relation.leads(a, c) and relation.leads(c, a),
      c => relation.leads(b, c) and relation.leads(c, b),
    )
  }
}
