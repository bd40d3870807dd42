// Packs independent crossings side by side, into the rows of a picture.
import ./crossings { Crossing, max_strands, meetings, strand_at }
import ./tidying { tidies_to }

pub type Row = List<Crossing>

// Each strand ends in the same place, having gone over and under the same strands in the same
// order.
spec fn is_same_weave(a: [Crossing], b: [Crossing]) -> Bool {
  every place in 0..max_strands {
    strand_at(a, place) == strand_at(b, place) and meetings(a, place) == meetings(b, place)
  }
}

pub spec fn top_to_bottom(rows: [Row]) -> [Crossing] { rows.flat_map(row => row) }

pub spec fn is_side_by_side(row: [Crossing]) -> Bool {
  every second in 0..row.size {
    every first in 0..second { row[first].is_apart_from(row[second]) }
  }
}

// Each crossing goes in the highest row where both of its places are free.
pub fn pack(crossings: [Crossing]) -> List<Row> {
  claim is_same_weave(top_to_bottom(result), crossings)
  claim tidies_to(crossings, top_to_bottom(result))
  claim every row in result { is_side_by_side(row) }

  var rows = List<Row>(), first_free_row = List.filled(max_strands, 0)
  for index, crossing in crossings {
    invariant every free in first_free_row { 0 <= free <= rows.size }
    invariant every at, row in rows {
      every made in row {
        at < first_free_row[made.gap] and at < first_free_row[made.gap + 1]
      }
    }

    invariant is_same_weave(top_to_bottom(rows), crossings[..index])

    spec before = top_to_bottom(rows)
    proof tidying.tidies_within([], crossings[..index], before, [crossing])
    at = max(first_free_row[crossing.gap], first_free_row[crossing.gap + 1])
    place_in_row(edit rows, at, crossing)
    proof tidying.goes_on(crossings[..index + 1], before + [crossing], top_to_bottom(rows))
    first_free_row[crossing.gap] = at + 1
    first_free_row[crossing.gap + 1] = at + 1
  }

  rows
}

fn place_in_row(edit rows: List<Row>, at: Int, crossing: Crossing) {
  proved require 0 <= at <= rows.size
  proved require every below in at..rows.size {
    every made in rows[below] { made.is_apart_from(crossing) }
  }

  claim is_same_weave(top_to_bottom(rows), top_to_bottom(old rows) + [crossing])
  claim tidies_to(top_to_bottom(old rows) + [crossing], top_to_bottom(rows))

  if at == rows.size {
    rows.push([crossing])
  } else {
    spec above = top_to_bottom(rows[..at + 1])
    spec below = top_to_bottom(rows[at + 1..])
    prove top_to_bottom(rows) == above + below
    proof slides_up(above, below, crossing)
    proof tidying.slides(crossing, below)
    proof tidying.tidies_within(above, below + [crossing], [crossing] + below, [])
    rows[at].push(crossing)
    prove top_to_bottom(rows) == above + [crossing] + below
  }
}

proof fn same_weave_goes_on(a: [Crossing], b: [Crossing], next: Crossing) {
  require is_same_weave(a, b)
  claim is_same_weave(a + [next], b + [next])
}

proof fn either_order(before: [Crossing], a: Crossing, b: Crossing) {
  require a.is_apart_from(b)
  claim is_same_weave(before + [a] + [b], before + [b] + [a])
}

proof fn slides_up(above: [Crossing], below: [Crossing], crossing: Crossing) {
  require every made in below { made.is_apart_from(crossing) }
  claim is_same_weave(above + [crossing] + below, above + below + [crossing])

  if below.last() is some(last) {
    rest = below[..below.size - 1]
    slides_up(above, rest, crossing)
    same_weave_goes_on(above + [crossing] + rest, above + rest + [crossing], last)
    either_order(above + rest, crossing, last)
  }
}

pub proof fn rows_are_narrow(rows: [Row]) {
  require every row in rows { is_side_by_side(row) }
  claim top_to_bottom(rows).size <= rows.size * max_strands

  if rows.last() is some(last) {
    rows_are_narrow(rows[..rows.size - 1])
    pigeonhole_in_range(last, crossing => crossing.gap, 0, max_strands)
  }
}
