import ./crossings { Side, StrandCount }
import ./helpers { fitted, stories, word }

test "independent crossings share a row" {
  expect pack(word([1, 2, -4, -3, 1, 2])) == [word([1, -4]), word([2]), word([-3, 1]), word([2])]
  expect pack(word([1, -2, 1])) == [word([1]), word([-2]), word([1])]
  expect pack([]) == []
}

test "packing keeps the weave, and leaves no crossing lower than it has to be" (
  strands: StrandCount,
  picks: List<(u8, Side)>,
) {
  crossings = fitted(strands, picks)
  rows = pack(crossings)
  expect stories(strands, rows.flat_map(row => row)) == stories(strands, crossings)
  expect rows.all(row => not row.is_empty())
  for at in 1..rows.size {
    expect rows[at].all(
      crossing => rows[at - 1].any(above => (above.gap - crossing.gap).abs() <= 1)
    )
  }
}
