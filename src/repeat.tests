import ./crossings { Side, StrandCount }
import ./helpers { fitted, word }

test "strands of one color shorten the repeat" {
  expect smallest_repeat([1, 2, 3], word([1, -2])) == 3
  expect smallest_repeat([1, 1, 1], word([1, -2])) == 1
  expect smallest_repeat([1, 2, 3, 4], word([1, -2, 3])) == 4
  expect smallest_repeat([1, 2, 1, 2], word([1, -2, 3])) == 2
  expect smallest_repeat([1, 1, 2, 2], word([1, -2, 3])) == 4
  expect smallest_repeat([1, 2, 3], []) == 1
}

test "the longest repeat of twelve strands is 60" {
  rings_of_3_4_5 = word([1, 2, 4, 5, 6, 8, 9, 10, 11])
  expect smallest_repeat(List.filled_by(12, strand => strand), rings_of_3_4_5) == 60
}

// Works it out another way: the strands go around in rings, and each ring's colors have a period.
test "the repeat is the least common multiple of the rings' periods" (
  strands: StrandCount,
  picks: List<(u8, Side)>,
  is_dark: [Bool; 12],
) {
  cycle = fitted(strands, picks)
  colors = List.filled_by(strands, strand => if is_dark[strand] { 1 } else { 0 })
  var expected = 1
  for start in 0..strands {
    var ring = List<Int>(), place = start
    while ring.is_empty() or place != start {
      ring.push(colors[place])
      for crossing in cycle { place = crossing.moved(place) }
    }

    var period = 1
    while ring[period..] + ring[..period] != ring { period += 1 }
    expected = expected * period / expected.gcd(period)
  }

  expect smallest_repeat(colors, cycle) == expected
}
