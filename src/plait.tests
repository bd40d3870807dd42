import ./crossings { Side, StrandCount, reorder, starting_order }
import ./helpers { fitted, pattern_of, stories, times, undone, word }

test "the plait that's drawn is the one that the hands make, in whole color repeats" (
  strands: StrandCount,
  is_dark: [Bool; 12],
  first: (u8, Side),
  picks: List<(u8, Side)>,
) {
  cycle = fitted(strands, [first] + picks)
  plait = Plait.of(pattern_of(strands, is_dark, cycle))
  drawn = plait.rows.flat_map(row => row)
  expect stories(strands, drawn) == stories(strands, cancel.cancel(times(cycle, plait.cycles)))
  expect plait.cycles % plait.color_repeat == 0
  expect plait.rows.size >= min_rows or drawn.is_empty()

  var order = starting_order(strands)
  reorder(edit order, drawn)
  expect order.map(strand => is_dark[strand]) == is_dark[..strands]
}

// How many rows these crossings need, if each comes just below the last one that it touches.
fn depth(made: [Crossing]) -> Int {
  var rows = List<Int>()
  for crossing in made {
    var row = 1
    for at, above in rows {
      if (made[at].gap - crossing.gap).abs() <= 1 { row = max(row, above + 1) }
    }

    rows.push(row)
  }

  rows.max() else 0
}

test "the plait has the fewest color repeats that give 18 rows, not counting its ends" (
  strands: StrandCount,
  is_dark: [Bool; 12],
  ends: List<(u8, Side)>,
  first: (u8, Side),
  picks: List<(u8, Side)>,
) {
  lead_in = fitted(strands, ends.first_items(12))
  cycle = lead_in + fitted(strands, [first] + picks.first_items(12)) + undone(lead_in)
  plait = Plait.of(pattern_of(strands, is_dark, cycle))
  if plait.steady.body.is_empty() {
    expect plait.cycles == 1
  } else {
    expect depth(times(plait.steady.body, plait.cycles)) >= 18
    expect depth(times(plait.steady.body, plait.cycles - plait.color_repeat)) < 18
  }
}

test "crossings cancel and pack from one cycle into the next" {
  four = [true, false, true, false]
  expect Plait.of(pattern_of(4, four, word([2, 1, -2])), 2).rows
    == [word([2]), word([1]), word([1]), word([-2])]
  expect Plait.of(pattern_of(4, four, word([1, 2, 3])), 2).rows
    == [word([1]), word([2]), word([3, 1]), word([2]), word([3])]
}

test "a cycle that cancels altogether draws straight ribbons, however often it's made" {
  expect Plait.of(pattern_of(3, [true, false, true], word([1, -1])), max_cycles).rows == []
  expect rows_of(word([1, -1]), Int.max_value()) == []
}

test "a plait may have 50,000 crossings before canceling, and no more" {
  three = [true, false, true]
  expect Plait.of(pattern_of(3, three, times(word([1, -2]), 25)), 1000).rows.size == 50_000
  expect Plait.of(pattern_of(3, three, times(word([1, -1]), 25) + word([2])), 981) fails TooLong {
    cycles: 981,
    crossings: 50_031,
  }
}

test "the default length is held to the limit, and isn't shortened to fit" {
  // Each cycle leaves one crossing, so it takes 18 of them to make 18 rows.
  padded = pattern_of(3, [true, true, true], times(word([1, -1]), 1389) + word([2]))
  expect Plait.of(padded) fails TooLong { cycles: 18, crossings: 50_022 }
  expect Plait.of(padded, 17).rows.size == 17
  expect Plait.of(pattern_of(3, [true, true, true], times(word([1, -1]), 1388) + word([2]))).cycles
    == 18
}
