import ./crossings { Side, StrandCount, starting_order }
import ./helpers { fitted, pattern_of, row_after, stories, times, undone, with_ends, word }

test "the plait that's drawn is the one that the hands make, in whole color repeats" (
  strands: StrandCount,
  is_dark: [Bool; 12],
  first: (u8, Side),
  picks: List<(u8, Side)>,
) {
  cycle = fitted(strands, [first] + picks)
  plait = Plait.of(pattern_of(strands, is_dark, cycle))
  drawn = plait.rows.flat_map(row => row)
  expect stories(strands, drawn) == stories(strands, cancel.cancel(times(cycle, plait.cycles)))
  expect plait.cycles % plait.color_repeat == 0
  expect plait.rows.size >= min_rows or drawn.is_empty()

  var order = starting_order(strands)
  reorder(edit order, drawn)
  expect order.map(strand => is_dark[strand]) == is_dark[..strands]
}

// How many rows these crossings need, if each comes just below the last one that it touches.
fn depth(made: [Crossing]) -> Int {
  var rows = List<Int>()
  for crossing in made {
    var row = 1
    for at, above in rows {
      if (made[at].gap - crossing.gap).abs() <= 1 { row = max(row, above + 1) }
    }

    rows.push(row)
  }

  rows.max() else 0
}

test "the plait has the fewest color repeats that give 18 rows, not counting its ends" (
  strands: StrandCount,
  is_dark: [Bool; 12],
  ends: List<(u8, Side)>,
  first: (u8, Side),
  picks: List<(u8, Side)>,
) {
  lead_in = fitted(strands, ends.first_items(12))
  cycle = lead_in + fitted(strands, [first] + picks.first_items(12)) + undone(lead_in)
  plait = Plait.of(pattern_of(strands, is_dark, cycle))
  if plait.steady.body.is_empty() {
    expect plait.cycles == 1
  } else {
    expect depth(times(plait.steady.body, plait.cycles)) >= 18
    expect depth(times(plait.steady.body, plait.cycles - plait.color_repeat)) < 18
  }
}

test "crossings cancel and pack from one cycle into the next" {
  four = [true, false, true, false]
  expect Plait.of(pattern_of(4, four, word([2, 1, -2])), 2).rows
    == [word([2]), word([1]), word([1]), word([-2])]
  expect Plait.of(pattern_of(4, four, word([1, 2, 3])), 2).rows
    == [word([1]), word([2]), word([3, 1]), word([2]), word([3])]
}

test "a cycle that cancels altogether draws straight ribbons, however often it's made" {
  expect Plait.of(pattern_of(3, [true, false, true], word([1, -1])), max_cycles).rows == []
  expect rows_of([], word([1, -1]), Int.max_value(), []) == []
}

test "a plait may have 50,000 crossings before canceling, and no more" {
  is_dark = [true, false, true]
  expect Plait.of(pattern_of(3, is_dark, times(word([1, -2]), 25)), 1000).rows.size == 50_000
  expect Plait.of(pattern_of(3, is_dark, times(word([1, -1]), 25) + word([2])), 981) fails TooLong {
    cycles: 981,
    crossings: 50_031,
  }
}

test "the default length is held to the limit, and isn't shortened to fit" {
  // Each cycle leaves one crossing, so it takes 18 of them to make 18 rows.
  padded = pattern_of(3, [true, true, true], times(word([1, -1]), 1389) + word([2]))
  expect Plait.of(padded) fails TooLong { cycles: 18, crossings: 50_022 }
  expect Plait.of(padded, 17).rows.size == 17
  expect Plait.of(pattern_of(3, [true, true, true], times(word([1, -1]), 1388) + word([2]))).cycles
    == 18
}

test "the set-up and the finish count toward the limit, once each" {
  plain = pattern_of(3, [true, false, true], times(word([1, -1]), 25))
  (most, one_more) = (times(word([2]), 25), times(word([2]), 26))
  expect Plait.of(with_ends(plain, most, most), 999).rows.size == 50
  for (set_up, finish) in [(most, one_more), (one_more, most)] {
    expect Plait.of(with_ends(plain, set_up, finish), 999) fails TooLong {
      cycles: 999,
      crossings: 50_001,
    }
  }
}

test "crossings cancel and pack across the joins" {
  four = [true, false, true, false]
  expect Plait.of(with_ends(pattern_of(4, four, word([1])), word([3, -1]), word([-3, 2])), 2).rows
    == [word([1]), word([2])]
  expect Plait.of(with_ends(pattern_of(4, four, word([1])), word([3]), word([3])), 2).rows
    == [word([3, 1]), word([1, 3])]

  // Here the finish undoes the set-up, through cycles that leave nothing.
  expect Plait.of(with_ends(pattern_of(4, four, word([2, -2])), word([1, 2]), word([-2, 3]))).rows
    == [word([1, 3])]
}

test "with a set-up and a finish, the plait is what the hands make, and only cycles are counted" (
  strands: StrandCount,
  is_dark: [Bool; 12],
  opening: List<(u8, Side)>,
  first: (u8, Side),
  picks: List<(u8, Side)>,
  closing: List<(u8, Side)>,
) {
  cycle = fitted(strands, [first] + picks.first_items(12))

  // Random ends would seldom cancel at a join.
  join = undone(cycle.first_items(each(0, 3, 13)))
  (set_up, finish) = (fitted(strands, opening) + join, join + fitted(strands, closing))
  plait = Plait.of(with_ends(pattern_of(strands, is_dark, cycle), set_up, finish))
  expect stories(strands, plait.rows.flat_map(row => row))
    == stories(strands, cancel.cancel(set_up + times(cycle, plait.cycles) + finish))

  start = row_after(is_dark[..strands], set_up)
  for cycles in 1..=plait.color_repeat {
    expect (row_after(start, times(cycle, cycles)) == start) == (cycles == plait.color_repeat)
  }

  expect plait.cycles == Plait.of(pattern_of(strands, start, cycle)).cycles
}

test "a set-up takes each ribbon to the fate of its new place, and a finish changes none" (
  strands: StrandCount,
  opening: List<(u8, Side)>,
  first: (u8, Side),
  picks: List<(u8, Side)>,
  closing: List<(u8, Side)>,
) {
  set_up = fitted(strands, opening)
  plain = pattern_of(strands, [true; 12], fitted(strands, [first] + picks))
  by_place = Plait.of(plain, 1).weave
  weave = Plait.of(with_ends(plain, set_up, fitted(strands, closing)), 1).weave

  ribbon_at = row_after(starting_order(strands), set_up)
  expect weave.main == by_place.main.map(place => ribbon_at[place]).sorted()
  expect weave.groups
    == by_place.groups.map(group => group.map(place => ribbon_at[place]).sorted()).sorted()
  expect weave.loose_layers.map(layer => (Int(layer.depth), layer.strands))
    == by_place.loose_layers
      .map(layer => (Int(layer.depth), layer.strands.map(place => ribbon_at[place]).sorted()))
      .sorted()
}
