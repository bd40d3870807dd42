import random
import ./cancel
import ./crossings { Crossing, Side }
import ./helpers { fitted, row_after, stories, times, undone, word }

fn weave(strands: StrandCount, letters: [Int]) -> Weave {
  examine(strands, cancel.steady_cycle(word(letters)))
}

test "a plait or a rope holds together" {
  expect weave(3, each([1, -2], [1, 2]))
    == Weave { groups: [[0, 1, 2]], loose_layers: [], main: [0, 1, 2] }
}

test "groups that never cross" {
  expect weave(4, [1, -2]) == Weave { groups: [[0, 1, 2], [3]], loose_layers: [], main: [0, 1, 2] }
  expect weave(4, [1, 3]) == Weave { groups: [[0, 1], [2, 3]], loose_layers: [], main: [] }
  expect weave(3, [1, -1]) == Weave { groups: [[0], [1], [2]], loose_layers: [], main: [] }
}

test "a strand that only rides over a twist, or under it" {
  expect weave(3, [1, 2, 1, -2, -1, 2]).loose_layers == [Layer { strands: [0], depth: :above }]
  expect weave(3, [-1, -2, 1, 2, 1, 2]).loose_layers == [Layer { strands: [0], depth: :beneath }]
}

test "a strand that's on top for one cycle is caught in the next" {
  expect weave(4, [1, 2, 3]).main == [0, 1, 2, 3]
}

test "crossings that the next cycle undoes hold nothing" {
  expect weave(3, [2, 2, 2, 1, -2, -2, -2]).groups == [[0, 2], [1]]
}

// How many cycles bring every strand back.
fn period(strands: Int, cycle: [Crossing]) -> Int {
  var order = List.filled_by(strands, place => place), cycles = 0
  while cycles == 0 or not order.is_sorted() {
    order = row_after(order, cycle)
    cycles += 1
  }

  cycles
}

// Tries every way to split the strands in two, on a plait that's long enough to bring them all
// back. What the strands do at its ends is left out, by keeping only the meetings that a second
// stretch adds.
fn check_every_split(strands: StrandCount, cycle: [Crossing]) {
  found = examine(strands, cancel.steady_cycle(cycle))
  stretch = times(cycle, period(strands, cycle))
  short = stories(strands, cancel.cancel(stretch))
  long = stories(strands, cancel.cancel(stretch + stretch))
  all = List.filled_by(strands, strand => strand)
  goes_over = all.map(
    a => all.map(b => long[a].count(m => m == (b, true)) > short[a].count(m => m == (b, true)))
  )

  // A set lifts off if no other strand goes over it, and comes away if it goes over none either.
  var lifts = List<List<Int>>(), comes_away = List<List<Int>>()
  for bits in 0..1 << strands {
    (chosen, rest) =
      (all.filter(s => ((bits >> s) & 1) == 1), all.filter(s => ((bits >> s) & 1) == 0))
    if rest.any(a => chosen.any(b => goes_over[a][b])) { continue }
    lifts.push(chosen)
    if not chosen.any(a => rest.any(b => goes_over[a][b])) { comes_away.push(chosen) }
  }

  expect all.any(strand => found.is_loose(strand)) == (lifts.size > 2)
  expect found.holds_together() == (lifts.size == 2)
  expect found.loose_layers.map(layer => Int(layer.depth)).is_sorted()

  held_with = all.map(a => all.filter(b => lifts.all(set => set.has(a) == set.has(b))))
  expect found.main
    == all.filter(a => held_with.all(other => other.has(a) or other.size < held_with[a].size))
  for strand, held in held_with {
    group = all.filter(other => comes_away.all(set => set.has(strand) == set.has(other)))
    expect found.groups.filter(listed => listed.has(strand)) == [group]
    expect found.is_loose(strand) == (held != found.main)

    layers = found.loose_layers.filter(layer => layer.strands.has(strand))
    if held == group or held == found.main {
      expect layers.is_empty() and (held == group or held.size > 1)
    } else {
      rest = all.filter(other => not held.has(other))
      depth: Depth = if lifts.has(held) {
        :above
      } else if lifts.has(rest) {
        :beneath
      } else {
        :between
      }

      expect layers == [Layer { strands: held, depth }]
    }
  }
}

test "the search agrees with trying every split, for up to five crossings on four strands" {
  set_time_limit(120s)
  var cycles: List<List<Int>> = [[]]
  for _ in 0..5 {
    cycles = cycles.flat_map(cycle => [1, -1, 2, -2, 3, -3].map(letter => cycle + [letter]))
    for cycle in cycles { check_every_split(4, word(cycle)) }
  }
}

type FewStrands = Int where 3 <= it <= 6

test "the search agrees with trying every split, for any cycle" (
  strands: FewStrands,
  picks: List<(u8, Side)>,
) {
  check_every_split(strands, fitted(strands, picks))
}

// Random crossings nearly always hold, so this gives each strand a height, and weaves only equals.
fn layered(heights: [u8], gaps: [Crossing]) -> List<Crossing> {
  var order = starting_order(heights.size), cycle = List<Crossing>()
  for crossing in gaps + gaps.reversed() {
    (left, right) = (heights[order[crossing.gap]] % 3, heights[order[crossing.gap + 1]] % 3)
    top: Side = if left > right { :left } else if left < right { :right } else { crossing.top }
    cycle.push(Crossing { gap: crossing.gap, top })
    order = row_after(order, [crossing])
  }

  cycle
}

test "the search agrees with trying every split, for strands in layers" (
  strands: FewStrands,
  heights: [u8; 6],
  picks: List<(u8, Side)>,
) {
  check_every_split(strands, layered(heights[..strands], fitted(strands, picks.first_items(8))))
}

// Generated lists are mostly too short to join this many strands, so these draw their own.
test "the search agrees with trying every split, for seven to twelve strands" {
  set_time_limit(120s)
  strands = each(7..=12)
  var rng = random.new(strands)
  for size in 0..12 * strands by 3 {
    picks = List.filled_by(size, _ => (u8(rng.below(256)), Side.all[rng.below(2)]))
    heights = List.filled_by(strands, _ => u8(rng.below(3)))
    cycle = fitted(strands, picks)
    check_every_split(strands, cycle.first_items(size / 3))
    check_every_split(strands, layered(heights, cycle))
  }
}

test "strands that take 60 cycles to come back, behind a lead-in" {
  (rings_of_3_4_5, lead_in) = (word([1, 2, 4, -5, 6, 8, 9, 10, 11]), word([3, -7, 2, 8]))
  check_every_split(
    12,
    lead_in + rings_of_3_4_5 + word(each([3, 3], [7, 7], [3, 3, -7, -7])) + undone(lead_in),
  )
}

test "twelve strands, with one above, one between and one beneath a twist of nine" {
  // The first three strands go across to the right, the rest twist, and the three come back in the
  // same order, so that nothing cancels.
  across: List<Int> = [-3, -4, -5, -6, -7, -8, -9, -10, -11]
    + [2, 3, 4, 5, 6, 7, 8, 9, 10, 11]
    + [1, 2, 3, 4, 5, 6, 7, 8, 9, 10, 11]
  twist = [1, 2, 3, 4, 5, 6, 7, 8]
  back: List<Int> = [9, 8, 7, 6, 5, 4, 3, 2, 1]
    + [-10, -9, -8, -7, -6, -5, -4, -3, -2, -1]
    + [-11, -10, -9, -8, -7, -6, -5, -4, -3, -2, -1]
  found = weave(12, across + twist + back)
  expect found.main == [3, 4, 5, 6, 7, 8, 9, 10, 11]
  expect found.loose_layers == [
    Layer { strands: [0], depth: :above },
    Layer { strands: [1], depth: :between },
    Layer { strands: [2], depth: :beneath },
  ]
}
