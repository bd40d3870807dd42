import ./crossings { Side, StrandCount }
import ./helpers { fitted, stories, times, undone, word }

test "going over and straight back cancels, but a twist doesn't" {
  expect cancel(word([1, -1])) == []
  expect cancel(word([1, 2, -2, -1, 3])) == word([3])
  expect cancel(word([1, 1])) == word([1, 1])
}

test "only a crossing that touches the pair keeps it from canceling" {
  expect cancel(word([1, 3, -1])) == word([3])
  expect cancel(word([1, 2, -1])) == word([1, 2, -1])
}

// Strikes out one pair at a time, from the far end, until there are none.
fn slowly_canceled(crossings: [Crossing]) -> List<Crossing> {
  for first in reverse 0..crossings.size {
    for second in first + 1..crossings.size {
      (a, b) = (crossings[first], crossings[second])
      if a.gap == b.gap and a.top != b.top {
        return slowly_canceled(
          crossings[..first] + crossings[first + 1..second] + crossings[second + 1..]
        )
      }

      if a.gap - 1 <= b.gap <= a.gap + 1 { break }
    }
  }

  crossings
}

test "canceling agrees with striking out pairs" (strands: StrandCount, picks: List<(u8, Side)>) {
  crossings = fitted(strands, picks)
  expect stories(strands, cancel(crossings)) == stories(strands, slowly_canceled(crossings))
  expect cancel(crossings + undone(crossings)) == []
}

test "the next cycle can undo the end of this one" {
  expect steady_cycle(word([2, 1, -2])) == Steady { lead_in: word([2]), body: word([1]) }
  expect steady_cycle(word([1, -2])) == Steady { lead_in: [], body: word([1, -2]) }
}

test "a long plait is its lead-in, its bodies and its lead-in undone" (
  strands: StrandCount,
  outer: List<(u8, Side)>,
  inner: List<(u8, Side)>,
) {
  cycle = fitted(strands, outer + inner) + undone(fitted(strands, outer))
  steady = steady_cycle(cycle)
  for cycles in 1..=3 {
    expect stories(strands, steady.lead_in + times(steady.body, cycles) + undone(steady.lead_in))
      == stories(strands, cancel(times(cycle, cycles)))
  }
}
