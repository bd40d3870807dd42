// How many cycles it takes for the ribbons to come back to the order that they started in.
import ./crossings { Crossing, reorder, strand_at }

// The crossings of several cycles, one after another.
spec fn repeated(cycle: [Crossing], cycles: Int) -> [Crossing] {
  if cycles <= 0 { [] } else { repeated(cycle, cycles - 1) + cycle }
}

// After this many cycles, each place has the color that it started with.
spec fn is_back(colors: [Int], cycle: [Crossing], cycles: Int) -> Bool {
  every place in 0..colors.size {
    colors.get(strand_at(repeated(cycle, cycles), place)) == colors[place]
  }
}

// `colors` has a number for each strand, and strands with the same number look alike. So the answer
// can be smaller than the number of cycles that brings each strand home, which is at most 60.
pub fn smallest_repeat(colors: [Int], cycle: [Crossing]) -> Int {
  require cycle.all(crossing => crossing.gap + 1 < colors.size)
  claim result >= 1 and is_back(colors, cycle, result)
  claim every fewer in 1..result { not is_back(colors, cycle, fewer) }

  var row = copy colors, cycles = 0
  loop {
    invariant every place in 0..colors.size {
      colors.get(strand_at(repeated(cycle, cycles), place)) == row[place]
    }

    // The count goes up by one, and stops at the first match.
    invariant every fewer in 1..cycles + 1 { not is_back(colors, cycle, fewer) }

    reorder(edit row, cycle)
    prove every place in 0..colors.size {
      colors.get(strand_at(repeated(cycle, cycles + 1), place)) == row[place]
    } by {
      strand_after_both(repeated(cycle, cycles), cycle, place)
    }

    cycles += 1
    if row == colors { return cycles }
  }
}

proof fn strand_after_both(first: [Crossing], second: [Crossing], place: Int) {
  claim strand_at(first + second, place) == strand_at(first, strand_at(second, place))

  if second.size > 0 {
    before = second[..second.size - 1]
    strand_after_both(first, before, place - 1)
    strand_after_both(first, before, place)
    strand_after_both(first, before, place + 1)
  }
}
