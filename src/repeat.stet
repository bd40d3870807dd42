// How many cycles it takes for the ribbons to come back to the order that they started in.
import ./crossings { Crossing, common_period, reorder, repeated, strand_at }

// After this many cycles, each place has the color that it started with.
pub spec fn is_back(colors: [Int], cycle: [Crossing], cycles: Int) -> Bool {
  every place in 0..colors.size {
    colors.get(strand_at(repeated(cycle, cycles), place)) == colors[place]
  }
}

// `colors` has a number for each strand, and strands with the same number look alike. So the answer
// can be smaller than the number of cycles that brings each strand home, which is at most 60.
pub fn smallest_repeat(colors: [Int], cycle: [Crossing]) -> Int {
  require cycle.all(crossing => crossing.gap + 1 < colors.size)
  claim result >= 1 and is_back(colors, cycle, result)
  claim every fewer in 1..result { not is_back(colors, cycle, fewer) }
  claim terminates

  proof crossings.all_come_home(cycle)
  var row = copy colors, cycles = 0
  loop {
    decreases common_period - cycles

    // `row` has the colors as they lie after that many cycles.
    invariant every place in 0..colors.size {
      colors.get(strand_at(repeated(cycle, cycles), place)) == row[place]
    }

    // The count goes up by one, and stops at the first match.
    invariant every fewer in 1..cycles + 1 { not is_back(colors, cycle, fewer) }

    reorder(edit row, cycle)
    prove every place in 0..colors.size {
      colors.get(strand_at(repeated(cycle, cycles + 1), place)) == row[place]
    } by {
      crossings.strand_after_both(repeated(cycle, cycles), cycle, place)
    }

    cycles += 1
    if row == colors { return cycles }
  }
}
