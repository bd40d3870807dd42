// Where the strands go over many cycles.
part of crossings

pub proof fn strand_after_both(first: [Crossing], second: [Crossing], place: Int) {
  claim strand_at(first + second, place) == strand_at(first, strand_at(second, place))

  if second.size > 0 {
    before = second[..second.size - 1]
    strand_after_both(first, before, place - 1)
    strand_after_both(first, before, place)
    strand_after_both(first, before, place + 1)
  }
}

proof fn stays_inside(crossings: [Crossing], strands: Int) {
  require every crossing in crossings { crossing.gap + 1 < strands }
  claim every place in 0..strands { 0 <= strand_at(crossings, place) < strands }
}

pub proof fn one_place_each(crossings: [Crossing], a: Int, b: Int) {
  require a != b
  claim strand_at(crossings, a) != strand_at(crossings, b)
}

proof fn repeats_add_up(cycle: [Crossing], first: Int, second: Int) {
  require first >= 0, second >= 0
  claim repeated(cycle, first + second) == repeated(cycle, first) + repeated(cycle, second)
}

// After this many cycles, the strand that started at `place` is there again.
spec fn is_home(cycle: [Crossing], cycles: Int, place: Int) -> Bool {
  strand_at(repeated(cycle, cycles), place) == place
}

// In 13 visits to a place, some strand is met twice, and that many cycles bring its own one home.
proof fn comes_home(cycle: [Crossing], place: Int) {
  require 0 <= place < max_strands
  claim any cycles in 1..=max_strands { is_home(cycle, cycles, place) }

  if not (any cycles in 1..=max_strands { is_home(cycle, cycles, place) }) {
    prove every late in 0..=max_strands {
      every early in 0..late {
        strand_at(repeated(cycle, early), place) != strand_at(repeated(cycle, late), place)
      }
    } by {
      repeats_add_up(cycle, early, late - early)
      strand_after_both(repeated(cycle, early), repeated(cycle, late - early), place)
      one_place_each(repeated(cycle, early), place, strand_at(repeated(cycle, late - early), place))
    }

    prove every cycles in 0..=max_strands {
      0 <= strand_at(repeated(cycle, cycles), place) < max_strands
    } by {
      stays_inside(repeated(cycle, cycles), max_strands)
    }

    pigeonhole_in_range(
      range_list(0, max_strands + 1),
      cycles => strand_at(repeated(cycle, cycles), place),
      0,
      max_strands,
    )
  }
}

proof fn comes_home_again(cycle: [Crossing], period: Int, times: Int, place: Int) {
  require period >= 1, times >= 0, is_home(cycle, period, place)
  claim is_home(cycle, period * times, place)

  if times > 0 {
    comes_home_again(cycle, period, times - 1, place)
    repeats_add_up(cycle, period * (times - 1), period)
    strand_after_both(repeated(cycle, period * (times - 1)), repeated(cycle, period), place)
  }
}

// Every number from 1 to `max_strands` divides this. It only bounds the searches in their proofs,
// and none of them takes more than 60 cycles.
pub const common_period = 27_720

pub proof fn all_come_home(cycle: [Crossing]) {
  claim every place: Int {
    if place >= 0 { strand_at(repeated(cycle, common_period), place) == place }
  } by {
    if place < max_strands {
      comes_home(cycle, place)
      prove every period in 1..=max_strands {
        if is_home(cycle, period, place) { is_home(cycle, common_period, place) }
      } by {
        comes_home_again(cycle, period, common_period / period, place)
      }
    }
  }
}

pub proof fn repeats_grow(cycle: [Crossing], cycles: Int) {
  require cycle.size > 0
  claim repeated(cycle, cycles).size >= cycles
}

pub proof fn repeats_multiply(cycle: [Crossing], cycles: Int) {
  require cycles >= 0
  claim repeated(cycle, cycles).size == cycle.size * cycles
}
