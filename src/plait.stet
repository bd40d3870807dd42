// All that's worked out from a pattern.
import colors { Color }
import ./cancel { Steady }
import ./crossings { Crossing, max_strands, reorder, repeated, strand_at }
import ./loose { Weave }
import ./pack { Row, top_to_bottom }
import ./pattern { Pattern }
import ./repeat { is_back }
import ./tidying { has_no_undoing, tidies_to }

pub const max_cycles = 1000
pub type Cycles = Int where 1 <= it <= max_cycles

// `rows` holds the crossings of the set-up, `cycles` cycles and the finish, canceled and packed.
// `steady` is about the cycle alone.
pub data Plait { color_repeat: Int, steady: Steady, weave: Weave, cycles: Int, rows: List<Row> }

const max_crossings = 50_000

// With this many cycles, the hands would make more crossings than a plait may have.
pub data TooLong { cycles: Int, crossings: Int }

pub fn TooLong.message(self) -> Text {
  "with {@cycles.with_noun("cycle")}, the plait would have {@crossings.with_commas()} crossings before canceling, but the limit is {max_crossings.with_commas()}"
}

fn refuse_if_too_long(pattern: Pattern, cycles: Int) {
  proved require cycles >= 1
  claim succeeds == (by_hand(pattern, cycles).size <= max_crossings)

  proof crossings.repeats_multiply(pattern.cycle.made(), cycles)
  ends = pattern.set_up.crossing_count() + pattern.finish.crossing_count()
  made = ends + pattern.cycle.crossing_count() * cycles
  if made > max_crossings { fail TooLong { cycles, crossings: made } }
}

// A shorter plait doesn't give a feel for its pattern.
const min_rows = 18

// Every crossing that the hands make in a plait of this many cycles.
spec fn by_hand(pattern: Pattern, cycles: Int) -> [Crossing] {
  pattern.set_up.made() + repeated(pattern.cycle.made(), cycles) + pattern.finish.made()
}

// The rows hold the braid that these crossings make, with nothing left to cancel.
spec fn shows(rows: [Row], made: [Crossing]) -> Bool {
  tidies_to(made, top_to_bottom(rows))
    and has_no_undoing(top_to_bottom(rows))
    and every row in rows { pack.is_side_by_side(row) }
}

fn rows_of(set_up: [Crossing], cycle: [Crossing], cycles: Int, finish: [Crossing]) -> List<Row> {
  claim shows(result, set_up + repeated(cycle, cycles) + finish)

  once = cancel.cancel(cycle)
  made = set_up + crossings.repeat(once, cycles) + finish
  kept = cancel.cancel(made)
  rows = pack.pack(kept)
  proof tidying.tidies_each_cycle(cycle, once, cycles)
  proof tidying.tidies_within(set_up, repeated(cycle, cycles), repeated(once, cycles), finish)
  proof tidying.goes_on(set_up + repeated(cycle, cycles) + finish, made, kept)
  proof tidying.stays_tidy(kept, top_to_bottom(rows))
  rows
}

// A whole number of color repeats, so that the cycles leave the colors as they found them.
fn cycles_to_draw(steady: Steady, color_repeat: Int) -> Int {
  proved require color_repeat >= 1
  proved require every cycles: Int { has_no_undoing(repeated(steady.body, cycles)) }
  claim result >= 1 and result % color_repeat == 0
  claim terminates

  if steady.body.is_empty() { return color_repeat }

  var cycles = color_repeat
  loop {
    decreases max(min_rows * max_strands - cycles, 0)

    rows = rows_of([], steady.body, cycles, [])
    if rows.size >= min_rows { return cycles }

    // None of the body's crossings cancel, and a row only has room for a few.
    proof tidying.stays_tidy(repeated(steady.body, cycles), top_to_bottom(rows))
    proof pack.rows_are_narrow(rows)
    proof crossings.repeats_grow(steady.body, cycles)
    cycles += color_repeat
  }
}

// The colors as the set-up leaves them. Ribbons look alike if they have the same number.
fn color_numbers(pattern: Pattern) -> List<Int> {
  claim result.size == pattern.ribbons.size
  claim every a in 0..result.size {
    every b in 0..result.size {
      (result[a] == result[b]) == (color_at(pattern, a) == color_at(pattern, b))
    }
  }

  var numbers = pattern.ribbons.map(ribbon => Int(ribbon.color.rgba))
  reorder(edit numbers, pattern.set_up.crossings())
  numbers
}

spec fn color_at(pattern: Pattern, place: Int) -> Color? {
  pattern.ribbons.get(strand_at(pattern.set_up.made(), place))?.color
}

pub fn Plait.of(pattern: Pattern, wanted_cycles: Cycles? = none) -> Plait {
  claim if succeeds { shows(result.rows, by_hand(pattern, result.cycles)) }
  claim if succeeds { result.steady.describes(pattern.cycle.made()) }
  claim if succeeds {
    result.weave.describes(
      pattern.strands(),
      loose.after_set_up(pattern.set_up.crossings(), result.steady),
    )
  }

  claim if succeeds {
    result.color_repeat >= 1 and every cycles in 1..=result.color_repeat {
      is_back(color_numbers(pattern), pattern.cycle.made(), cycles)
        == (cycles == result.color_repeat)
    }
  }

  claim if succeeds {
    if wanted_cycles is some(wanted) {
      result.cycles == wanted
    } else {
      result.cycles >= 1 and result.cycles % result.color_repeat == 0
    }
  }

  claim if succeeds { by_hand(pattern, result.cycles).size <= 50_000 }

  claim if wanted_cycles is some(wanted) { succeeds == (by_hand(pattern, wanted).size <= 50_000) }

  claim terminates

  // The default length takes work to find, so each step toward it is checked before the next.
  refuse_if_too_long(pattern, wanted_cycles else 1)
  (set_up, cycle) = (pattern.set_up.crossings(), pattern.cycle.crossings())
  color_repeat = repeat.smallest_repeat(color_numbers(pattern), cycle)
  refuse_if_too_long(pattern, wanted_cycles else color_repeat)
  steady = cancel.steady_cycle(cycle)
  cycles = wanted_cycles else cycles_to_draw(steady, color_repeat)
  refuse_if_too_long(pattern, cycles)
  Plait {
    color_repeat,
    steady,
    weave: loose.examine(pattern.strands(), loose.after_set_up(set_up, steady)),
    cycles,
    rows: rows_of(set_up, cycle, cycles, pattern.finish.crossings()),
  }
}
