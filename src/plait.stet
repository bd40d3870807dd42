// All that's worked out from a pattern.
import ./cancel { Steady }
import ./crossings { Crossing }
import ./loose { Weave }
import ./pack { Row }
import ./pattern { Pattern }
import ./repeat

pub type Cycles = Int where it >= 1, "has to be at least 1"

// `rows` holds the crossings of `cycles` cycles, canceled and packed.
pub data Plait { color_repeat: Int, steady: Steady, weave: Weave, cycles: Int, rows: List<Row> }

// A shorter plait doesn't give a feel for its pattern.
const min_rows = 18

fn rows_of(cycle: [Crossing], cycles: Int) -> List<Row> {
  once = cancel.cancel(cycle)
  if once.is_empty() { return [] }

  var crossings = List<Crossing>()
  for _ in 0..cycles { crossings.extend(once) }
  pack.pack(cancel.cancel(crossings))
}

// A whole number of color repeats, so that the ribbons end in the order that they start in.
fn cycles_to_draw(steady: Steady, color_repeat: Int) -> Int {
  if steady.body.is_empty() { return color_repeat }

  var cycles = color_repeat
  while rows_of(steady.body, cycles).size < min_rows { cycles += color_repeat }
  cycles
}

pub fn Plait.of(pattern: Pattern, wanted_cycles: Cycles? = none) -> Plait {
  cycle = pattern.cycle()
  color_repeat =
    repeat.smallest_repeat(pattern.ribbons.map(ribbon => Int(ribbon.color.rgba)), cycle)
  steady = cancel.steady_cycle(cycle)
  cycles = wanted_cycles else cycles_to_draw(steady, color_repeat)
  Plait {
    color_repeat,
    steady,
    weave: loose.examine(pattern.strands(), steady),
    cycles,
    rows: rows_of(cycle, cycles),
  }
}
