// All that's worked out from a pattern.
import ./cancel { Steady }
import ./loose { Weave }
import ./pattern { Pattern }
import ./repeat

pub data Plait { color_repeat: Int, steady: Steady, weave: Weave }

pub fn Plait.of(pattern: Pattern) -> Plait {
  colors = pattern.ribbons.map(ribbon => Int(ribbon.color.rgba))
  cycle = pattern.cycle()
  steady = cancel.steady_cycle(cycle)
  weave = loose.examine(pattern.strands(), steady)
  Plait { color_repeat: repeat.smallest_repeat(colors, cycle), steady, weave }
}
