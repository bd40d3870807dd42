// All that's worked out from a pattern.
import ./pattern { Pattern }
import ./repeat

pub data Plait { color_repeat: Int }

pub fn Plait.of(pattern: Pattern) -> Plait {
  colors = pattern.ribbons.map(ribbon => Int(ribbon.color.rgba))
  Plait { color_repeat: repeat.smallest_repeat(colors, pattern.cycle()) }
}
