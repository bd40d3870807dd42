// What the teacher is told about her plait.
import ./pattern { Pattern }
import ./plait { Plait }

pub fn facts(pattern: Pattern, plait: Plait) -> List<Text> {
  moves = pattern.steps.size.with_noun("move", "moves")
  made = pattern.cycle().size
  var lines: List<Text> = [
    "One cycle is {moves} on {pattern.strands()} strands, and makes {made.with_noun("crossing", "crossings")}.",
  ]

  between = 2 * plait.steady.lead_in.size
  within = made - plait.steady.body.size - between
  if within > 0 {
    lines.push("{within.with_commas()} crossings cancel within the cycle.")
  }

  if between > 0 {
    lines.push("{between.with_commas()} crossings cancel where one cycle meets the next.")
  }

  lines.push("The colors repeat after {plait.color_repeat.with_noun("cycle", "cycles")}.")
  lines
}
