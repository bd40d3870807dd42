// What the teacher is told about her plait.
import ./pattern { Pattern }
import ./plait { Plait }

pub fn facts(pattern: Pattern, plait: Plait) -> List<Text> {
  moves = pattern.steps.size.with_noun("move", "moves")
  crossings = pattern.cycle().size.with_noun("crossing", "crossings")
  [
    "One cycle is {moves} on {pattern.strands()} strands, and makes {crossings}.",
    "The colors repeat after {plait.color_repeat.with_noun("cycle", "cycles")}.",
  ]
}
