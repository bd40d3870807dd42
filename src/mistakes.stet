// Why a pattern is refused.

// A mistake with no line is about the pattern as a whole.
pub data Mistake { line: Int?, message: Text }

pub fn Mistake.explain(self) -> Text {
  if @line is some(number) { "line {number}: {@message}" } else { @message }
}
