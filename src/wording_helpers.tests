// What the tests of wordings share. Its words and its counting are its own, so that a slip in the
// program's can't hide.
import ./crossings { Side, StrandCount }
import ./helpers { complaint, five_colors, pattern_with, stories }

// The strands that the one in hand passes, and whether it goes over each.
pub type Story = List<(Int, Bool)>

// The strand that the program moves and its story, or none if the line is refused.
pub fn made(strands: StrandCount, line: Str) -> (Int, Story)? {
  parsed = pattern_with(strands, line) catch _ { return none }
  start = parsed.cycle.passages[0].steps[0].move.start
  (start, stories(strands, parsed.cycle.crossings())[start])
}

// Why a move on five strands is refused.
pub fn problem_with(phrase: Str) -> Text { complaint(five_colors + phrase).trim_prefix("line 2: ") }

// What `made` gives if the strand at `place` goes over its neighbor.
pub fn over_one(place: Int, toward: Side) -> (Int, Story) { (place, [(place + toward.step, true)]) }

// The place of the Nth strand from a side.
pub fn nth_from(side: Side, number: Int, strands: Int) -> Int {
  if side is :left { number - 1 } else { strands - number }
}

pub type Noun = strand | ribbon

pub const spelled: List<Text> = [
  "zero", "one", "two", "three", "four", "five", "six", "seven", "eight", "nine", "ten", "eleven",
  "twelve", "thirteen",
]

pub const nth: List<Text> = [
  "first", "second", "third", "fourth", "fifth", "sixth", "seventh", "eighth", "ninth", "tenth",
  "eleventh", "twelfth",
]
