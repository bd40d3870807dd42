// Short ways to write crossings and patterns in tests, and plain models of what crossings do.
import ./crossings { Crossing, Side, StrandCount }
import ./pattern { Part, Pattern }
import ./reader

// The usual notation for braids: 1 is the first strand over the second, and -1 is under it.
pub fn word(letters: [Int]) -> List<Crossing> {
  letters.map(letter => Crossing {
    gap: letter.abs() - 1,
    top: if letter > 0 { :left } else { :right },
  })
}

// Turns generated values into crossings that fit this many strands.
pub fn fitted(strands: StrandCount, picks: [(u8, Side)]) -> List<Crossing> {
  picks.map(((pick, top)) => Crossing { gap: Int(pick) % (strands - 1), top })
}

pub fn times(cycle: [Crossing], cycles: Int) -> List<Crossing> {
  var all = List<Crossing>()
  for _ in 0..cycles { all.extend(cycle) }
  all
}

// The crossings that take these out again.
pub fn undone(crossings: [Crossing]) -> List<Crossing> {
  crossings.reversed().map(crossing => Crossing { ..crossing, top: crossing.top.opposite() })
}

// How a row lies once these crossings have been made on it.
pub fn row_after<T: Plain>(start: [T], crossings: [Crossing]) -> List<T> {
  var row = copy start
  for crossing in crossings { row.swap(crossing.gap, crossing.gap + 1) }
  row
}

// For each strand, the strands that it meets in order, and whether it goes over them.
pub fn stories(strands: Int, crossings: [Crossing]) -> List<List<(Int, Bool)>> {
  var order = List.filled_by(strands, place => place)
  var all = List.filled_by(strands, _ => List<(Int, Bool)>())
  for crossing in crossings {
    (left, right) = (order[crossing.gap], order[crossing.gap + 1])
    all[left].push((right, crossing.top is :left))
    all[right].push((left, crossing.top is :right))
    order.swap(crossing.gap, crossing.gap + 1)
  }

  all
}

// A pattern with one move for each crossing, whose ribbons are of two colors.
pub fn pattern_of(strands: StrandCount, is_dark: [Bool], cycle: [Crossing]) -> Pattern {
  colors = is_dark[..strands].map(dark => if dark { "navy" } else { "gold" })
  moves = cycle.map(crossing => {
    "strand {crossing.gap + 1} to the right {if crossing.top is :left { "over" } else { "under" }} 1"
  })

  reader.parse("colors: {colors.join(", ")}\n{moves.join("\n")}")
}

// The same pattern, with one move for each crossing of a set-up and a finish.
pub fn with_ends(plain: Pattern, set_up: [Crossing], finish: [Crossing]) -> Pattern {
  Pattern {
    ..plain,
    has_headings: true,
    set_up: part_of(plain.strands(), set_up),
    finish: part_of(plain.strands(), finish),
  }
}

fn part_of(strands: StrandCount, made: [Crossing]) -> Part {
  if made.is_empty() { Part {} } else { pattern_of(strands, [true; 12], made).cycle }
}

pub const three_colors = "colors: red, tan, blue\n"
pub const five_colors = "colors: red, tan, blue, gold, teal\n"

// The pattern that has just this line below its colors.
pub fn pattern_with(strands: StrandCount, line: Str) -> Pattern {
  reader.parse("colors: red{", red".repeat(strands - 1)}\n{line}")
}

// Why a pattern is refused, or else "accepted".
pub fn complaint(source: Str) -> Text {
  _ = reader.parse(source) catch e { return e.explain() }
  "accepted"
}
