// Numbers that open a move's line: which are step numbers, which name a strand, and which are
// refused.
import ./crossings { Side }
import ./helpers { complaint, five_colors }
import ./pattern { Pattern }
import ./reader
import ./wording_helpers { made, nth, nth_from, over_one, spelled }

const move = "Take the leftmost strand over one."

// The pattern that has this one line on five strands, or none if it's refused.
fn read(line: Str) -> Pattern? {
  reader.parse(five_colors + line) catch _ { return none }
}

// Ways to write a step number that can't be anything else.
fn marked(digits: Str) -> List<Text> {
  [
    "{digits}.",
    "{digits})",
    "{digits}:",
    "Step {digits}",
    "step {digits}.",
    "STEP\t{digits})",
    "sTeP  {digits}:",
  ]
}

fn labels(digits: Str) -> List<Text> { marked(digits) + [Text(digits)] }

test "every step number from 1 to 999 leaves the move as it is" {
  plain = reader.parse(five_colors + move)
  for number in 1..=999 {
    for label in labels("{number}") { expect read("{label} {move}") == plain }
  }
}

test "a step number may be indented, have leading zeros, and be set apart by spaces or tabs" {
  (label, gap) = (each(labels("07")), each(" ", "\t", "  \t "))
  expect read("  {label}{gap}{move}") == reader.parse(five_colors + move)
}

test "a step number outside 1 to 999 is refused" {
  for label in labels(each("0", "000", "1000", "9".repeat(30))) {
    expect complaint("{five_colors}{label} {move}") == "line 2: a step number is 1 to 999"
  }
}

test "a label that isn't written as a step number is refused" {
  label = each(
    "1.",
    "1)",
    "1:",
    "Step 1",
    "Step1: ",
    "Step ",
    "Step: ",
    "Step one: ",
    "Steps 1 ",
    "1.) ",
    "1 . ",
    "1.. ",
    "(1) ",
    "1.2 ",
    "1a. ",
    "-1. ",
    "+1. ",
    "1. 2. ",
    "Step 1 Step 2 ",
  )

  expect complaint("{five_colors}{label}{move}").starts_with("line 2: ")
}

test "a move that's numbered with # is a comment" {
  expect read("#1 Take the leftmost strand over two.\n{move}") == reader.parse(five_colors + move)
}

test "only a move takes a step number" {
  other = each(
    "set-up:",
    "Cycle:",
    "finish:",
    "3 times:",
    "two times:",
    "end",
    "END",
    "title: A",
    "colors: red, tan, blue",
  )

  for label in labels("2") {
    expect complaint("{five_colors}2 times:\n{move}\n{label} {other}\n{move}\nend")
      == "line 4: only a move takes a step number, and \"{other}\" isn't one"
  }
}

test "a step number needs a move after it, and the ribbons above it" {
  label = each(labels("3"))
  expect complaint("{five_colors}{label} \t\n{move}")
    == "line 2: this step number has no move after it"
  expect complaint("{five_colors}{label} # Later\n{move}").starts_with("line 2: expected a strand")
  expect complaint("{label} {move}\n{five_colors}").starts_with("line 1: the ribbons come before")
}

test "after a step number, a move's own number still names its strand" {
  (label, words) = (each(labels("4")), each("from left over 2", "right over 1"))
  expect read("{label} 2 {words}") == reader.parse("{five_colors}strand 2 {words}")
}

test "a bare number names a strand where the rest is no move" {
  words = each(
    "from left over 2",
    "FROM the right under one.",
    "to the right over 1",
    "over strand 4",
    "strand from the right over 1",
    "strand, to the left over 1",
    "right over strand 5",
  )

  expect read("2 {words}") == reader.parse("{five_colors}strand 2 {words}")
}

test "a bare number before a comma never names a strand" {
  words = each("to the left over 1", "from left over 2", "right over strand 5")
  expect complaint("{five_colors}2 , {words}").starts_with("line 2: \"2\" could count the step")
}

test "a bare number before a side is a step number if that strand can't make the move" {
  (number, words) =
    each((1, "left over 1"), (2, "left over 2"), (5, "right over 1"), (6, "left over 1"))
  expect read("{number} {words}") == reader.parse(five_colors + words)
}

test "a line that can be made both ways is refused, with wordings that work" {
  words = each("right over 1", "Left under one.", "strand right over 1", ", left over 1")
  expect complaint("{five_colors}2{each(" ", "\t")}{words}")
    == "line 2: \"2\" could mean two things: write \"2.\" for a step number, or \"strand 2\" for the strand that moves"
  expect reader.parse("{five_colors}2. {words}") == reader.parse(five_colors + words)
  expect reader.parse("{five_colors}strand 2 {words}").cycle.passages[0].steps[0].move.start == 1
}

test "a bare number doesn't stand in for the strand that a sentence leaves out" {
  sentence = each(
    "Take the strand from the right over one.",
    "Bring to the right over one.",
    "The ribbon from the left under two.",
    "Then over one.",
    "And under one.",
  )

  expect read(sentence) is none
  for number in 1..=5 {
    expect complaint("{five_colors}{number} {sentence}") == complaint(five_colors + sentence)
  }
}

test "a mistake after a bare number is explained as the number was meant" {
  wrong = each("Take the middle strand over one.", "left over 9", "rightmost", "strand 9 over 1")
  expect complaint("{five_colors}{each(1, 3, 12)} {wrong}") == complaint(five_colors + wrong)
  expect complaint("{five_colors}7 from left over 1")
    == "line 2: there's no strand 7, since they go from 1 to 5"
}

test "digits before a side name a strand after a step number, and are refused without one" {
  (number, side) = (each(2..=11), each(Side.all))
  for label in ["1.", "1"] {
    expect made(12, "{label} {number} {side.name} over 1") == over_one(number - 1, side)
  }

  expect made(12, "{number} {side.name} over 1") is none
}

test "a bare number before \"from\" counts the strands from that side" {
  (number, side) = (each(2..=11), each(Side.all))
  expect made(12, "{number} from {side.name} over 1")
    == over_one(nth_from(side, number, 12), side.opposite())
}

test "a number that's set apart before a move is a step number, or the line is refused" {
  (number, side) = (each(1..=12), each(Side.all).name)
  endings: List<Text> = [
    "strand from the {side} over one",
    "take the ribbon from the {side} over one",
    "to the {side} over one",
    "{side} over one",
    "{side}most strand over one",
    "over strand 3",
  ]

  for mark in [",", " ,", " take", " Bring", " the", " and", " then"] {
    for rest in endings.map(ending => "{mark} {ending}") {
      for written in ["{number}", Text(spelled[number]), Text(nth[number - 1])] {
        for opening in ["3. ", "Step 3 ", "3 ", "And ", "then ", "And then, ", "3) Then "] {
          expect made(12, "{opening}{written}{rest}") is none
        }

        // Only digits and a space make a step number. Before a comma, the line may be refused too.
        read_as = made(12, "{written}{rest}")
        is_step_number = written == "{number}" and mark != ","
        meant = if is_step_number { made(12, "1.{rest}") } else { none }
        expect read_as == meant or (mark == " ," and read_as is none)
      }
    }
  }
}

test "a number that opens a move names the strand, if it isn't set apart" {
  (number, side) = (each(2..=11), each(Side.all))
  meant = nth_from(side, number, 12)
  for opening in ["", "3. ", "Then "] {
    for pickup in ["{number}", Text(nth[number - 1]), "{nth[number - 1]} strand"] {
      expect made(12, "{opening}{pickup} from the {side.name}, then over one.")
        == over_one(meant, side.opposite())
    }
  }
}

test "a number that's set apart is refused even if no move follows it" {
  expect complaint(five_colors + each("Second,", "And then second take the strand."))
    .starts_with("line 2: \"second\" could count the step")
}

test "a number that's set apart is reported before any other mistake in its move" {
  expect complaint("{five_colors}Two, take the strands over nine.")
    .starts_with("line 2: \"two\" could count the step")
}

test "a bare number is a step number if a filler follows its noun" {
  words = each("strand and to the left over 1", "strand, and bring it to the left over 1")
  expect complaint("{five_colors}2 {words}").starts_with("line 2: expected a strand")
}

// Every line of up to three of these words, and then one of these endings.
fn short_lines() -> List<Text> {
  small: List<Text> = ["", ", ", "take ", "strand ", "from ", "to ", "left ", "right ", "2 "]
  endings: List<Text> = ["over 1", "under 3", "over strand 5", "over 1 back under 2"]
  pairs = small.flat_map(a => small.map(b => "{a}{b}"))
  pairs.flat_map(a => small.flat_map(b => endings.map(ending => "{a}{b}{ending}")))
}

test "a number never turns one move into another, whether it's meant for a step or a strand" {
  set_time_limit(120s)
  number = each(1..=6)
  for words in short_lines() {
    // "Take" keeps a 2 at the start of these words from being a step number. It changes no move,
    // except that one whose opening number is set apart would no longer be refused.
    is_set_apart = ["2 ,", "2 take"].any(opening => words.trim_prefix(", ").starts_with(opening))
    as_step = if is_set_apart { none } else { read("Take {words}") }
    as_strand = read("strand {number} {words}")
    bare = read("{number} {words}")
    expect read("{number}. {words}") == as_step
    if as_step is not none {
      expect bare == if as_strand is none { as_step } else { none }
    } else {
      expect bare is none or bare == as_strand
    }
  }
}
