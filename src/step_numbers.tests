import ./helpers { complaint }
import ./pattern { Pattern }

const five = "colors: red, tan, blue, gold, teal\n"
const move = "Take the leftmost strand over one."

// The pattern that has this one line on five strands, or none if it's refused.
fn read(line: Str) -> Pattern? {
  pattern.parse(five + line) catch _ { return none }
}

// Ways to write a step number that can't be anything else.
fn marked(digits: Str) -> List<Text> {
  [
    "{digits}.",
    "{digits})",
    "{digits}:",
    "Step {digits}",
    "step {digits}.",
    "STEP\t{digits})",
    "sTeP  {digits}:",
  ]
}

test "every step number from 1 to 999 leaves the move as it is" {
  plain = pattern.parse(five + move)
  for number in 1..=999 {
    for label in marked("{number}") { expect read("{label} {move}") == plain }
  }
}

test "a step number may be indented, have leading zeros, and be set apart by spaces or tabs" {
  (label, gap) = (each(marked("07")), each(" ", "\t", "  \t "))
  expect read("  {label}{gap}{move}") == pattern.parse(five + move)
}

test "any other number is refused" {
  for label in marked(each("0", "000", "1000", "9".repeat(30))) {
    expect complaint("{five}{label} {move}") == "line 2: a step number is 1 to 999"
  }
}

test "so is any other label" {
  label = each(
    "1.",
    "1)",
    "1:",
    "Step 1",
    "Step1: ",
    "Step ",
    "Step: ",
    "Step one: ",
    "Steps 1 ",
    "1.) ",
    "1 . ",
    "1.. ",
    "(1) ",
    "1.2 ",
    "1a. ",
    "-1. ",
    "+1. ",
    "1. 2. ",
    "Step 1 Step 2 ",
  )

  expect complaint("{five}{label}{move}").starts_with("line 2: ")
}

test "only a move takes a step number" {
  other = each(
    "set-up:",
    "Cycle:",
    "finish:",
    "3 times:",
    "two times:",
    "end",
    "END",
    "title: A",
    "colors: red, tan, blue",
  )

  for label in marked("2") {
    expect complaint("{five}2 times:\n{move}\n{label} {other}\n{move}\nend")
      == "line 4: only a move takes a step number, and \"{other}\" isn't one"
  }
}

test "a step number needs a move after it, and the ribbons above it" {
  label = each(marked("3"))
  expect complaint("{five}{label} \t\n{move}") == "line 2: this step number has no move after it"
  expect complaint("{five}{label} # Later\n{move}").starts_with("line 2: expected a strand")
  expect complaint("{label} {move}\n{five}").starts_with("line 1: the ribbons come before")
}

test "after a step number, a move's own number still names its strand" {
  (label, words) = (each(marked("4")), each("from left over 2", "right over 1"))
  expect read("{label} 2 {words}") == pattern.parse("{five}strand 2 {words}")
}
