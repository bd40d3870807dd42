import ./caption { describe }
import ./helpers { pattern_with }
import ./wording_helpers { problem_with }

fn move_from(phrase: Str, strands: StrandCount) -> Move {
  pattern_with(strands, phrase).cycle.passages[0].steps[0].move
}

// Parses a move on five strands, and words it again.
fn reworded(phrase: Str) -> Text { describe(move_from(phrase, 5), 5) }

test "a move can be a sentence or a shorthand" {
  phrase = each(
    "Take the leftmost strand over two and under one.",
    "left over 2 under 1",
    "  strand 1 to the right OVER two strands, then under one ",
    "the first from the left over 2, to the right under 1",
  )

  expect move_from(phrase, 5) == Move {
    start: 0,
    legs: [
      Leg { toward: :right, level: :over, count: 2 },
      Leg { toward: :right, level: :under, count: 1 },
    ],
  }
}

test "a strand heads away from the side that it's counted from, until it's turned" {
  expect reworded("second from the right over 1")
    == "Take the second strand from the right, and bring it to the left over one."
  expect reworded("4 from left over 1")
    == "Take the second strand from the right, and bring it to the right over one."
  expect reworded("strand 5 under 4") == "Take the rightmost strand under four."
  expect reworded("strand 3 left under 2")
    == "Take the third strand from the left, and bring it to the left under two."
  expect reworded("right under 3 back over 1 under 1 to the left over 1")
    == "Take the rightmost strand under three, back over one, under one and back over one."
}

test "a named strand sets the direction, and a bare number is still a count" {
  expect reworded("Take strand 1 under strand 3 {each("and", "and back")} over strand 3.")
    == "Take the leftmost strand under two and back over one."
  expect reworded("second from the right over strand 5")
    == "Take the second strand from the right, and bring it to the right over one."
  expect reworded("strand 3 left over Ribbon One, under strand 2, over 1")
    == "Take the third strand from the left, and bring it to the left over two, back under two and over one."
  expect reworded("strand 1 over {each("3", "three strands", "the three ribbons")}")
    == "Take the leftmost strand over three."
}

test "a direction that plainly turns the next pass, or turns nothing, is accepted" {
  turn = each(" back", ", back,", ", then back,", ", then back and", " and to the left,")
  expect reworded("left over 2{turn} under 1")
    == "Take the leftmost strand over two and back under one."
  expect reworded("left over 2 to the right, then under 1")
    == "Take the leftmost strand over two and under one."
}

test "a move that can't be followed is explained" {
  expect problem_with("strand 3 over 1")
    == "say which way an inner strand goes, as in \"to the left over one\""
  expect problem_with("strand 6 over 1") == "there's no strand 6, since they go from 1 to 5"
  expect problem_with("strand 0 over 1") == "there's no strand 0, since they go from 1 to 5"
  expect problem_with("left back over 1") == "a strand can't go \"back\" before it has moved"
  expect problem_with("left") == "expected \"over\" or \"under\", but the line ends"
  expect problem_with("left over 1 twice") == "expected \"over\" or \"under\", but found \"twice\""
  expect problem_with("left over 0") == "expected how many strands, from one up, but found \"0\""
  expect problem_with("left over -1") == "expected how many strands, from one up, but found \"-1\""
  expect problem_with("second from top over 1")
    == "expected \"left\" or \"right\", but found \"top\""
  expect problem_with("strand 3 right over strand 2")
    == "strand 2 lies to the left, but the move says to go right"
  expect problem_with("left over 1 back under strand 3")
    == "strand 3 lies to the right, but the move says to go left"
  expect problem_with("left over 2 {each("left", "right")} under {each("1", "strand 2")}")
    .starts_with("each move needs its own line")
  expect problem_with("left over strand 0") == "there's no strand 0, since they go from 1 to 5"
  expect problem_with("left over strand")
    == "expected how many strands, from one up, but the line ends"
  expect problem_with("hello").starts_with("expected a strand")
}

test "only the words that pick up the strand are held to the singular and to their order" {
  expect problem_with(
    "Take {each("the left ribbons", "both strands", "strands 1 and 2")} over one."
  ).starts_with("a move takes one strand")
  expect problem_with("Take ribbon 2 and the left ribbon over one.")
    .starts_with("\"left\" can't come between the number and \"ribbon\"")
  expect problem_with("Take the left strand across two strands.")
    == "expected \"over\" or \"under\", but found \"across\""
  expect reworded("Take the second strand right over two strands, to the left under one strand.")
    == "Take the second strand from the left, and bring it to the right over two and back under one."
}

type SmallCount = Int where 1 <= it <= 11

test "a described move reads back the same" (
  strands: StrandCount,
  pick: u8,
  stretches: List<(Side, Level, SmallCount)>,
) {
  var move = Move { start: Int(pick) % strands, legs: [] }
  for (toward, level, passed) in stretches {
    move.legs.push(Leg { toward, level, count: passed })
    _ = move.expand(strands) catch _ { _ = move.legs.pop() }
  }

  if move.legs.is_empty() { return }
  expect move_from(describe(move, strands), strands) == move
}
