import ./helpers { complaint, times, word }
import ./pattern

const three = "colors: red, tan, blue\n"

test "a run's moves are made that many times in all, between the moves around it" {
  cycle = pattern.parse(
    three + "left under 1\n3 times:\n  left over 1\n\n  # Then\n  right over 2\nend\nright under 1"
  ).cycle
  expect cycle.crossings() == word([-1]) + times(word([1, -2, -1]), 3) + word([2])
  expect (cycle.move_count(), cycle.crossing_count()) == (8, 11)
}

fn moves_made(opening: Str) -> Int {
  pattern.parse("{three}{opening}\nleft over 1\nEND").cycle.move_count()
}

test "a run's count is 2 to 100 in digits, or two to twelve, in any letter case" {
  for count in 2..=100 { expect moves_made("{count} times:") == count }
  for at, count in "two Three FOUR five six seven eight nine ten eleven twelve".words().list() {
    expect moves_made("{count}  Times :") == at + 2
  }
}

test "any other count is refused" {
  count =
    each("", "0", "1", "one", "101", "thirteen", "-3", "+3", "2.5", "2 3", "third", "9".repeat(30))
  expect complaint("{three}{count} times:\nleft over 1\nend")
    == "line 2: a run's count is 2 to 100 in digits, or \"two\" to \"twelve\""
}

test "a mistake in a run is reported with its line" {
  expect complaint(three + "left over 1\n4 times:\nright over 1")
    == "line 3: this run has no \"end\""
  expect complaint(three + "4 times:") == "line 2: this run has no \"end\""
  expect complaint(three + "left over 1\n4 times:\n# Nothing\nend")
    == "line 3: this run has no moves"
  expect complaint(three + "2 times:\nleft over 1\n3 times:\nright over 1\nend\nend")
    == "line 4: a run can't hold another run, and the one from line 2 has had no \"end\""
  expect complaint(three + "2 times:\nleft over 1\nend\nend")
    == "line 5: \"end\" has no run to close: open one with a line such as \"3 times:\""
  expect complaint(three + "2 times: left over 1\nend")
    == "line 2: \"2 times:\" stands alone, with its moves on the lines below"
  expect complaint(three + "2 times:\nleft over 3\nend").starts_with("line 3: the strand can't go")
  expect complaint("2 times:\n{three}left over 1\nend")
    .starts_with("line 1: the ribbons come before")
}
