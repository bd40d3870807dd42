import ./helpers { complaint, three_colors, times, word }
import ./pattern { Pattern }
import ./reader

test "a run's moves are made that many times in all, between the moves around it" {
  cycle = reader.parse(
    three_colors
      + "left under 1\n3 times:\n  left over 1\n\n  # Then\n  right over 2\nend\nright under 1"
  ).cycle
  expect cycle.crossings() == word([-1]) + times(word([1, -2, -1]), 3) + word([2])
  expect (cycle.move_count(), cycle.crossing_count()) == (8, 11)
}

fn moves_made(opening: Str) -> Int {
  reader.parse("{three_colors}{opening}\nleft over 1\nEND").cycle.move_count()
}

test "a run's count is 2 to 100 in digits, or two to twelve, in any letter case" {
  for count in 2..=100 { expect moves_made("{count} times:") == count }
  for at, count in "two Three FOUR five six seven eight nine ten eleven twelve".words().list() {
    expect moves_made("{count}  Times :") == at + 2
  }
}

test "a run's count is refused if it's out of range or isn't a plain number" {
  count = each(
    "",
    "0",
    "1",
    "one",
    "101",
    "thirteen",
    "-3",
    "+3",
    "2.5",
    "two 3",
    "third",
    "9".repeat(30),
  )
  expect complaint("{three_colors}{count} times:\nleft over 1\nend")
    == "line 2: a run's count is 2 to 100 in digits, or \"two\" to \"twelve\""
}

test "a number before a run's count is a step number, which it can't take" {
  expect complaint("{three_colors}2 3 times:\nleft over 1\nend")
    == "line 2: only a move takes a step number, and \"3 times:\" isn't one"
}

test "a run's count isn't a step number, even if the colon is left off" {
  expect complaint("{three_colors}3 times\nleft over 1\nend")
    == "line 2: expected \"over\" or \"under\", but found \"times\""
}

test "a mistake in a run is reported with its line" {
  expect complaint(three_colors + "left over 1\n4 times:\nright over 1")
    == "line 3: this run has no \"end\""
  expect complaint(three_colors + "4 times:") == "line 2: this run has no \"end\""
  expect complaint(three_colors + "left over 1\n4 times:\n# Nothing\nend")
    == "line 3: this run has no moves"
  expect complaint(three_colors + "2 times:\nleft over 1\n3 times:\nright over 1\nend\nend")
    == "line 4: a run can't hold another run, and the one from line 2 has had no \"end\""
  expect complaint(three_colors + "2 times:\nleft over 1\nend\nend")
    == "line 5: \"end\" has no run to close: open one with a line such as \"3 times:\""
  expect complaint(three_colors + "2 times: left over 1\nend")
    == "line 2: \"2 times:\" stands alone, with its moves on the lines below"
  expect complaint(three_colors + "2 times:\nleft over 3\nend")
    .starts_with("line 3: the strand can't go")
  expect complaint("2 times:\n{three_colors}left over 1\nend")
    .starts_with("line 1: the ribbons come before")
}

test "each move goes in the part whose heading is above it, in any letter case" {
  opening = each("set-up:", "setup:", "SET-UP :", "  Setup:  ")
  read = reader.parse(
    "{three_colors}{opening}\n2 times:\nleft over 1\nend\nCycle:\nright over 1\ntitle: A\nFINISH:\nleft under 2"
  )
  expect read.has_headings and read.title == "A"
  expect read.set_up.crossings() == word([1, 1])
  expect read.cycle.crossings() == word([-2])
  expect read.finish.crossings() == word([-1, -2])
}

test "without headings, all moves are the cycle" {
  (plain, headed) =
    (reader.parse(three_colors + "left over 1"), reader.parse(three_colors + "cycle:\nleft over 1"))
  expect plain.set_up.is_empty() and plain.finish.is_empty() and not plain.has_headings
  expect headed == Pattern { ..plain, has_headings: true }
}

test "a mistake in the headings is reported with its line" {
  move = "left over 1\n"
  expect complaint("{three_colors}cycle:\n{move}set-up:\n{move}")
    == "line 4: \"set-up:\" has to come before \"cycle:\""
  expect complaint("{three_colors}finish:\n{move}cycle:\n{move}")
    == "line 4: \"cycle:\" has to come before \"finish:\""
  expect complaint("{three_colors}set-up:\n{move}setup:\n{move}cycle:\n{move}")
    == "line 4: \"set-up:\" is given twice"
  expect complaint("{three_colors}\n{move}{move}cycle:\n{move}")
    == "line 3: this move is in no part, since the first heading is on line 5"
  expect complaint("{three_colors}set-up:\ncycle:\n{move}") == "line 2: the set-up has no moves"
  expect complaint("{three_colors}cycle:\n{move}finish:\n# Nothing")
    == "line 4: the finish has no moves"
  expect complaint("{three_colors}set-up:\n{move}finish:\n{move}")
    == "a pattern with headings needs \"cycle:\""
  expect complaint("{three_colors}cycle:\n2 times:\n{move}finish:\n{move}end")
    == "line 5: a run can't hold a heading, and the one from line 3 has had no \"end\""
  expect complaint("{three_colors}cycle: {move}")
    == "line 2: \"cycle:\" stands alone, with its moves on the lines below"
  expect complaint("cycle:\n{three_colors}{move}").starts_with("line 1: the ribbons come before")
  expect complaint("{three_colors}set up:\n{move}")
    .contains("found \"set up:\". The headings are \"set-up:\", \"cycle:\" and \"finish:\"")
}

// A letter for each kind of line.
const kinds: List<(Text, Text)> = [
  ("s", "set-up:"),
  ("c", "cycle:"),
  ("f", "finish:"),
  ("m", "left over 1"),
  ("(", "2 times:"),
  (")", "end"),
]

// README.md's rules for parts and runs, put another way. Once each well-made run is written as one
// move, and so is each row of moves, only five outlines are allowed.
fn is_allowed(letters: Str) -> Bool {
  var rest = Text(letters)
  while rest.contains("mm") { rest = rest.replace("mm", "m") }
  rest = rest.replace("(m)", "m")
  while rest.contains("mm") { rest = rest.replace("mm", "m") }
  ["m", "cm", "smcm", "cmfm", "smcmfm"].has(rest)
}

test "of all patterns of up to six lines, just those that keep the rules are accepted" {
  set_time_limit(120s)
  var patterns: List<(Text, Text)> = [("", three_colors)]
  for _ in 0..6 {
    patterns = patterns.flat_map(((letters, source)) => {
      kinds.map(((letter, line)) => (letters + letter, "{source}{line}\n"))
    })

    for (letters, source) in patterns {
      expect (complaint(source) == "accepted") == is_allowed(letters)
    }
  }
}
