// What the command reports: the sizes, the canceling, the color repeat and the loose strands.
import server/scenarios { CommandResult, run_command }
import ../main {
  everyday_plait, everyday_report, loaf, loaf_moves, loaf_report, run_moves, with_tool,
}

test "the report on a three-strand plait" with scenarios {
  with_tool(() => {
    result = run_command("three")
    expect result.exit_code == 0
    expect result.stderr == everyday_report
    expect run_command("-", input: everyday_plait) == result
  })
}

test "the six-strand loaf repeats after one cycle, and is woven" with scenarios {
  with_tool(() => {
    expect run_command("- -o p.svg", input: loaf(loaf_moves))
      == CommandResult { stderr: loaf_report }
  })
}

test "the report counts a run's moves as often as they're made" with scenarios {
  moves = """
    3 times:
      Take the leftmost strand over one.
      Take the rightmost strand over one.
    end
    Two times:
      Take the leftmost strand over two.
    End
    """
  with_tool(() => {
    result = run_moves(3, moves)
    expect result.exit_code == 0
      and result.stderr.lines()[..2] == [
        "One cycle is 8 moves on 3 strands, and makes 10 crossings.",
        "The colors repeat after 3 cycles.",
      ]
  })
}

test "a report has the set-up, both kinds of canceling and a loose strand, in that order"
    with scenarios {
  moves = "set-up:\nTake strand 3 over strand 1.\ncycle:\nleft under 3\nleft over 1\nright under 3\nright over 1"
  with_tool(() => {
    expect run_moves(4, moves) == CommandResult {
      stderr: """
        The set-up is 1 move, and makes 2 crossings.
        One cycle is 4 moves on 4 strands, and makes 8 crossings.
        2 crossings cancel within the cycle.
        2 crossings cancel between cycles, so they hold nothing in.
        The colors repeat after 3 cycles.
        Loose: strand 3 (teal) always lies beneath the rest.

        """,
    }
  })
}

test "the report counts the crossings that cancel" with scenarios {
  with_tool(() => {
    pattern = everyday_plait + "left over 2 back over 1\nright under 1\nleft under 1"
    expect run_command("-", input: pattern).stderr.lines()[..3] == [
      "One cycle is 5 moves on 3 strands, and makes 7 crossings.",
      "2 crossings cancel within the cycle.",
      "4 crossings cancel between cycles, so they hold nothing in.",
    ]
  })
}

test "two moves cancel across an unrelated move and a comment" with scenarios {
  moves = "left over 1\nright over 1\n#3 left over 3\nstrand 2 left over 1"
  with_tool(() => {
    expect run_moves(4, moves) == CommandResult {
      stderr: """
        One cycle is 3 moves on 4 strands, and makes 3 crossings.
        2 crossings cancel within the cycle.
        The colors repeat after 2 cycles.
        Loose: 3 groups never cross each other: strand 1 (crimson); strand 2 (gold); strands 3 and 4.

        """,
    }
  })
}

test "two spellings of a color count as one" with scenarios {
  with_tool(() => {
    pattern = "colors: red, white, #F00, #ffffff\nleft over 1 under 1 over 1"
    expect run_command("-", input: pattern).stderr.contains("The colors repeat after 2 cycles.")
  })
}

test "a color's name and its code count as one color" with scenarios {
  source = "colors: red, midnight blue, rgb(255, 0, 0), #191970\nleft over 1 under 1 over 1\n"
  with_tool(() => {
    expect run_command("- -o p.svg", input: source) == CommandResult {
      stderr: """
        One cycle is 1 move on 4 strands, and makes 3 crossings.
        The colors repeat after 2 cycles.
        Every strand is woven in.

        """,
    }
  })
}

// What the report says of loose strands, for these moves on four strands.
fn verdict(moves: Str) -> List<Text> {
  result = run_command("-", input: "colors: red, gold, teal, navy\n{moves}")
  expect result.exit_code == 0
  result.stderr.lines()
    .filter(line => line.contains("Loose") or line.contains("woven"))
    .map(line => Text(line))
}

test "loose strands are named" with scenarios {
  with_tool(() => {
    expect verdict("left over 1\nstrand 3 left over 1")
      == ["Loose: 2 groups never cross each other: strands 1, 2 and 3; strand 4 (navy)."]
    expect verdict("left over 3\nleft over 1\nright over 3\nright over 1")
      == ["Loose: strand 1 (red) always lies above the rest."]
    expect verdict("left under 3\nleft over 1\nright under 3\nright over 1")
      == ["Loose: strand 1 (red) always lies beneath the rest."]
    expect verdict(
      "strand 2 right over 2\nleft over 2\nleft over 1\nstrand 3 left over 2\nright over 2\nleft over 1\nright under 1\nright under 1"
    )
      == [
        "Loose: strands 1 and 2 always lie above the rest.",
        "Loose: strands 3 and 4 always lie beneath the rest.",
      ]
  })
}

test "a strand that's only caught at the ends is loose, and the report says why" with scenarios {
  with_tool(() => {
    pattern = "colors: red, gold, teal\nright over 1\nleft over 1\nright under 1"
    expect run_command("-", input: pattern).stderr.lines().last_items(3) == [
      "2 crossings cancel between cycles, so they hold nothing in.",
      "The colors repeat after 2 cycles.",
      "Loose: 2 groups never cross each other: strands 1 and 3; strand 2 (gold).",
    ]
  })
}

test "neither the set-up nor the finish weaves a strand in" with scenarios {
  cycle = "Cycle:\nTake the leftmost strand over one.\nTake strand 3 to the left over one.\n"
  with_tool(() => {
    expect verdict("Setup:\nTake the leftmost strand over one, under one and over one.\n{cycle}")
      == ["Loose: 2 groups never cross each other: strand 1 (red); strands 2, 3 and 4."]

    finish = "finish:\n2 times:\nTake the rightmost strand over one and under two.\nend"
    result =
      run_command("- --cycles 2", input: "colors: crimson, gold, teal, navy\n{cycle}{finish}")
    expect result.exit_code == 0
      and result.stderr.lines()[1..] == [
        "The finish is 2 moves, and makes 6 crossings.",
        "The colors repeat after 3 cycles.",
        "Loose: 2 groups never cross each other: strands 1, 2 and 3; strand 4 (navy).",
      ]
  })
}
