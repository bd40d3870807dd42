// The command's answer to each way of laying out a pattern: step numbers, runs, headings and line
// breaks.
import server/scenarios { CommandResult, run_command }
import ../main { everyday_report, loaf, loaf_moves, loaf_report, refusal, run_moves, with_tool }

test "a recipe can be pasted with its step numbers" with scenarios {
  moves = "1. Take the leftmost strand over one.\n2. Take the rightmost strand over one."
  with_tool(() => {
    expect run_moves(3, moves) == CommandResult { stderr: everyday_report }
  })
}

test "a recipe can be pasted from a table" with scenarios {
  moves =
    "1 Take the leftmost strand over two and under one.\n2\tTake the rightmost strand over one."
  with_tool(() => {
    expect run_moves(5, moves) == CommandResult {
      stderr: """
        One cycle is 2 moves on 5 strands, and makes 4 crossings.
        The colors repeat after 5 cycles.
        Every strand is woven in.

        """,
    }
  })
}

test "moves may be numbered in any part" with scenarios {
  labels = ["Step 1:", "1)", "2)", "3)", "4)"]
  numbered = List.filled_by(5, at => "{labels[at]} {loaf_moves[at]}")
  with_tool(() => {
    expect run_command("- -o p.svg", input: loaf(numbered)) == CommandResult { stderr: loaf_report }
  })
}

test "step numbers may repeat, come in any order, stand in a run or be left off" with scenarios {
  moves = """
    2 times:
      STEP 999. left over 1
      step 7 Take strand 3 to the left over one.
    end
    Take the leftmost strand over one.
    7)  Take strand 3 to the left over one.
    """
  with_tool(() => {
    expect run_moves(4, moves) == CommandResult {
      stderr: """
        One cycle is 6 moves on 4 strands, and makes 6 crossings.
        The colors repeat after 1 cycle.
        Loose: 2 groups never cross each other: strands 1, 2 and 3; strand 4 (navy).

        """,
    }
  })
}

test "step numbers and strands' numbers can be mixed in one pattern" with scenarios {
  moves = """
    1 left over 1
    2 right over strand 5
    2 , Take the leftmost strand under two.
    Two  Times :
    title: Odd: but allowed
    04. 2 right under 1
    END
    """
  with_tool(() => {
    expect run_moves(5, moves) == CommandResult {
      stderr: """
        One cycle is 5 moves on 5 strands, and makes 8 crossings.
        The colors repeat after 5 cycles.
        Every strand is woven in.

        """,
    }
  })
}

test "a mistake on a numbered line is reported with the line of the pattern" with scenarios {
  (left, right) = ("Take the leftmost strand over one.", "Take the rightmost strand over one.")
  with_tool(() => {
    expect refusal(3, "1. {left}\n7. Take the rightmost strand over three.")
      == "braid: line 3: the strand can't go over 3, since it has 2 to its left\n"
    expect refusal(3, "Step 1: {left}\nStep 2: {right}\nStep 3:")
      == "braid: line 4: this step number has no move after it\n"
    expect refusal(3, "1. {left}\n2. 3 times:\n3. {right}\nend")
      == "braid: line 3: only a move takes a step number, and \"3 times:\" isn't one\n"
    expect refusal(3, "999. {left}\n1000. {right}") == "braid: line 3: a step number is 1 to 999\n"
  })
}

test "a number that could be a step's or a strand's is refused" with scenarios {
  with_tool(() => {
    expect refusal(3, "1 left over 1\n2 right over 1")
      .starts_with("braid: line 3: \"2\" could mean two things")
  })
}

test "a space and a comma don't settle whether a number is a step's or a strand's" with scenarios {
  with_tool(() => {
    expect refusal(3, "left over 1\n2 , right over 1")
      .starts_with("braid: line 3: \"2\" could mean two things")
  })
}

test "a bare number before \"from\" is a strand's, even if there's no such strand" with scenarios {
  with_tool(() => {
    expect refusal(5, "7 from left over 1")
      == "braid: line 2: there's no strand 7, since they go from 1 to 5\n"
  })
}

test "a number that counts the step doesn't pick the strand" with scenarios {
  (moves, number) = each(
    (
      "Take the rightmost strand over one.\nSecond, take the strand from the left over one.",
      "second",
    ),
    ("left over 1\n2, Take the strand from the left over one.", "2"),
    ("left over 1\n2,right over 1", "2"),
  )

  with_tool(() => {
    expect refusal(3, moves)
      == "braid: line 3: \"{number}\" could count the step or name a strand: write a step number as in \"2. Take the leftmost strand\", or name the strand as in \"Take strand 2 from the left\"\n"
    expect run_moves(3, "2. Take the leftmost strand over one.").exit_code == 0
    expect run_moves(3, "Take strand 2 from the left over one.").exit_code == 0
  })
}

test "a run that's left open, or that holds another, is refused" with scenarios {
  (left, right) = ("Take the leftmost strand over one.", "Take the rightmost strand over one.")
  with_tool(() => {
    expect refusal(3, "{left}\n4 times:\n{right}").starts_with("braid: line 3: ")
    expect refusal(3, "2 times:\n{left}\n3 times:\n{right}\nend\nend")
      .starts_with("braid: line 4: ")
  })
}

test "a run above the colors is refused" with scenarios {
  source = "title: Too soon\n3 times:\ncolors: crimson, gold, teal\nleft over 1\nend\n"
  with_tool(() => {
    expect run_command("- -o p.svg", input: source) == CommandResult {
      exit_code: 1,
      stderr: "braid: line 2: the ribbons come before the moves, on a line such as \"colors: red, gold, teal\"\n",
    }
  })
}

test "a set-up below the cycle is refused" with scenarios {
  moves = "cycle:\nTake the leftmost strand over one.\nset-up:\nTake the rightmost strand over one."
  with_tool(() => { expect refusal(3, moves).starts_with("braid: line 4: ") })
}

test "an unusual line break after a title or a comment hides no move" with scenarios {
  source = "colors: crimson, gold, teal\ntitle: Everyday plait\u{2028}left over 1\n# The second half\rright over 1\n"
  with_tool(() => {
    expect run_command("- -o p.svg", input: source) == CommandResult { stderr: everyday_report }
  })
}

test "a message counts every kind of line break" with scenarios {
  source = "colors: crimson, gold, teal\r\n# two\u{b}# three\u{c}# four\u{85}# five\u{2029}left over 1\r# seven\u{2028}right over 3\n"
  with_tool(() => {
    expect run_command("- -o p.svg", input: source) == CommandResult {
      exit_code: 1,
      stderr: "braid: line 8: the strand can't go over 3, since it has 2 to its left\n",
    }
  })
}
