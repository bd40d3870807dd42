// These tests run the real main on a simulated machine.
import server/scenarios { CommandResult, read_file, run_command, write_file }

pub const everyday_plait = "colors: red, gold, teal\nleft over 1\nright over 1\n"

pub const everyday_report = """
  One cycle is 2 moves on 3 strands, and makes 2 crossings.
  The colors repeat after 3 cycles.
  Every strand is woven in.

  """

pub const loaf_moves: List<Text> = [
  "Take strand 6 over strand 1.",
  "Take strand 2 over strand 6.",
  "Take strand 1 over strand 3.",
  "Take strand 5 over strand 1.",
  "Take strand 6 over strand 4.",
]

// The six-strand loaf, with its moves in these words. The first is the set-up.
pub fn loaf(moves: [Text]) -> Text {
  top = "title: Six-strand loaf\ncolors: crimson, crimson, crimson, ivory, ivory, ivory"
  "{top}\nset-up:\n{moves[0]}\ncycle:\n{moves[1..].join("\n")}\n"
}

pub const loaf_report = """
  The set-up is 1 move, and makes 5 crossings.
  One cycle is 4 moves on 6 strands, and makes 12 crossings.
  The colors repeat after 1 cycle.
  Every strand is woven in.

  """

pub fn with_tool(scene: fn()) {
  scenarios.run(main, autostart: false, files: [("three", everyday_plait)], scene)
}

const eight_colors: List<Text> = [
  "crimson", "gold", "teal", "navy", "plum", "tan", "white", "black",
]

// Writes a pattern that has these moves from line 2 on, and runs the tool to save its picture.
pub fn run_moves(strands: Int, moves: Str) -> CommandResult {
  write_file("p.braid", "colors: {eight_colors[..strands].join(", ")}\n{moves}\n")
  run_command("p.braid -o p.svg")
}

// What the tool says of moves that it has to refuse, without writing a picture.
fn refusal(strands: Int, moves: Str) -> Text {
  result = run_moves(strands, moves)
  expect result.exit_code == 1 and result.stdout == "" and read_file("p.svg") is none
  result.stderr
}

test "the everyday plait can be written by naming the strands that are crossed" with scenarios {
  with_tool(() => {
    expect run_moves(3, "Take strand 1 over strand 2.\nTake strand 3 over strand 2.").stderr
      == everyday_report
  })
}

test "named strands give the same picture and report as counts" with scenarios {
  (strands, named, counted, crossings) = each(
    (
      4,
      "Take strand 4 over strand 2.\nTake strand 1 over strand 3.\nTake strand 2 over strand 3.",
      "right over 2\nleft over 2\nstrand 2 to the right over 1",
      5,
    ),
    (
      4,
      "Take strand 1 under strand 3 and back over strand 3.\nTake ribbon 4 under ribbon two and over ribbon two.",
      "left under 2 back over 1\nright under 2 back over 1",
      6,
    ),
    (
      8,
      "Take strand 2 under strand 3 and over strand 8.\nTake strand 5 over strand 4 and under two strands.",
      "strand 2 to the right under 1 over 5\nstrand 5 to the left over 1 under 2",
      9,
    ),
  )

  with_tool(() => {
    result = run_moves(strands, named)
    picture = read_file("p.svg")
    expect result.exit_code == 0 and result.stderr.contains("makes {crossings} crossings")
    expect run_moves(strands, counted) == result
    expect read_file("p.svg") == picture
  })
}

test "a named strand that can't be crossed is refused" with scenarios {
  with_tool(() => {
    expect refusal(5, "Take strand 1 over strand 2.\nTake strand 3 to the right over strand 1.")
      == "braid: line 3: strand 1 lies to the left, but the move says to go right\n"
    expect refusal(5, "Take strand 1 over strand 1.")
      == "braid: line 2: strand 1 is the one in hand, so it can't be crossed\n"
    expect refusal(5, "Take strand 1 over strand 6.")
      == "braid: line 2: there's no strand 6, since they go from 1 to 5\n"
  })
}

test "two moves on one line are refused" with scenarios {
  (strands, moves) = each(
    (3, "Take the left strand over one, then take the right strand over one."),
    (5, "left over 2, right over 2"),
  )

  with_tool(() => {
    expect refusal(strands, moves)
      == "braid: line 2: each move needs its own line. To turn the same strand, write \"back\", \"to the left\" or \"to the right\"\n"
  })
}

test "a second strand isn't taken for a direction" with scenarios {
  move = each(
    "Take the left strand and the right strand over one.",
    "Take the leftmost over two, then take the strand to the right over one.",
    "Take strand 1 over one, then bring the back strand under one.",
  )

  with_tool(() => {
    expect refusal(5, move)
      .starts_with("braid: line 2: a move takes one strand, but this seems to name a second")
  })
}

test "a move with no count doesn't take one from the next move on its line" with scenarios {
  with_tool(() => {
    expect refusal(5, "Take the left strand over, then take strand 3 under one.")
      == "braid: line 2: expected how many strands, from one up, but found \",\"\n"
  })
}

test "a direction after its count isn't given to the next pass" with scenarios {
  with_tool(() => {
    expect refusal(5, "Take the third strand from the left over one to the left, then under one.")
      == "braid: line 2: a direction goes just before the \"over\" or \"under\" that it's for, as in \"to the left over one\"\n"
  })
}

test "going from right to left doesn't count the strand from the right" with scenarios {
  way = each("from right to left", "from the right to the left")
  with_tool(() => {
    expect refusal(6, "Take strand 3 {way} over one.")
      == "braid: line 2: write \"to the left\" for a direction, or \"from the right\" to count from that side\n"
  })
}

test "a number after \"strands\" isn't a count" with scenarios {
  with_tool(() => {
    expect refusal(5, "Take strand 1 over strands 3.")
      == "braid: line 2: write \"strand 3\" to name one strand, or \"3 strands\" for a count\n"
  })
}

test "a move that picks up several strands is refused" with scenarios {
  move = each("Take the two right strands over one.", "Take two strands from the left over two.")
  with_tool(() => {
    expect refusal(5, move)
      == "braid: line 2: a move takes one strand, so \"strands\" can't come before its first \"over\" or \"under\"\n"
  })
}

test "the second right strand is refused, with a wording that works" with scenarios {
  with_tool(() => {
    expect refusal(5, "Take the second right strand over one.")
      == "braid: line 2: \"right\" can't come between the number and \"strand\": pick the strand as in \"second from the right\"\n"
    expect run_moves(5, "Take the second from the right over one.").exit_code == 0
  })
}

test "the second right is refused, with wordings that work" with scenarios {
  move = each("Take the second right over one.", "Take the second, right, over one.")
  with_tool(() => {
    expect refusal(6, move)
      == "braid: line 2: \"second right\" could mean two things: write \"second from the right\" to count from that side, or \"second to the right\" for a direction\n"
    expect run_moves(6, "Take the second from the right over one.").exit_code == 0
    expect run_moves(6, "Take the second to the right over one.").exit_code == 0
  })
}

test "two from the left is refused, with wordings that work" with scenarios {
  (move, number) = each(
    ("Take two from the left over two.", "two"),
    ("Take two right over one.", "two"),
    ("Take the first two over one.", "two"),
    ("Take six over two.", "six"),
  )

  with_tool(() => {
    expect refusal(6, "Take the rightmost strand over one.\n{move}")
      == "braid: line 3: \"{number}\" could be a count, but a move takes one strand: to name it, put \"strand\" straight before its number, as in \"strand two from the right\"\n"
    expect run_moves(6, "Take strand {number} to the left over one.").exit_code == 0
    expect run_moves(6, "Take strand two from the right over one.").exit_code == 0
  })
}

test "digits, \"one\" and a number after \"strand\" each pick up one strand" with scenarios {
  moves = """
    2 from left over 2
    Take strand two from the right under three.
    Take the second strand right over one.
    Take the third to the left under two.
    Take one from the right over one.
    """
  with_tool(() => {
    result = run_moves(6, moves)
    expect result.exit_code == 0 and result.stderr.contains("makes 9 crossings")
  })
}

test "a number that counts the step doesn't pick the strand" with scenarios {
  (moves, number) = each(
    (
      "Take the rightmost strand over one.\nSecond, take the strand from the left over one.",
      "second",
    ),
    ("left over 1\n2, Take the strand from the left over one.", "2"),
    ("left over 1\n2,right over 1", "2"),
  )

  with_tool(() => {
    expect refusal(3, moves)
      == "braid: line 3: \"{number}\" could count the step or name a strand: write a step number as in \"2. Take the leftmost strand\", or name the strand as in \"Take strand 2 from the left\"\n"
    expect run_moves(3, "2. Take the leftmost strand over one.").exit_code == 0
    expect run_moves(3, "Take strand 2 from the left over one.").exit_code == 0
  })
}

test "the one to the right is refused, with wordings that work" with scenarios {
  move = each("Take the one to the right over one.", "Take one strand to the right over one.")
  with_tool(() => {
    expect refusal(3, "Take the leftmost strand over one.\n{move}")
      == "braid: line 3: \"one\" could mean any strand here: write \"strand one\", \"the leftmost strand\" or \"the rightmost strand\"\n"
    for pickup in ["strand one", "the leftmost strand", "the rightmost strand"] {
      expect run_moves(3, "Take {pickup} over one.").exit_code == 0
    }
  })
}

test "wordings that are close to refused ones still work" with scenarios {
  moves = """
    Second strand from the left over one.
    2 Take the leftmost strand over two.
    Take the one from the right under one.
    Take strand one to the right under three.
    Take strand 3 from the right, to the left over one.
    Take strand 3 from the left to the right under two.
    Take one strand from the right over four.
    """
  with_tool(() => {
    expect run_moves(6, moves) == CommandResult {
      stderr: """
        One cycle is 7 moves on 6 strands, and makes 14 crossings.
        2 crossings cancel between cycles, so they hold nothing in.
        The colors repeat after 5 cycles.
        Every strand is woven in.

        """,
    }
  })
}

test "a run that's left open, or that holds another, is refused" with scenarios {
  (left, right) = ("Take the leftmost strand over one.", "Take the rightmost strand over one.")
  with_tool(() => {
    expect refusal(3, "{left}\n4 times:\n{right}").starts_with("braid: line 3: ")
    expect refusal(3, "2 times:\n{left}\n3 times:\n{right}\nend\nend")
      .starts_with("braid: line 4: ")
  })
}

test "a set-up below the cycle is refused" with scenarios {
  moves = "cycle:\nTake the leftmost strand over one.\nset-up:\nTake the rightmost strand over one."
  with_tool(() => { expect refusal(3, moves).starts_with("braid: line 4: ") })
}

test "one crossing in the finish can take a plait over the limit" with scenarios {
  source = """
    colors: crimson, gold, teal
    cycle:
    25 times:
    Take the leftmost strand over one.
    Take the rightmost strand over one.
    end
    finish:
    Take the leftmost strand over one.
    """
  with_tool(() => {
    result = run_command("- -o p.svg --cycles 1000", input: source)
    expect result.exit_code == 1 and read_file("p.svg") is none
    expect result.stderr.contains("50,001") and result.stderr.contains("50,000")
  })
}

test "a recipe can be pasted with its step numbers" with scenarios {
  moves = "1. Take the leftmost strand over one.\n2. Take the rightmost strand over one."
  with_tool(() => {
    expect run_moves(3, moves) == CommandResult { stderr: everyday_report }
  })
}

test "a recipe can be pasted from a table" with scenarios {
  moves =
    "1 Take the leftmost strand over two and under one.\n2\tTake the rightmost strand over one."
  with_tool(() => {
    expect run_moves(5, moves) == CommandResult {
      stderr: """
        One cycle is 2 moves on 5 strands, and makes 4 crossings.
        The colors repeat after 5 cycles.
        Every strand is woven in.

        """,
    }
  })
}

test "a number that could be a step's or a strand's is refused" with scenarios {
  with_tool(() => {
    expect refusal(3, "1 left over 1\n2 right over 1")
      .starts_with("braid: line 3: \"2\" could mean two things")
  })
}

test "moves may be numbered in any part" with scenarios {
  labels = ["Step 1:", "1)", "2)", "3)", "4)"]
  numbered = List.filled_by(5, at => "{labels[at]} {loaf_moves[at]}")
  with_tool(() => {
    expect run_command("- -o p.svg", input: loaf(numbered)) == CommandResult { stderr: loaf_report }
  })
}

test "step numbers may repeat, come in any order, stand in a run or be left off" with scenarios {
  moves = """
    2 times:
      STEP 999. left over 1
      step 7 Take strand 3 to the left over one.
    end
    Take the leftmost strand over one.
    7)  Take strand 3 to the left over one.
    """
  with_tool(() => {
    expect run_moves(4, moves) == CommandResult {
      stderr: """
        One cycle is 6 moves on 4 strands, and makes 6 crossings.
        The colors repeat after 1 cycle.
        Loose: 2 groups never cross each other: strands 1, 2 and 3; strand 4 (navy).

        """,
    }
  })
}

test "a mistake on a numbered line is reported with the line of the pattern" with scenarios {
  (left, right) = ("Take the leftmost strand over one.", "Take the rightmost strand over one.")
  with_tool(() => {
    expect refusal(3, "1. {left}\n7. Take the rightmost strand over three.")
      == "braid: line 3: the strand can't go over 3, since it has 2 to its left\n"
    expect refusal(3, "Step 1: {left}\nStep 2: {right}\nStep 3:")
      == "braid: line 4: this step number has no move after it\n"
    expect refusal(3, "1. {left}\n2. 3 times:\n3. {right}\nend")
      == "braid: line 3: only a move takes a step number, and \"3 times:\" isn't one\n"
    expect refusal(3, "999. {left}\n1000. {right}") == "braid: line 3: a step number is 1 to 999\n"
  })
}

test "an unusual line break after a title or a comment hides no move" with scenarios {
  source = "colors: crimson, gold, teal\ntitle: Everyday plait\u{2028}left over 1\n# The second half\rright over 1\n"
  with_tool(() => {
    expect run_command("- -o p.svg", input: source) == CommandResult { stderr: everyday_report }
  })
}

test "a message counts every kind of line break" with scenarios {
  source = "colors: crimson, gold, teal\r\n# two\u{b}# three\u{c}# four\u{85}# five\u{2029}left over 1\r# seven\u{2028}right over 3\n"
  with_tool(() => {
    expect run_command("- -o p.svg", input: source) == CommandResult {
      exit_code: 1,
      stderr: "braid: line 8: the strand can't go over 3, since it has 2 to its left\n",
    }
  })
}

test "--cycles sets the length of the plait, and leaves the report alone" with scenarios {
  with_tool(() => {
    short = run_command("three --cycles 1")
    expect short.stdout.contains(">1 cycle</text>")
    expect short.stderr == run_command("three").stderr
    expect run_command("three --cycles 0").exit_code == 2
  })
}

test "--cycles goes up to 1,000" with scenarios {
  with_tool(() => {
    for cycles in ["1001", "1000000000", "99999999999999999999"] {
      result = run_command("three -o p.svg --cycles {cycles}")
      expect result.exit_code == 2 and read_file("p.svg") is none
      expect result.stderr == "braid: --cycles must be 1 to 1000 (see --help)\n"
    }

    result = run_command("three -o p.svg --cycles 1000")
    expect result.exit_code == 0 and result.stderr.contains("3 strands")
    expect read_file("p.svg") is some(svg) and svg.contains(">1,000</text>")
  })
}

test "a plait of more than 50,000 crossings is refused, and no picture is written" with scenarios {
  out = each("", "-o p.svg")
  with_tool(() => {
    expect run_command("- --cycles 1000 {out}", input: everyday_plait + "left over 1\n".repeat(49))
      == CommandResult {
        exit_code: 1,
        stderr: "braid: with 1,000 cycles, the plait would have 51,000 crossings before canceling, but the limit is 50,000\n",
      }

    expect read_file("p.svg") is none
  })
}

test "each kind of trouble has its exit code" with scenarios {
  with_tool(() => {
    expect run_command("-", input: everyday_plait + "left over 3") == CommandResult {
      exit_code: 1,
      stderr: "braid: line 4: the strand can't go over 3, since it has 2 to its right\n",
    }

    write_file("binary", [u8(0xff)])
    expect run_command("binary")
      == CommandResult { exit_code: 1, stderr: "braid: the pattern isn't UTF-8 text\n" }
    expect run_command("x")
      == CommandResult { exit_code: 2, stderr: "braid: \"x\": no such file or folder\n" }
    expect run_command("").exit_code == 2
    expect run_command("three -o no/folder.svg").exit_code == 3
    expect run_command("--help").stdout.contains("usage")
  })
}

test "step numbers and strands' numbers can be mixed in one pattern" with scenarios {
  moves = """
    1 left over 1
    2 right over strand 5
    2 , Take the leftmost strand under two.
    Two  Times :
    title: Odd: but allowed
    04. 2 right under 1
    END
    """
  with_tool(() => {
    expect run_moves(5, moves) == CommandResult {
      stderr: """
        One cycle is 5 moves on 5 strands, and makes 8 crossings.
        The colors repeat after 5 cycles.
        Every strand is woven in.

        """,
    }
  })
}

test "a space and a comma don't settle whether a number is a step's or a strand's" with scenarios {
  with_tool(() => {
    expect refusal(3, "left over 1\n2 , right over 1")
      .starts_with("braid: line 3: \"2\" could mean two things")
  })
}

test "a bare number before \"from\" is a strand's, even if there's no such strand" with scenarios {
  with_tool(() => {
    expect refusal(5, "7 from left over 1")
      == "braid: line 2: there's no strand 7, since they go from 1 to 5\n"
  })
}

test "a line with several mistakes gets one message" with scenarios {
  with_tool(() => {
    expect refusal(5, "Take two from right to left over nine.")
      == "braid: line 2: write \"to the left\" for a direction, or \"from the right\" to count from that side\n"
  })
}

test "a run above the colors is refused" with scenarios {
  source = "title: Too soon\n3 times:\ncolors: crimson, gold, teal\nleft over 1\nend\n"
  with_tool(() => {
    expect run_command("- -o p.svg", input: source) == CommandResult {
      exit_code: 1,
      stderr: "braid: line 2: the ribbons come before the moves, on a line such as \"colors: red, gold, teal\"\n",
    }
  })
}
