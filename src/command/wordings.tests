// The command's answer to each way of wording a move: first the pick-ups, and then the passes.
import server/scenarios { CommandResult, read_file }
import ../main { everyday_report, refusal, run_moves, with_tool }

test "digits, \"one\" and a number after \"strand\" each pick up one strand" with scenarios {
  moves = """
    2 from left over 2
    Take strand two from the right under three.
    Take the second strand right over one.
    Take the third to the left under two.
    Take one from the right over one.
    """
  with_tool(() => {
    result = run_moves(6, moves)
    expect result.exit_code == 0 and result.stderr.contains("makes 9 crossings")
  })
}

test "a move that picks up several strands is refused" with scenarios {
  move = each("Take the two right strands over one.", "Take two strands from the left over two.")
  with_tool(() => {
    expect refusal(5, move)
      == "braid: line 2: a move takes one strand, so \"strands\" can't come before its first \"over\" or \"under\"\n"
  })
}

test "going from right to left doesn't count the strand from the right" with scenarios {
  way = each("from right to left", "from the right to the left")
  with_tool(() => {
    expect refusal(6, "Take strand 3 {way} over one.")
      == "braid: line 2: write \"to the left\" for a direction, or \"from the right\" to count from that side\n"
  })
}

test "two from the left is refused, with wordings that work" with scenarios {
  (move, number) = each(
    ("Take two from the left over two.", "two"),
    ("Take two right over one.", "two"),
    ("Take the first two over one.", "two"),
    ("Take six over two.", "six"),
  )

  with_tool(() => {
    expect refusal(6, "Take the rightmost strand over one.\n{move}")
      == "braid: line 3: \"{number}\" could be a count, but a move takes one strand: to name it, put \"strand\" straight before its number, as in \"strand two from the right\"\n"
    expect run_moves(6, "Take strand {number} to the left over one.").exit_code == 0
    expect run_moves(6, "Take strand two from the right over one.").exit_code == 0
  })
}

test "the one to the right is refused, with wordings that work" with scenarios {
  move = each("Take the one to the right over one.", "Take one strand to the right over one.")
  with_tool(() => {
    expect refusal(3, "Take the leftmost strand over one.\n{move}")
      == "braid: line 3: \"one\" could mean any strand here: write \"strand one\", \"the leftmost strand\" or \"the rightmost strand\"\n"
    for pickup in ["strand one", "the leftmost strand", "the rightmost strand"] {
      expect run_moves(3, "Take {pickup} over one.").exit_code == 0
    }
  })
}

test "the second right strand is refused, with a wording that works" with scenarios {
  with_tool(() => {
    expect refusal(5, "Take the second right strand over one.")
      == "braid: line 2: \"right\" can't come between the number and \"strand\": pick the strand as in \"second from the right\"\n"
    expect run_moves(5, "Take the second from the right over one.").exit_code == 0
  })
}

test "the second right is refused, with wordings that work" with scenarios {
  move = each("Take the second right over one.", "Take the second, right, over one.")
  with_tool(() => {
    expect refusal(6, move)
      == "braid: line 2: \"second right\" could mean two things: write \"second from the right\" to count from that side, or \"second to the right\" for a direction\n"
    expect run_moves(6, "Take the second from the right over one.").exit_code == 0
    expect run_moves(6, "Take the second to the right over one.").exit_code == 0
  })
}

test "a line with several mistakes gets one message" with scenarios {
  with_tool(() => {
    expect refusal(5, "Take two from right to left over nine.")
      == "braid: line 2: write \"to the left\" for a direction, or \"from the right\" to count from that side\n"
  })
}

test "wordings that are close to refused ones still work" with scenarios {
  moves = """
    Second strand from the left over one.
    2 Take the leftmost strand over two.
    Take the one from the right under one.
    Take strand one to the right under three.
    Take strand 3 from the right, to the left over one.
    Take strand 3 from the left to the right under two.
    Take one strand from the right over four.
    """
  with_tool(() => {
    expect run_moves(6, moves) == CommandResult {
      stderr: """
        One cycle is 7 moves on 6 strands, and makes 14 crossings.
        2 crossings cancel between cycles, so they hold nothing in.
        The colors repeat after 5 cycles.
        Every strand is woven in.

        """,
    }
  })
}

test "the everyday plait can be written by naming the strands that are crossed" with scenarios {
  with_tool(() => {
    expect run_moves(3, "Take strand 1 over strand 2.\nTake strand 3 over strand 2.").stderr
      == everyday_report
  })
}

test "named strands give the same picture and report as counts" with scenarios {
  (strands, named, counted, crossings) = each(
    (
      4,
      "Take strand 4 over strand 2.\nTake strand 1 over strand 3.\nTake strand 2 over strand 3.",
      "right over 2\nleft over 2\nstrand 2 to the right over 1",
      5,
    ),
    (
      4,
      "Take strand 1 under strand 3 and back over strand 3.\nTake ribbon 4 under ribbon two and over ribbon two.",
      "left under 2 back over 1\nright under 2 back over 1",
      6,
    ),
    (
      8,
      "Take strand 2 under strand 3 and over strand 8.\nTake strand 5 over strand 4 and under two strands.",
      "strand 2 to the right under 1 over 5\nstrand 5 to the left over 1 under 2",
      9,
    ),
  )

  with_tool(() => {
    result = run_moves(strands, named)
    picture = read_file("p.svg")
    expect result.exit_code == 0 and result.stderr.contains("makes {crossings} crossings")
    expect run_moves(strands, counted) == result
    expect read_file("p.svg") == picture
  })
}

test "a named strand that can't be crossed is refused" with scenarios {
  with_tool(() => {
    expect refusal(5, "Take strand 1 over strand 2.\nTake strand 3 to the right over strand 1.")
      == "braid: line 3: strand 1 lies to the left, but the move says to go right\n"
    expect refusal(5, "Take strand 1 over strand 1.")
      == "braid: line 2: strand 1 is the one in hand, so it can't be crossed\n"
    expect refusal(5, "Take strand 1 over strand 6.")
      == "braid: line 2: there's no strand 6, since they go from 1 to 5\n"
  })
}

test "a number after \"strands\" isn't a count" with scenarios {
  with_tool(() => {
    expect refusal(5, "Take strand 1 over strands 3.")
      == "braid: line 2: write \"strand 3\" to name one strand, or \"3 strands\" for a count\n"
  })
}

test "two moves on one line are refused" with scenarios {
  (strands, moves) = each(
    (3, "Take the left strand over one, then take the right strand over one."),
    (5, "left over 2, right over 2"),
  )

  with_tool(() => {
    expect refusal(strands, moves)
      == "braid: line 2: each move needs its own line. To turn the same strand, write \"back\", \"to the left\" or \"to the right\"\n"
  })
}

test "a second strand isn't taken for a direction" with scenarios {
  move = each(
    "Take the left strand and the right strand over one.",
    "Take the leftmost over two, then take the strand to the right over one.",
    "Take strand 1 over one, then bring the back strand under one.",
  )

  with_tool(() => {
    expect refusal(5, move)
      .starts_with("braid: line 2: a move takes one strand, but this seems to name a second")
  })
}

test "a move with no count doesn't take one from the next move on its line" with scenarios {
  with_tool(() => {
    expect refusal(5, "Take the left strand over, then take strand 3 under one.")
      == "braid: line 2: expected how many strands, from one up, but found \",\"\n"
  })
}

test "a direction after its count isn't given to the next pass" with scenarios {
  with_tool(() => {
    expect refusal(5, "Take the third strand from the left over one to the left, then under one.")
      == "braid: line 2: a direction goes just before the \"over\" or \"under\" that it's for, as in \"to the left over one\"\n"
  })
}
