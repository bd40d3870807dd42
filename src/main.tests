// These tests run the real main on a simulated machine, and cover its options, limits and exit
// codes. The tests in command/ cover the rest of it, with the samples and helpers that are here.
import server/scenarios { CommandResult, read_file, run_command, write_file }

pub const everyday_plait = "colors: red, gold, teal\nleft over 1\nright over 1\n"

pub const everyday_report = """
  One cycle is 2 moves on 3 strands, and makes 2 crossings.
  The colors repeat after 3 cycles.
  Every strand is woven in.

  """

pub const loaf_moves: List<Text> = [
  "Take strand 6 over strand 1.",
  "Take strand 2 over strand 6.",
  "Take strand 1 over strand 3.",
  "Take strand 5 over strand 1.",
  "Take strand 6 over strand 4.",
]

// The six-strand loaf, with its moves in these words. The first is the set-up.
pub fn loaf(moves: [Text]) -> Text {
  top = "title: Six-strand loaf\ncolors: crimson, crimson, crimson, ivory, ivory, ivory"
  "{top}\nset-up:\n{moves[0]}\ncycle:\n{moves[1..].join("\n")}\n"
}

pub const loaf_report = """
  The set-up is 1 move, and makes 5 crossings.
  One cycle is 4 moves on 6 strands, and makes 12 crossings.
  The colors repeat after 1 cycle.
  Every strand is woven in.

  """

pub fn with_tool(scene: fn()) {
  scenarios.run(main, autostart: false, files: [("three", everyday_plait)], scene)
}

const eight_colors: List<Text> = [
  "crimson", "gold", "teal", "navy", "plum", "tan", "white", "black",
]

// Writes a pattern that has these moves from line 2 on, and runs the tool to save its picture.
pub fn run_moves(strands: Int, moves: Str) -> CommandResult {
  write_file("p.braid", "colors: {eight_colors[..strands].join(", ")}\n{moves}\n")
  run_command("p.braid -o p.svg")
}

// What the tool says of moves that it has to refuse, without writing a picture.
pub fn refusal(strands: Int, moves: Str) -> Text {
  result = run_moves(strands, moves)
  expect result.exit_code == 1 and result.stdout == "" and read_file("p.svg") is none
  result.stderr
}

test "--cycles sets the length of the plait, and leaves the report alone" with scenarios {
  with_tool(() => {
    short = run_command("three --cycles 1")
    expect short.stdout.contains(">1 cycle</text>")
    expect short.stderr == run_command("three").stderr
    expect run_command("three --cycles 0").exit_code == 2
  })
}

test "--cycles goes up to 1,000" with scenarios {
  with_tool(() => {
    for cycles in ["1001", "1000000000", "99999999999999999999"] {
      result = run_command("three -o p.svg --cycles {cycles}")
      expect result.exit_code == 2 and read_file("p.svg") is none
      expect result.stderr == "braid: --cycles must be 1 to 1000 (see --help)\n"
    }

    result = run_command("three -o p.svg --cycles 1000")
    expect result.exit_code == 0 and result.stderr.contains("3 strands")
    expect read_file("p.svg") is some(svg) and svg.contains(">1,000</text>")
  })
}

test "a plait of more than 50,000 crossings is refused, and no picture is written" with scenarios {
  out = each("", "-o p.svg")
  with_tool(() => {
    expect run_command("- --cycles 1000 {out}", input: everyday_plait + "left over 1\n".repeat(49))
      == CommandResult {
        exit_code: 1,
        stderr: "braid: with 1,000 cycles, the plait would have 51,000 crossings before canceling, but the limit is 50,000\n",
      }

    expect read_file("p.svg") is none
  })
}

test "one crossing in the finish can take a plait over the limit" with scenarios {
  source = """
    colors: crimson, gold, teal
    cycle:
    25 times:
    Take the leftmost strand over one.
    Take the rightmost strand over one.
    end
    finish:
    Take the leftmost strand over one.
    """
  with_tool(() => {
    result = run_command("- -o p.svg --cycles 1000", input: source)
    expect result.exit_code == 1 and read_file("p.svg") is none
    expect result.stderr.contains("50,001") and result.stderr.contains("50,000")
  })
}

test "each kind of trouble has its exit code" with scenarios {
  with_tool(() => {
    expect run_command("-", input: everyday_plait + "left over 3") == CommandResult {
      exit_code: 1,
      stderr: "braid: line 4: the strand can't go over 3, since it has 2 to its right\n",
    }

    write_file("binary", [u8(0xff)])
    expect run_command("binary")
      == CommandResult { exit_code: 1, stderr: "braid: the pattern isn't UTF-8 text\n" }
    expect run_command("x")
      == CommandResult { exit_code: 2, stderr: "braid: \"x\": no such file or folder\n" }
    expect run_command("").exit_code == 2
    expect run_command("three -o no/folder.svg").exit_code == 3
    expect run_command("--help").stdout.contains("usage")
  })
}
