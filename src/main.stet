import cli
import io
import system
import ./pattern
import ./plait { Cycles, Plait }
import ./report
import ./sheet

// Draws the plait that a cycle of hand moves makes, and reports its color repeat and loose strands.
data Options {
  pattern: cli.FileOrDash,  // the ribbons and the moves, or - for standard input
  out: cli.File?,           // where to save the SVG, which is otherwise printed
  cycles: Cycles?,          // how many cycles to draw, in place of a whole number of color repeats
}

Options is cli.Cli {
  pattern as "PATTERN", out as "-o --out FILE", cycles as "-c --cycles N"
}

table Trouble | exit_code: u8 {
  bad_pattern | 1
  bad_input   | 2
  lost_output | 3
}

type Failure { trouble: Trouble, message: Text }

// `file` is where the contents came from, even if that was redirected to standard input.
data Input { contents: List<u8>, file: io.Stat? }

fn read_input(name: cli.FileOrDash) -> Input {
  if name.path() is some(path) {
    return Input { contents: io.reader(path).read_all(), file: io.stat(path) }
  }

  redirected = io.open_stdin() else return Input { contents: io.read_stdin(), file: none }
  Input { contents: redirected.read_all(), file: redirected.stat() }
}

fn parse_pattern(contents: [u8]) -> pattern.Pattern {
  source = contents.utf8()
    else fail Failure { trouble: :bad_pattern, message: "the pattern isn't UTF-8 text" }
  pattern.parse(source) catch mistake {
    fail Failure { trouble: :bad_pattern, message: mistake.explain() }
  }
}

fn refuse_to_overwrite(input: Input, out: cli.File?) {
  (some(read_from), some(named)) = (input.file, out) else return
  existing = io.stat(named.path()) catch e {
    fail Failure { trouble: :lost_output, message: "{e}" }
  }

  if existing is some(file) and file.is_same_file(read_from) {
    fail Failure { trouble: :bad_input, message: "--out would overwrite the pattern" }
  }
}

fn run(options: Options) {
  claim before io.save_or_print(_, _) {
    parse_pattern returned _ and refuse_to_overwrite returned _
  }

  input = read_input(options.pattern) catch e {
    fail Failure { trouble: :bad_input, message: "{e}" }
  }

  wanted = parse_pattern(input.contents)
  refuse_to_overwrite(input, options.out)
  plait = Plait.of(wanted, options.cycles)
  svg = sheet.draw(wanted, plait)
  io.save_or_print(options.out?.path(), add => add(svg)) catch e {
    fail Failure { trouble: :lost_output, message: "{e}" }
  }

  for line in report.facts(wanted, plait) + report.warnings(wanted, plait) { io.print_error(line) }
}

fn main() -> u8 {
  options = cli.read<Options>("braid") catch e { return cli.report(e) }
  run(options) catch failure {
    return io.report(failure.trouble.exit_code, "braid: {system.unquoted_line(failure.message)}")
  }

  0
}
