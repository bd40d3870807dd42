import cli
import io
import system
import ./pattern
import ./plait { Plait }
import ./report

// Finds the color repeat of the plait that a cycle of hand moves makes.
data Options {
  pattern: cli.FileOrDash,  // the ribbons and the moves, or - for standard input
}

Options is cli.Cli { pattern as "PATTERN" }

table Trouble | exit_code: u8 {
  bad_pattern | 1
  bad_input   | 2
}

type Failure { trouble: Trouble, message: Text }

fn read_pattern(file: cli.FileOrDash) -> pattern.Pattern {
  contents = io.reader_or_stdin(file.path()).read_all() catch e {
    fail Failure { trouble: :bad_input, message: "{e}" }
  }

  source = contents.utf8()
    else fail Failure { trouble: :bad_pattern, message: "the pattern isn't UTF-8 text" }
  pattern.parse(source) catch mistake {
    fail Failure { trouble: :bad_pattern, message: mistake.explain() }
  }
}

fn run(options: Options) {
  wanted = read_pattern(options.pattern)
  plait = Plait.of(wanted)
  for line in report.facts(wanted, plait) + report.warnings(wanted, plait) { io.print_error(line) }
}

fn main() -> u8 {
  options = cli.read<Options>("braid") catch e { return cli.report(e) }
  run(options) catch failure {
    return io.report(failure.trouble.exit_code, "braid: {system.unquoted_line(failure.message)}")
  }

  0
}
