import cli
import io
import system
import ./pattern
import ./plait { Cycles, Plait }
import ./report
import ./sheet

// Draws the plait that a cycle of hand moves makes, and reports its color repeat and loose strands.
data Options {
  pattern: cli.FileOrDash,  // the ribbons and the moves, or - for standard input
  out: cli.File?,           // where to save the SVG, which is otherwise printed
  cycles: Cycles?,          // how many cycles to draw, in place of a whole number of color repeats
}

Options is cli.Cli {
  pattern as "PATTERN", out as "-o --out FILE", cycles as "-c --cycles N"
}

table Trouble | exit_code: u8 {
  bad_pattern | 1
  bad_input   | 2
  lost_output | 3
}

type Failure { trouble: Trouble, message: Text }

fn read_pattern(file: cli.FileOrDash) -> pattern.Pattern {
  contents = io.reader_or_stdin(file.path()).read_all() catch e {
    fail Failure { trouble: :bad_input, message: "{e}" }
  }

  source = contents.utf8()
    else fail Failure { trouble: :bad_pattern, message: "the pattern isn't UTF-8 text" }
  pattern.parse(source) catch mistake {
    fail Failure { trouble: :bad_pattern, message: mistake.explain() }
  }
}

fn refuse_to_overwrite_pattern(options: Options) {
  (some(input), some(out)) = (options.pattern.file(), options.out) else return
  is_same = io.is_same_file(input.path(), out.path()) catch e {
    fail Failure { trouble: :lost_output, message: "{e}" }
  }

  if is_same {
    fail Failure { trouble: :bad_input, message: "--out would overwrite the pattern" }
  }
}

fn run(options: Options) {
  wanted = read_pattern(options.pattern)
  refuse_to_overwrite_pattern(options)
  plait = Plait.of(wanted, options.cycles)
  svg = sheet.draw(wanted, plait)
  io.save_or_print(options.out?.path(), add => add(svg)) catch e {
    fail Failure { trouble: :lost_output, message: "{e}" }
  }

  for line in report.facts(wanted, plait) + report.warnings(wanted, plait) { io.print_error(line) }
}

fn main() -> u8 {
  options = cli.read<Options>("braid") catch e { return cli.report(e) }
  run(options) catch failure {
    return io.report(failure.trouble.exit_code, "braid: {system.unquoted_line(failure.message)}")
  }

  0
}
