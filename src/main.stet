import cli
import io
import system
import ./pattern
import ./plait { Cycles, Plait, max_cycles }
import ./reader
import ./report
import ./sheet

// Draws the plait that a cycle of hand moves makes, and reports its color repeat and loose strands.
data Options {
  pattern: cli.FileOrDash,  // the ribbons and the moves, or - for standard input
  out: cli.File?,           // where to save the SVG, which is otherwise printed
  cycles: Cycles?,          // how many cycles to draw, in place of a whole number of color repeats
}

Options is cli.Cli {
  pattern as "PATTERN", out as "-o --out FILE", cycles as "-c --cycles N"
}

table Trouble | exit_code: u8 {
  bad_pattern | 1
  bad_input   | 2
  lost_output | 3
}

type Failure { trouble: Trouble, message: Text }

fn parse_pattern(contents: [u8]) -> pattern.Pattern {
  source = contents.utf8()
    else fail Failure { trouble: :bad_pattern, message: "the pattern isn't UTF-8 text" }
  reader.parse(source) catch mistake {
    fail Failure { trouble: :bad_pattern, message: mistake.explain() }
  }
}

const picture_start = "<svg"

// A pipe or a device isn't read, since that could wait, or take what's meant for another program.
fn refuse_to_overwrite(path: Path) {
  file = io.stat(path) else return
  if file.kind is not :file or file.size == 0 { return }

  start = io.open(path).read_exact(0, picture_start.size) catch e {
    fail Failure {
      trouble: :bad_input,
      message: "--out won't overwrite a file that it can't read: {e}",
    }
  }

  if start != picture_start.bytes {
    fail Failure {
      trouble: :bad_input,
      message: "--out won't overwrite a file that doesn't begin with <svg",
    }
  }
}

fn write_picture(out: Path?, svg: Str) {
  if out is some(path) { refuse_to_overwrite(path) }
  io.save_or_print(out, add => add(svg))
}

// This is the pattern that was read, and the plait that was worked out from it.
spec fn is_worked_out(wanted: pattern.Pattern, plait: Plait, cycles: Cycles?) -> Bool {
  any parse_pattern returned parsed { parsed == wanted }
    and any Plait.of(from, length) returned made {
      from == wanted and length == cycles and made == plait
    }
}

// The run has seen that there's no ordinary file here, or an empty one, or one that begins "<svg".
spec fn has_nothing_to_lose(path: Path) -> Bool {
  any io.stat(looked_at) returned found {
    looked_at == path and if found is some(file) { file.kind is not :file or file.size == 0 }
  }
    or any io.open(opened) returned file {
      opened == path and any io.File.read_exact(source, at, _) returned start {
        identical(source, file) and at == 0 and start == "<svg".bytes
      }
    }
}

fn run(options: Options) {
  // The only file that's written is the one that --out names, and only for a pattern with no
  // mistake, whose plait isn't too long.
  claim never uses files except [files.read, io.save_or_print]
  claim before io.save_or_print(path, _) {
    path == options.out?.path() and parse_pattern returned _ and Plait.of returned _
  }

  claim before io.save_or_print(out, _) {
    if out is some(path) { has_nothing_to_lose(path) }
  }

  claim before sheet.draw(drawn, shown) { is_worked_out(drawn, shown, options.cycles) }
  claim before report.facts(told, shown) { is_worked_out(told, shown, options.cycles) }
  claim before report.warnings(told, shown) { is_worked_out(told, shown, options.cycles) }

  contents = io.reader_or_stdin(options.pattern.path()).read_all() catch e {
    fail Failure { trouble: :bad_input, message: "{e}" }
  }

  wanted = parse_pattern(contents)
  plait = Plait.of(wanted, options.cycles) catch too_long {
    fail Failure { trouble: :bad_pattern, message: too_long.message() }
  }

  write_picture(options.out?.path(), sheet.draw(wanted, plait)) catch io.Error(e) {
    fail Failure { trouble: :lost_output, message: "{e}" }
  }

  for line in report.facts(wanted, plait) + report.warnings(wanted, plait) { io.print_error(line) }
}

fn main() -> u8 {
  options = cli.read<Options>("braid") catch e {
    // cli leaves out the limit for a number that's too long to be an Int.
    if e.reason is :invalid and "{e.name}" == "--cycles" {
      return cli.report(cli.invalid("braid", "--cycles must be 1 to {max_cycles}"))
    }

    return cli.report(e)
  }

  run(options) catch failure {
    return io.report(failure.trouble.exit_code, "braid: {system.unquoted_line(failure.message)}")
  }

  0
}
