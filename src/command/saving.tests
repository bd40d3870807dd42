// Where the picture goes, and which files --out may replace.
import file_details
import server/scenarios {
  CommandResult, check_all_or_nothing, read_file, read_file_bytes, run_command, write_file,
}
import ../main { everyday_plait, with_tool }

test "the picture is printed or saved" with scenarios {
  with_tool(() => {
    printed = run_command("three")
    expect printed.stdout.starts_with("<svg ") and printed.stdout.ends_with("</svg>\n")
    expect printed.stdout.contains(">The colors repeat after 3 cycles.</text>")
    expect printed.stdout.contains(">9 cycles</text>")
    expect run_command("three -o out.svg") == CommandResult { stderr: printed.stderr }
    expect read_file("out.svg") == printed.stdout
  })
}

const not_overwritten = CommandResult {
  exit_code: 2,
  stderr: "braid: --out won't overwrite a file that doesn't begin with <svg\n",
}

test "neither the pattern nor an earlier picture is lost to a mistake" with scenarios {
  with_tool(() => {
    expect run_command("three -o ./three") == not_overwritten
    expect run_command("- -o three", input: "nonsense").exit_code == 1
    expect read_file("three") == everyday_plait
  })
}

test "a pattern that's piped in isn't saved over" with scenarios {
  with_tool(() => {
    expect run_command("- -o three", input: everyday_plait) == not_overwritten
    expect read_file("three") == everyday_plait
  })
}

test "neither another pattern nor one that's edited in a pipe is saved over" with scenarios {
  challah = "colors: crimson, gold, teal, navy, plum\nTake the leftmost strand over two and under one.\nTake the rightmost strand over one.\n"
  (command, input) =
    each(("three -o five", ""), ("- -o three", everyday_plait.replace("gold", "navy")))
  with_tool(() => {
    write_file("five", challah)
    expect run_command(command, input: input) == not_overwritten
    expect read_file("three") == everyday_plait and read_file("five") == challah

    expect run_command("five -o p.svg").stderr.contains("5 strands")
  })
}

// How a file might begin: as a picture does, nearly so, or otherwise.
const openings: List<Text> = [
  "",
  "<svg",
  "<svg ",
  "<sv",
  "<SVG",
  " <svg",
  "\n<svg",
  "\u{feff}<svg",
  "<?xml?><svg",
  everyday_plait,
]

test "--out replaces a file just if it's empty or begins as a picture does" (rest: List<u8>)
    with scenarios {
  set_time_limit(120s)
  with_tool(() => {
    file_details.make_symlink("old", "link")
    picture = run_command("three --cycles 1").stdout
    for opening in openings {
      for held in [concat([opening]), concat([opening, rest]), concat([opening, everyday_plait])] {
        for out in ["old", "link"] {
          write_file("old", held)
          result = run_command("three --cycles 1 -o {out}")
          if held.is_empty() or held.starts_with("<svg") {
            expect result.exit_code == 0 and read_file("old") == picture
          } else {
            expect result.exit_code == 2 and result.stderr.contains("overwrite")
            expect read_file_bytes("old") == held
          }
        }
      }
    }
  })
}

test "a file that can't be read to tell is left alone" with scenarios {
  held = each("<svg/>", "notes")
  with_tool(() => {
    write_file("old", held)
    file_details.chmod("old", 0o200)
    result = run_command("three -o old")
    expect result.exit_code == 2 and result.stderr.contains("overwrite")
    expect read_file("old") == held
  })
}

test "a kill, a power cut or a failing disk leaves the old picture or the new one" with scenarios {
  with_tool(() => {
    expect run_command("three -o out.svg --cycles 1").exit_code == 0
    check_all_or_nothing("three -o out.svg --cycles 2")
  })
}
