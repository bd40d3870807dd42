// What the command's sheet shows, as the viewer reads it from the SVG.
import server/scenarios { CommandResult, read_file, run_command, write_file }
import ../cancel
import ../crossings { Crossing, StrandCount, starting_order }
import ../helpers { row_after, stories, times }
import ../loose
import ../main { everyday_plait, loaf, loaf_moves, loaf_report, with_tool }
import ../viewer { Seen, barred_steps, captions, look_at, palette }
import ./recipes { Draft, FewCycles, Gesture, Recipe }

// The whole plait, as the recipe's moves would leave real ribbons. The loose ones are marked.
fn expected_plait(recipe: Recipe, cycles: Int) -> Seen {
  (set_up, cycle, finish) = (recipe.made(0), recipe.made(1), recipe.made(2))
  weave = loose.examine(recipe.strands, cancel.steady_cycle(cycle))
  places = starting_order(recipe.strands)
  ribbon_at = row_after(places, set_up)
  Seen {
    numbers: places.map(place => place + 1),
    marked: places.filter(place => weave.is_loose(place)).map(place => ribbon_at[place]).sorted(),
    stories: stories(recipe.strands, cancel.cancel(set_up + times(cycle, cycles) + finish)),
  }
}

// Makes every move on a row of ribbons, and pictures each the first time that it's made. It also
// returns the numbers of each run's pictures.
fn expected_steps(recipe: Recipe, cycles: Int) -> (List<Seen>, List<List<Int>>) {
  var numbers = List.filled_by(recipe.strands, strand => strand + 1)
  var steps = List<Seen>(), runs = List<List<Int>>()
  for at, stretches in recipe.parts {
    for round in 0..if at == 1 { cycles } else { 1 } {
      for stretch in stretches {
        var pictured = List<Int>()
        for time in 0..stretch.times {
          for gesture in stretch.gestures() {
            (_, made) = gesture.perform(recipe.strands)
            if round == 0 and time == 0 {
              marked = [Int(gesture.start) % recipe.strands]
              steps.push(Seen { numbers, marked, stories: stories(recipe.strands, made) })
              pictured.push(steps.size)
            }

            numbers = row_after(numbers, made)
          }
        }

        if round == 0 and stretch.times > 1 { runs.push(pictured) }
      }
    }
  }

  (steps, runs)
}

// The sheet has to be the same whether it's saved or printed, and to show what the hands make.
fn check_sheet(recipe: Recipe, cycles: Int) {
  source = recipe.source(false)
  write_file("p.braid", source)
  expect run_command("p.braid -o p.svg --cycles {cycles}").exit_code == 0
  printed = run_command("- --cycles {cycles}", input: source)
  expect printed.exit_code == 0 and read_file("p.svg") == printed.stdout

  (steps, runs) = expected_steps(recipe, cycles)
  seen = look_at(printed.stdout)
  expect seen[0] == expected_plait(recipe, cycles)
  expect seen[1..] == steps
  expect barred_steps(printed.stdout) == runs
}

test "in the saved SVG, the ribbon on top is the one that's seen" (
  strands: StrandCount,
  first: Gesture,
  others: List<Gesture>,
  cycles: FewCycles,
) with scenarios {
  set_time_limit(120s)
  with_tool(() => check_sheet(Recipe.of_cycle(strands, [first] + others.first_items(4)), cycles))
}

test "the ribbon on top is the one that's seen when twelve strands cross side by side"
    with scenarios {
  gestures = [0, 2, 4, 6, 8, 10, 1, 3, 5, 7, 9].map(start => Gesture {
    start: u8(start),
    first: (:right, start % 4 < 2),
    passes: if start % 2 == 0 { [] } else { [(:left, start % 4 >= 2)] },
  })

  with_tool(() => check_sheet(Recipe.of_cycle(12, gestures), 12))
}

test "a whole recipe's sheet shows what the hands make" (draft: Draft, cycles: FewCycles)
    with scenarios {
  set_time_limit(120s)
  with_tool(() => check_sheet(draft.recipe(), cycles))
}

test "the dashes are on the loose ribbon, wherever the set-up moved it" with scenarios {
  place = each(2..=4)
  rider = "left over 3\nleft over 1\nright over 3\nright over 1"
  source =
    "colors: {palette[..4].join(", ")}\nset-up:\nstrand {place} under strand 1\ncycle:\n{rider}"
  with_tool(() => {
    result = run_command("-", input: source)
    expect result.stderr.contains("Loose: strand {place} ({palette[place - 1]}) always lies above")
    expect look_at(result.stdout)[0].marked == [place - 1]
  })
}

// The SVG of the first braid on a sheet, with its tags.
fn plait_in(svg: Str) -> Text {
  (_, some(rest)) = svg.cut_text("<g fill=\"none\">") else panic("there's a braid")
  Text(rest.cut_text("</text>\n</g>").0)
}

test "a run gives the same plait and report as its moves written out in full" (
  draft: Draft,
  cycles: FewCycles,
) with scenarios {
  set_time_limit(120s)
  with_tool(() => {
    short = run_command("- --cycles {cycles}", input: draft.recipe().source(false))
    full = run_command("- --cycles {cycles}", input: draft.recipe().source(true))
    expect short.exit_code == 0 and full.exit_code == 0 and short.stderr == full.stderr
    expect plait_in(short.stdout) == plait_in(full.stdout)
  })
}

test "step numbers change neither the picture nor the report" (draft: Draft, picks: [(u16, u8); 8])
    with scenarios {
  set_time_limit(120s)
  forms: List<Text> = ["", "N ", "N\t", "N. ", "N) ", "N: ", "Step N ", "STEP N: "]
  plain = draft.recipe().source(false)
  var numbered = ""
  for at, line in plain.lines() {
    (number, form) = picks[at % picks.size]
    label = forms[Int(form) % forms.size].replace("N", "{Int(number) % 999 + 1}")
    numbered.add("{if line.starts_with("strand") { label } else { "" }}{line}\n")
  }

  with_tool(() => {
    result = run_command("- --cycles 2", input: plain)
    expect result.exit_code == 0 and run_command("- --cycles 2", input: numbered) == result
  })
}

test "each caption names one side at a time, and makes the same sheet when it's pasted" (
  draft: Draft,
) with scenarios {
  set_time_limit(120s)
  source = draft.recipe().source(false)
  with_tool(() => {
    result = run_command("- --cycles 2", input: source)
    var unused = captions(result.stdout), pasted = ""
    for clause in unused.join(",").split(',') {
      expect clause.count("left") + clause.count("right") <= 1
    }

    for line in source.lines() {
      pasted.add(if line.starts_with("strand") { "{unused.remove(0)}\n" } else { "{line}\n" })
    }

    expect unused.is_empty() and run_command("- --cycles 2", input: pasted) == result
  })
}

test "the loaf's captions set each strand apart from its direction, and can be pasted"
    with scenarios {
  worded: List<Text> = [
    "Take the rightmost strand over five.",
    "Take the second strand from the left, and bring it to the right over four.",
    "Take the leftmost strand over two.",
    "Take the second strand from the right, and bring it to the left over four.",
    "Take the rightmost strand over two.",
  ]

  with_tool(() => {
    for moves in [loaf_moves, worded] {
      expect run_command("- -o p.svg", input: loaf(moves)) == CommandResult { stderr: loaf_report }

      expect captions(read_file("p.svg") else panic("the sheet is saved")) == worded
    }
  })
}

test "a title can't add markup" with scenarios {
  with_tool(() => {
    svg = run_command("-", input: "title: <b>&\n" + everyday_plait).stdout
    expect svg.contains("<title>&lt;b&gt;&amp;</title>") and not svg.contains("<b>")
  })
}
