import ./cancel
import ./crossings { Side, StrandCount }
import ./helpers { fitted, pattern_of, times, undone, with_ends, word }
import ./loose { Layer, Weave }
import ./reader

const six = "colors: red, gold, teal, navy, plum, tan\nleft over 1"

test "every group and every layer is named, with its depth" {
  wanted = reader.parse(six)
  weave = Weave {
    groups: [[0, 2, 3, 5], [1], [4]],
    loose_layers: [
      Layer { strands: [5], depth: :above },
      Layer { strands: [0, 3], depth: :between },
      Layer { strands: [2], depth: :beneath },
    ],
    main: [],
  }

  expect warnings(wanted, Plait { ..Plait.of(wanted), weave }) == [
    "Loose: 3 groups never cross each other: strands 1, 3, 4 and 6; strand 2 (gold); strand 5 (plum).",
    "Loose: strand 6 (tan) always lies above the rest.",
    "Loose: strands 1 and 4 always lie between other layers.",
    "Loose: strand 3 (teal) always lies beneath the rest.",
  ]
}

// The number in the line that has these words, or 0 if there's no such line.
fn stated(lines: [Text], words: Str) -> Int {
  line = lines.first_where(line => line.contains(words)) else return 0
  line.replace(",", "").words().filter_map(word => word.to_int()).last()
    else panic("it has a number")
}

test "the report says what was worked out, and either warns or says that all is woven in" (
  strands: StrandCount,
  is_dark: [Bool; 12],
  ends: List<(u8, Side)>,
  first: (u8, Side),
  picks: List<(u8, Side)>,
) {
  cycle = fitted(strands, ends + [first] + picks) + undone(fitted(strands, ends))
  wanted = pattern_of(strands, is_dark, cycle)
  plait = Plait.of(wanted, 1)
  (said, warned) = (facts(wanted, plait), warnings(wanted, plait))
  (once, twice) = (cancel.cancel(cycle).size, cancel.cancel(times(cycle, 2)).size)
  expect stated(said, "One cycle is") == cycle.size
  expect stated(said, "cancel within the cycle") == cycle.size - once
  expect stated(said, "cancel between cycles") == 2 * once - twice
  expect stated(said, "colors repeat") == plait.color_repeat

  expect said.has("Every strand is woven in.") == warned.is_empty()
  expect warned.is_empty() == plait.weave.holds_together()
}

test "the set-up and the finish each add a line, and the lines on canceling ignore them" {
  plain = pattern_of(3, [true, false, true], word([2, 1, -1, 1, -2]))
  wanted = with_ends(plain, word([-2]), word([1, -1]))
  expect facts(wanted, Plait.of(wanted)) == [
    "The set-up is 1 move, and makes 1 crossing.",
    "One cycle is 5 moves on 3 strands, and makes 5 crossings.",
    "2 crossings cancel within the cycle.",
    "2 crossings cancel between cycles, so they hold nothing in.",
    "The finish is 2 moves, and makes 2 crossings.",
    "The colors repeat after 2 cycles.",
  ]
}

test "a loose ribbon is named by where it started, before the set-up" {
  rider = reader.parse(
    "colors: red, gold, teal, navy\nleft over 3\nleft over 1\nright over 3\nright over 1"
  )
  wanted = with_ends(rider, word([2, -1]), word([1, 1, 1]))
  expect warnings(wanted, Plait.of(wanted))
    == ["Loose: strand 3 (teal) always lies above the rest."]
}
