// Patterns for the tests of pictures, with a model of the crossings that the hands make from them.
import ../crossings { Crossing, Side, StrandCount }
import ../viewer { palette }

// A move, as the place where it starts and the side and level of each pass.
pub data Gesture { start: u8, first: (Side, Bool), passes: List<(Side, Bool)> }

// Its line in a pattern, and its crossings. A hand that's at an edge turns around.
pub fn Gesture.perform(self, strands: StrandCount) -> (Text, List<Crossing>) {
  var place = Int(@start) % strands, made = List<Crossing>()
  var line = "strand {place + 1}"
  for (wanted, is_over) in [@first] + @passes.first_items(6) {
    goes_right = place == 0 or (wanted is :right and place < strands - 1)
    line.add(" to the {if goes_right { "right" } else { "left" }}")
    line.add(" {if is_over { "over" } else { "under" }} 1")
    made.push(Crossing {
      gap: if goes_right { place } else { place - 1 },
      top: if goes_right == is_over { :left } else { :right },
    })

    place += if goes_right { 1 } else { -1 }
  }

  (line, made)
}

pub type FewCycles = Int where 1 <= it <= 4

// One or two moves, which are a run if they're made more than once.
pub data Stretch { first: Gesture, second: Gesture?, times: FewCycles }

pub fn Stretch.gestures(self) -> List<Gesture> {
  if @second is some(second) { [@first, second] } else { [@first] }
}

// `parts` are the set-up, the cycle and the finish.
pub data Recipe { strands: StrandCount, has_headings: Bool, parts: [List<Stretch>; 3] }

// A recipe with no headings and no runs.
pub fn Recipe.of_cycle(strands: StrandCount, gestures: [Gesture]) -> Recipe {
  cycle = gestures.map(first => Stretch { first, second: none, times: 1 })
  Recipe { strands, has_headings: false, parts: [[], cycle, []] }
}

pub fn Recipe.source(self, in_full: Bool) -> Text {
  var lines: List<Text> = ["colors: {palette[..@strands].join(", ")}"]
  for at, stretches in @parts {
    if @has_headings and not stretches.is_empty() {
      lines.push(["set-up:", "cycle:", "finish:"][at])
    }

    for stretch in stretches {
      moves = stretch.gestures().map(gesture => gesture.perform(@strands).0)
      if in_full or stretch.times == 1 {
        for _ in 0..stretch.times { lines.extend(moves) }
      } else {
        lines.push("{stretch.times} times:\n{moves.join("\n")}\nend")
      }
    }
  }

  lines.join("\n")
}

// Every crossing of one part.
pub fn Recipe.made(self, part: Int) -> List<Crossing> {
  @parts[part].flat_map(stretch => {
    stretch.gestures().flat_map(gesture => gesture.perform(@strands).1).repeat(stretch.times)
  })
}

// The generated values that a recipe is made from.
pub data Draft {
  strands: StrandCount,
  set_up: List<Stretch>,
  cycle: (Stretch, List<Stretch>),
  finish: List<Stretch>,
}

// A recipe with headings, and up to two stretches in each part.
pub fn Draft.recipe(self) -> Recipe {
  cycle = [@cycle.0] + @cycle.1.first_items(1)
  parts = [copy @set_up.first_items(2), cycle, copy @finish.first_items(2)]
  Recipe { strands: @strands, has_headings: true, parts }
}
