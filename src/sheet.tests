import ./helpers { pattern_of, with_ends, word }
import ./reader
import ./viewer { barred_steps, captions }

// The words in a picture, in the order that they're drawn.
fn texts(svg: Str) -> List<Text> {
  svg.lines().filter(line => line.starts_with("<text")).map(line => {
    Text(line.trim_suffix("</text>").cut('>').1 else panic("a tag has an end"))
  })
}

fn drawn(source: Str) -> Text {
  wanted = reader.parse(source)
  draw(wanted, Plait.of(wanted))
}

// The tags come in pairs: the strand at the top of a place, and then the one at its bottom.
test "each step starts where the last one ended, and is captioned" {
  words = texts(drawn("colors: red, gold, teal\nleft over 1\nright under 2")).join(" ")
  expect words.ends_with(
    "Step 1 1 2 2 1 3 3 Take the leftmost strand over one. "
      + "Step 2 2 3 1 2 3 1 Take the rightmost strand under two."
  )
}

test "a run is pictured as first made, and the next step starts where the whole run ends" {
  source = "colors: red, gold, teal\n2 times:\nleft over 2\nend\nleft over 1"
  words = texts(drawn(source)).join(" ")
  expect words.contains("Step 1 1 2 2 3 3 1 Take the leftmost strand over two.")
  expect words.ends_with("Step 2 3 1 1 3 2 2 Take the leftmost strand over one.")
}

// The words that say what to make and when, without the tags and the captions.
fn directions(source: Str) -> List<Text> {
  texts(drawn(source))
    .filter(words => ["Step", "Repeat", "Make"].any(start => words.starts_with(start)))
}

test "the sheet says which steps to repeat, and how many times in all" {
  source = """
    colors: red, gold, teal
    left over 1
    3 times:
      right over 1
      left over 1
    end
    100 times:
      left over 2
    end
    right over 1
    """
  expect barred_steps(drawn(source)) == [[2, 3], [4]]
  expect directions(source) == [
    "Step 1",
    "Repeat steps 2 to 3.",
    "Make them 3 times in all.",
    "Step 2",
    "Step 3",
    "Repeat step 4.",
    "Make it 100 times in all.",
    "Step 4",
    "Step 5",
  ]
}

test "a step shows its crossings even if they cancel" {
  svg = drawn("colors: red, gold, teal\nleft over 1 back over 1")
  (whole, some(step)) = svg.cut_text("Step 1") else panic("there's a step")
  expect not whole.contains("stroke-opacity") and step.contains("stroke-opacity")
}

test "the strand in hand has the only arrow" {
  wanted = reader.parse("colors: red, gold, teal\nleft over 1\nright under 2")
  pictures = step_blocks(wanted, 1).flat_map(block => block.pictures)
  for (picture, x) in [(pictures[0], 34), (pictures[1], 0)] {
    arrows = picture.svg.text().lines().filter(line => line.contains("l-7-14"))
    expect arrows.size == 1 and arrows[0].starts_with("<path d=\"M{x} ")
  }
}

test "only the loose strand is dashed" {
  one_move = "colors: red, gold, teal\nleft over 1\n"
  (woven, _) = drawn(one_move + "right over 1").cut_text("Step 1")
  expect not woven.contains("stroke-width=\"2.5\"") and not woven.contains("dashed")

  (loose, _) = drawn(one_move).cut_text("Step 1")
  dashes = loose.lines().filter(line => line.contains("stroke-width=\"2.5\""))
  expect not dashes.is_empty() and dashes.all(dash => dash.starts_with("<path d=\"M68 "))
  expect loose.contains("The loose strands are dashed")
}

test "the sheet has the whole report" {
  wanted = reader.parse(
    "colors: red, gold, teal, navy, plum\nleft over 3\nleft over 1\nstrand 4 left over 3\nstrand 4 left over 1"
  )
  plait = Plait.of(wanted)
  warnings = report.warnings(wanted, plait)
  expect warnings.size == 2
  expect texts(draw(wanted, plait))
    .join(" ")
    .contains((report.facts(wanted, plait) + warnings).join(" "))
}

// The words on a sheet of two cycles, each of which takes the second strand over the third and
// then the first over the second.
fn words_with_ends(set_up: [Int], finish: [Int]) -> List<Text> {
  wanted = with_ends(pattern_of(3, [true; 3], word([2, 1])), word(set_up), word(finish))
  texts(draw(wanted, Plait.of(wanted, 2)))
}

test "the plait's heading says which parts it shows" {
  expect words_with_ends([], []).has("2 cycles")
  expect words_with_ends([1], []).has("Set-up and 2 cycles")
  expect words_with_ends([], [1]).has("2 cycles and finish")
  expect words_with_ends([1], [1]).has("Set-up, 2 cycles and finish")
}

test "steps are numbered through the parts, and the finish starts below the last cycle" {
  words = words_with_ends([1], [2]).join(" ")
  expect words.contains("Set-up Step 1 1 2 2 1 3 3 Take")
  expect words.contains("Cycle Step 2 2 2 1 3 3 1 Take")
  expect words.contains("one. Step 3 2 3 3 2 1 1 Take")
  expect words.contains("Finish Step 4 1 1 3 2 2 3 Take")
}

test "only the parts that a pattern names have a heading" {
  headings = ["Set-up", "Cycle", "Finish"]
  expect words_with_ends([], []).filter(words => headings.has(words)) == ["Cycle"]
  expect not texts(drawn("colors: red, gold, teal\nleft over 1")).any(words => headings.has(words))
}

test "no caption is cut off or overlaps anything, whichever strand goes which way" {
  strands = each(3..=12)
  var lines: List<Text> = ["colors: red{", red".repeat(strands - 1)}", "set-up:", "2 times:"]
  for number in 2..=strands {
    lines.push("strand {number} to the left under {number - 1} back over {strands - 1}")
    lines.push("strand {number - 1} to the right under 1")
  }

  wanted = reader.parse("{lines.join("\n")}\nend\ncycle:\nstrand 2 to the left over 1")
  expect captions(draw(wanted, Plait.of(wanted, 1))).size == 2 * strands - 1
}
