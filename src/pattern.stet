// A pattern file: the ribbons, and one cycle of moves.
import colors { Color }
import unicode
import ./crossings { Crossing, StrandCount, max_strands, min_strands }
import ./moves { Move, OffTheEdge }
import ./phrases { PhraseError }

// `name` is the color as the teacher wrote it.
pub data Ribbon { name: Text, color: Color }
pub type Ribbons = List<Ribbon> where min_strands <= it.size <= max_strands

pub data Step { move: Move, crossings: List<Crossing> }

// Its crossings are those of its move, and none is off the edge of the plait.
spec fn Step.is_sound(self, strands: Int) -> Bool {
  @move.is_made_by(@crossings) and every crossing in @crossings { crossing.gap + 1 < strands }
}

pub data Pattern { title: Text?, ribbons: Ribbons, steps: List<Step> }

pub fn Pattern.strands(self) -> StrandCount { @ribbons.size }

// Every crossing that the hands make in one cycle.
pub fn Pattern.cycle(self) -> List<Crossing> { @steps.flat_map(step => step.crossings) }

// A mistake with no line is about the pattern as a whole.
pub data Mistake { line: Int?, message: Text }

pub fn Mistake.explain(self) -> Text {
  if @line is some(number) { "line {number}: {@message}" } else { @message }
}

fn parse_ribbon(name: Str, line: Int) -> Ribbon {
  // CSS has no space in "midnight blue", but those in "rgb(0 128 255)" matter.
  css = if name.has('(') { Text(name) } else { name.replace(" ", "") }
  color = colors.parse(css) else fail Mistake {
    line,
    message: "\"{name}\" isn't a color: write names such as teal or codes such as #1a7f8c, with commas between them",
  }

  if color.alpha() != 255 {
    fail Mistake { line, message: "\"{name}\" is see-through, which would hide what lies on top" }
  }

  Ribbon { name, color }
}

// Splits a list at its commas, apart from those inside a code such as "rgb(255, 0, 0)".
fn split_colors(list: Str) -> List<Str> {
  var names = List<Str>(), start = 0, is_inside = false
  for at, byte in list.bytes {
    if byte is '(' | ')' { is_inside = byte == '(' }
    if byte == ',' and not is_inside {
      names.push(list[start..at])
      start = at + 1
    }
  }

  names.push(list[start..])
  names
}

fn parse_ribbons(names: Str, line: Int) -> Ribbons {
  ribbons = split_colors(names).map(name => parse_ribbon(unicode.trim(name), line))
  if not (min_strands <= ribbons.size <= max_strands) {
    fail Mistake {
      line,
      message: "a plait has {min_strands} to {max_strands} strands, but this has {ribbons.size}",
    }
  }

  ribbons
}

fn parse_step(phrase: Str, strands: StrandCount, line: Int) -> Step {
  claim if succeeds { result.is_sound(strands) }

  {
    move = phrases.parse(phrase, strands)
    Step { move, crossings: move.expand(strands) }
  } catch e {
    message = match e {
      PhraseError(problem) => problem.message()
      OffTheEdge(problem) => problem.message()
    }

    fail Mistake { line, message }
  }
}

pub fn parse(source: Str) -> Pattern {
  claim if succeeds {
    every step in result.steps { step.is_sound(result.strands()) }
  }

  var title: Text? = none, ribbons: Ribbons? = none, steps = List<Step>()
  for index, untrimmed in source.lines() {
    line = index + 1
    text = unicode.trim(untrimmed)
    if text.is_empty() or text.starts_with("#") { continue }

    (label, some(value)) = text.cut(':') else {
      known = ribbons else fail Mistake { line, message: no_colors }
      steps.push(parse_step(text, known.size, line))
      continue
    }

    match label.trim().lower_ascii() {
      "title" if title is none => title = unicode.trim(value)
      "colors" if ribbons is none => ribbons = parse_ribbons(value, line)
      "title" | "colors" => fail Mistake { line, message: "\"{label}:\" is given twice" }
      else => fail Mistake {
        line,
        message: "expected \"title:\" or \"colors:\", but found \"{label}:\"",
      }
    }
  }

  known = ribbons else fail Mistake { line: none, message: no_colors }
  if steps.is_empty() {
    fail Mistake { line: none, message: "the pattern has no moves" }
  }

  Pattern { title, ribbons: known, steps }
}

const no_colors = "the ribbons come before the moves, on a line such as \"colors: red, gold, teal\""
