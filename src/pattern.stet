// A pattern file: the ribbons, and the moves of the set-up, one cycle and the finish.
part proofs/pattern

import colors { Color }
import unicode
import ./crossings { Crossing, StrandCount, max_strands, min_strands, repeated }
import ./moves { Move, OffTheEdge }
import ./outline { Outline }
import ./phrase_errors { PhraseError }
import ./phrases
import ./step_numbers { Numbered }

// `name` is the color as the teacher wrote it.
pub data Ribbon { name: Text, color: Color }
pub type Ribbons = List<Ribbon> where min_strands <= it.size <= max_strands

pub data Step { move: Move, crossings: List<Crossing> }

// Its crossings are those of its move, and none is off the edge of the plait.
pub spec fn Step.is_sound(self, strands: Int) -> Bool {
  @move.is_made_by(@crossings) and every crossing in @crossings { crossing.gap + 1 < strands }
}

pub const max_times = 100
pub type Times = Int where 1 <= it <= max_times

// Moves that are made in order, `times` times in all. That's more than once just for a run.
pub data Passage { steps: List<Step>, times: Times }

pub fn Passage.once(self) -> List<Crossing> { @steps.flat_map(step => step.crossings) }

pub data Part { passages: List<Passage> = [] }

pub spec fn Part.is_sound(self, strands: Int) -> Bool {
  every passage in @passages {
    every step in passage.steps { step.is_sound(strands) }
  }
}

spec fn copies(steps: [Step], times: Int) -> [Step] {
  if times <= 0 { [] } else { copies(steps, times - 1) + steps }
}

// The moves as they'd stand in a pattern with no runs.
spec fn written_out(passages: [Passage]) -> [Step] {
  last = passages.last() else return []
  written_out(passages[..passages.size - 1]) + copies(last.steps, last.times)
}

spec fn made_by(steps: [Step]) -> [Crossing] { steps.flat_map(step => step.crossings) }

// Every crossing that the hands make.
pub spec fn Part.made(self) -> [Crossing] { made_by(written_out(@passages)) }

pub fn Part.is_empty(self) -> Bool { @passages.is_empty() }

pub fn Part.crossings(self) -> List<Crossing> {
  claim result == @made()

  var made = List<Crossing>()
  for at, passage in @passages {
    // So far, it's as if the passages above had been written out in full.
    invariant made == made_by(written_out(@passages[..at]))

    proof one_more_passage(@passages[..at + 1])
    made.append(crossings.repeat(passage.once(), passage.times))
  }

  made
}

pub fn Part.move_count(self) -> Int {
  claim result == written_out(@passages).size by { counts_add_up(@passages) }

  @passages.sum(passage => passage.steps.size * passage.times)
}

// This doesn't list them, since a short pattern's runs can make far more than a plait may have.
pub fn Part.crossing_count(self) -> Int {
  claim result == @made().size by { counts_add_up(@passages) }

  @passages.sum(passage => passage.steps.sum(step => step.crossings.size) * passage.times)
}

// Which part is meant. They're made in this order.
pub table Stage | heading: Str {
  set_up        | "Set-up"
  cycle         | "Cycle"
  finish        | "Finish"
}

pub fn Stage.word(self) -> Text { @heading.lower_ascii() }

table stage_named(name: Str) -> Stage? {
  "set-up" or "setup" => :set_up
  "cycle"             => :cycle
  "finish"            => :finish
  else                => none
}

pub data Pattern {
  title: Text?,
  ribbons: Ribbons,
  has_headings: Bool,
  set_up: Part,
  cycle: Part,
  finish: Part,
}

pub fn Pattern.strands(self) -> StrandCount { @ribbons.size }

pub fn Pattern.part(self, stage: Stage) -> read Part {
  match stage {
    :set_up => @set_up
    :cycle => @cycle
    :finish => @finish
  }
}

// A mistake with no line is about the pattern as a whole.
pub data Mistake { line: Int?, message: Text }

pub fn Mistake.explain(self) -> Text {
  if @line is some(number) { "line {number}: {@message}" } else { @message }
}

fn parse_ribbon(name: Str, line: Int) -> Ribbon {
  // CSS has no space in "midnight blue", but those in "rgb(0 128 255)" matter.
  css = if name.has('(') { Text(name) } else { name.replace(" ", "") }
  color = colors.parse(css) else fail Mistake {
    line,
    message: "\"{name}\" isn't a color: write names such as teal or codes such as #1a7f8c, with commas between them",
  }

  if color.alpha() != 255 {
    fail Mistake { line, message: "\"{name}\" is see-through, which would hide what lies on top" }
  }

  Ribbon { name, color }
}

// Splits a list at its commas, apart from those inside a code such as "rgb(255, 0, 0)".
fn split_colors(list: Str) -> List<Str> {
  var names = List<Str>(), start = 0, is_inside = false
  for at, byte in list.bytes {
    if byte is '(' | ')' { is_inside = byte == '(' }
    if byte == ',' and not is_inside {
      names.push(list[start..at])
      start = at + 1
    }
  }

  names.push(list[start..])
  names
}

fn parse_ribbons(names: Str, line: Int) -> Ribbons {
  ribbons = split_colors(names).map(name => parse_ribbon(unicode.trim(name), line))
  if not (min_strands <= ribbons.size <= max_strands) {
    fail Mistake {
      line,
      message: "a plait has {min_strands} to {max_strands} strands, but this has {ribbons.size}",
    }
  }

  ribbons
}

fn parse_step(phrase: Str, strands: StrandCount, line: Int) -> Step {
  claim if succeeds { result.is_sound(strands) }

  {
    move = phrases.parse(phrase, strands)
    Step { move, crossings: move.expand(strands) }
  } catch e {
    message = match e {
      PhraseError(problem) => problem.message()
      OffTheEdge(problem) => problem.message()
    }

    fail Mistake { line, message }
  }
}

// Refuses a step number that's out of range, or that comes before something other than a move.
fn check_step_number(numbered: Numbered, line: Int) {
  rest = numbered.rest
  message: Text = if not numbered.is_in_range() {
    "a step number is 1 to {step_numbers.max_number}"
  } else if rest.is_empty() {
    "this step number has no move after it"
  } else if rest.has(':') or rest.equals_no_case_ascii("end") {
    "only a move takes a step number, and \"{rest}\" isn't one"
  } else {
    return
  }

  fail Mistake { line, message }
}

fn as_move(phrase: Str, strands: StrandCount, line: Int) -> Step? {
  parse_step(phrase, strands, line) catch _ { return none }
}

// `text` is the whole line, with its number.
fn parse_numbered(text: Str, numbered: Numbered, strands: StrandCount, line: Int) -> Step {
  // A step number never turns a move into another one.
  claim if succeeds and as_move(numbered.rest, strands, line) is some(plain) { result == plain }

  // A move that begins with its strand's number is never made as another one.
  claim if succeeds and numbered.is_bare and as_move(text, strands, line) is some(whole) {
    result == whole
  }

  if numbered.is_bare {
    // "2 , right over 1" is no move as it stands, but its 2 may be meant for a strand all the same.
    may_name_strand = as_move(text, strands, line) is not none
      or (numbered.rest.starts_with(",") and as_move("strand {text}", strands, line) is not none)
    if may_name_strand and as_move(numbered.rest, strands, line) is not none {
      number = numbered.digits
      fail Mistake {
        line,
        message: "\"{number}\" could mean two things: write \"{number}.\" for a step number, or \"strand {number}\" for the strand that moves",
      }
    }

    role = phrases.role_of_number_before(numbered.rest)
    if role is :strand or (role is :either and may_name_strand) {
      return parse_step(text, strands, line)
    }
  }

  check_step_number(numbered, line)
  parse_step(numbered.rest, strands, line)
}

// `lines` drops a byte order mark and splits at LF and CR LF, but editors break at these too.
fn split_lines(source: Str) -> List<Str> {
  source.lines().flat_map(line => {
    unicode.split_where(
      line,
      c => c is '\r' | '\u{b}' | '\u{c}' | '\u{85}' | '\u{2028}' | '\u{2029}',
    )
  })
}

pub fn parse(source: Str) -> Pattern {
  claim if succeeds {
    every stage: Stage { result.part(stage).is_sound(result.strands()) }
  }

  var title: Text? = none, ribbons: Ribbons? = none, outline = Outline()
  for index, untrimmed in split_lines(source) {
    invariant if ribbons is some(known) {
      outline.is_sound(known.size)
    } else {
      outline == Outline()
    }

    line = index + 1
    text = unicode.trim(untrimmed)
    if text.is_empty() or text.starts_with("#") { continue }

    if step_numbers.find(text) is some(numbered) {
      known = ribbons else fail Mistake { line, message: no_colors }
      outline.add_move(parse_numbered(text, numbered, known.size, line), line)
      continue
    }

    if text.equals_no_case_ascii("end") {
      outline.end_run(line)
      continue
    }

    (label, some(value)) = text.cut(':') else {
      known = ribbons else fail Mistake { line, message: no_colors }
      outline.add_move(parse_step(text, known.size, line), line)
      continue
    }

    name = label.trim().lower_ascii()
    match name {
      "title" if title is none => title = unicode.trim(value)
      "colors" if ribbons is none => ribbons = parse_ribbons(value, line)
      "title" | "colors" => fail Mistake { line, message: "\"{label}:\" is given twice" }
      _ if stage_named(name) is not none or name.words().last() == "times" => {
        if ribbons is none { fail Mistake { line, message: no_colors } }
        if not value.is_empty() {
          fail Mistake {
            line,
            message: "\"{label}:\" stands alone, with its moves on the lines below",
          }
        }

        match stage_named(name) {
          some(stage) => outline.open_part(stage, line)
          none => outline.open_run(name.trim_suffix("times").trim(), line)
        }
      }
      else => {
        hint = if value.is_empty() { lone_labels } else { "" }
        fail Mistake {
          line,
          message: "expected \"title:\" or \"colors:\", but found \"{label}:\"{hint}",
        }
      }
    }
  }

  known = ribbons else fail Mistake { line: none, message: no_colors }
  outline.close(title, known)
}

const no_colors = "the ribbons come before the moves, on a line such as \"colors: red, gold, teal\""

const lone_labels =
  ". The headings are \"set-up:\", \"cycle:\" and \"finish:\", and a run opens as in \"3 times:\""
