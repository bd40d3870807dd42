// Reads a pattern from its text.
import unicode
import ./color_list
import ./crossings { StrandCount }
import ./mistakes { Mistake }
import ./moves { OffTheEdge }
import ./outline { Outline }
import ./pattern { Pattern, Ribbons, Stage, Step }
import ./phrase_errors { PhraseError }
import ./phrases
import ./step_numbers { Numbered }

table stage_named(name: Str) -> Stage? {
  "set-up" or "setup" => :set_up
  "cycle"             => :cycle
  "finish"            => :finish
  else                => none
}

fn parse_step(phrase: Str, strands: StrandCount, line: Int) -> Step {
  claim if succeeds { result.is_sound(strands) }

  {
    move = phrases.parse(phrase, strands)
    Step { move, crossings: move.expand(strands) }
  } catch e {
    message = match e {
      PhraseError(problem) => problem.message()
      OffTheEdge(problem) => problem.message()
    }

    fail Mistake { line, message }
  }
}

// Refuses a step number that's out of range, or that comes before something other than a move.
fn check_step_number(numbered: Numbered, line: Int) {
  rest = numbered.rest
  message: Text = if not numbered.is_in_range() {
    "a step number is 1 to {step_numbers.max_number}"
  } else if rest.is_empty() {
    "this step number has no move after it"
  } else if rest.has(':') or rest.equals_no_case_ascii("end") {
    "only a move takes a step number, and \"{rest}\" isn't one"
  } else {
    return
  }

  fail Mistake { line, message }
}

fn as_move(phrase: Str, strands: StrandCount, line: Int) -> Step? {
  parse_step(phrase, strands, line) catch _ { return none }
}

// `text` is the whole line, with its number.
fn parse_numbered(text: Str, numbered: Numbered, strands: StrandCount, line: Int) -> Step {
  // A step number never turns a move into another one.
  claim if succeeds and as_move(numbered.rest, strands, line) is some(plain) { result == plain }

  // A move that begins with its strand's number is never made as another one.
  claim if succeeds and numbered.is_bare and as_move(text, strands, line) is some(whole) {
    result == whole
  }

  if numbered.is_bare {
    // "2 , right over 1" is no move as it stands, but its 2 may be meant for a strand all the same.
    may_name_strand = as_move(text, strands, line) is not none
      or (numbered.rest.starts_with(",") and as_move("strand {text}", strands, line) is not none)
    if may_name_strand and as_move(numbered.rest, strands, line) is not none {
      number = numbered.digits
      fail Mistake {
        line,
        message: "\"{number}\" could mean two things: write \"{number}.\" for a step number, or \"strand {number}\" for the strand that moves",
      }
    }

    role = phrases.role_of_number_before(numbered.rest)
    if role is :strand or (role is :either and may_name_strand) {
      return parse_step(text, strands, line)
    }
  }

  check_step_number(numbered, line)
  parse_step(numbered.rest, strands, line)
}

// `lines` drops a byte order mark and splits at LF and CR LF, but editors break at these too.
fn split_lines(source: Str) -> List<Str> {
  source.lines().flat_map(line => {
    unicode.split_where(
      line,
      c => c is '\r' | '\u{b}' | '\u{c}' | '\u{85}' | '\u{2028}' | '\u{2029}',
    )
  })
}

pub fn parse(source: Str) -> Pattern {
  claim if succeeds {
    every stage: Stage { result.part(stage).is_sound(result.strands()) }
  }

  var title: Text? = none, ribbons: Ribbons? = none, outline = Outline()
  for index, untrimmed in split_lines(source) {
    invariant if ribbons is some(known) {
      outline.is_sound(known.size)
    } else {
      outline == Outline()
    }

    line = index + 1
    text = unicode.trim(untrimmed)
    if text.is_empty() or text.starts_with("#") { continue }

    if step_numbers.find(text) is some(numbered) {
      known = ribbons else fail Mistake { line, message: no_colors }
      outline.add_move(parse_numbered(text, numbered, known.size, line), line)
      continue
    }

    if text.equals_no_case_ascii("end") {
      outline.end_run(line)
      continue
    }

    (label, some(value)) = text.cut(':') else {
      known = ribbons else fail Mistake { line, message: no_colors }
      outline.add_move(parse_step(text, known.size, line), line)
      continue
    }

    name = label.trim().lower_ascii()
    match name {
      "title" if title is none => title = unicode.trim(value)
      "colors" if ribbons is none => ribbons = color_list.parse(value, line)
      "title" | "colors" => fail Mistake { line, message: "\"{label}:\" is given twice" }
      _ if stage_named(name) is not none or name.words().last() == "times" => {
        if ribbons is none { fail Mistake { line, message: no_colors } }
        if not value.is_empty() {
          fail Mistake {
            line,
            message: "\"{label}:\" stands alone, with its moves on the lines below",
          }
        }

        match stage_named(name) {
          some(stage) => outline.open_part(stage, line)
          none => outline.open_run(name.trim_suffix("times").trim(), line)
        }
      }
      else => {
        hint = if value.is_empty() { lone_labels } else { "" }
        fail Mistake {
          line,
          message: "expected \"title:\" or \"colors:\", but found \"{label}:\"{hint}",
        }
      }
    }
  }

  known = ribbons else fail Mistake { line: none, message: no_colors }
  outline.close(title, known)
}

const no_colors = "the ribbons come before the moves, on a line such as \"colors: red, gold, teal\""

const lone_labels =
  ". The headings are \"set-up:\", \"cycle:\" and \"finish:\", and a run opens as in \"3 times:\""
