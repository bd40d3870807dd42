// Reads a pattern from its text.
import unicode
import ./color_list
import ./mistakes { Mistake }
import ./outline { Outline }
import ./pattern { Pattern, Ribbons, Stage, Step }
import ./step_numbers

table stage_named(name: Str) -> Stage? {
  "set-up" or "setup" => :set_up
  "cycle"             => :cycle
  "finish"            => :finish
  else                => none
}

// `lines` drops a byte order mark and splits at LF and CR LF, but editors break at these too.
fn split_lines(source: Str) -> List<Str> {
  source.lines().flat_map(line => {
    unicode.split_where(
      line,
      c => c is '\r' | '\u{b}' | '\u{c}' | '\u{85}' | '\u{2028}' | '\u{2029}',
    )
  })
}

pub fn parse(source: Str) -> Pattern {
  claim if succeeds {
    every stage: Stage { result.part(stage).is_sound(result.strands()) }
  }

  var title: Text? = none, ribbons: Ribbons? = none, outline = Outline()
  for index, untrimmed in split_lines(source) {
    invariant if ribbons is some(known) {
      outline.is_sound(known.size)
    } else {
      outline == Outline()
    }

    line = index + 1
    text = unicode.trim(untrimmed)
    if text.is_empty() or text.starts_with("#") { continue }

    if step_numbers.find(text) is some(numbered) {
      known = ribbons else fail Mistake { line, message: no_colors }
      outline.add_move(step_numbers.parse_move(text, numbered, known.size, line), line)
      continue
    }

    if text.equals_no_case_ascii("end") {
      outline.end_run(line)
      continue
    }

    (label, some(value)) = text.cut(':') else {
      known = ribbons else fail Mistake { line, message: no_colors }
      outline.add_move(step_numbers.parse_move(text, none, known.size, line), line)
      continue
    }

    name = label.trim().lower_ascii()
    match name {
      "title" if title is none => title = unicode.trim(value)
      "colors" if ribbons is none => ribbons = color_list.parse(value, line)
      "title" | "colors" => fail Mistake { line, message: "\"{label}:\" is given twice" }
      _ if stage_named(name) is not none or name.words().last() == "times" => {
        if ribbons is none { fail Mistake { line, message: no_colors } }
        if not value.is_empty() {
          fail Mistake {
            line,
            message: "\"{label}:\" stands alone, with its moves on the lines below",
          }
        }

        match stage_named(name) {
          some(stage) => outline.open_part(stage, line)
          none => outline.open_run(name.trim_suffix("times").trim(), line)
        }
      }
      else => {
        hint = if value.is_empty() { lone_labels } else { "" }
        fail Mistake {
          line,
          message: "expected \"title:\" or \"colors:\", but found \"{label}:\"{hint}",
        }
      }
    }
  }

  known = ribbons else fail Mistake { line: none, message: no_colors }
  outline.close(title, known)
}

const no_colors = "the ribbons come before the moves, on a line such as \"colors: red, gold, teal\""

const lone_labels =
  ". The headings are \"set-up:\", \"cycle:\" and \"finish:\", and a run opens as in \"3 times:\""
