// Reads a pattern from its text, by acting on each line in turn.
import unicode
import ./color_list
import ./lines { Field }
import ./mistakes { Mistake }
import ./outline { Outline }
import ./pattern { Pattern, Ribbons, Stage }
import ./step_numbers

pub fn parse(source: Str) -> Pattern {
  claim if succeeds {
    every stage: Stage { result.part(stage).is_sound(result.strands()) }
  }

  var title: Text? = none, ribbons: Ribbons? = none, outline = Outline()
  for index, untrimmed in lines.split(source) {
    invariant if ribbons is some(known) {
      outline.is_sound(known.size)
    } else {
      outline == Outline()
    }

    line = index + 1
    match lines.classify(untrimmed) {
      :blank => {}
      :title(field) if title is none => title = unicode.trim(field.value)
      :colors(field) if ribbons is none => ribbons = color_list.parse(field.value, line)
      :title(field) | :colors(field) => fail Mistake {
        line,
        message: "\"{field.label}:\" is given twice",
      }
      :heading(stage, field) => {
        check_opener(field, ribbons, line)
        outline.open_part(stage, line)
      }
      :run(count, field) => {
        check_opener(field, ribbons, line)
        outline.open_run(count.lower_ascii(), line)
      }
      :end => outline.end_run(line)
      :move(text, numbered) => {
        strands = given_ribbons(ribbons, line).size
        outline.add_move(step_numbers.parse_move(text, numbered, strands, line), line)
      }
      :unknown(field) => fail unknown_label(field, line)
    }
  }

  outline.close(title, given_ribbons(ribbons, none))
}

// Fails if they haven't been given by this line, or with no line, by the end of the pattern.
fn given_ribbons(ribbons: Ribbons?, line: Int?) -> read Ribbons {
  ribbons else fail Mistake { line, message: no_colors }
}

const no_colors = "the ribbons come before the moves, on a line such as \"colors: red, gold, teal\""

// A line that opens a part or a run comes below the ribbons, and has nothing after its colon.
fn check_opener(field: Field, ribbons: Ribbons?, line: Int) {
  _ = given_ribbons(ribbons, line)
  if not field.value.is_empty() {
    fail Mistake {
      line,
      message: "\"{field.label}:\" stands alone, with its moves on the lines below",
    }
  }
}

fn unknown_label(field: Field, line: Int) -> Mistake {
  hint = if field.value.is_empty() { lone_labels } else { "" }
  Mistake {
    line,
    message: "expected \"title:\" or \"colors:\", but found \"{field.label}:\"{hint}",
  }
}

const lone_labels =
  ". The headings are \"set-up:\", \"cycle:\" and \"finish:\", and a run opens as in \"3 times:\""
