// Splits a pattern into lines, and works out what kind each is.
import unicode
import ./pattern { Stage }
import ./step_numbers { Numbered }

// `Str.lines` drops a byte order mark and splits at LF and CR LF, but editors break at these too.
pub fn split(source: Str) -> List<Str> {
  source.lines().flat_map(line => {
    unicode.split_where(
      line,
      c => c is '\r' | '\u{b}' | '\u{c}' | '\u{85}' | '\u{2028}' | '\u{2029}',
    )
  })
}

// The two sides of a line's first colon, as they were written.
pub data Field { label: Str, value: Str }

pub type Line =
  | blank  // or a comment
  | title(Field)
  | colors(Field)
  | heading(Stage, Field)
  | run(count: Str, Field)
  | end
  | move(text: Str, Numbered?)
  | unknown(Field)

pub fn classify(untrimmed: Str) -> Line {
  text = unicode.trim(untrimmed)
  if text.is_empty() or text.starts_with("#") { return :blank }
  if text.equals_no_case_ascii("end") { return :end }

  (label, after_colon) = text.cut(':')
  count = run_count(label)

  // The 3 of "3 times" is a run's count and not a step number, even if the colon is left off.
  if step_numbers.find(text) is some(numbered) and count != numbered.digits {
    return :move(text, numbered)
  }

  value = after_colon else return :move(text, none)
  field = Field { label, value }
  if count is some(times) { return :run(times, field) }

  match label.trim().lower_ascii() {
    "title" => :title(field)
    "colors" => :colors(field)
    "set-up" | "setup" => :heading(:set_up, field)
    "cycle" => :heading(:cycle, field)
    "finish" => :heading(:finish, field)
    else => :unknown(field)
  }
}

// If a label's last word is "times", this is what comes before it, which needn't be a number.
fn run_count(label: Str) -> Str? {
  last = try label.words().last()
  if last.equals_no_case_ascii("times") { label.trim().trim_suffix(last).trim() } else { none }
}
