// The number that a recipe puts before a move, as in "1.", "12)", "Step 3:" or just "4".
import unicode

pub const max_number = 999

const blanks = ascii_set(" \t")
const digit = ascii_set("0123456789")

// A line that begins with a number. `rest` is what follows it, which may be nothing. A bare number
// has neither "Step" nor a mark, so it may turn out to name a strand, as in "2 from left over 2".
pub data Numbered { digits: Str, is_bare: Bool, rest: Str }

pub fn Numbered.is_in_range(self) -> Bool {
  @digits.parse_digits(10) is some(number) and 1 <= number <= max_number
}

fn first_word(text: Str) -> (Str, Str) {
  (word, rest) = text.cut_in(blanks)
  (word, (rest else "").trim_start_chars(blanks))
}

// `line` has been trimmed.
pub fn find(line: Str) -> Numbered? {
  (first, after_first) = first_word(line)
  has_word = first.equals_no_case_ascii("step")
  (label, rest) = if has_word { first_word(after_first) } else { (first, after_first) }

  digits = label[..label.bytes.skip(0, digit)]
  mark = label[digits.size..]
  if digits.is_empty() or mark is not "" | "." | ")" | ":" { return none }

  // In "3 times:", the number is a run's count.
  is_bare = not has_word and mark.is_empty()
  if is_bare and rest.cut(':').0.trim().equals_no_case_ascii("times") { return none }

  Numbered { digits, is_bare, rest: unicode.trim(rest) }
}
