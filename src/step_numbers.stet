// What a number at the start of a move's line means. It may be a step number, as in "1.", "12)",
// "Step 3:" or just "4", or it may name the strand, as in "2 from left over 2".
import unicode
import ./crossings { StrandCount }
import ./mistakes { Mistake }
import ./move_words { Words, is_joint, is_noun }
import ./moves { OffTheEdge }
import ./number_words
import ./pattern { Step }
import ./phrase_errors { PhraseError }
import ./phrases

const max_number = 999

const blanks = ascii_set(" \t")
const digit = ascii_set("0123456789")

// A line that begins with a number. `rest` is what follows it, which may be nothing. A bare number
// has neither "Step" nor a mark, and is the only kind that may turn out to name a strand.
pub data Numbered { digits: Str, is_bare: Bool, rest: Str }

fn first_word(text: Str) -> (Str, Str) {
  (word, rest) = text.cut_in(blanks)
  (word, (rest else "").trim_start_chars(blanks))
}

// `line` has been trimmed.
pub fn find(line: Str) -> Numbered? {
  (first, after_first) = first_word(line)
  has_word = first.equals_no_case_ascii("step")
  (label, rest) = if has_word { first_word(after_first) } else { (first, after_first) }

  digits = label[..label.bytes.skip(0, digit)]
  mark = label[digits.size..]
  if digits.is_empty() or mark is not "" | "." | ")" | ":" { return none }

  Numbered { digits, is_bare: not has_word and mark.is_empty(), rest: unicode.trim(rest) }
}

type Meaning = step | strand | unclear

// The rule for a bare number. It goes by what follows the number, and by whether the hand could
// make the line's move if the number were a step's, and if it were a strand's. The reading that
// it chooses can still be refused, by `Reading.accept`.
table meaning(follower: Follower, works_as_step: Bool, works_as_strand: Bool) -> Meaning {
  _             | true | true => :unclear
  :rest_of_move | _    | _    => :strand
  :side         | _    | true => :strand
  _             | _    | _    => :step
}

// What comes after a bare number.
type Follower =
  | rest_of_move  // as in "2 from left over 1" or "2 strand over strand 3"
  | side          // as in "2 left over 1" or "2 , right over 1"
  | other         // as in "2 Take the left strand over 1"

fn Follower.of(rest: Words) -> Follower {
  next = rest.opening() else return :other
  if next.lead.any(word => word != "," and not is_noun(word)) { return :other }

  match next.text {
    "from" | "to" | "back" | "over" | "under" => :rest_of_move
    "left" | "right" => :side
    else => :other
  }
}

// Reads a move's line. `text` is all of it, and `numbered` is what `find` made of that.
pub fn parse_move(text: Str, numbered: Numbered?, strands: StrandCount, line: Int) -> Step {
  claim if succeeds { result.is_sound(strands) }

  match numbered {
    some(found) => parse_numbered(text, found, strands, line)
    none => parse_step(text, strands, line)
  }
}

fn parse_numbered(text: Str, numbered: Numbered, strands: StrandCount, line: Int) -> Step {
  // A step number never turns a move into another one.
  claim if succeeds and as_move(numbered.rest, strands, line) is some(plain) { result == plain }

  // A move that begins with its strand's number is never made as another one.
  claim if succeeds and numbered.is_bare and as_move(text, strands, line) is some(whole) {
    result == whole
  }

  as_step = Reading.of(numbered.rest, strands)
  if numbered.is_bare {
    as_strand = Reading.of(text, strands)
    match meaning(Follower.of(as_step.words), as_step.works(), as_strand.works()) {
      :step => {}
      :strand => return as_strand.accept(line)
      :unclear => {
        number = numbered.digits
        fail Mistake {
          line,
          message: "\"{number}\" could mean two things: write \"{number}.\" for a step number, or \"strand {number}\" for the strand that moves",
        }
      }
    }
  }

  check_step_number(numbered, line)
  as_step.accept(line)
}

// Refuses a step number that's out of range, or that comes before something other than a move.
fn check_step_number(numbered: Numbered, line: Int) {
  rest = numbered.rest
  is_in_range = numbered.digits.parse_digits(10) is some(number) and 1 <= number <= max_number
  message: Text = if not is_in_range {
    "a step number is 1 to {max_number}"
  } else if rest.is_empty() {
    "this step number has no move after it"
  } else if rest.has(':') or rest.equals_no_case_ascii("end") {
    "only a move takes a step number, and \"{rest}\" isn't one"
  } else {
    return
  }

  fail Mistake { line, message }
}

// Reads a move that has no step number.
fn parse_step(phrase: Str, strands: StrandCount, line: Int) -> Step {
  claim if succeeds { result.is_sound(strands) }

  Reading.of(phrase, strands).accept(line)
}

// The move that these words make by themselves, if any. Only the claims above use this.
fn as_move(phrase: Str, strands: StrandCount, line: Int) -> Step? {
  parse_step(phrase, strands, line) catch _ { return none }
}

// What some words come to if they're all the move's own, so that any number among them is a
// strand's or a count.
type Reading { words: Words, outcome: Outcome }
type Outcome = made(Step) | refused(message: Text)

fn Reading.of(phrase: Str, strands: StrandCount) -> Reading {
  var words = Words(phrase)
  outcome: Outcome = {
    move = phrases.parse(edit words, strands)
    :made(Step { move, crossings: move.expand(strands) })
  } catch e {
    match e {
      PhraseError(problem) => :refused(problem.message())
      OffTheEdge(problem) => :refused(problem.message())
    }
  }

  Reading { words, outcome }
}

fn Reading.works(self) -> Bool { @outcome is :made(_) }

// Settles on this reading. Even one that works is refused if it opens with a number that's set
// apart, as in "Second, take the strand from the left", since that number may only count the step.
fn Reading.accept(take self, line: Int) -> Step {
  if set_apart_number(@words) is some(number) {
    fail Mistake {
      line,
      message: "\"{number}\" could count the step or name a strand: write a step number as in \"2. Take the leftmost strand\", or name the strand as in \"Take strand 2 from the left\"",
    }
  }

  match take @outcome {
    :made(step) => step
    :refused(message) => fail Mistake { line, message }
  }
}

fn set_apart_number(words: Words) -> Text? {
  opening = try words.opening()
  is_number = number_words.any_number(opening.text) is not none
  if is_number and opening.is_set_apart and opening.lead.all(is_joint) {
    opening.text
  } else {
    none
  }
}
