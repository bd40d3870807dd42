// The words that say which strand is picked up. Apart from its small words, a pick-up is one of:
// - a side, as in "left" or "Take the rightmost strand"
// - a number, which counts from the left, as in "strand 3" or "Take the third"
// - a number and the side that it counts from, as in "the second strand from the right".
//
// Wordings that would fit one of these, but could mean another strand, are listed in `refusal`.
// Whether an opening number belongs to the move at all is for step_numbers.stet to say.
import ./crossings { Side, StrandCount }
import ./move_words { Word, Words, is_plural, is_singular }
import ./moves { Level }
import ./number_words
import ./phrase_errors { PhraseError }

// `heading` is the way that the strand goes unless it's told otherwise.
pub data Pickup { place: Int, heading: Side? }

pub fn read(edit words: Words, strands: StrandCount) -> Pickup {
  if refusal(words.unread()) is some(problem) { fail problem }

  if words.read(outer_side) is some(side) { return counted_from(side, 1, strands) }

  number = words.read(number_words.any_number) else fail words.expected(
    "a strand, such as \"leftmost\", \"second from the right\" or \"strand 3\""
  )
  if words.skip("from") { return counted_from(words.side(), number, strands) }

  // An outer strand can only head inward.
  heading: Side? = if number == 1 { :right } else if number == strands { :left } else { none }
  Pickup { place: place_from(:left, number, strands), heading }
}

table outer_side(word: Str) -> Side? {
  "leftmost" or "left"   => :left
  "rightmost" or "right" => :right
  else                   => none
}

// A strand that's counted from a side heads away from it.
fn counted_from(side: Side, number: Int, strands: StrandCount) -> Pickup {
  Pickup { place: place_from(side, number, strands), heading: side.opposite() }
}

pub fn place_from(side: Side, number: Int, strands: StrandCount) -> Int {
  if not (1 <= number <= strands) { fail PhraseError.no_such_strand(number, strands) }
  if side is :left { number - 1 } else { strands - number }
}

// The first of these that applies gives the message. Each looks at all the words up to and
// including the first "over" or "under", since that one's lead may hold the pick-up's noun.
fn refusal(words: [Word]) -> PhraseError? {
  first_pass = try words.find_where(word => Level.from_name(word.text) is not none)
  pickup = words[..first_pass + 1]
  several_strands(pickup)
    else right_to_left(pickup)
    else vague_number(pickup)
    else side_before_noun(pickup)
    else side_after_ordinal(pickup)
}

// "The left strands" is more than a move can take.
fn several_strands(pickup: [Word]) -> PhraseError? {
  :several_strands(try first_in_leads(pickup, is_plural))
}

// "Strand 3 from right to left" would be counted from the right. "From left to right" picks the
// same strand whether it's a direction or the side to count from.
fn right_to_left(pickup: [Word]) -> PhraseError? {
  for at in 0..pickup.size {
    [from, right, to, left, ..] = pickup[at..] else break

    // The outer words may run on, as in "3from right to leftmost".
    if from.text.ends_with("from")
        and right.text == "right"
        and to.text == "to"
        and left.text.starts_with("left")
        and pickup[at + 1..at + 4].all(word => word.lead.all(small => small == "the")) {
      return :right_to_left
    }
  }

  none
}

// A spelled number names a strand only after its noun. "Two from the left" could be two strands,
// and "the one to the right" could be any.
fn vague_number(pickup: [Word]) -> PhraseError? {
  for at, word in pickup {
    number = number_words.spelled(word.text) else continue
    if word.lead.last() is some(before) and is_singular(before) { continue }
    if number > 1 { return :may_be_count(word.text) }

    // "One from the right" is the same strand whether "one" is a count, a place or just "strand".
    if not counts_from_side(pickup[at + 1]) { return :vague_one }
  }

  none
}

// Whether a number goes on "from", "strand from" or "ribbon from".
fn counts_from_side(next: Word) -> Bool {
  next.text == "from" and next.lead.size <= 1 and next.lead.all(is_singular)
}

// "The second right strand" would be read as the second from the left, going right.
fn side_before_noun(pickup: [Word]) -> PhraseError? {
  from_side = starting_at(starting_at(pickup, is_number), is_side)
  side = try from_side.first()
  noun = try first_in_leads(from_side[1..], is_singular)
  :side_before_noun(side.text, noun)
}

// "The second right" could be counted from the right, or sent there.
fn side_after_ordinal(pickup: [Word]) -> PhraseError? {
  [number, next, ..] = starting_at(pickup, is_number) else return none
  is_bare_side = is_side(next) and next.lead.all(small => small == ",")
  if not is_bare_side or number_words.ordinal(number.text) is none { return none }
  :side_after_ordinal(number.text, next.text)
}

fn is_number(word: Word) -> Bool { number_words.any_number(word.text) is not none }

fn is_side(word: Word) -> Bool { Side.from_name(word.text) is not none }

// The words from the first wanted one on. It's empty if none is wanted.
fn starting_at(words: [Word], is_wanted: fn(Word) -> Bool) -> [Word] {
  start = words.find_where(is_wanted) else return []
  words[start..]
}

fn first_in_leads(words: [Word], is_wanted: fn(Str) -> Bool) -> Text? {
  for word in words {
    if word.lead.first_where(is_wanted) is some(small) { return small }
  }

  none
}
