// Moves in a teacher's words, such as "take the leftmost strand over two and under one".
import ./crossings { Side, StrandCount }
import ./moves { Count, Leg, Level, Move }
import ./number_words { any_number, cardinal }

pub type PhraseError =
  | expected(what: Text, found: Text?)
  | no_such_strand(number: Int, strands: Int)
  | no_direction
  | nothing_to_go_back_from
  | may_count_step(number: Text)
  | several_strands(plural: Text)
  | may_be_count(number: Text)
  | vague_one
  | side_before_noun(side: Text, noun: Text)
  | side_after_ordinal(ordinal: Text, side: Text)
  | right_to_left
  | second_move
  | second_strand
  | late_direction
  | number_after_plural(number: Int)
  | crosses_itself(number: Int)
  | heads_away(number: Int, written: Side)

pub fn PhraseError.message(self) -> Text {
  match self {
    :expected(what, some(found)) => "expected {what}, but found \"{found}\""
    :expected(what, none) => "expected {what}, but the line ends"
    :no_such_strand(number, strands) =>
      "there's no strand {number}, since they go from 1 to {strands}"
    :no_direction => "say which way an inner strand goes, as in \"to the left over one\""
    :nothing_to_go_back_from => "a strand can't go \"back\" before it has moved"
    :may_count_step(number) => "\"{number}\" could count the step or name a strand: write a step number as in \"2. Take the leftmost strand\", or name the strand as in \"Take strand 2 from the left\""
    :several_strands(plural) =>
      "a move takes one strand, so \"{plural}\" can't come before its first \"over\" or \"under\""
    :may_be_count(number) => "\"{number}\" could be a count, but a move takes one strand: to name it, put \"strand\" straight before its number, as in \"strand two from the right\""
    :vague_one => "\"one\" could mean any strand here: write \"strand one\", \"the leftmost strand\" or \"the rightmost strand\""
    :side_before_noun(side, noun) => "\"{side}\" can't come between the number and \"{noun}\": pick the strand as in \"second from the right\""
    :side_after_ordinal(ordinal, side) => "\"{ordinal} {side}\" could mean two things: write \"{ordinal} from the {side}\" to count from that side, or \"{ordinal} to the {side}\" for a direction"
    :right_to_left =>
      "write \"to the left\" for a direction, or \"from the right\" to count from that side"
    :second_move => "each move needs its own line. To turn the same strand, write \"back\", \"to the left\" or \"to the right\""
    :second_strand => "a move takes one strand, but this seems to name a second. Give each move its own line, or for a direction write just \"back\", \"to the left\" or \"to the right\""
    :late_direction => "a direction goes just before the \"over\" or \"under\" that it's for, as in \"to the left over one\""
    :number_after_plural(number) =>
      "write \"strand {number}\" to name one strand, or \"{number} strands\" for a count"
    :crosses_itself(number) => "strand {number} is the one in hand, so it can't be crossed"
    :heads_away(number, written) => "strand {number} lies to the {written.opposite().name}, but the move says to go {written.name}"
  }
}

// These aren't read as words, but can change what the next one means: "over strand 2" isn't
// "over 2", and "strand 3 and the left" isn't "strand 3 left".
const fillers: List<Text> = ["take", "bring", "the", "and", "then", ","]
const nouns: List<Text> = ["strand", "ribbon"]
const plurals: List<Text> = ["strands", "ribbons"]

// `lead` has the fillers and nouns that stand between this word and the one before.
type Word { text: Text, lead: List<Text> }

// The words of a move that haven't been read yet.
type Words { left: Deque<Word> }

fn split_words(phrase: Str) -> List<Text> {
  plain = phrase.trim().trim_suffix(".").replace(",", " , ").lower_ascii()
  plain.words().map(word => Text(word))
}

fn is_noun(word: Text) -> Bool { nouns.has(word) or plurals.has(word) }

fn Words.new(texts: [Text]) -> Words {
  var left = Deque<Word>(), lead = List<Text>()
  for text in texts {
    if fillers.has(text) or is_noun(text) {
      lead.push(text)
    } else {
      left.push_back(Word { text, lead: replace(edit lead, []) })
    }
  }

  Words { left }
}

// What stands before the next word, if there is one.
fn Words.lead(self) -> List<Text> { @left.first()?.lead else [] }

fn Words.is_at_noun(self) -> Bool { @lead().first() is some(word) and is_noun(word) }

// Reads the next word if `meaning` makes something of it.
fn Words.read<T: Plain>(edit self, meaning: fn(Str) -> T?) -> T? {
  found = try meaning(try @left.first()?.text)
  @left.pop_front()
  found
}

fn Words.skip(edit self, wanted: Str) -> Bool {
  is_next = @left.first() is some(word) and word.text == wanted
  if is_next { @left.pop_front() }
  is_next
}

fn Words.expected(self, what: Str) -> PhraseError { :expected(what, @left.first()?.text) }

fn Words.side(edit self) -> Side {
  @read(Side.from_name) else fail @expected("\"left\" or \"right\"")
}

const how_many = "how many strands, from one up"

// Reads "over" or "under". What's crossed has to come next, or in "left over, then take strand 3"
// it would be taken from another move.
fn Words.level(edit self) -> Level {
  level = @read(Level.from_name) else fail @expected("\"over\" or \"under\"")
  if @lead().first_where(word => word != "the" and not is_noun(word)) is some(stray) {
    fail PhraseError.expected(how_many, stray)
  }

  level
}

// Reads the number in "strand 2" or "ribbon two".
fn Words.named_strand(edit self) -> Int? {
  lead = @lead()
  noun = try lead.last_where(is_noun)
  number = try @read(cardinal)
  if plurals.has(noun) { fail PhraseError.number_after_plural(number) }
  number
}

// Reads "bring it to" as "bring to". That's only safe straight after the pick-up, since a later
// "it" could be a strand that's been passed.
fn Words.skip_pronoun(edit self) {
  lead = @lead()
  if lead.last() == "bring" and @left.get(1) == Word { text: "to", lead: [] } and @skip("it") {
    @left[0].lead = lead
  }
}

fn count(word: Str) -> Count? { Count.of(try cardinal(word)) }

table outer_side(word: Str) -> Side? {
  "leftmost" or "left"   => :left
  "rightmost" or "right" => :right
  else                   => none
}

fn place_from(side: Side, number: Int, strands: StrandCount) -> Int {
  if not (1 <= number <= strands) { fail PhraseError.no_such_strand(number, strands) }
  if side is :left { number - 1 } else { strands - number }
}

// Refuses a number that may only count the step, as in "Second, take the strand from the left".
fn check_opening(texts: [Text]) {
  start = texts.find_where(word => word is not "and" | "then" | ",") else return
  [first, next, ..] = texts[start..] else return
  if any_number(first) is not none and fillers.has(next) { fail PhraseError.may_count_step(first) }
}

// Whether the words after a number go on "from", "strand from" or "ribbon from".
fn counts_from_side(after: [Text]) -> Bool {
  after is ["from", ..] or (after is [noun, "from", ..] and nouns.has(noun))
}

// Refuses the ways of picking up that would be read as another strand, such as "two from the left",
// "the one to the right", "the second right strand" and "the second right".
fn check_pickup(texts: [Text]) {
  first_pass = texts.find_where(word => Level.from_name(word) is not none) else return
  pickup = texts[..first_pass]
  if pickup.first_where(word => plurals.has(word)) is some(plural) {
    fail PhraseError.several_strands(plural)
  }

  // "From left to right" picks the same strand whether it's a direction or the side to count from.
  if pickup.filter(word => word != "the").join(" ").contains("from right to left") {
    fail PhraseError.right_to_left
  }

  for at, word in pickup {
    if at > 0 and nouns.has(pickup[at - 1]) { continue }
    if number_words.spelled(word) is some(number) and number > 1 {
      fail PhraseError.may_be_count(word)
    }

    // "One from the right" is the same strand whether "one" is a count, a place or just "strand".
    if word == "one" and not counts_from_side(pickup[at + 1..]) { fail PhraseError.vague_one }
  }

  number_at = pickup.find_where(word => any_number(word) is not none) else return
  from_number = pickup[number_at..]
  side_at = from_number.find_where(word => Side.from_name(word) is not none) else return
  if from_number[side_at..].first_where(word => nouns.has(word)) is some(noun) {
    fail PhraseError.side_before_noun(from_number[side_at], noun)
  }

  if number_words.ordinal(from_number[0]) is not none
      and from_number[1..side_at].all(word => word == ",") {
    fail PhraseError.side_after_ordinal(from_number[0], from_number[side_at])
  }
}

// Reads which strand is picked up. One that's counted from a side heads away from that side unless
// it's told otherwise, and so does an outer one.
fn read_strand(edit words: Words, strands: StrandCount) -> (Int, Side?) {
  if words.read(outer_side) is some(side) { return (place_from(side, 1, strands), side.opposite()) }

  number = words.read(any_number) else fail words.expected(
    "a strand, such as \"leftmost\", \"second from the right\" or \"strand 3\""
  )
  if words.skip("from") {
    side = words.side()
    return (place_from(side, number, strands), side.opposite())
  }

  heading: Side? = if number == 1 { :right } else if number == strands { :left } else { none }
  (place_from(:left, number, strands), heading)
}

pub type NumberRole = step | strand | either

// What a bare number is, going by the words that follow it. It's a step number in "2 Take the left
// strand" and a strand in "2 from left", and could be either in "2 left".
pub fn role_of_number_before(phrase: Str) -> NumberRole {
  words = Words(split_words(phrase))
  next = words.left.first() else return :step
  if next.lead.any(word => word != "," and not is_noun(word)) { return :step }

  match next.text {
    "from" | "to" | "back" | "over" | "under" => :strand
    "left" | "right" => :either
    else => :step
  }
}

// How strongly these fillers set two words apart.
fn pause(between: [Text]) -> Int {
  if between.has("and") or between.has("then") { 2 } else if between.has(",") { 1 } else { 0 }
}

// Reads the direction that's written for the next pass, if there is one. The same words can name
// another strand, as in "and the left", "the back strand" or "the strand to the right".
fn read_direction(edit words: Words, earlier: [Leg]) -> Side? {
  // A noun that comes first ends the phrase before, as in "over two strands".
  var lead = words.lead()
  if words.is_at_noun() { _ = lead.remove(0) }
  if lead.any(word => plurals.has(word)) { fail PhraseError.second_strand }

  (side, may_be_strand) = if words.skip("back") {
    previous = earlier.last() else fail PhraseError.nothing_to_go_back_from
    (previous.toward.opposite(), lead.last() == "the")
  } else if words.skip("to") {
    (words.side(), lead.any(is_noun))
  } else {
    // After a pass, a bare side can't be told from the start of a move such as "right over two".
    bare = try words.read(Side.from_name)
    if not earlier.is_empty() { fail PhraseError.second_move }
    (bare, lead.any(word => word != ","))
  }

  if may_be_strand or words.is_at_noun() { fail PhraseError.second_strand }

  // In "over one to the left, then under one", the direction is for the pass that's been made.
  if earlier.last() is some(made) and side != made.toward and pause(lead) < pause(words.lead()) {
    fail PhraseError.late_direction
  }

  side
}

pub fn parse(phrase: Str, strands: StrandCount) -> Move {
  claim if succeeds { 0 <= result.start < strands }

  texts = split_words(phrase)
  check_opening(texts)
  check_pickup(texts)

  var words = Words(texts), legs = List<Leg>()
  (start, first_heading) = read_strand(edit words, strands)
  words.skip_pronoun()

  var place = start, followed = 0  // The hand is at `place` after the first `followed` legs.
  loop {
    written = read_direction(edit words, legs)
    level = words.level()
    if words.named_strand() is some(number) {
      for earlier in legs[followed..] { place = earlier.end(place, strands) }
      followed = legs.size

      target = place_from(:left, number, strands)
      if target == start { fail PhraseError.crosses_itself(number) }
      leg = moves.leg_past(target, start, place, level)
      if written is some(side) and side != leg.toward { fail PhraseError.heads_away(number, side) }
      legs.push(leg)
    } else {
      passed = words.read(count) else fail words.expected(how_many)
      toward =
        written else legs.last()?.toward else first_heading else fail PhraseError.no_direction
      legs.push(Leg { toward, level, count: passed })
    }

    if words.left.is_empty() { return Move { start, legs } }
  }
}
