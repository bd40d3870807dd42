// Moves in a teacher's words, such as "take the leftmost strand over two and under one". A move is
// a pick-up and then its passes. A pass is a direction if it needs one, "over" or "under", and a
// count or a named strand.
import ./crossings { Side, StrandCount }
import ./move_words { Words, is_noun, is_plural }
import ./moves { Count, Leg, Level, Move }
import ./number_words { cardinal }
import ./phrase_errors { PhraseError }
import ./pickups

const how_many = "how many strands, from one up"

// Reads "over" or "under". What's crossed has to come next, or in "left over, then take strand 3"
// it would be taken from another move.
fn read_level(edit words: Words) -> Level {
  level = words.read(Level.from_name) else fail words.expected("\"over\" or \"under\"")
  if words.lead().first_where(word => word != "the" and not is_noun(word)) is some(stray) {
    fail PhraseError.expected(how_many, stray)
  }

  level
}

// Reads the number in "strand 2" or "ribbon two".
fn read_named_strand(edit words: Words) -> Int? {
  noun = try words.lead().last_where(is_noun)
  is_after_plural = is_plural(noun)
  number = try words.read(cardinal)
  if is_after_plural { fail PhraseError.number_after_plural(number) }
  number
}

fn count(word: Str) -> Count? { Count.of(try cardinal(word)) }

// Reads "bring it to". That's only safe before the first pass, since a later "it" could be a strand
// that's been passed.
fn skip_bring_it_to(edit words: Words) -> Bool {
  [pronoun, to, ..] = words.unread() else return false
  fits = pronoun.lead.last() == "bring" and to.text == "to" and to.lead.is_empty()
  fits and words.skip("it") and words.skip("to")
}

// How strongly these fillers set two words apart.
fn pause(between: [Text]) -> Int {
  if between.has("and") or between.has("then") { 2 } else if between.has(",") { 1 } else { 0 }
}

// Reads the direction that's written for the next pass, if there is one. The same words can name
// another strand, as in "and the left", "the back strand" or "the strand to the right".
fn read_direction(edit words: Words, earlier: [Leg]) -> Side? {
  // A noun that comes first ends the phrase before, as in "over two strands".
  var lead = copy words.lead()
  if words.is_at_noun() { _ = lead.remove(0) }
  if lead.any(is_plural) { fail PhraseError.second_strand }

  (side, may_be_strand) = if words.skip("back") {
    previous = earlier.last() else fail PhraseError.nothing_to_go_back_from
    (previous.toward.opposite(), lead.last() == "the")
  } else if words.skip("to") or (earlier.is_empty() and skip_bring_it_to(edit words)) {
    (words.side(), lead.any(is_noun))
  } else {
    // After a pass, a bare side can't be told from the start of a move such as "right over two".
    bare = try words.read(Side.from_name)
    if not earlier.is_empty() { fail PhraseError.second_move }
    (bare, lead.any(word => word != ","))
  }

  if may_be_strand or words.is_at_noun() { fail PhraseError.second_strand }

  // In "over one to the left, then under one", the direction is for the pass that's been made.
  if earlier.last() is some(made) and side != made.toward and pause(lead) < pause(words.lead()) {
    fail PhraseError.late_direction
  }

  side
}

pub fn parse(edit words: Words, strands: StrandCount) -> Move {
  claim if succeeds { 0 <= result.start < strands }

  pickup = pickups.read(edit words, strands)
  start = pickup.place

  var legs = List<Leg>()
  var place = start, followed = 0  // The hand is at `place` after the first `followed` legs.
  loop {
    written = read_direction(edit words, legs)
    level = read_level(edit words)
    if read_named_strand(edit words) is some(number) {
      for earlier in legs[followed..] { place = earlier.end(place, strands) }
      followed = legs.size

      target = pickups.place_from(:left, number, strands)
      if target == start { fail PhraseError.crosses_itself(number) }
      leg = moves.leg_past(target, start, place, level)
      if written is some(side) and side != leg.toward { fail PhraseError.heads_away(number, side) }
      legs.push(leg)
    } else {
      passed = words.read(count) else fail words.expected(how_many)
      toward =
        written else legs.last()?.toward else pickup.heading else fail PhraseError.no_direction
      legs.push(Leg { toward, level, count: passed })
    }

    if words.next() is none { return Move { start, legs } }
  }
}
