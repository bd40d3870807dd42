// However a move is worded, it's made as it was meant or else refused. These tests write moves in a
// teacher's words, and compare what the program makes of them with a hand on a row of strands.
import ./crossings { Side, StrandCount, starting_order }
import ./helpers { stories }
import ./moves { Level }
import ./reader

// The strands that the one in hand passes, and whether it goes over each.
type Story = List<(Int, Bool)>

// The strand that the program moves and its story, or none if the line is refused.
fn made(strands: StrandCount, line: Str) -> (Int, Story)? {
  parsed = reader.parse("colors: red{", red".repeat(strands - 1)}\n{line}") catch _ { return none }
  start = parsed.cycle.passages[0].steps[0].move.start
  (start, stories(strands, parsed.cycle.crossings())[start])
}

// `row` has the strands from left to right, each known by its place when the move began.
type Hand { row: List<Int>, held: Int, heading: Side?, story: Story = [] }

fn Hand.new(strands: StrandCount, held: Int) -> Hand {
  heading: Side? = if held == 0 { :right } else if held == strands - 1 { :left } else { none }
  Hand { row: starting_order(strands), held, heading }
}

// Passes the next strand and returns it, or none if there isn't one to pass.
fn Hand.pass_one(edit self, level: Level) -> Int? {
  place = try @row.find(@held)
  next = if (try @heading) is :left { place - 1 } else { place + 1 }
  passed = try @row.get(next)
  @row.swap(place, next)
  @story.push((passed, level is :over))
  passed
}

type Turn = unsaid | back | to(Side)
type Reach = count | strand
type Noun = strand | ribbon

data Pass { turn: Turn, level: Level, reach: Reach, pick: u8, noun: Noun, is_terse: Bool }

// This can be a little out of range at either end.
fn Pass.number(self, strands: StrandCount) -> Int { (Int(@pick) + 1) % (strands + 2) }

// The hand after this pass, or none if the pass is a mistake.
fn Hand.after(self, pass: Pass) -> Hand? {
  var hand = copy self
  number = pass.number(@row.size)
  match pass.turn {
    :unsaid => {}
    :back => hand.heading = if @story.is_empty() { return none } else { (try @heading).opposite() }
    :to(side) => hand.heading = side
  }

  if pass.reach is :count {
    if number == 0 { return none }
    for _ in 0..number { _ = try hand.pass_one(pass.level) }
    return hand
  }

  // A hand that's sent the wrong way, or after a strand that it can't cross, runs off the edge.
  if pass.turn is :unsaid {
    hand.heading = if (try @row.find(number - 1)) < (try @row.find(@held)) { :left } else { :right }
  }

  while (try hand.pass_one(pass.level)) != number - 1 {}
  hand
}

const spelled: List<Text> = [
  "zero", "one", "two", "three", "four", "five", "six", "seven", "eight", "nine", "ten", "eleven",
  "twelve", "thirteen",
]

fn Pass.words(self, strands: StrandCount, is_turn_last: Bool = false) -> Text {
  number = @number(strands)
  turn = match @turn {
    :unsaid => ""
    :back => "back"
    :to(side) => "to the {side.name}"
  }

  reach = match (@reach, @is_terse) {
    (:count, true) => "{number}"
    (:count, false) => "{spelled[number]} {@noun.name}{if number == 1 { "" } else { "s" }}"
    (:strand, true) => "{@noun.name} {number}"
    (:strand, false) => "the {@noun.name} {spelled[number]}"
  }

  if is_turn_last { "{@level.name} {reach} {turn}" } else { "{turn} {@level.name} {reach}" }
}

test "the strand in hand passes exactly the strands that are counted or named" (
  strands: StrandCount,
  pick: u8,
  passes: List<Pass>,
) {
  held = Int(pick) % strands
  var hand = Hand(strands, held), line = "Take strand {held + 1}"
  for pass in passes {
    longer = "{line}{if hand.story.is_empty() { "" } else { ", and" }} {pass.words(strands)}"
    next = hand.after(pass) else {
      expect made(strands, longer) is none
      continue
    }

    expect made(strands, longer) == (held, next.story)
    hand = next
    line = longer
  }
}

test "a direction turns its own pass or is refused, whether it's written first or last" (
  strands: StrandCount,
  pick: u8,
  passes: List<(Pass, Bool)>,
) {
  joint = each(",", " and", " then", ", and then")
  held = Int(pick) % strands
  var hand = Hand { ..Hand(strands, held), heading: :right }
  var line = "Take strand {held + 1} from the left"
  for (pass, is_turn_last) in passes {
    hand = hand.after(pass) else continue
    line.add(" {pass.words(strands, is_turn_last)}")
    if made(strands, line) is some(read_as) { expect read_as == (held, hand.story) }
    line.add(joint)
  }
}

test "a number that follows a noun names a strand, or is refused" {
  (noun, ending, article) = (each(Noun.all).name, each("", "s"), each("", "the "))
  for number in 2..=12 {
    for written in [Text(spelled[number]), "{number}"] {
      if made(12, "left over {article}{noun}{ending} {written}") is some((_, story)) {
        expect story.last() == (number - 1, true)
      }
    }
  }
}

// Every way to pick up the strand at `place` and send it to one side, ready for "over" or "under".
fn pickups(strands: StrandCount, place: Int, toward: Side) -> List<Text> {
  pause = if toward is :left { "," } else { "" }
  var all: List<Text> = [
    "strand {place + 1} {toward.name}",
    "Take ribbon {spelled[place + 1]} to the {toward.name}",
    "Take the {nth[place]} strand from the left, and bring it to the {toward.name}",
    "bring the strand {strands - place} from the right{pause} to the {toward.name}",
  ]

  if place == 0 or place == strands - 1 {
    side = toward.opposite().name
    all.extend([side, "{side}most", "Take the {side} strand", "bring the {side}most ribbon"])
  }

  all
}

data Wording { pick: u8, toward: Side, style: u8, level: Level, is_named: Bool }

// A move past one neighbor. An outer strand is as likely as all the inner ones together.
fn Wording.line(self, strands: StrandCount) -> Text {
  from_edge = if @pick % 2 == 0 { 0 } else { Int(@pick) / 2 % (strands - 1) }
  place = if @toward is :right { from_edge } else { strands - 1 - from_edge }
  styles = pickups(strands, place, @toward)
  reach = if @is_named { "strand {place + 1 + @toward.step}" } else { "one" }
  "{styles[Int(@style) % styles.size]} {@level.name} {reach}"
}

test "two moves that are each accepted never pass for one" (
  strands: StrandCount,
  first: Wording,
  second: Wording,
) {
  (one, other) = (first.line(strands), second.line(strands))
  expect made(strands, one) is not none and made(strands, other) is not none
  for joint in [" ", ", ", " and ", ", then ", ". ", "; "] {
    expect made(strands, "{one}{joint}{other}") is none
  }
}

// Ways that a teacher might speak of a strand, whether or not the program knows them.
fn mentions(noun: Str) -> List<Text> {
  var all: List<Text> = ["{noun} 4", "the fourth", "the back {noun}", "the back", "the {noun}s"]
  for side in Side.all {
    all.extend([
      "the {side.name}",
      "{side.name} {noun}",
      "the {side.name} {noun}",
      "the {side.name}most {noun}",
      "the {noun} to the {side.name}",
      "the {noun}s to the {side.name}",
      "the {noun} on the {side.name}",
    ])
  }

  all
}

test "a second strand is refused, however far the first has got" {
  pickup = each("left", "Take the right strand", "strand 3", "the third ribbon from the left")
  so_far = each("", " over", " over 1", " under two strands", " over strand 2", " over 1 and under")
  for joint in [", ", " and ", " then ", ", then take ", " and bring "] {
    for other in Noun.all.flat_map(noun => mentions(noun.name)) {
      expect made(8, "{pickup}{so_far}{joint}{other} over one") is none
    }

    // A comma alone may come before a direction, as in "strand 3, left over one".
    for side in Side.all {
      expect joint == ", " or made(8, "{pickup}{so_far}{joint}{side.name} over one") is none
    }
  }
}

test "a move may go on speaking of the strand in hand" {
  joint = each(" ", ", ", " and ", ", then ", " and bring ", ", then take the strand ")
  expect made(5, "Take the left strand{joint}over two strands{joint}back under one")
    == (0, [(1, true), (2, true), (2, false)])
  turn =
    each(" left", ", left", " to the left", ", and bring to the left,", " and bring it to the left")
  expect made(5, "Take the third strand{turn} over one") == (2, [(1, true)])
}

test "\"it\" is refused where it could be another strand, or change which one is meant" {
  line = each(
    "Bring it to the left over one.",
    "2 and bring it to the left over one.",
    "Second, bring it to the left over one.",
    "Take strand 2, and bring it from the right over one.",
    "Take strand 2 and the ribbon, and bring it to the left over one.",
    "Take strand 2, and bring it to the left strand over one.",
    "Take strand 1 over strand 3, and bring it to the left under one.",
    "Take strand 2, and bring it.",
  )

  expect made(5, line) is none
}

// Ways that a teacher might pick up the Nth strand from a side, and whether each has to be
// accepted.
fn word_orders(number: Str, side: Str, noun: Str) -> List<(Text, Bool)> {
  [
    ("the {number} {noun} from the {side}", not spelled[2..].has(Text(number))),
    ("{noun} {number} from the {side}", true),
    ("the {number} {side} {noun}", false),
    ("the {number} {side}most {noun}", false),
    ("the {number} {side}-hand {noun}", false),
    ("the {number} to {side} {noun}", false),
    ("the {number} from the {side} {noun}", false),
    ("the {number} {noun} on the {side}", false),
    ("the {side} {number} {noun}", false),
    ("the {side} {noun} {number}", false),
  ]
}

const nth: List<Text> = [
  "first", "second", "third", "fourth", "fifth", "sixth", "seventh", "eighth", "ninth", "tenth",
  "eleventh", "twelfth",
]

test "the strand that's picked up is the one that's meant, and never stands in for several" {
  (number, side, noun) = (each(1..=4), each(Side.all), each(Noun.all).name)
  written = each(Text(nth[number - 1]), Text(spelled[number]), "{number}")
  meant = if side is :left { number - 1 } else { 6 - number }
  for (pickup, must_work) in word_orders(written, side.name, noun) {
    picked = made(6, "Take {pickup} over one.")?.0
    expect picked == meant or (picked is none and not must_work)
  }

  for (pickup, _) in word_orders(written, side.name, "{noun}s") {
    expect made(6, "Take {pickup} over one.") is none
  }
}

// Every run of up to three of the small words that a pick-up can have.
fn links() -> List<Text> {
  small: List<Text> = [
    "", ",", " the", " and", " then", " take", " from", " to", " strand", " ribbon",
  ]
  small.flat_map(a => small.flat_map(b => small.map(c => "{a}{b}{c}")))
}

fn ends_with_noun(words: Str) -> Bool { Noun.all.any(noun => words.ends_with(noun.name)) }

table Opening | words: Str {
  bare        | ""
  article     | "Take the"
  noun        | "Take strand"
}

test "a side after an ordinal is refused, unless a word between them says what it's for" (
  strands: StrandCount,
  pick: u8,
  side: Side,
  opening: Opening,
) {
  number = Int(pick) % strands + 1
  for link in links() {
    read_as =
      made(strands, "{opening.words} {nth[number - 1]}{link} {side.name} over one.") else continue
    if link.contains("from") {
      meant = if side is :left { number - 1 } else { strands - number }
      expect read_as == (meant, [(meant - side.step, true)])
    } else {
      expect link.contains("to") or Noun.all.any(noun => link.contains(noun.name))
      expect read_as == (number - 1, [(number - 1 + side.step, true)])
    }
  }
}

test "an ordinal can be counted from a side, or sent to one" {
  (number, side) = (each(2..=11), each(Side.all))
  pickup = "Take the {nth[number - 1]}"
  expect made(12, "{pickup} from the {side.name} over one.")?.0
    == if side is :left { number - 1 } else { 12 - number }
  for link in ["to the", "strand", "ribbon,"] {
    expect made(12, "{pickup} {link} {side.name} over one.")
      == (number - 1, [(number - 1 + side.step, true)])
  }
}

// What can follow the number in a pick-up.
table Way   | words: Str {
  unsaid    | ""
  bare      | " SIDE"
  to        | " to the SIDE"
  counted   | " from the SIDE"
  with_noun | " strand from the SIDE"
}

test "a spelled number that plainly names a strand is read as its digits, and any other is refused" (
  strands: StrandCount,
  pick: u8,
  side: Side,
  way: Way,
) {
  number = Int(pick) % strands + 1
  rest = "{way.words.replace("SIDE", side.name)} over one."
  for link in links() {
    names_strand = ends_with_noun(link) or (number == 1 and way is :counted | :with_noun)

    // The "1." keeps digits that begin the move from being a step number.
    expect made(strands, "{link} {spelled[number]}{rest}")
      == if names_strand { made(strands, "1. {link} {number}{rest}") } else { none }
  }
}

test "\"one\" picks a strand only as its number, or when it's counted from a side" {
  (opening, side) = (each("Take", "Take the", "Take strand", "the ribbon"), each(Side.all))
  for link in links() {
    rest = "{link} {side.name} over strand 3."
    is_counted = [" from", " strand from", " ribbon from"].any(words => link.starts_with(words))
    expect made(5, "{opening} one{rest}")
      == if ends_with_noun(opening) or is_counted { made(5, "{opening} 1{rest}") } else { none }
  }
}

test "a number in digits picks up one strand" {
  (number, side) = (each(2..=11), each(Side.all))
  for opening in ["Take", "1.", "1"] {
    expect made(12, "{opening} {number} {side.name} over 1")
      == (number - 1, [(number - 1 + side.step, true)])
  }

  // At the start of the line, it could be a step number.
  expect made(12, "{number} {side.name} over 1") is none
  meant = if side is :left { number - 1 } else { 12 - number }
  expect made(12, "{number} from {side.name} over 1") == (meant, [(meant - side.step, true)])
}

test "a number that's set apart before a move is a step number, or the line is refused" {
  (number, side) = (each(1..=12), each(Side.all).name)
  endings: List<Text> = [
    "strand from the {side} over one",
    "take the ribbon from the {side} over one",
    "to the {side} over one",
    "{side} over one",
    "{side}most strand over one",
    "over strand 3",
  ]

  for mark in [",", " ,", " take", " Bring", " the", " and", " then"] {
    for move in endings.map(ending => "{mark} {ending}") {
      for written in ["{number}", Text(spelled[number]), Text(nth[number - 1])] {
        for opening in ["3. ", "Step 3 ", "3 ", "And ", "then ", "And then, ", "3) Then "] {
          expect made(12, "{opening}{written}{move}") is none
        }

        // Only digits and a space make a step number. Before a comma, the line may be refused too.
        read_as = made(12, "{written}{move}")
        is_step_number = written == "{number}" and mark != ","
        meant = if is_step_number { made(12, "1.{move}") } else { none }
        expect read_as == meant or (mark == " ," and read_as is none)
      }
    }
  }
}

test "a number that opens a move names the strand, if it isn't set apart" {
  (number, side) = (each(2..=11), each(Side.all))
  meant = if side is :left { number - 1 } else { 12 - number }
  for opening in ["", "3. ", "Then "] {
    for pickup in ["{number}", Text(nth[number - 1]), "{nth[number - 1]} strand"] {
      expect made(12, "{opening}{pickup} from the {side.name}, then over one.")
        == (meant, [(meant - side.step, true)])
    }
  }
}

test "the words for a direction never change which strand is picked up" {
  (number, side) = (each(2..=5), each(Side.all))
  (to, from) = (side.name, side.opposite().name)
  for pickup in ["strand {number}", "the {nth[number - 1]} ribbon"] {
    for way in [
      "{to}",
      "to {to}",
      "{to}ward",
      "toward the {to}",
      "{from} to {to}",
      "from {from} to {to}",
    ] {
      for line in ["Take {pickup} {way} over one.", "Take {pickup}, {way}, over one."] {
        if made(6, line) is some(read_as) {
          expect read_as == (number - 1, [(number - 1 + side.step, true)])
        }
      }
    }
  }
}

test "going from side to side counts from the right only after a comma, with or without \"the\"" {
  (number, side, pause) = (each(2..=5), each(Side.all), each("", ","))
  way = "from {each("", "the ")}{side.name}{pause} to {each("", "the ")}{side.opposite().name}"
  meant = if side is :left { number - 1 } else { 6 - number }
  is_plain = side is :left or pause == ","
  for pickup in [
    "{number}",
    "Take strand {number}",
    "1. Take ribbon {spelled[number]},",
    "Take the {nth[number - 1]}",
    "Take the {nth[number - 1]} strand",
  ] {
    expect made(6, "{pickup} {way} over one.")
      == if is_plain { (meant, [(meant - side.step, true)]) } else { none }
  }
}

test "a strand that's counted from a side heads away from it, on any number of strands" {
  (strands, side) = (each(3..=12), each(Side.all))
  for number in 1..=strands {
    meant = if side is :left { number - 1 } else { strands - number }
    (ahead, behind) = if side is :left { (meant + 1, meant - 1) } else { (meant - 1, meant + 1) }
    in_words = if number == 1 { "the one strand" } else { "strand {spelled[number]}" }
    for written in ["the {nth[number - 1]} strand", in_words, "the {number} strand"] {
      pickup = "Take {written} from the {side.name}"
      expect made(strands, "{pickup} under one.")
        == if number < strands { (meant, [(ahead, false)]) } else { none }
      expect made(strands, "{pickup} to the {side.name} over one.")
        == if number > 1 { (meant, [(behind, true)]) } else { none }
    }
  }
}
