// However a pick-up is worded, it takes the strand that was meant or else is refused. Whether a
// number that opens a line is a step's or a strand's is tested in step_numbers.tests.
import ./wording_helpers { Noun, made, nth, nth_from, over_one, problem_with, spelled }

// Ways that a teacher might pick up the Nth strand from a side, and whether each has to be
// accepted.
fn word_orders(number: Str, side: Str, noun: Str) -> List<(Text, Bool)> {
  [
    ("the {number} {noun} from the {side}", not spelled[2..].has(Text(number))),
    ("{noun} {number} from the {side}", true),
    ("the {number} {side} {noun}", false),
    ("the {number} {side}most {noun}", false),
    ("the {number} {side}-hand {noun}", false),
    ("the {number} to {side} {noun}", false),
    ("the {number} from the {side} {noun}", false),
    ("the {number} {noun} on the {side}", false),
    ("the {side} {number} {noun}", false),
    ("the {side} {noun} {number}", false),
  ]
}

test "the strand that's picked up is the one that's meant, and never stands in for several" {
  (number, side, noun) = (each(1..=4), each(Side.all), each(Noun.all).name)
  written = each(Text(nth[number - 1]), Text(spelled[number]), "{number}")
  meant = nth_from(side, number, 6)
  for (pickup, must_work) in word_orders(written, side.name, noun) {
    picked = made(6, "Take {pickup} over one.")?.0
    expect picked == meant or (picked is none and not must_work)
  }

  for (pickup, _) in word_orders(written, side.name, "{noun}s") {
    expect made(6, "Take {pickup} over one.") is none
  }
}

// Every run of up to three of the small words that a pick-up can have.
fn links() -> List<Text> {
  small: List<Text> = [
    "", ",", " the", " and", " then", " take", " from", " to", " strand", " ribbon",
  ]
  small.flat_map(a => small.flat_map(b => small.map(c => "{a}{b}{c}")))
}

fn ends_with_noun(words: Str) -> Bool { Noun.all.any(noun => words.ends_with(noun.name)) }

table Opening | words: Str {
  bare        | ""
  article     | "Take the"
  noun        | "Take strand"
}

test "a side after an ordinal is refused, unless a word between them says what it's for" (
  strands: StrandCount,
  pick: u8,
  side: Side,
  opening: Opening,
) {
  number = Int(pick) % strands + 1
  for link in links() {
    read_as =
      made(strands, "{opening.words} {nth[number - 1]}{link} {side.name} over one.") else continue
    if link.contains("from") {
      meant = nth_from(side, number, strands)
      expect read_as == over_one(meant, side.opposite())
    } else {
      expect link.contains("to") or Noun.all.any(noun => link.contains(noun.name))
      expect read_as == over_one(number - 1, side)
    }
  }
}

test "an ordinal can be counted from a side, or sent to one" {
  (number, side) = (each(2..=11), each(Side.all))
  pickup = "Take the {nth[number - 1]}"
  expect made(12, "{pickup} from the {side.name} over one.")?.0 == nth_from(side, number, 12)
  for link in ["to the", "strand", "ribbon,"] {
    expect made(12, "{pickup} {link} {side.name} over one.") == over_one(number - 1, side)
  }
}

// What can follow the number in a pick-up.
table Way   | words: Str {
  unsaid    | ""
  bare      | " SIDE"
  to        | " to the SIDE"
  counted   | " from the SIDE"
  with_noun | " strand from the SIDE"
}

test "a spelled number that plainly names a strand is read as its digits, and any other is refused" (
  strands: StrandCount,
  pick: u8,
  side: Side,
  way: Way,
) {
  number = Int(pick) % strands + 1
  rest = "{way.words.replace("SIDE", side.name)} over one."
  for link in links() {
    names_strand = ends_with_noun(link) or (number == 1 and way is :counted | :with_noun)

    // The "1." keeps digits that begin the move from being a step number.
    expect made(strands, "{link} {spelled[number]}{rest}")
      == if names_strand { made(strands, "1. {link} {number}{rest}") } else { none }
  }
}

test "\"one\" picks a strand only as its number, or when it's counted from a side" {
  (opening, side) = (each("Take", "Take the", "Take strand", "the ribbon"), each(Side.all))
  for link in links() {
    rest = "{link} {side.name} over strand 3."
    is_counted = [" from", " strand from", " ribbon from"].any(words => link.starts_with(words))
    expect made(5, "{opening} one{rest}")
      == if ends_with_noun(opening) or is_counted { made(5, "{opening} 1{rest}") } else { none }
  }
}

test "a number in digits picks up one strand" {
  (number, side) = (each(2..=11), each(Side.all))
  expect made(12, "Take {number} {side.name} over 1") == over_one(number - 1, side)
}

test "the words for a direction never change which strand is picked up" {
  (number, side) = (each(2..=5), each(Side.all))
  (to, from) = (side.name, side.opposite().name)
  for pickup in ["strand {number}", "the {nth[number - 1]} ribbon"] {
    for way in [
      "{to}",
      "to {to}",
      "{to}ward",
      "toward the {to}",
      "{from} to {to}",
      "from {from} to {to}",
    ] {
      for line in ["Take {pickup} {way} over one.", "Take {pickup}, {way}, over one."] {
        if made(6, line) is some(read_as) { expect read_as == over_one(number - 1, side) }
      }
    }
  }
}

test "going from side to side counts from the right only after a comma, with or without \"the\"" {
  (number, side, pause) = (each(2..=5), each(Side.all), each("", ","))
  way = "from {each("", "the ")}{side.name}{pause} to {each("", "the ")}{side.opposite().name}"
  meant = nth_from(side, number, 6)
  is_plain = side is :left or pause == ","
  for pickup in [
    "{number}",
    "Take strand {number}",
    "1. Take ribbon {spelled[number]},",
    "Take the {nth[number - 1]}",
    "Take the {nth[number - 1]} strand",
  ] {
    expect made(6, "{pickup} {way} over one.")
      == if is_plain { over_one(meant, side.opposite()) } else { none }
  }
}

test "a strand that's counted from a side heads away from it, on any number of strands" {
  (strands, side) = (each(3..=12), each(Side.all))
  for number in 1..=strands {
    meant = nth_from(side, number, strands)
    (ahead, behind) = if side is :left { (meant + 1, meant - 1) } else { (meant - 1, meant + 1) }
    in_words = if number == 1 { "the one strand" } else { "strand {spelled[number]}" }
    for written in ["the {nth[number - 1]} strand", in_words, "the {number} strand"] {
      pickup = "Take {written} from the {side.name}"
      expect made(strands, "{pickup} under one.")
        == if number < strands { (meant, [(ahead, false)]) } else { none }
      expect made(strands, "{pickup} to the {side.name} over one.")
        == if number > 1 { (meant, [(behind, true)]) } else { none }
    }
  }
}

test "a pick-up with several mistakes is refused for the one that ranks first" {
  (pickup, message) = each(
    ("Take 2 from right to left strands", "a move takes one strand, so \"strands\""),
    ("Take two from right to left", "write \"to the left\" for a direction"),
    ("Take two or one", "\"two\" could be a count"),
    ("Take one or two", "\"one\" could mean any strand"),
    ("Take the second right strand or two", "\"two\" could be a count"),
    ("Take the second right strand", "\"right\" can't come between"),
    ("Lift the ninth right", "\"ninth right\" could mean two things"),
    ("Take the ninth from the top", "expected \"left\" or \"right\""),
  )

  expect problem_with("{pickup} over nine.").starts_with(message)
}

test "from right to left is explained even if its first or last word runs on" {
  pickup = each("strand 3from right to left", "strand 3 from the right to the leftmost")
  expect problem_with("{pickup} over one").starts_with("write \"to the left\" for a direction")
}
