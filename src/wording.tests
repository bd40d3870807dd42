// However a move is worded, it's made as it was meant or else refused. These tests write moves in a
// teacher's words, and compare what the program makes of them with a hand on a row of strands.
// They vary the passes. Pick-ups are in pickups.tests, and opening numbers in step_numbers.tests.
import ./crossings { Side, StrandCount, starting_order }
import ./moves { Level }
import ./wording_helpers { Noun, Story, made, nth, spelled }

// `row` has the strands from left to right, each known by its place when the move began.
type Hand { row: List<Int>, held: Int, heading: Side?, story: Story = [] }

fn Hand.new(strands: StrandCount, held: Int) -> Hand {
  heading: Side? = if held == 0 { :right } else if held == strands - 1 { :left } else { none }
  Hand { row: starting_order(strands), held, heading }
}

// Passes the next strand and returns it, or none if there isn't one to pass.
fn Hand.pass_one(edit self, level: Level) -> Int? {
  place = try @row.find(@held)
  next = if (try @heading) is :left { place - 1 } else { place + 1 }
  passed = try @row.get(next)
  @row.swap(place, next)
  @story.push((passed, level is :over))
  passed
}

type Turn = unsaid | back | to(Side)
type Reach = count | strand

data Pass { turn: Turn, level: Level, reach: Reach, pick: u8, noun: Noun, is_terse: Bool }

// This can be a little out of range at either end.
fn Pass.number(self, strands: StrandCount) -> Int { (Int(@pick) + 1) % (strands + 2) }

// The hand after this pass, or none if the pass is a mistake.
fn Hand.after(self, pass: Pass) -> Hand? {
  var hand = copy self
  number = pass.number(@row.size)
  match pass.turn {
    :unsaid => {}
    :back => hand.heading = if @story.is_empty() { return none } else { (try @heading).opposite() }
    :to(side) => hand.heading = side
  }

  if pass.reach is :count {
    if number == 0 { return none }
    for _ in 0..number { _ = try hand.pass_one(pass.level) }
    return hand
  }

  // A hand that's sent the wrong way, or after a strand that it can't cross, runs off the edge.
  if pass.turn is :unsaid {
    hand.heading = if (try @row.find(number - 1)) < (try @row.find(@held)) { :left } else { :right }
  }

  while (try hand.pass_one(pass.level)) != number - 1 {}
  hand
}

fn Pass.words(self, strands: StrandCount, is_turn_last: Bool = false) -> Text {
  number = @number(strands)
  turn = match @turn {
    :unsaid => ""
    :back => "back"
    :to(side) => "to the {side.name}"
  }

  reach = match (@reach, @is_terse) {
    (:count, true) => "{number}"
    (:count, false) => "{spelled[number]} {@noun.name}{if number == 1 { "" } else { "s" }}"
    (:strand, true) => "{@noun.name} {number}"
    (:strand, false) => "the {@noun.name} {spelled[number]}"
  }

  if is_turn_last { "{@level.name} {reach} {turn}" } else { "{turn} {@level.name} {reach}" }
}

test "the strand in hand passes exactly the strands that are counted or named" (
  strands: StrandCount,
  pick: u8,
  passes: List<Pass>,
) {
  held = Int(pick) % strands
  var hand = Hand(strands, held), line = "Take strand {held + 1}"
  for pass in passes {
    longer = "{line}{if hand.story.is_empty() { "" } else { ", and" }} {pass.words(strands)}"
    next = hand.after(pass) else {
      expect made(strands, longer) is none
      continue
    }

    expect made(strands, longer) == (held, next.story)
    hand = next
    line = longer
  }
}

test "a direction turns its own pass or is refused, whether it's written first or last" (
  strands: StrandCount,
  pick: u8,
  passes: List<(Pass, Bool)>,
) {
  joint = each(",", " and", " then", ", and then")
  held = Int(pick) % strands
  var hand = Hand { ..Hand(strands, held), heading: :right }
  var line = "Take strand {held + 1} from the left"
  for (pass, is_turn_last) in passes {
    hand = hand.after(pass) else continue
    line.add(" {pass.words(strands, is_turn_last)}")
    if made(strands, line) is some(read_as) { expect read_as == (held, hand.story) }
    line.add(joint)
  }
}

test "a number that follows a noun names a strand, or is refused" {
  (noun, ending, article) = (each(Noun.all).name, each("", "s"), each("", "the "))
  for number in 2..=12 {
    for written in [Text(spelled[number]), "{number}"] {
      if made(12, "left over {article}{noun}{ending} {written}") is some((_, story)) {
        expect story.last() == (number - 1, true)
      }
    }
  }
}

// Every way to pick up the strand at `place` and send it to one side, ready for "over" or "under".
fn pickups(strands: StrandCount, place: Int, toward: Side) -> List<Text> {
  pause = if toward is :left { "," } else { "" }
  var all: List<Text> = [
    "strand {place + 1} {toward.name}",
    "Take ribbon {spelled[place + 1]} to the {toward.name}",
    "Take the {nth[place]} strand from the left, and bring it to the {toward.name}",
    "bring the strand {strands - place} from the right{pause} to the {toward.name}",
  ]

  if place == 0 or place == strands - 1 {
    side = toward.opposite().name
    all.extend([side, "{side}most", "Take the {side} strand", "bring the {side}most ribbon"])
  }

  all
}

data Wording { pick: u8, toward: Side, style: u8, level: Level, is_named: Bool }

// A move past one neighbor. An outer strand is as likely as all the inner ones together.
fn Wording.line(self, strands: StrandCount) -> Text {
  from_edge = if @pick % 2 == 0 { 0 } else { Int(@pick) / 2 % (strands - 1) }
  place = if @toward is :right { from_edge } else { strands - 1 - from_edge }
  styles = pickups(strands, place, @toward)
  reach = if @is_named { "strand {place + 1 + @toward.step}" } else { "one" }
  "{styles[Int(@style) % styles.size]} {@level.name} {reach}"
}

test "two moves that are each accepted never pass for one" (
  strands: StrandCount,
  first: Wording,
  second: Wording,
) {
  (one, other) = (first.line(strands), second.line(strands))
  expect made(strands, one) is not none and made(strands, other) is not none
  for joint in [" ", ", ", " and ", ", then ", ". ", "; "] {
    expect made(strands, "{one}{joint}{other}") is none
  }
}

// Ways that a teacher might speak of a strand, whether or not the program knows them.
fn mentions(noun: Str) -> List<Text> {
  var all: List<Text> = ["{noun} 4", "the fourth", "the back {noun}", "the back", "the {noun}s"]
  for side in Side.all {
    all.extend([
      "the {side.name}",
      "{side.name} {noun}",
      "the {side.name} {noun}",
      "the {side.name}most {noun}",
      "the {noun} to the {side.name}",
      "the {noun}s to the {side.name}",
      "the {noun} on the {side.name}",
    ])
  }

  all
}

test "a second strand is refused, however far the first has got" {
  pickup = each("left", "Take the right strand", "strand 3", "the third ribbon from the left")
  so_far = each("", " over", " over 1", " under two strands", " over strand 2", " over 1 and under")
  for joint in [", ", " and ", " then ", ", then take ", " and bring "] {
    for other in Noun.all.flat_map(noun => mentions(noun.name)) {
      expect made(8, "{pickup}{so_far}{joint}{other} over one") is none
    }

    // A comma alone may come before a direction, as in "strand 3, left over one".
    for side in Side.all {
      expect joint == ", " or made(8, "{pickup}{so_far}{joint}{side.name} over one") is none
    }
  }
}

test "a move may go on speaking of the strand in hand" {
  joint = each(" ", ", ", " and ", ", then ", " and bring ", ", then take the strand ")
  expect made(5, "Take the left strand{joint}over two strands{joint}back under one")
    == (0, [(1, true), (2, true), (2, false)])
  turn =
    each(" left", ", left", " to the left", ", and bring to the left,", " and bring it to the left")
  expect made(5, "Take the third strand{turn} over one") == (2, [(1, true)])
}

test "\"it\" is refused where it could be another strand, or change which one is meant" {
  line = each(
    "Bring it to the left over one.",
    "2 and bring it to the left over one.",
    "Second, bring it to the left over one.",
    "Take strand 2, and bring it from the right over one.",
    "Take strand 2 and the ribbon, and bring it to the left over one.",
    "Take strand 2, and bring it to the left strand over one.",
    "Take strand 1 over strand 3, and bring it to the left under one.",
    "Take strand 2, and bring it.",
  )

  expect made(5, line) is none
}
