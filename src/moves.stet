// A move of the hand, and the crossings that it makes.
import ./crossings { Crossing, Meeting, Side, StrandCount, meetings, strand_at }

pub type Level = over | under
pub type Count = Int where it >= 1

// One stretch of a move, such as "over two".
pub data Leg { toward: Side, level: Level, count: Count }

// The hand picks up the strand at the place `start`, and carries it along each leg in turn.
pub data Move { start: Int, legs: List<Leg> }

// A leg asked for more strands than there are on that side.
pub data OffTheEdge { leg: Leg, room: Int }

pub fn OffTheEdge.message(self) -> Text {
  "the strand can't go {@leg.level.name} {@leg.count}, since it has {@room} to its {@leg.toward.name}"
}

// The strands that aren't in hand keep their order. This is the one with `n` others to its left.
spec fn other_strand(start: Int, n: Int) -> Int {
  if n < start { n } else { n + 1 }
}

// The first `count` strands that lie to one side of a hand at `place`, nearest first.
spec fn passed(start: Int, place: Int, leg: Leg, count: Int) -> [Meeting] {
  if count <= 0 { return [] }

  other = other_strand(start, if leg.toward is :left { place - count } else { place + count - 1 })
  passed(start, place, leg, count - 1) + [Meeting { other, is_on_top: leg.level is :over }]
}

spec fn hand_after(start: Int, legs: [Leg]) -> Int {
  start + legs.sum(leg => if leg.toward is :left { -leg.count } else { leg.count })
}

// All that the strand in hand is told to go over and under, in order.
spec fn told(start: Int, legs: [Leg]) -> [Meeting] {
  last = legs.last() else return []
  before = legs[..legs.size - 1]
  told(start, before) + passed(start, hand_after(start, before), last, last.count)
}

// The strand that's picked up passes just the strands that it's told to, and nothing else crosses.
pub spec fn Move.is_made_by(self, made: [Crossing]) -> Bool {
  end = hand_after(@start, @legs)
  strand_at(made, end) == @start
    and meetings(made, end) == told(@start, @legs)
    and made.size == told(@start, @legs).size
}

// Where a hand that's at `place` ends up after this leg.
pub fn Leg.end(self, place: Int, strands: StrandCount) -> Int {
  room = if @toward is :left { place } else { strands - 1 - place }
  if @count > room { fail OffTheEdge { leg: self, room } }
  place + @toward.step * @count
}

// The leg that takes a hand from `place` to just past the strand that lay at `target` when the move
// began at `start`.
pub fn leg_past(target: Int, start: Int, place: Int, level: Level) -> Leg {
  require target != start

  // It passes the named strand last, and at the level that was said.
  claim passed(start, place, result, result.count).last()
    == Meeting { other: target, is_on_top: level is :over }

  // The strands that aren't in hand keep their order, and `place` of them are left of the hand.
  others_to_its_left = if target < start { target } else { target - 1 }
  if others_to_its_left < place {
    Leg { toward: :left, level, count: place - others_to_its_left }
  } else {
    Leg { toward: :right, level, count: others_to_its_left - place + 1 }
  }
}

// The crossing that takes the strand at `place` past one neighbor.
fn pass_neighbor(place: Int, toward: Side, level: Level) -> Crossing {
  claim result.touches(place) and result.moved(place) == place + toward.step
  claim (result.top_place() == place) == (level is :over)

  Crossing {
    gap: if toward is :right { place } else { place - 1 },
    top: if level is :over { toward.opposite() } else { toward },
  }
}

pub fn Move.expand(self, strands: StrandCount) -> List<Crossing> {
  require 0 <= @start < strands
  claim if succeeds { @is_made_by(result) }
  claim if succeeds {
    every crossing in result { crossing.gap + 1 < strands }
  }

  // A move is refused only if it would leave the row.
  claim succeeds
    == every done in 0..=@legs.size { 0 <= hand_after(@start, @legs[..done]) < strands }
  claim terminates

  var made = List<Crossing>(), place = @start
  for index, leg in @legs {
    invariant place == hand_after(@start, @legs[..index])
    invariant every done in 0..=index { 0 <= hand_after(@start, @legs[..done]) < strands }
    invariant is_holding(made, @start, place)
    invariant meetings(made, place) == told(@start, @legs[..index])
      and made.size == meetings(made, place).size
    invariant every crossing in made { crossing.gap + 1 < strands }

    spec from = place
    end = leg.end(place, strands)
    while place != end {
      decreases (end - place).abs()
      invariant if leg.toward is :left { end <= place <= from } else { from <= place <= end }
      invariant meetings(made, place)
        == told(@start, @legs[..index]) + passed(@start, from, leg, (place - from).abs())
      invariant made.size == meetings(made, place).size

      made.push(pass_neighbor(place, leg.toward, leg.level))
      place += leg.toward.step
    }
  }

  made
}

// The strand from `start` is at `place`, and the others are still in order.
spec fn is_holding(made: [Crossing], start: Int, place: Int) -> Bool {
  strand_at(made, place) == start and every at in 0..crossings.max_strands {
    at == place or strand_at(made, at) == other_strand(start, if at < place { at } else { at - 1 })
  }
}
