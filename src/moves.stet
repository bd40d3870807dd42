// A move of the hand, and the crossings that it makes.
import ./crossings { Crossing, Side, StrandCount }

pub type Level = over | under
pub type Count = Int where it >= 1

// One stretch of a move, such as "over two".
pub data Leg { toward: Side, level: Level, count: Count }

// The hand picks up the strand at the place `start`, and carries it along each leg in turn.
pub data Move { start: Int, legs: List<Leg> }

// A leg asked for more strands than there are on that side.
pub data OffTheEdge { leg: Leg, room: Int }

pub fn OffTheEdge.message(self) -> Text {
  "the strand can't go {@leg.level.name} {@leg.count}, since it has {@room} to its {@leg.toward.name}"
}

// Where a hand that's at `place` ends up after this leg.
pub fn Leg.end(self, place: Int, strands: StrandCount) -> Int {
  room = if @toward is :left { place } else { strands - 1 - place }
  if @count > room { fail OffTheEdge { leg: self, room } }
  place + @toward.step * @count
}

// The leg that takes a hand from `place` to just past the strand that lay at `target` when the move
// began at `start`.
pub fn leg_past(target: Int, start: Int, place: Int, level: Level) -> Leg {
  require target != start

  // The strands that aren't in hand keep their order, and `place` of them are left of the hand.
  others_to_its_left = if target < start { target } else { target - 1 }
  if others_to_its_left < place {
    Leg { toward: :left, level, count: place - others_to_its_left }
  } else {
    Leg { toward: :right, level, count: others_to_its_left - place + 1 }
  }
}

// The crossing that takes the strand at `place` past one neighbor.
fn pass_neighbor(place: Int, toward: Side, level: Level) -> Crossing {
  claim result.touches(place) and result.moved(place) == place + toward.step
  claim (result.top_place() == place) == (level is :over)

  Crossing {
    gap: if toward is :right { place } else { place - 1 },
    top: if level is :over { toward.opposite() } else { toward },
  }
}

pub fn Move.expand(self, strands: StrandCount) -> List<Crossing> {
  require 0 <= @start < strands

  var made = List<Crossing>(), place = @start
  for leg in @legs {
    end = leg.end(place, strands)
    while place != end {
      made.push(pass_neighbor(place, leg.toward, leg.level))
      place += leg.toward.step
    }
  }

  made
}
