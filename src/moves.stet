// A move of the hand, and the crossings that it makes.
import ./crossings { Crossing, Side, StrandCount }

pub type Level = over | under
pub type Count = Int where it >= 1

// One stretch of a move, such as "over two".
pub data Leg { toward: Side, level: Level, count: Count }

// The hand picks up the strand at the place `start`, and carries it along each leg in turn.
pub data Move { start: Int, legs: List<Leg> }

// A leg asked for more strands than there are on that side.
pub data OffTheEdge { leg: Leg, room: Int }

// The crossing that takes the strand at `place` past one neighbor.
fn pass_neighbor(place: Int, toward: Side, level: Level) -> Crossing {
  claim result.touches(place) and result.moved(place) == place + toward.step
  claim (result.top_place() == place) == (level is :over)

  Crossing {
    gap: if toward is :right { place } else { place - 1 },
    top: if level is :over { toward.opposite() } else { toward },
  }
}

pub fn Move.expand(self, strands: StrandCount) -> List<Crossing> {
  require 0 <= @start < strands

  var made = List<Crossing>(), place = @start
  for leg in @legs {
    room = if leg.toward is :left { place } else { strands - 1 - place }
    if leg.count > room { fail OffTheEdge { leg, room } }
    for _ in 0..leg.count {
      made.push(pass_neighbor(place, leg.toward, leg.level))
      place += leg.toward.step
    }
  }

  made
}
