// A pattern: the ribbons, and the moves of the set-up, one cycle and the finish.
part proofs/pattern

import colors { Color }
import ./crossings { Crossing, StrandCount, max_strands, min_strands, repeated }
import ./moves { Move }

// `name` is the color as the teacher wrote it.
pub data Ribbon { name: Text, color: Color }
pub type Ribbons = List<Ribbon> where min_strands <= it.size <= max_strands

pub data Step { move: Move, crossings: List<Crossing> }

// Its crossings are those of its move, and none is off the edge of the plait.
pub spec fn Step.is_sound(self, strands: Int) -> Bool {
  @move.is_made_by(@crossings) and every crossing in @crossings { crossing.gap + 1 < strands }
}

pub const max_times = 100
pub type Times = Int where 1 <= it <= max_times

// Moves that are made in order, `times` times in all. That's more than once just for a run.
pub data Passage { steps: List<Step>, times: Times }

pub fn Passage.once(self) -> List<Crossing> { @steps.flat_map(step => step.crossings) }

pub data Part { passages: List<Passage> = [] }

pub spec fn Part.is_sound(self, strands: Int) -> Bool {
  every passage in @passages {
    every step in passage.steps { step.is_sound(strands) }
  }
}

spec fn copies(steps: [Step], times: Int) -> [Step] {
  if times <= 0 { [] } else { copies(steps, times - 1) + steps }
}

// The moves as they'd stand in a pattern with no runs.
spec fn written_out(passages: [Passage]) -> [Step] {
  last = passages.last() else return []
  written_out(passages[..passages.size - 1]) + copies(last.steps, last.times)
}

spec fn made_by(steps: [Step]) -> [Crossing] { steps.flat_map(step => step.crossings) }

// Every crossing that the hands make.
pub spec fn Part.made(self) -> [Crossing] { made_by(written_out(@passages)) }

pub fn Part.is_empty(self) -> Bool { @passages.is_empty() }

pub fn Part.crossings(self) -> List<Crossing> {
  claim result == @made()

  var made = List<Crossing>()
  for at, passage in @passages {
    // So far, it's as if the passages above had been written out in full.
    invariant made == made_by(written_out(@passages[..at]))

    proof one_more_passage(@passages[..at + 1])
    made.append(crossings.repeat(passage.once(), passage.times))
  }

  made
}

pub fn Part.move_count(self) -> Int {
  claim result == written_out(@passages).size by { counts_add_up(@passages) }

  @passages.sum(passage => passage.steps.size * passage.times)
}

// This doesn't list them, since a short pattern's runs can make far more than a plait may have.
pub fn Part.crossing_count(self) -> Int {
  claim result == @made().size by { counts_add_up(@passages) }

  @passages.sum(passage => passage.steps.sum(step => step.crossings.size) * passage.times)
}

// Which part is meant. They're made in this order.
pub table Stage | heading: Str {
  set_up        | "Set-up"
  cycle         | "Cycle"
  finish        | "Finish"
}

pub fn Stage.word(self) -> Text { @heading.lower_ascii() }

pub data Pattern {
  title: Text?,
  ribbons: Ribbons,
  has_headings: Bool,
  set_up: Part,
  cycle: Part,
  finish: Part,
}

pub fn Pattern.strands(self) -> StrandCount { @ribbons.size }

pub fn Pattern.part(self, stage: Stage) -> read Part {
  match stage {
    :set_up => @set_up
    :cycle => @cycle
    :finish => @finish
  }
}
