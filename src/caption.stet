// The program's own wording of a move, which stands below its step picture.
import ./crossings { StrandCount }
import ./moves { Move }
import ./number_words { spell, spell_ordinal }

// Words a move so that it can be followed without guessing, and pasted into a pattern.
pub fn describe(move: Move, strands: StrandCount) -> Text {
  var sentence = "Take the {strand_name(move.start, strands)}"
  for at, leg in move.legs {
    if at == 0 {
      if 0 < move.start < strands - 1 { sentence.add(", and bring it to the {leg.toward.name}") }
    } else {
      sentence.add(if at == move.legs.size - 1 { " and" } else { "," })
      if leg.toward != move.legs[at - 1].toward { sentence.add(" back") }
    }

    sentence.add(" {leg.level.name} {spell(leg.count)}")
  }

  sentence + "."
}

fn strand_name(place: Int, strands: StrandCount) -> Text {
  from_right = strands - 1 - place
  if place == 0 { return "leftmost strand" }
  if from_right == 0 { return "rightmost strand" }
  if place <= from_right { return "{spell_ordinal(place + 1)} strand from the left" }
  "{spell_ordinal(from_right + 1)} strand from the right"
}
