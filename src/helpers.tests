// Short ways to write crossings in tests.
import ./crossings { Crossing, Side, StrandCount }

// The usual notation for braids: 1 is the first strand over the second, and -1 is under it.
pub fn word(letters: [Int]) -> List<Crossing> {
  letters.map(letter => Crossing {
    gap: letter.abs() - 1,
    top: if letter > 0 { :left } else { :right },
  })
}

// Turns generated values into crossings that fit this many strands.
pub fn fitted(strands: StrandCount, picks: [(u8, Side)]) -> List<Crossing> {
  picks.map(((pick, top)) => Crossing { gap: Int(pick) % (strands - 1), top })
}
