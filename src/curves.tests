import ./crossings { Side, StrandCount }
import ./helpers { fitted, word }
import ./pack

fn is_near(a: Point, b: Point) -> Bool { (a - b).length() < 0.001 }

test "a strand's places follow its crossings" {
  expect Track.of(0, pack.pack(word([1, -2, 1, -2, 1]))).places == [0, 1, 2, 2, 1, 0]
}

test "a part of a curve lies on it" {
  curve = Track.of(0, pack.pack(word([1, 1]))).curves[0]
  expect is_near(curve.part(0.25, 0.75).at(0.25), curve.at(0.375))
}

test "a strand has no break and no kink" (strands: StrandCount, picks: List<(u8, Side)>) {
  rows = pack.pack(fitted(strands, picks))
  for strand in 0..strands {
    curves = Track.of(strand, rows).curves
    for row in 1..curves.size {
      (above, below) = (curves[row - 1], curves[row])
      expect is_near(above.end, below.start)
      expect is_near(above.end - above.end_pull, below.start_pull - below.start)
    }
  }
}
