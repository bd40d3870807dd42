// The smooth lines that strands follow through rows of crossings. Distances are in pixels, from the
// top of the leftmost strand.
import vectors
import ./pack { Row }

pub type Point = vectors.Vec2<F64>

pub const lane_width = 34.0
pub const row_height = 40.0

// A cubic Bézier curve.
pub data Curve { start: Point, start_pull: Point, end_pull: Point, end: Point }

// The curve's blossom, which gives its points and the control points of its parts.
fn Curve.blossom(self, a: F64, b: F64, c: F64) -> Point {
  (first, second, third) =
    (@start.mix(@start_pull, a), @start_pull.mix(@end_pull, a), @end_pull.mix(@end, a))
  first.mix(second, b).mix(second.mix(third, b), c)
}

pub fn Curve.at(self, t: F64) -> Point { @blossom(t, t, t) }

// The curve itself goes from 0 to 1, and a part may reach a little past that.
pub fn Curve.part(self, low: F64, high: F64) -> Curve {
  Curve {
    start: @blossom(low, low, low),
    start_pull: @blossom(low, low, high),
    end_pull: @blossom(low, high, high),
    end: @blossom(high, high, high),
  }
}

// A strand's place above each row, and below the last.
fn places_of(strand: Int, rows: [Row]) -> List<Int> {
  var places: List<Int> = [strand], place = strand
  for row in rows {
    if row.first_where(crossing => crossing.touches(place)) is some(crossing) {
      place = crossing.moved(place)
    }

    places.push(place)
  }

  places
}

// Where a strand passes from one row to the next, and how far it's heading sideways in a row.
data Joint { point: Point, slope: F64 }

// A strand that keeps going runs straight on, and one that starts or stops cuts the corner. One
// that turns right around doesn't, since it would run into the strand that it twists with.
fn joint(places: [Int], at: Int) -> Joint {
  before = if at == 0 { 0 } else { places[at] - places[at - 1] }
  after = if at == places.size - 1 { 0 } else { places[at + 1] - places[at] }
  cut = if before == -after { 0.0 } else { F64(after - before) / 8.0 }
  Joint {
    point: Point { x: (F64(places[at]) + cut) * lane_width, y: F64(at) * row_height },
    slope: F64(before + after) / 2.0 * lane_width,
  }
}

// A strand's way through the rows. `places[r]` is where it enters row r, along `curves[r]`.
pub data Track { places: List<Int>, curves: List<Curve> }

pub fn Track.of(strand: Int, rows: [Row]) -> Track {
  places = places_of(strand, rows)
  curves = List.filled_by(rows.size, row => {
    (top, bottom) = (joint(places, row), joint(places, row + 1))
    Curve {
      start: top.point,
      start_pull: top.point + Point { x: top.slope, y: row_height }.scale(1.0 / 3.0),
      end_pull: bottom.point - Point { x: bottom.slope, y: row_height }.scale(1.0 / 3.0),
      end: bottom.point,
    }
  })

  Track { places, curves }
}
