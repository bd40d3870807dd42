// Paints the strands as ribbons, in an order that leaves the right one on top at every crossing.
import colors { Color }
import ./curves { Curve, Track }
import ./pack { Row }

const ribbon_width = 25.0
const mark_width = 2.5

// A line along some curves, each of which starts where the last one ends. Its ends are cut square.
pub data Stroke { curves: List<Curve>, color: Color, width: F64 }

// What runs down the middle of a ribbon.
pub type Mark = plain | arrow | dashes
pub data Look { color: Color, mark: Mark = :plain }

// One of the lines that a ribbon is built from.
data Coat { color: Color, width: F64 }

fn lightened(color: Color, amount: F64) -> Color {
  (lightness, a, b) = color.to_oklab()
  colors.oklab((lightness + amount).clamp(0.0, 1.0), a, b)
}

// A color that shows up on this one.
pub fn ink_on(color: Color) -> Color {
  if color.to_oklab().0 < 0.66 { colors.rgb(255, 255, 255) } else { colors.rgb(34, 34, 34) }
}

// An edge, the ribbon's own color and a sheen. The edge is dark enough to show a white ribbon on
// the paper, and is light on a nearly black one, so that two of those can be told apart.
fn coats(look: Look) -> List<Coat> {
  color = look.color
  lightness = color.to_oklab().0
  edge = lightened(color, if lightness < 0.35 { 0.72 - lightness } else { -0.48 * lightness })
  var all: List<Coat> = [
    Coat { color: edge, width: ribbon_width },
    Coat { color, width: ribbon_width - 3.0 },
    Coat { color: lightened(color, 0.02), width: ribbon_width * 0.6 },
    Coat { color: lightened(color, 0.04), width: ribbon_width * 0.3 },
  ]

  if look.mark is :arrow { all.push(Coat { color: ink_on(color), width: mark_width }) }
  all
}

// Darkens a ribbon where it goes under another, more so toward the middle of the row.
fn add_shadow(edit strokes: List<Stroke>, lower: Curve) {
  for reach in [0.5, 0.43, 0.36] {
    strokes.push(Stroke {
      curves: [lower.part(0.5 - reach, 0.5 + reach)],
      color: colors.rgb(0, 0, 0).with_alpha(22),
      width: ribbon_width,
    })
  }
}

// Paints a ribbon again for the length of a row. Each coat reaches a little past the last, or the
// one below would show as a hairline at its ends.
fn add_overpass(edit strokes: List<Stroke>, upper: Curve, ribbon: [Coat]) {
  for at, coat in ribbon {
    overlap = F64(at) * 0.02
    strokes.push(Stroke {
      curves: [upper.part(-overlap, 1.0 + overlap)],
      color: coat.color,
      width: coat.width,
    })
  }
}

// The dashes are placed by row, so that they land in the same spots when a row is painted again.
fn add_dashes(edit strokes: List<Stroke>, curves: [Curve], look: Look) {
  if look.mark is not :dashes { return }
  for curve in curves {
    for start in [0.125, 0.625] {
      strokes.push(Stroke {
        curves: [curve.part(start, start + 0.25)],
        color: ink_on(look.color),
        width: mark_width,
      })
    }
  }
}

// `strands` are from left to right at the top. Later strokes cover earlier ones.
pub fn paint(strands: [Look], rows: [Row]) -> List<Stroke> {
  tracks = List.filled_by(strands.size, strand => Track.of(strand, rows))
  ribbons = strands.map(coats)

  var strokes = List<Stroke>()
  for strand, track in tracks {
    for coat in ribbons[strand] {
      strokes.push(Stroke { curves: track.curves, color: coat.color, width: coat.width })
    }

    add_dashes(edit strokes, track.curves, strands[strand])
  }

  for at, row in rows {
    for crossing in row {
      upper = strand_entering(tracks, at, crossing.top_place())
      lower = strand_entering(tracks, at, crossing.moved(crossing.top_place()))
      add_shadow(edit strokes, tracks[lower].curves[at])
      add_overpass(edit strokes, tracks[upper].curves[at], ribbons[upper])
      add_dashes(edit strokes, tracks[upper].curves[at..at + 1], strands[upper])
    }
  }

  strokes
}

fn strand_entering(tracks: [Track], row: Int, place: Int) -> Int {
  tracks.find_where(track => track.places[row] == place) else panic("every place holds a strand")
}
