// A stretch of braid in SVG, with a numbered tag at both ends of each ribbon.
import colors { Color }
import markup
import ./crossings { reorder }
import ./curves { Point, lane_width, row_height }
import ./pack { Row }
import ./ribbons { Look, Stroke }

const tag_radius = 15.0

pub data Strand { number: Int, look: Look }

// A piece of the sheet, whose top left corner is at 0, 0.
pub data Figure { width: F64, height: F64, svg: Html }

pub fn Figure.placed(self, x: F64, y: F64) -> Html {
  "<g transform=\"translate({pixels(x)} {pixels(y)})\">\n{@svg}</g>\n"
}

pub fn pixels(length: F64) -> Text { length.to_fixed(1).trim_suffix(".0") }

fn coordinates(point: Point) -> Text { "{pixels(point.x)} {pixels(point.y)}" }

// Some drawing programs don't read the form with an alpha channel.
fn hex(color: Color) -> Text { "#{Int(color.rgba >> 8).hex(6)}" }

fn path(stroke: Stroke) -> Html {
  var outline = "M{coordinates(stroke.curves[0].start)}"
  for curve in stroke.curves {
    outline.add(
      "C{coordinates(curve.start_pull)} {coordinates(curve.end_pull)} {coordinates(curve.end)}"
    )
  }

  alpha = stroke.color.alpha()
  if alpha == 255 {
    "<path d=\"{outline}\" stroke=\"{hex(stroke.color)}\" stroke-width=\"{pixels(stroke.width)}\"/>\n"
  } else {
    "<path d=\"{outline}\" stroke=\"{hex(stroke.color)}\" stroke-width=\"{pixels(stroke.width)}\" stroke-opacity=\"{(F64(alpha) / 255.0).to_fixed(2)}\"/>\n"
  }
}

fn tag(strand: Strand, place: Int, y: F64) -> Html {
  x = pixels(F64(place) * lane_width)
  ink = hex(ribbons.ink_on(strand.look.color))
  """
    <circle cx="{x}" cy="{pixels(y)}" r="{pixels(tag_radius)}" fill="{hex(strand.look.color)}" stroke="#55504a" stroke-width="1.5"/>
    <text x="{x}" y="{pixels(y + 5.0)}" fill="{ink}" font-size="14" font-weight="bold" text-anchor="middle">{strand.number}</text>

    """
}

// The head of an arrow whose shaft runs down the ribbon, just above the tag at `y`.
fn arrowhead(strand: Strand, place: Int, y: F64) -> Html {
  tip = Point { x: F64(place) * lane_width, y: y - tag_radius }
  "<path d=\"M{coordinates(tip)}l-7-14h14z\" fill=\"{hex(ribbons.ink_on(strand.look.color))}\"/>\n"
}

// `strands` are from left to right at the top. They hang straight for a row at each end.
pub fn braid(strands: [Strand], crossing_rows: [Row]) -> Figure {
  var rows: List<Row> = [[]]
  rows.extend(crossing_rows)
  rows.push([])
  length = F64(rows.size) * row_height

  paths = ribbons.paint(strands.map(strand => strand.look), rows).map(path)
  var tags = List<Html>(), order = List.filled_by(strands.size, place => place)
  for row in rows { reorder(edit order, row) }
  for place, strand in strands {
    tags.push(tag(strand, place, 0.0))
    arriving = strands[order[place]]
    tags.push(tag(arriving, place, length))
    if arriving.look.mark is :arrow { tags.push(arrowhead(arriving, place, length)) }
  }

  drawing = Figure {
    width: F64(strands.size) * lane_width,
    height: length + lane_width,
    svg: "<g fill=\"none\">\n{paths}</g>\n{tags}",
  }

  Figure { ..drawing, svg: drawing.placed(lane_width / 2.0, lane_width / 2.0) }
}
