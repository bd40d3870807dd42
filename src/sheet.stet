// The whole picture: a heading, the report and the plait.
import markup
import unicode
import unicode/wrapping
import ./figure { Figure, Strand, pixels }
import ./pattern { Pattern }
import ./plait { Plait }
import ./report

const margin = 36.0
const min_width = 620.0

table Lettering | size: F64 | weight: Str | ink: Str {
  title         | 28.0      | "bold"      | "#2b2723"
  heading       | 17.0      | "bold"      | "#2b2723"
  body          | 15.0      | "normal"    | "#4a443d"
  warning       | 15.0      | "bold"      | "#b3261e"
}

// An SVG can't wrap text, and we don't know the reader's font, so this allows for a wide one.
fn paragraph(words: Str, lettering: Lettering, width: F64) -> Figure {
  letter_width = lettering.size * if lettering.weight == "bold" { 0.66 } else { 0.56 }
  line_height = lettering.size * 1.4
  var lines = List<Html>(), widest = width
  for at, line in wrapping.at_spaces(
    words,
    width,
    word => F64(unicode.display_width(word)) * letter_width,
  ) {
    widest = max(widest, F64(unicode.display_width(line)) * letter_width)
    lines.push("""
      <text y="{pixels(F64(at) * line_height + lettering.size)}" font-size="{pixels(lettering.size)}" font-weight="{lettering.weight}" fill="{lettering.ink}">{line}</text>

      """)
  }

  Figure { width: widest, height: F64(lines.size) * line_height, svg: "{lines}" }
}

// One below the other, with their left edges in line.
fn column(figures: [Figure], gap: F64) -> Figure {
  var parts = List<Html>(), y = 0.0, width = 0.0
  for part in figures {
    parts.push(part.placed(0.0, y))
    y += part.height + gap
    width = max(width, part.width)
  }

  Figure { width, height: y - gap, svg: "{parts}" }
}

fn strands_of(pattern: Pattern) -> List<Strand> {
  List.filled_by(pattern.strands(), at => Strand {
    number: at + 1,
    color: pattern.ribbons[at].color,
  })
}

fn plait_panel(pattern: Pattern, plait: Plait) -> Figure {
  drawing = figure.braid(strands_of(pattern), plait.rows)
  heading =
    paragraph(plait.cycles.with_noun("cycle", "cycles"), :heading, max(drawing.width, 130.0))
  column([heading, drawing], 12.0)
}

fn header(title: Str, pattern: Pattern, plait: Plait, width: F64) -> Figure {
  var parts: List<Figure> = [paragraph(title, :title, width)]
  for line in report.facts(pattern, plait) { parts.push(paragraph(line, :body, width)) }
  for line in report.warnings(pattern, plait) { parts.push(paragraph(line, :warning, width)) }
  column(parts, 3.0)
}

pub fn draw(pattern: Pattern, plait: Plait) -> Text {
  title = pattern.title else "A plait of {pattern.strands()} strands"
  pictures = plait_panel(pattern, plait)
  content = column([header(title, pattern, plait, max(pictures.width, min_width)), pictures], 26.0)
  (width, height) = (pixels(content.width + 2.0 * margin), pixels(content.height + 2.0 * margin))
  sheet: Html = """
    <svg xmlns="http://www.w3.org/2000/svg" width="{width}" height="{height}" viewBox="0 0 {width} {height}" font-family="Helvetica, Arial, sans-serif">
    <title>{title}</title>
    <rect width="{width}" height="{height}" fill="#fbf8f2"/>
    {content.placed(margin, margin)}</svg>

    """
  sheet.xml()
}
