// The whole picture: a heading, the report, the plait and the steps of each part.
import markup
import unicode
import unicode/wrapping
import ./caption
import ./crossings { reorder, starting_order }
import ./curves { lane_width }
import ./figure { Figure, Strand, pixels }
import ./pack
import ./pattern { Pattern, Stage, Step }
import ./plait { Plait }
import ./report
import ./ribbons { Look, Mark }

const margin = 36.0
const min_width = 620.0
const max_steps_across = 4

table Lettering | size: F64 | weight: Str | ink: Str {
  title         | 28.0      | "bold"      | "#2b2723"
  stage         | 23.0      | "bold"      | "#2b2723"
  heading       | 17.0      | "bold"      | "#2b2723"
  body          | 15.0      | "normal"    | "#4a443d"
  warning       | 15.0      | "bold"      | "#b3261e"
  run           | 17.0      | "bold"      | "#1f5f8b"
}

// An SVG can't wrap text, and we don't know the reader's font, so this allows for a wide one.
fn Lettering.letter_width(self) -> F64 {
  @size * if @weight == "bold" { 0.66 } else { 0.56 }
}

fn paragraph(words: Str, lettering: Lettering, width: F64) -> Figure {
  letter_width = lettering.letter_width()
  line_height = lettering.size * 1.4
  var lines = List<Html>(), widest = width
  for at, line in wrapping.at_spaces(
    words,
    width,
    word => F64(unicode.display_width(word)) * letter_width,
  ) {
    widest = max(widest, F64(unicode.display_width(line)) * letter_width)
    lines.push("""
      <text y="{pixels(F64(at) * line_height + lettering.size)}" font-size="{pixels(lettering.size)}" font-weight="{lettering.weight}" fill="{lettering.ink}">{line}</text>

      """)
  }

  Figure { width: widest, height: F64(lines.size) * line_height, svg: "{lines}" }
}

// A few words that stay on one line.
fn label(words: Str, lettering: Lettering) -> Figure {
  paragraph(words, lettering, F64(words.size + 1) * lettering.letter_width())
}

// One below the other, with their left edges in line.
fn column(figures: [Figure], gap: F64) -> Figure {
  var parts = List<Html>(), y = 0.0, width = 0.0
  for part in figures {
    parts.push(part.placed(0.0, y))
    y += part.height + gap
    width = max(width, part.width)
  }

  Figure { width, height: y - gap, svg: "{parts}" }
}

// Side by side, with their tops in line.
fn row(figures: [Figure], gap: F64) -> Figure {
  var parts = List<Html>(), x = 0.0, height = 0.0
  for part in figures {
    parts.push(part.placed(x, 0.0))
    x += part.width + gap
    height = max(height, part.height)
  }

  Figure { width: x - gap, height, svg: "{parts}" }
}

fn strand_of(pattern: Pattern, strand: Int, mark: Mark) -> Strand {
  Strand { number: strand + 1, look: Look { color: pattern.ribbons[strand].color, mark } }
}

fn plait_panel(pattern: Pattern, plait: Plait) -> Figure {
  strands = List.filled_by(pattern.strands(), strand => {
    strand_of(pattern, strand, if plait.weave.is_loose(strand) { :dashes } else { :plain })
  })

  drawing = figure.braid(strands, plait.rows)
  cycles = plait.cycles.with_noun("cycle", "cycles")
  heading = match (pattern.set_up.is_empty(), pattern.finish.is_empty()) {
    (true, true) => paragraph(cycles, :heading, max(drawing.width, 130.0))
    (false, true) => label("Set-up and {cycles}", :heading)
    (true, false) => label("{cycles} and finish", :heading)
    (false, false) => label("Set-up, {cycles} and finish", :heading)
  }

  column([heading, drawing], 12.0)
}

// A picture of a move as the hand makes it, so nothing is canceled. `order` is how the ribbons lie.
fn step_picture(pattern: Pattern, step: Step, number: Int, order: [Int]) -> Figure {
  width = max(F64(pattern.strands()) * lane_width, 190.0)
  in_hand = order[step.move.start]
  strands =
    order.map(strand => strand_of(pattern, strand, if strand == in_hand { :arrow } else { :plain }))
  column(
    [
      paragraph("Step {number}", :heading, width),
      figure.braid(strands, pack.pack(step.crossings)),
      paragraph(caption.describe(step.move, pattern.strands()), :body, width),
    ],
    12.0,
  )
}

// The pictures of one passage, whose steps are numbered from `first`. The first passage of a part
// may have that part's heading.
data Block { opens: Stage?, pictures: List<Figure>, first: Int, times: Int }

// Each picture starts with the ribbons where the hands left them. A run is pictured as first made,
// and so is the cycle.
fn step_blocks(pattern: Pattern, cycles: Int) -> List<Block> {
  var blocks = List<Block>(), first = 1, order = starting_order(pattern.strands())
  for stage in Stage.all {
    for index, passage in pattern.part(stage).passages {
      var pictures = List<Figure>()
      for at, step in passage.steps {
        pictures.push(step_picture(pattern, step, first + at, order))
        reorder(edit order, step.crossings)
      }

      reorder(edit order, crossings.repeat(passage.once(), passage.times - 1))
      opens = if pattern.has_headings and index == 0 { stage } else { none }
      blocks.push(Block { opens, pictures, first, times: passage.times })
      first += passage.steps.size
    }

    if stage is :cycle {
      reorder(edit order, crossings.repeat(pattern.cycle.crossings(), cycles - 1))
    }
  }

  blocks
}

// The block's rows of pictures. A run's are held together by a bar, under what's to be repeated.
fn Block.lines(self, across: Int) -> List<Figure> {
  lines = @pictures.chunks(across).map(line => row(line, 40.0))
  if @times == 1 { return lines }

  last = @first + @pictures.size - 1
  (steps, them) = if last == @first {
    ("step {last}", "it")
  } else {
    ("steps {@first} to {last}", "them")
  }

  note =
    column([label("Repeat {steps}.", :run), label("Make {them} {@times} times in all.", :run)], 0.0)
  content = column([note, column(lines, 30.0)], 14.0)
  bar = Figure {
    width: 4.0,
    height: content.height,
    svg: "<rect width=\"4\" height=\"{pixels(content.height)}\" fill=\"{Lettering.run.ink}\"/>\n",
  }

  [row([bar, content], 14.0)]
}

// The steps go down the page beside the plait, and spread sideways only if they'd outrun it.
fn steps_panel(blocks: [Block], plait_height: F64) -> Figure {
  most = blocks.map(block => block.pictures.size).max() else panic("a pattern has moves")
  var panel = grid(blocks, 1)
  for across in 2..=min(most, max_steps_across) {
    if panel.height <= plait_height { break }
    panel = grid(blocks, across)
  }

  panel
}

fn grid(blocks: [Block], across: Int) -> Figure {
  var lines = List<Figure>()
  for block in blocks {
    if block.opens is some(stage) { lines.push(label(stage.heading, :stage)) }
    lines.append(block.lines(across))
  }

  column(lines, 30.0)
}

fn header(title: Str, pattern: Pattern, plait: Plait, width: F64) -> Figure {
  var parts: List<Figure> = [paragraph(title, :title, width)]
  for line in report.facts(pattern, plait) { parts.push(paragraph(line, :body, width)) }
  for line in report.warnings(pattern, plait) { parts.push(paragraph(line, :warning, width)) }
  if not plait.weave.holds_together() {
    parts.push(paragraph("The loose strands are dashed in the plait.", :body, width))
  }

  column(parts, 3.0)
}

pub fn draw(pattern: Pattern, plait: Plait) -> Text {
  title = pattern.title else "A plait of {pattern.strands()} strands"
  whole = plait_panel(pattern, plait)
  pictures = row([whole, steps_panel(step_blocks(pattern, plait.cycles), whole.height)], 70.0)
  content = column([header(title, pattern, plait, max(pictures.width, min_width)), pictures], 26.0)
  (width, height) = (pixels(content.width + 2.0 * margin), pixels(content.height + 2.0 * margin))
  sheet: Html = """
    <svg xmlns="http://www.w3.org/2000/svg" width="{width}" height="{height}" viewBox="0 0 {width} {height}" font-family="Helvetica, Arial, sans-serif">
    <title>{title}</title>
    <rect width="{width}" height="{height}" fill="#fbf8f2"/>
    {content.placed(margin, margin)}</svg>

    """
  sheet.xml()
}
