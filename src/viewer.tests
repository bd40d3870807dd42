// Reads a sheet's SVG as someone who looks at it would. It shares no code with the drawing, and
// refuses any element or attribute whose effect it doesn't know.
import vectors

type Point = vectors.Vec2<F64>

// All that's within `reach` of a line through the points, which run down the page.
data Shape { points: List<Point>, reach: F64, color: Text, is_opaque: Bool = true }

fn Shape.covers(self, point: Point) -> Bool {
  if @points is [center] { return (point - center).length() < @reach }
  (top, bottom) = (@points[0], @points[@points.size - 1])
  if not (top.y - @reach < point.y < bottom.y + @reach) { return false }

  for at in 1..@points.size {
    (a, b) = (@points[at - 1], @points[at])
    if not (a.y - @reach < point.y < b.y + @reach) { continue }

    // The line's two ends are cut square.
    along = (point - a).dot(b - a) / (b - a).length_squared()
    if (at == 1 and along < 0.0) or (at == @points.size - 1 and along > 1.0) { continue }
    if (a.mix(b, along.clamp(0.0, 1.0)) - point).length() < @reach { return true }
  }

  false
}

// An arrow's shaft or a dash.
fn Shape.is_mark(self) -> Bool { @reach < 2.0 }

fn Shape.point_at(self, y: F64) -> Point {
  at = @points.partition_point(point => point.y < y).clamp(1, @points.size - 1)
  (a, b) = (@points[at - 1], @points[at])
  a.mix(b, (y - a.y) / (b.y - a.y))
}

data Tag { center: Point, color: Text, number: Int }

// An upright bar, from its top right corner down.
data Bar { corner: Point, height: F64 }

// A line of words, and the room that it takes in a wide font. `braids` were drawn before it.
data Label { words: Text, size: F64, top_left: Point, bottom_right: Point, braids: Int }

fn Label.touches(self, top_left: Point, bottom_right: Point) -> Bool {
  top_left.x < @bottom_right.x
    and @top_left.x < bottom_right.x
    and top_left.y < @bottom_right.y
    and @top_left.y < bottom_right.y
}

// `shapes` are in the order that they're painted, and `braids` has the tags of each braid.
data Sheet {
  shapes: List<Shape>,
  braids: List<List<Tag>>,
  bars: List<Bar>,
  labels: List<Label>,
  size: Point,
}

table known_attributes(element: Str) -> Str {
  "svg"    => "xmlns width height viewBox font-family"
  "rect"   => "width height fill"
  "g"      => "transform fill"
  "path"   => "d stroke stroke-width stroke-opacity fill"
  "circle" => "cx cy r fill stroke stroke-width"
  "text"   => "x y fill font-size font-weight text-anchor"
  else     => ""
}

data Element { name: Text, attributes: Map<Text, Text>, words: Text }

fn Element.read(line: Str) -> Element {
  (opening, some(rest)) = line.trim_prefix("<").cut('>') else panic("a line has one element")
  (name, listed) = opening.cut(' ')
  var attributes = Map<Text, Text>()
  for pair in (listed else "").split('"').list().chunks(2) {
    [key, value] = pair else continue
    attribute = key.trim().trim_suffix("=")
    expect known_attributes(name).words().has(attribute)
    attributes[attribute] = value
  }

  Element { name, attributes, words: rest.trim_suffix("</{name}>") }
}

fn Element.text(self, name: Str) -> Text { @attributes.get(name) else panic("it has no {name}") }

fn Element.number(self, name: Str) -> F64 { numbers(@text(name))[0] }

fn numbers(text: Str) -> List<F64> {
  text.words().map(word => word.to_float() else panic("{word} isn't a number"))
}

// Points along an outline such as "M0 0C0 13 0 26 4 40", which may have no kink.
fn trace_outline(outline: Str, origin: Point) -> List<Point> {
  parts = outline.trim_prefix("M").split('C').map(numbers)
  [x, y] = parts[0] else panic("an outline starts at a point")
  var points: List<Point> = [origin + Point { x, y }], heading: Point? = none
  for part in parts[1..] {
    [b, c, d] = part.chunks(2).map(pair => origin + Point { x: pair[0], y: pair[1] })
      else panic("a curve has three more points")
    a = points[points.size - 1]

    // Coordinates are rounded to a tenth of a pixel.
    if heading is some(arriving) { expect (b - a - arriving).length() < 0.3 }
    heading = d - c
    for step in 1..=8 {
      (t, u) = (F64(step) / 8.0, 1.0 - F64(step) / 8.0)
      points.push(
        a.scale(u * u * u)
          + b.scale(3.0 * u * u * t)
          + c.scale(3.0 * u * t * t)
          + d.scale(t * t * t)
      )
    }
  }

  points
}

fn Element.label(self, origin: Point, braids: Int) -> Label {
  size = @number("font-size")
  width = F64(@words.char_count()) * size * 0.55
  x = if @attributes.has("text-anchor") { @number("x") - width / 2.0 } else { 0.0 }
  top_left = origin + Point { x, y: @number("y") - size }
  bottom_right = top_left + Point { x: width, y: size * 1.25 }
  Label { words: @words, size, top_left, bottom_right, braids }
}

// What an element takes from the groups around it.
data Setting { origin: Point, is_filled: Bool }

fn Sheet.read(svg: Str) -> Sheet {
  elements = svg.lines().map(Element.read)
  [page, title, paper, ..] = elements else panic("a sheet has a page, a title and paper")
  (width, height) = (page.number("width"), page.number("height"))
  expect (page.name, title.name, paper.name) == ("svg", "title", "rect")
  expect numbers(page.text("viewBox")) == [0.0, 0.0, width, height]

  var shapes = List<Shape>(), braids = List<List<Tag>>(), bars = List<Bar>()
  var labels = List<Label>()
  var groups: List<Setting> = [Setting { origin: Point { x: 0.0, y: 0.0 }, is_filled: true }]
  for at, element in elements[3..] {
    around = groups[groups.size - 1]
    match element.name {
      "g" if element.attributes.get("fill") == "none" => {
        expect element.attributes.size == 1
        groups.push(Setting { ..around, is_filled: false })
        braids.push([])
      }
      "g" => {
        [x, y] = numbers(element.text("transform").trim_prefix("translate(").trim_suffix(")"))
          else panic("a group is only moved")
        groups.push(Setting { ..around, origin: around.origin + Point { x, y } })
      }
      "/g" | "/svg" => _ = groups.pop()
      // This is the head of an arrow, which is below the last crossing.
      "path" if element.attributes.has("fill") => expect element.text("d").ends_with("l-7-14h14z")
      "path" => {
        expect not around.is_filled
        shapes.push(Shape {
          points: trace_outline(element.text("d"), around.origin),
          reach: element.number("stroke-width") / 2.0,
          color: element.text("stroke"),
          is_opaque: not element.attributes.has("stroke-opacity"),
        })
      }
      "circle" => {
        center = around.origin + Point { x: element.number("cx"), y: element.number("cy") }
        (reach, color) = (element.number("r"), element.text("fill"))
        number = elements[at + 4].words.to_int() else panic("a tag's number comes next")
        expect reach <= center.x <= width - reach and reach <= center.y <= height - reach
        shapes.push(Shape { points: [center], reach, color })
        braids[braids.size - 1].push(Tag { center, color, number })
      }
      "rect" => {
        expect element.number("width") < 10.0
        corner = around.origin + Point { x: element.number("width"), y: 0.0 }
        bars.push(Bar { corner, height: element.number("height") })
      }
      "text" => labels.push(element.label(around.origin, braids.size))
      else => panic("{element.name} isn't known")
    }
  }

  expect groups.is_empty()
  Sheet { shapes, braids, bars, labels, size: Point { x: width, y: height } }
}

// Twelve colors that are far enough apart for a sheen to be told from another ribbon.
pub const palette: List<Text> = [
  "#d82828", "#28d828", "#2828d8", "#d8d828", "#d828d8", "#28d8d8",
  "#d88028", "#8028d8", "#28d880", "#808080", "#288028", "#d880d8",
]

fn is_shade_of(shade: Str, color: Str) -> Bool {
  [1, 3, 5].all(at => {
    level = shade[at..at + 2].parse_digits(16) else panic("a color is in hex")
    (level - (color[at..at + 2].parse_digits(16) else panic("a color is in hex"))).abs() < 44
  })
}

fn Sheet.top_shape(self, point: Point) -> read Shape {
  @shapes.last_where(shape => shape.covers(point)) else panic("only paper is seen")
}

// Whether one ribbon hides another where they cross, with no shadow on it. It's looked at in the
// middle, and where the lower one's own line runs under it on each side.
fn Sheet.shows_on_top(self, upper: Shape, lower: Shape, y: F64) -> Bool {
  middle = @shapes.last_where(shape => not shape.is_mark() and shape.covers(upper.point_at(y)))
    else return false
  [middle, @top_shape(lower.point_at(y - 6.0)), @top_shape(lower.point_at(y + 6.0))].all(
    seen => seen.is_opaque and is_shade_of(seen.color, upper.color)
  )
}

// A braid as it looks. `numbers` are its top tags, from left to right. The rest knows each ribbon
// by its place among those, and `stories` is as in the helpers.
pub data Seen { numbers: List<Int>, marked: List<Int>, stories: List<List<(Int, Bool)>> }

// Follows the ribbon from each top tag down to a tag with the same number.
fn Sheet.follow(self, tags: [Tag]) -> Seen {
  top = tags[0].center.y
  heads = tags.filter(tag => tag.center.y == top).sorted_by(tag => tag.center.x)
  expect tags.size == 2 * heads.size and tags.all(tag => tag.color == palette[tag.number - 1])
  ribbons = heads.map(head => {
    ribbon = @shapes.first_where(shape => {
      shape.color == head.color and shape.points.size > 1 and shape.points[0] == head.center
    }) else panic("a ribbon hangs from each top tag")

    end = ribbon.points[ribbon.points.size - 1]
    expect tags.any(tag => tag.number == head.number and (tag.center - end).length() < 0.2)
    copy ribbon
  })

  var stories = List.filled_by(heads.size, _ => List<(Int, Bool)>())
  var order = List.filled_by(heads.size, place => place), y = top
  while y < ribbons[0].points[ribbons[0].points.size - 1].y {
    for place in 1..order.size {
      (a, b) = (order[place - 1], order[place])
      if ribbons[a].point_at(y).x <= ribbons[b].point_at(y).x { continue }

      is_over = @shows_on_top(ribbons[a], ribbons[b], y - 0.5)
      expect is_over != @shows_on_top(ribbons[b], ribbons[a], y - 0.5)
      stories[a].push((b, is_over))
      stories[b].push((a, not is_over))
      order.swap(place - 1, place)
    }

    y += 1.0
  }

  marked = order.sorted().filter(at => @top_shape(ribbons[at].point_at(top + 30.0)).is_mark())
  Seen { numbers: heads.map(head => head.number), marked, stories }
}

// The plait and then each step, on a sheet whose ribbons have the first colors of the palette.
pub fn look_at(svg: Str) -> List<Seen> {
  sheet = Sheet.read(svg)
  sheet.braids.map(tags => sheet.follow(tags))
}

// For each bar, the steps that stand beside it. No bar may touch the plait or a step.
pub fn barred_steps(svg: Str) -> List<List<Int>> {
  sheet = Sheet.read(svg)
  sheet.bars.map(bar => {
    expect sheet.braids[0].all(tag => tag.center.x + 30.0 < bar.corner.x)
    var steps = List<Int>()
    for step in 1..sheet.braids.size {
      tags = sheet.braids[step]
      beside = tags.filter(tag => 0.0 < tag.center.y - bar.corner.y < bar.height)
      if beside.is_empty() { continue }

      expect beside == tags and tags.all(tag => tag.center.x - 20.0 > bar.corner.x)
      steps.push(step)
    }

    steps
  })
}

// Whether all of a label is on the page, and it touches nothing but itself.
fn Sheet.shows_clearly(self, label: Label) -> Bool {
  is_on_page = 0.0 <= label.top_left.x
    and label.bottom_right.x <= @size.x
    and 0.0 <= label.top_left.y
    and label.bottom_right.y <= @size.y
  touches_shape = @shapes.any(shape => {
    reach = Point { x: shape.reach, y: shape.reach }
    shape.points.any(point => label.touches(point - reach, point + reach))
  })

  touches_bar = @bars.any(bar => {
    label.touches(
      bar.corner - Point { x: 10.0, y: 0.0 },
      bar.corner + Point { x: 0.0, y: bar.height },
    )
  })

  is_on_page
    and not touches_shape
    and not touches_bar
    and @labels.count(other => label.touches(other.top_left, other.bottom_right)) == 1
}

// The small print below each step. None of it may be cut off, or overlap anything.
pub fn captions(svg: Str) -> List<Text> {
  sheet = Sheet.read(svg)
  lines = sheet.labels.filter(label => label.braids > 1 and label.size == 15.0)
  for line in lines { expect sheet.shows_clearly(line) }
  lines.chunks_by(line => line.braids).map(caption => caption.map(line => line.words).join(" "))
}
