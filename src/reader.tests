import ./crossings { Crossing }
import ./helpers { complaint, three_colors }

const sample = """
  # The one that everyone learns first.
  Title: Plait: three strands
  colors: red, Light Blue, #f00

  left over one
  right over one
  """

test "a pattern has a title, ribbons and moves" {
  pattern = parse(each(sample, "\u{feff}" + sample.replace("\n", "\r\n")))
  expect pattern.title == "Plait: three strands"
  expect pattern.ribbons.map(ribbon => ribbon.name) == ["red", "Light Blue", "#f00"]
  expect pattern.ribbons[0].color == pattern.ribbons[2].color
  expect pattern.cycle.crossings()
    == [Crossing { gap: 0, top: :left }, Crossing { gap: 1, top: :right }]
}

test "a mistake is reported with its line" {
  expect complaint("") == no_colors
  expect complaint("\nleft over 1\n" + three_colors) == "line 2: {no_colors}"
  expect complaint(three_colors) == "the pattern has no moves"
  expect complaint(three_colors + three_colors) == "line 2: \"colors:\" is given twice"
  expect complaint("title: a\ntitle: b") == "line 2: \"title:\" is given twice"
  expect complaint("size: 3") == "line 1: expected \"title:\" or \"colors:\", but found \"size:\""
  expect complaint("colors: red tan blue").starts_with("line 1: \"red tan blue\" isn't a color")
  expect complaint("colors: red, , blue").starts_with("line 1: \"\" isn't a color")
  expect complaint("colors: red, #0008, blue").starts_with("line 1: \"#0008\" is see-through")
  expect complaint("colors: red, tan, #0000fffe")
    .starts_with("line 1: \"#0000fffe\" is see-through")
  expect complaint(three_colors + "left over")
    == "line 2: expected how many strands, from one up, but the line ends"
  expect complaint(three_colors + "\nleft over 1 under 2")
    == "line 3: the strand can't go under 2, since it has 1 to its right"
  huge = Int.max_value()
  expect complaint(three_colors + "left over {huge} over {huge} under strand 2")
    == "line 2: the strand can't go over {huge}, since it has 2 to its right"
}

table Break            | written: Str {
  line_feed            | "\n"
  return_and_line_feed | "\r\n"
  lone_return          | "\r"
  vertical_tab         | "\u{b}"
  form_feed            | "\u{c}"
  next_line            | "\u{85}"
  line_separator       | "\u{2028}"
  paragraph_separator  | "\u{2029}"
}

const every_kind_of_line: List<Text> = [
  "\u{feff}# A comment",
  "colors: red, tan, blue",
  "",
  "set-up:",
  "title: Åland… loaf",
  "left over 2",
  "cycle:",
  "2 times:",
  "# Another",
  "1. Take the leftmost strand over one.",
  "2 left under 2",
  "end",
  "",
  "",
  "right over 1",
]

// Ends each line with the next of the breaks.
fn broken(lines: [Text], breaks: [Break]) -> Text {
  var source = ""
  for at, line in lines {
    source.add(line)

    // A space keeps these two from being one break.
    if source.ends_with("\r") and breaks[at] is :line_feed { source.add(" ") }
    source.add(breaks[at].written)
  }

  source
}

fn check_breaks(breaks: [Break]) {
  expect parse(broken(every_kind_of_line, breaks)) == parse(every_kind_of_line.join("\n"))
  for above in 0..=every_kind_of_line.size {
    expect complaint(broken(every_kind_of_line[..above], breaks) + "size: 3")
      .starts_with("line {above + 1}: expected \"title:\"")
  }
}

test "the kind of line break changes neither the pattern nor a mistake's line" {
  check_breaks(List.filled(every_kind_of_line.size, each(Break.all)))
}

test "a mix of line breaks changes neither the pattern nor a mistake's line" (breaks: [Break; 15]) {
  check_breaks(breaks)
}

test "a damaged pattern is read or refused, without a panic" (position: u16, piece: Text) {
  at = Int(position) % sample.size
  _ = complaint(sample[..at] + piece + sample[at + 1..])
}
