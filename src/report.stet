// What the teacher is told about her plait.
import ./loose { Depth, Strands }
import ./pattern { Part, Pattern }
import ./plait { Plait }

fn size_of_end(name: Str, end: Part) -> Text {
  "The {name} is {end.move_count().with_noun("move", "moves")}, and makes {end.crossing_count().with_noun("crossing", "crossings")}."
}

pub fn facts(pattern: Pattern, plait: Plait) -> List<Text> {
  var lines = List<Text>()
  if not pattern.set_up.is_empty() { lines.push(size_of_end("set-up", pattern.set_up)) }

  moves = pattern.cycle.move_count().with_noun("move", "moves")
  made = pattern.cycle.crossing_count()
  lines.push(
    "One cycle is {moves} on {pattern.strands()} strands, and makes {made.with_noun("crossing", "crossings")}."
  )

  between = 2 * plait.steady.lead_in.size
  within = made - plait.steady.body.size - between
  if within > 0 {
    lines.push("{within.with_commas()} crossings cancel within the cycle.")
  }

  if between > 0 {
    lines.push("{between.with_commas()} crossings cancel between cycles, so they hold nothing in.")
  }

  if not pattern.finish.is_empty() { lines.push(size_of_end("finish", pattern.finish)) }
  lines.push("The colors repeat after {plait.color_repeat.with_noun("cycle", "cycles")}.")
  if plait.weave.holds_together() { lines.push("Every strand is woven in.") }
  lines
}

table depth_words(depth: Depth) -> Str {
  :above   => "above the rest"
  :between => "between other layers"
  :beneath => "beneath the rest"
}

// Strands are numbered from 1 at the left, where the plait starts.
fn name_strands(pattern: Pattern, strands: Strands) -> Text {
  if strands is [only] { return "strand {only + 1} ({pattern.ribbons[only].name})" }

  numbers = strands.map(strand => "{strand + 1}")
  "strands {numbers[..numbers.size - 1].join(", ")} and {numbers[numbers.size - 1]}"
}

pub fn warnings(pattern: Pattern, plait: Plait) -> List<Text> {
  claim result.size == Int(plait.weave.groups.size > 1) + plait.weave.loose_layers.size

  var lines = List<Text>()
  if plait.weave.groups.size > 1 {
    groups = plait.weave.groups.map(group => name_strands(pattern, group))
    lines.push("Loose: {groups.size} groups never cross each other: {groups.join("; ")}.")
  }

  for layer in plait.weave.loose_layers {
    verb = if layer.strands.size == 1 { "lies" } else { "lie" }
    lines.push(
      "Loose: {name_strands(pattern, layer.strands)} always {verb} {depth_words(layer.depth)}."
    )
  }

  lines
}
