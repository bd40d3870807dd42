// Reads the ribbons from the list after "colors:".
import colors
import unicode
import ./crossings { max_strands, min_strands }
import ./mistakes { Mistake }
import ./pattern { Ribbon, Ribbons }

fn parse_ribbon(name: Str, line: Int) -> Ribbon {
  // CSS has no space in "midnight blue", but those in "rgb(0 128 255)" matter.
  css = if name.has('(') { Text(name) } else { name.replace(" ", "") }
  color = colors.parse(css) else fail Mistake {
    line,
    message: "\"{name}\" isn't a color: write names such as teal or codes such as #1a7f8c, with commas between them",
  }

  if color.alpha() != 255 {
    fail Mistake { line, message: "\"{name}\" is see-through, which would hide what lies on top" }
  }

  Ribbon { name, color }
}

// Splits a list at its commas, apart from those inside a code such as "rgb(255, 0, 0)".
fn split_colors(list: Str) -> List<Str> {
  var names = List<Str>(), start = 0, is_inside = false
  for at, byte in list.bytes {
    if byte is '(' | ')' { is_inside = byte == '(' }
    if byte == ',' and not is_inside {
      names.push(list[start..at])
      start = at + 1
    }
  }

  names.push(list[start..])
  names
}

pub fn parse(names: Str, line: Int) -> Ribbons {
  ribbons = split_colors(names).map(name => parse_ribbon(unicode.trim(name), line))
  if not (min_strands <= ribbons.size <= max_strands) {
    fail Mistake {
      line,
      message: "a plait has {min_strands} to {max_strands} strands, but this has {ribbons.size}",
    }
  }

  ribbons
}
