import ./crossings { StrandCount }
import ./helpers { complaint }
import ./reader

test "a color code may have commas of its own" {
  expect complaint("colors: rgb(255, 0, 0), gold, teal\nleft over 1") == "accepted"
}

type Notation = hex | commas | tight_commas | spaces | with_alpha

fn Notation.write(self, red: u8, green: u8, blue: u8) -> Text {
  match self {
    :hex => "#{Int(red).hex(2)}{Int(green).hex(2)}{Int(blue).hex(2)}"
    :commas => "rgb({red}, {green}, {blue})"
    :tight_commas => "RGB({red},{green},{blue})"
    :spaces => "rgb({red} {green} {blue})"
    :with_alpha => "rgba({red}, {green}, {blue}, 1)"
  }
}

test "each ribbon has the color that's written, in any mix of notations" (
  strands: StrandCount,
  picks: [(Notation, u8, u8, u8); 12],
) {
  ribbons = picks[..strands].map(((notation, red, green, blue)) => Ribbon {
    name: notation.write(red, green, blue),
    color: colors.rgb(red, green, blue),
  })

  names = ribbons.map(ribbon => ribbon.name).join(each(",", ", "))
  expect reader.parse("colors: {names}\nleft over 1").ribbons == ribbons
}

test "a slip in a code isn't read as some other color" {
  slip = each("rgb(2 5, 0, 0)", "rgb(25, 0, 0", "rgb 25, 0, 0)", "rgb(25, 0)", "rgb((25, 0, 0)")
  expect complaint("colors: tan, {slip}, gold, teal\nleft over 1").contains("isn't a color")
}

test "a plait has three to twelve strands" {
  strands = each(1..=13)
  source = "colors: red" + ", red".repeat(strands - 1) + "\nleft over 1"
  expect complaint(source)
    == if 3 <= strands <= 12 {
      "accepted"
    } else {
      "line 1: a plait has 3 to 12 strands, but this has {strands}"
    }
}
