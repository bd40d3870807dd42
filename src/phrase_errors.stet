// Why a move's words are refused, and what the teacher is told to write instead.
import ./crossings { Side }

pub type PhraseError =
  | expected(what: Text, found: Text?)
  | no_such_strand(number: Int, strands: Int)
  | no_direction
  | nothing_to_go_back_from
  | several_strands(plural: Text)
  | may_be_count(number: Text)
  | vague_one
  | side_before_noun(side: Text, noun: Text)
  | side_after_ordinal(ordinal: Text, side: Text)
  | right_to_left
  | second_move
  | second_strand
  | late_direction
  | number_after_plural(number: Int)
  | crosses_itself(number: Int)
  | heads_away(number: Int, written: Side)

pub fn PhraseError.message(self) -> Text {
  match self {
    :expected(what, some(found)) => "expected {what}, but found \"{found}\""
    :expected(what, none) => "expected {what}, but the line ends"
    :no_such_strand(number, strands) =>
      "there's no strand {number}, since they go from 1 to {strands}"
    :no_direction => "say which way an inner strand goes, as in \"to the left over one\""
    :nothing_to_go_back_from => "a strand can't go \"back\" before it has moved"
    :several_strands(plural) =>
      "a move takes one strand, so \"{plural}\" can't come before its first \"over\" or \"under\""
    :may_be_count(number) => "\"{number}\" could be a count, but a move takes one strand: to name it, put \"strand\" straight before its number, as in \"strand two from the right\""
    :vague_one => "\"one\" could mean any strand here: write \"strand one\", \"the leftmost strand\" or \"the rightmost strand\""
    :side_before_noun(side, noun) => "\"{side}\" can't come between the number and \"{noun}\": pick the strand as in \"second from the right\""
    :side_after_ordinal(ordinal, side) => "\"{ordinal} {side}\" could mean two things: write \"{ordinal} from the {side}\" to count from that side, or \"{ordinal} to the {side}\" for a direction"
    :right_to_left =>
      "write \"to the left\" for a direction, or \"from the right\" to count from that side"
    :second_move => "each move needs its own line. To turn the same strand, write \"back\", \"to the left\" or \"to the right\""
    :second_strand => "a move takes one strand, but this seems to name a second. Give each move its own line, or for a direction write just \"back\", \"to the left\" or \"to the right\""
    :late_direction => "a direction goes just before the \"over\" or \"under\" that it's for, as in \"to the left over one\""
    :number_after_plural(number) =>
      "write \"strand {number}\" to name one strand, or \"{number} strands\" for a count"
    :crosses_itself(number) => "strand {number} is the one in hand, so it can't be crossed"
    :heads_away(number, written) => "strand {number} lies to the {written.opposite().name}, but the move says to go {written.name}"
  }
}
