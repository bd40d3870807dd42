// The words of a move, each with the small words that lead up to it.
import ./crossings { Side }
import ./phrase_errors { PhraseError }

// These are the small words. They aren't read in their own right, but can change what the next word
// means: "over strand 2" isn't "over 2", and "strand 3 and the left" isn't "strand 3 left".
fn is_filler(word: Str) -> Bool { is_joint(word) or word is "take" | "bring" | "the" }
pub fn is_joint(word: Str) -> Bool { word is "and" | "then" | "," }
pub fn is_noun(word: Str) -> Bool { is_singular(word) or is_plural(word) }
pub fn is_singular(word: Str) -> Bool { word is "strand" | "ribbon" }
pub fn is_plural(word: Str) -> Bool { word is "strands" | "ribbons" }

pub data Word {
  text: Text,
  // The small words between this word and the one before.
  lead: List<Text>,
  // Whether a filler comes straight after it, even at the end of the line.
  is_set_apart: Bool,
}

// A move's words in lower case, and how far they've been read.
pub type Words { all: List<Word>, position: Int = 0 }

pub fn Words.new(phrase: Str) -> Words {
  plain = phrase.trim().trim_suffix(".").replace(",", " , ").lower_ascii()
  texts = plain.words().list()
  var all = List<Word>(), lead = List<Text>()
  for at, text in texts {
    if is_filler(text) or is_noun(text) {
      lead.push(text)
    } else {
      is_set_apart = texts.get(at + 1) is some(next) and is_filler(next)
      all.push(Word { text, lead: replace(edit lead, []), is_set_apart })
    }
  }

  Words { all }
}

// The word that opens the move, whether or not it has been read.
pub fn Words.opening(self) -> read Word? { @all.first() }

pub fn Words.unread(self) -> [Word] { @all[@position..] }

pub fn Words.next(self) -> read Word? { @all.get(@position) }

// What stands before the next word, if there is one.
pub fn Words.lead(self) -> [Text] {
  next = @next() else return []
  next.lead
}

pub fn Words.is_at_noun(self) -> Bool { @lead().first() is some(word) and is_noun(word) }

// Reads the next word if `meaning` makes something of it.
pub fn Words.read<T: Plain>(edit self, meaning: fn(Str) -> T?) -> T? {
  found = try meaning((try @next()).text)
  @position += 1
  found
}

pub fn Words.skip(edit self, wanted: Str) -> Bool {
  is_next = @next() is some(word) and word.text == wanted
  if is_next { @position += 1 }
  is_next
}

pub fn Words.expected(self, what: Str) -> PhraseError { :expected(what, @next()?.text) }

pub fn Words.side(edit self) -> Side {
  @read(Side.from_name) else fail @expected("\"left\" or \"right\"")
}
