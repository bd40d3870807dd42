// Numbers as a teacher writes them, in lower case: "2", "two" and "second".

const cardinals: List<Text> = [
  "one", "two", "three", "four", "five", "six", "seven", "eight", "nine", "ten", "eleven", "twelve",
]

const ordinals: List<Text> = [
  "first", "second", "third", "fourth", "fifth", "sixth", "seventh", "eighth", "ninth", "tenth",
  "eleventh", "twelfth",
]

fn position_in(names: [Text], word: Str) -> Int? { try names.find_where(name => name == word) + 1 }

// Reads "two".
pub fn spelled(word: Str) -> Int? { position_in(cardinals, word) }

// Reads "2" or "two".
pub fn cardinal(word: Str) -> Int? { word.parse_digits(10) else spelled(word) }

// Reads "second".
pub fn ordinal(word: Str) -> Int? { position_in(ordinals, word) }

// Reads "2", "two" or "second".
pub fn any_number(word: Str) -> Int? { cardinal(word) else ordinal(word) }

pub fn spell(number: Int) -> Str { cardinals[number - 1] }

pub fn spell_ordinal(number: Int) -> Str { ordinals[number - 1] }
