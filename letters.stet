// How a name is split into letters. A letter here is any one Char, including a space or a digit.
import unicode

// Drops the whitespace around a name, and joins each accent to its letter where Unicode can.
pub fn tidy(name: Str) -> Text { unicode.nfc(unicode.trim(name)) }

// The letters whose habits are learned. They're in lower case, so that the B of "Bath" and the b of
// "Derby" teach each other.
pub fn lowered(text: Str) -> List<Char> { text.chars.map(lower) }

// A capital that couldn't be made again from its lower case, such as the Turkish İ, is left as it
// is.
fn lower(letter: Char) -> Char {
  small = unicode.lower_char(letter)
  if unicode.upper_char(small) == letter { small } else { letter }
}

pub fn is_word_break(letter: Char) -> Bool {
  unicode.category(letter) is :space_separator | :dash_punctuation
}

// Whether a lowered letter can go anywhere in a name. The rest, such as spaces, apostrophes and
// accents, only make sense where the examples put them.
pub fn stands_alone(letter: Char) -> Bool {
  category = unicode.category(letter)
  category is :lowercase_letter | :other_letter | :decimal_number | :other_symbol
}
