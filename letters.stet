// How a name is split into letters. A letter here is any one Char, including a space or a digit.
import unicode

// Drops the whitespace around a name, along with any byte order mark that a file left there. Other
// invisible characters stay, since some scripts need them.
pub fn trimmed(name: Str) -> Str {
  claim name.contains(result)
  claim not result.starts_with("\u{feff}") and not result.ends_with("\u{feff}")

  unicode.trim_where(name, letter => letter.is_space() or letter == '\u{feff}')
}

// Trims a name, and joins each accent to its letter where Unicode can.
pub fn tidy(name: Str) -> Text { unicode.nfc(trimmed(name)) }

// A name without its whitespace, and with a small letter for each capital. Either change can let a
// loose accent join the letter before it, so accents are joined again.
pub fn user_name(name: Str) -> Text {
  // The unicode package doesn't claim that lowering and joining make no whitespace.
  tested claim every letter in result.char_list() { not letter.is_space() }

  unicode.nfc(unicode.lower_simple(unspaced(name)))
}

pub fn unspaced(name: Str) -> Text {
  claim result.char_list() == name.char_list().filter(letter => not letter.is_space())

  var kept = ""
  for letter in name.chars {
    if not letter.is_space() { kept.push_char(letter) }
  }

  kept
}

// A form that's the same however a text is cased, and however its accents, apostrophes, hyphens and
// spaces were typed. Folding in full makes "ß" into "ss".
pub fn folded(text: Str) -> Text {
  apart = all_merged(unicode.fold_full(unicode.nfd(text)))
  unicode.nfc(apart.replace("i\u{307}", "i"))
}

// The same for one letter, which stays one letter.
pub fn fold(letter: Char) -> Char { merged(unicode.fold_char(letter)) }

// The one letter that stands for several which Unicode's folding keeps apart. Turkish pairs I with
// ı and İ with i, where other languages pair I with i, so all four have to be one letter.
fn merged(small: Char) -> Char {
  match small {
    'ı' | 'İ' => 'i'
    '‘' | '’' => '\''
    '\u{2010}' | '\u{2011}' => '-'
    else => if small.is_space() { ' ' } else { small }
  }
}

fn all_merged(small: Str) -> Text {
  var text = ""
  for letter in small.chars { text.push_char(merged(letter)) }
  text
}

// The letters whose habits are learned. They're in lower case, so that the B of "Bath" and the b of
// "Derby" teach each other.
pub fn lowered(text: Str) -> List<Char> { text.chars.map(lower) }

// The same for a text that runs to the end of a name, so that each word's end is known. A Σ there
// is the capital of ς, unless it's a word by itself.
pub fn lowered_to_end(text: Str, starts_after_letter: Bool = false) -> List<Char> {
  var spelling = text.char_list()
  for at in 0..spelling.size {
    is_final_sigma = spelling[at] == 'Σ'
      and (if at == 0 { starts_after_letter } else { unicode.is_letter(spelling[at - 1]) })
      and not (spelling.get(at + 1) is some(next) and unicode.is_letter(next))
    spelling[at] = if is_final_sigma { 'ς' } else { lower(spelling[at]) }
  }

  spelling
}

// A capital that couldn't be made again from its lower case, such as the Turkish İ, is left as it
// is.
fn lower(letter: Char) -> Char {
  small = unicode.lower_char(letter)
  if unicode.upper_char(small) == letter { small } else { letter }
}

pub fn is_word_break(letter: Char) -> Bool {
  unicode.category(letter) is :space_separator | :dash_punctuation
}

// A tab or a line's end inside a name isn't learned as a word break, but a reader sees one there.
pub fn splits_words(letter: Char) -> Bool { is_word_break(letter) or letter.is_space() }

// The forms that letters take at the end of a word: Greek's sigma, and Hebrew's kaf, mem, nun, pe
// and tsadi.
pub const finals = ['ς', '\u{5da}', '\u{5dd}', '\u{5df}', '\u{5e3}', '\u{5e5}']

// Anything that isn't a word break or a vowel counts as a consonant, so an alphabet whose vowels
// aren't listed here is learned by its letters alone.
pub type Kind = vowel | consonant | word_break

const vowels = "aeiouyæøœẚəǝɑɛɨɩɔʉʊαεηιουωаеиоуыэюяієәөүұ"

// Neither a letter's case nor an accent changes its kind.
pub fn kind(letter: Char) -> Kind {
  if is_word_break(letter) { return :word_break }
  parts = unicode.nfd("{fold(letter)}")
  if parts.chars.any(part => vowels.chars.has(part)) { :vowel } else { :consonant }
}

// Whether a lowered letter can go anywhere in a name. The rest, such as spaces, apostrophes and
// accents, only make sense where the examples put them. A lowered letter can still be a capital.
pub fn stands_alone(letter: Char) -> Bool {
  category = unicode.category(letter)
  category is :lowercase_letter | :uppercase_letter | :titlecase_letter | :other_letter
    or category is :decimal_number | :other_symbol
}
