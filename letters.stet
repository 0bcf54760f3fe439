// How a name is split into letters. A letter here is any one Char, including a space or a digit.
//
// Case is set aside in two ways, which mustn't be mixed up:
//
// - *Folding* is for comparing, as bans, copies, edits and clusters do. It makes one letter of all
//   that a reader would take for one, so nothing that's folded is ever written in a name.
// - *Lowering* is for learning and scoring. It keeps σ and ς apart, and each kind of apostrophe,
//   since invented names are written from lowered letters.
import unicode

// Drops the whitespace around a name, along with any byte order mark that a file left there. Other
// invisible characters stay, since some scripts need them.
pub fn trimmed(name: Str) -> Str {
  claim name.contains(result)
  claim not result.starts_with("\u{feff}") and not result.ends_with("\u{feff}")

  unicode.trim_where(name, letter => letter.is_space() or letter == '\u{feff}')
}

// Trims a name, and joins each accent to its letter where Unicode can.
pub fn tidy(name: Str) -> Text { unicode.nfc(trimmed(name)) }

// A name without its whitespace, and with a small letter for each capital. Either change can let a
// loose accent join the letter before it, so accents are joined again.
pub fn user_name(name: Str) -> Text {
  // The unicode package doesn't claim that lowering and joining make no whitespace.
  tested claim every letter in result.char_list() { not letter.is_space() }

  unicode.nfc(unicode.lower_simple(unspaced(name)))
}

pub fn unspaced(name: Str) -> Text {
  claim result.char_list() == name.char_list().filter(letter => not letter.is_space())

  var kept = ""
  for letter in name.chars {
    if not letter.is_space() { kept.push_char(letter) }
  }

  kept
}

// Folding, for comparing.

// A form that's the same however a text is cased, and however its accents, apostrophes, hyphens and
// spaces were typed. Folding in full makes "ß" into "ss".
pub fn fold_text(text: Str) -> Text {
  apart = with_stand_ins(unicode.fold_full(unicode.nfd(text)))

  // Taking İ apart and folding it leaves an i with a dot above. Without the dot, İ matches i.
  unicode.nfc(apart.replace("i\u{307}", "i"))
}

// The same for one letter, which stays one letter.
pub fn fold_letter(letter: Char) -> Char { stand_in(unicode.fold_char(letter)) }

// The one letter that stands for several which Unicode's folding keeps apart.
fn stand_in(small: Char) -> Char {
  match small {
    // Turkish pairs I with ı and İ with i, where other languages pair I with i. The language isn't
    // known, so all four have to be one letter.
    'ı' | 'İ' => 'i'

    // Typing and pasting give different apostrophes, hyphens and spaces that read alike, so one
    // mustn't hide a ban or a copy that was written with another.
    '‘' | '’' => '\''
    '\u{2010}' | '\u{2011}' => '-'
    else => if small.is_space() { ' ' } else { small }
  }
}

fn with_stand_ins(small: Str) -> Text {
  var text = ""
  text.reserve(small.size)
  for letter in small.chars { text.push_char(stand_in(letter)) }
  text
}

// Lowering, for learning.

// Letters are learned in lower case, so that the B of "Bath" and the b of "Derby" teach each other.
// A capital that couldn't be made again from its lower case, such as the Turkish İ, is left as it
// is.
pub fn lower_letter(letter: Char) -> Char {
  small = unicode.lower_char(letter)
  if unicode.upper_char(small) == letter { small } else { letter }
}

// More letters may follow a beginning, so its Σ is always σ.
pub fn lower_beginning(beginning: Str) -> List<Char> { beginning.chars.map(lower_letter) }

pub fn lower_name(name: Str) -> List<Char> { lower_whole_words(name, follows_letter: false) }

// An ending comes after an invented letter.
pub fn lower_ending(ending: Str) -> List<Char> { lower_whole_words(ending, follows_letter: true) }

// Lowers a text that runs to the end of a name, so that each word's end is known. A Σ there is the
// capital of ς, unless it's a word by itself.
fn lower_whole_words(text: Str, follows_letter: Bool) -> List<Char> {
  var spelling = text.char_list()
  for at in 0..spelling.size {
    is_final_sigma = spelling[at] == 'Σ'
      and (if at == 0 { follows_letter } else { unicode.is_letter(spelling[at - 1]) })
      and not (spelling.get(at + 1) is some(next) and unicode.is_letter(next))
    spelling[at] = if is_final_sigma { 'ς' } else { lower_letter(spelling[at]) }
  }

  spelling
}

// Kinds of letter.

// Any dash or whitespace, which is where a reader sees a word end.
pub fn is_word_break(letter: Char) -> Bool { is_separator(letter) or letter.is_space() }

// The word breaks after which the chain and the capitals expect a new word, even if no example has
// that break. They're the dashes and the spaces, but not a tab or a line's end.
pub fn is_separator(letter: Char) -> Bool {
  unicode.category(letter) is :space_separator | :dash_punctuation
}

// The forms that letters take at the end of a word: Greek's sigma, and Hebrew's kaf, mem, nun, pe
// and tsadi.
pub const finals = ['ς', '\u{5da}', '\u{5dd}', '\u{5df}', '\u{5e3}', '\u{5e5}']

// Anything that isn't a separator or a vowel counts as a consonant, so an alphabet whose vowels
// aren't listed here is learned by its letters alone.
pub type Kind = vowel | consonant | separator

const vowels = "aeiouyæøœẚəǝɑɛɨɩɔʉʊαεηιουωаеиоуыэюяієәөүұ"

// Neither a letter's case nor an accent changes its kind.
pub fn kind(letter: Char) -> Kind {
  if is_separator(letter) { return :separator }
  parts = unicode.nfd("{fold_letter(letter)}")
  if parts.chars.any(part => vowels.chars.has(part)) { :vowel } else { :consonant }
}

// Whether a lowered letter can go anywhere in a name. The rest, such as spaces, apostrophes and
// accents, only make sense where the examples put them. A lowered letter can still be a capital.
pub fn stands_alone(letter: Char) -> Bool {
  category = unicode.category(letter)
  category is :lowercase_letter | :uppercase_letter | :titlecase_letter | :other_letter
    or category is :decimal_number | :other_symbol
}
