// Learns where the examples put capitals, since the chain only knows lower case.
import unicode
import ./letters

// Where a letter stands: first in the name, after another letter, or after something else, such as
// a space or an apostrophe.
type Place = first | in_word | after(Char)

// For each place, the weight of the capitals that were seen there, less that of the small letters.
pub type Capitals { votes: Map<Place, F64> = Map() }

pub fn Capitals.new() -> Capitals { Capitals {} }

pub fn Capitals.learn(edit self, name: Str, weight: F64) {
  var place = Place.first
  for letter in name.chars {
    if unicode.is_upper(letter) { @votes.get_or_insert(place, 0.0) += weight }
    if unicode.is_lower(letter) { @votes.get_or_insert(place, 0.0) -= weight }
    place = place_after(letter)
  }
}

// Writes lowered letters as the examples would, given the text that comes before them.
pub fn Capitals.write(self, before: Str, lowered: [Char]) -> Text {
  claim result.char_count() == lowered.size

  var text = "", place = Place.first
  for letter in before.chars { place = place_after(letter) }
  for at, letter in lowered {
    invariant text.char_count() == at

    // A lowered letter can still be a capital, as İ is.
    text.push_char(
      if @is_capital(place) { unicode.upper_char(letter) } else { unicode.lower_char(letter) }
    )
    place = place_after(letter)
  }

  text
}

// Whether there's any place where it writes this lowered letter just as it is.
pub fn Capitals.can_keep(self, letter: Char) -> Bool {
  unicode.upper_char(letter) == letter
    or (@votes.keys() + [Place.first, :in_word]).any(place => not @is_capital(place))
}

// A place that no example has is treated as the first if it starts a word.
fn Capitals.is_capital(self, place: Place) -> Bool {
  like: Place = if place is :after(mark) and letters.is_word_break(mark) {
    :first
  } else {
    :in_word
  }

  vote = @votes.get(place) else @votes.get(like) else 0.0
  vote > 0.0
}

fn place_after(letter: Char) -> Place {
  if unicode.is_letter(letter) { :in_word } else { :after(letter) }
}
