// Learns where the examples put capitals, since the chain only knows lower case.
import unicode
import ./letters

// Where a letter stands: first in the name, after another letter, or after something else, such as
// a space or an apostrophe.
pub type Place = first | in_word | after(Char)

// `lead` is the weight of the examples that voted for capitals, less that of those that voted for
// small letters. Rounding can have moved it by up to `doubt`, so a lead within that is a tie.
type Tally { lead: F64 = 0.0, doubt: F64 = 0.0 }

// Working out a list's votes rounds four times, and adding them once, each by half an epsilon at
// most. This allows twice that.
fn Tally.add(edit self, votes: F64) {
  @lead += votes
  @doubt += F64.epsilon() * (4.0 * votes.abs() + @lead.abs())
}

pub type Capitals { votes: Map<Place, Tally> = Map() }

pub fn Capitals.new() -> Capitals { Capitals {} }

// Learns from one list, each of whose examples has this weight. At each place, an example votes for
// the case that it has more of there.
pub fn Capitals.learn(edit self, names: [Text], weight: F64) {
  var list_leads = Map<Place, Int>(), name_leads = Map<Place, Int>()
  for name in names {
    name_leads.clear()
    var place = Place.first
    for letter in name.chars {
      if unicode.is_upper(letter) { name_leads.get_or_insert(place, 0) += 1 }
      if unicode.is_lower(letter) { name_leads.get_or_insert(place, 0) -= 1 }
      place = place_after(letter)
    }

    for voted_at, lead in name_leads { list_leads.get_or_insert(voted_at, 0) += lead.sign() }
  }

  for place, lead in list_leads {
    @votes.get_or_insert(place, Tally {}).add(weight * F64(lead))
  }
}

// Writes lowered letters as the examples would, given the place of the first.
pub fn Capitals.write(self, start: Place, lowered: [Char]) -> Text {
  claim result.char_count() == lowered.size

  var text = "", place = start
  for at, letter in lowered {
    invariant text.char_count() == at

    // A lowered letter can still be a capital, as İ is.
    text.push_char(
      if @is_capital(place) { unicode.upper_char(letter) } else { unicode.lower_char(letter) }
    )
    place = place_after(letter)
  }

  text
}

// Whether there's any place where it writes this lowered letter just as it is.
pub fn Capitals.can_keep(self, letter: Char) -> Bool {
  unicode.upper_char(letter) == letter
    or (@votes.keys() + [Place.first, :in_word]).any(place => not @is_capital(place))
}

// A place that no example has is treated as the first if it starts a word.
fn Capitals.is_capital(self, place: Place) -> Bool {
  like: Place = if place is :after(mark) and letters.is_separator(mark) { :first } else { :in_word }

  tally = @votes.get(place) else @votes.get(like) else return false
  tally.lead > tally.doubt
}

fn place_after(letter: Char) -> Place {
  if unicode.is_letter(letter) { :in_word } else { :after(letter) }
}

// The place of the letter that follows a name's beginning.
pub fn place_after_beginning(beginning: Str) -> Place {
  beginning.chars.last().map(place_after) else :first
}
