import ./helpers { changeable_letters, spellings }

test "each filter is named when it rejects a name" {
  var filters = Filters(["Ashford"], Rules { banned: ["mud"] })
  expect filters.admit("Mudford") == :banned
  expect filters.admit("Ashford") == :example
  expect filters.admit("Ashfort") == :near_example
  expect filters.admit("Ashport") is none
  expect filters.admit("Ashport") == :repeat
  expect filters.admit("Ashpot") == :near_earlier
  expect filters.admit("Jose\u{301}") == :unjoined
}

test "a rejected name doesn't get in the way of others" {
  var filters = Filters(["Ashford"], Rules { banned: ["mud"] })
  expect filters.admit("Mudford") == :banned and filters.admit("Midford") is none
}

test "a missed standard comes after a ban and before a copy, and isn't remembered" {
  var filters = Filters(["Ashford"], Rules { banned: ["mud"] })
  expect filters.admit("Mudford", :word_count) == :banned
  expect filters.admit("Ashford", :word_count) == :word_count
  expect filters.admit("Ashport", :word_count) == :word_count and filters.admit("Ashport") is none
}

test "the distance that was chosen is too near, and one more isn't" {
  distance = each(0, 1, 2, 3)
  var filters = Filters(["aaaaaa"], Rules { distance })
  expect filters.admit("b".repeat(distance) + "a".repeat(6 - distance)) is not none
  expect filters.admit("b".repeat(distance + 1) + "a".repeat(5 - distance)) is none
}

test "case, stray whitespace and how an accent is typed don't hide a copy" {
  var filters = Filters([" JOSE\u{301}\r", "ΟΔΟΣ"], Rules { distance: 0 })
  expect filters.admit("José") == :example and filters.admit("Οδος") == :example
  expect filters.admit("Jose") is none
}

fn verdict_on(name: Str, example: Str) -> Filter? {
  var filters = Filters([example], Rules {})
  filters.admit(name)
}

test verdict_on {
  "Irmak", "ırmak"           => :example
  "Kırıkkale", "KIRIKKALE"   => :example
  "İzmir", "İZMİR"           => :example
  "İzmit", "İZMİR"           => :near_example
  "Straße", "STRASSE"        => :example
  "Αχαΐα", "ΑΧΑΪ\u{301}Α"    => :example
  "J\u{30c}an", "Q\u{30c}an" => :near_example
}

test "a copy is found however any letter in it is cased or typed" {
  for letter in changeable_letters() {
    var filters = Filters(["a{letter}z"], Rules { distance: 0, taken: ["b{letter}z"] })
    for spelling in spellings("a{letter}z") { expect filters.admit(spelling) == :example }
    for spelling in spellings("b{letter}z") { expect filters.admit(spelling) == :repeat }
  }
}

test "no letter's case costs an edit, and nor does typing its accents apart" {
  for letter in changeable_letters() {
    joined = unicode.nfc(letter)
    capital = joined.chars.map(part => "{unicode.upper_char(part)}").join("")
    for other in [capital, unicode.lower_simple(joined), unicode.nfd(letter)] {
      expect verdict_on("a{other}y", "a{letter}z") == :near_example
    }
  }
}

test "a letter whose capital is two letters is still one edit" {
  var filters = Filters(["Straße"], Rules {})
  expect filters.admit("Strabe") == :near_example
}

test "taken names count as earlier results" {
  var filters = Filters([], Rules { taken: ["Bath"] })
  expect filters.admit("bath") == :repeat and filters.admit("Both") == :near_earlier
}

test "a blank example doesn't rule out short names" {
  var filters = Filters([" "], Rules { taken: [""] })
  expect filters.admit("A") is none
}

fn Filters.admit_user(edit self, person: Str, missed: Filter? = none) -> Filter? {
  @admit(person, missed, as_user_name: true)
}

test "a user name is rejected for a rule that its person doesn't break" {
  var filters = Filters(["Ashford"], Rules { banned: ["newt"], taken: ["annalee"] })
  expect filters.admit_user("New Town") == :banned
  expect filters.admit_user("As H Ford") == :example
  expect filters.admit_user("Ash Fort") == :near_example
  expect filters.admit_user("An Na Lee") == :repeat
  expect filters.admit_user("Mary Ann") is none
  expect filters.admit_user("Mar Yann") == :repeat
  expect filters.admit_user("Mar Yana") == :near_earlier
  expect filters.texts == ["maryann"]

  // None of those was remembered, and each is fine with its spaces.
  for person in ["New Town", "As H Ford", "Ash Fort", "An Na Lee", "Mar Yana"] {
    expect filters.admit(person) is none
  }
}

test "a user name is rejected for a rule that only its person breaks" {
  var filters = Filters(["Mary Smith"], Rules { banned: [" ton"], taken: ["Al B Cole"] })
  expect filters.admit_user("Ann Tong") == :banned
  expect filters.admit_user("Mary Smyth") == :near_example
  expect filters.admit_user("Al B Cole") == :repeat
  expect filters.admit_user("Jose\u{301} Day") == :unjoined
}

test "names block each other whichever way each is written" {
  var filters = Filters([], Rules {})
  expect filters.admit("Al B Cole") is none and filters.admit("Joanna") is none
  expect filters.admit_user("Al B Cole") == :repeat and filters.admit_user("Jo An Na") == :repeat
  expect filters.admit_user("Di E Fox") is none
  expect filters.admit("Di E Fox") == :repeat and filters.admit("Diefox") == :repeat
  expect filters.admit("Di E Fix") == :near_earlier and filters.admit("Diefix") == :near_earlier
  expect filters.admit("Gus H Ide") is none and filters.admit_user("Gus H Ide") == :repeat
}

test "a user name isn't blocked by one that was never given out" {
  var filters = Filters([], Rules { distance: 0, taken: ["Jo Anna"] })
  expect filters.admit("Mary Ann") is none
  expect filters.admit_user("Mar Yann") is none and filters.admit_user("Joan Na") is none
}

test "an example's own user name counts as an example, but only against a user name" {
  var filters = Filters(["\u{feff}Jo An\tNa", " "], Rules {})
  expect filters.admit_user("Joan Na") == :example and filters.admit_user("Joana") == :near_example
  expect filters.admit_user("A") is none and filters.admit("Joanna") is none
}

test "the first filter that rejects either a person or their user name gets the blame" {
  var filters = Filters(["Ashford", "St Ives"], Rules { banned: ["newt"] })
  expect filters.admit_user("New Town", :word_count) == :banned
  expect filters.admit_user("Ash Ford", :word_count) == :word_count
  expect filters.admit_user("Ash Ford") == :example and filters.admit_user("St Ives") == :example
}

// The ways to write an apostrophe, a hyphen and a space.
const kinds_of_mark: List<Text> = [
  "'‘’",
  "-\u{2010}\u{2011}",
  " \t\n\u{b}\u{c}\r\u{85}\u{a0}\u{1680}\u{2000}\u{2001}\u{2002}\u{2003}\u{2004}\u{2005}\u{2006}"
    + "\u{2007}\u{2008}\u{2009}\u{200a}\u{2028}\u{2029}\u{202f}\u{205f}\u{3000}",
]

test "each way to write a mark is one letter with the rest of its kind, and with nothing else" {
  marks = each(kinds_of_mark)
  for mark in marks.chars {
    var filters = Filters(["a{mark}b"], Rules { distance: 0, banned: ["c{mark}d"] })
    for other in (kinds_of_mark.join("") + "`ʼ′‛\"_–—−\u{ad}\u{200b}\u{feff}").chars {
      is_alike = marks.chars.has(other)
      expect (filters.admit("A{other}b") == :example) == is_alike
      expect (filters.admit("C{other}d") == :banned) == is_alike
      expect (verdict_on("A{other}c", "a{mark}b") == :near_example) == is_alike
    }
  }
}

// A kind of mark and a way to write it, or else one of three letters.
type Piece { kind: Kind, way: u8 }
type Kind = Int where 0 <= it < 6
type Word = List<Piece> where it.size <= 3
type Words = List<Word> where it.size <= 4
type Distance = Int where 0 <= it <= 2

fn written(piece: Piece, is_swapped: Bool) -> Char {
  ways = (kinds_of_mark + ["a", "ß", "\u{301}"])[piece.kind].char_list()
  ways[if is_swapped { Int(piece.way) % ways.size } else { 0 }]
}

// Each word has a letter at both ends, since what's dropped from there isn't alike for all marks.
fn all_written(words: [Word], is_swapped: Bool) -> List<Text> {
  words.map(word => "x{word.map(piece => "{written(piece, is_swapped)}").join("")}x")
}

test "swapping marks for others of their kind changes no verdict" (
  examples: Words,
  banned: Words,
  taken: Words,
  names: List<(Word, Bool)>,
  distance: Distance,
) {
  var verdicts = List<List<Filter?>>()
  for is_swapped in [false, true] {
    rules = Rules {
      distance,
      banned: all_written(banned, is_swapped),
      taken: all_written(taken, is_swapped),
    }

    var filters = Filters(all_written(examples, is_swapped), rules), found = List<Filter?>()
    for (word, is_user) in names {
      name = unicode.nfc(all_written([word], is_swapped)[0])
      found.push(if is_user { filters.admit_user(name) } else { filters.admit(name) })
    }

    verdicts.push(found)
  }

  expect verdicts[0] == verdicts[1]
}
