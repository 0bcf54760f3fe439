import unicode
import ./helpers { changeable_letters, pieces_of, plain_stripped, runs_of, spelled, spellings }

fn is_forbidden(name: Str, fragments: [Text]) -> Bool { Bans(fragments).forbids(name) }

test is_forbidden {
  "Ashford", ["ash"]           => true
  "Ashford", ["x", "HF"]       => true
  "Ashford", ["ord"]           => true
  "Ashford", ["ashford"]       => true
  "Ashford", ["ashfords", "q"] => false
  "Ashford", []                => false
  "Ashford", [""]              => false
  "New Town", ["newt"]         => false
  "New Town", [" "]            => true
  "Straße", ["SS"]             => true
  "José", ["se\u{301}"]        => true
  "Jose\u{301}", ["É"]         => true
  "Año", ["ano"]               => false
  "An\u{303}o", ["an"]         => false
  "Irmak", ["ır"]              => true
  "Kırka", ["KIR"]             => true
  "İtmir", ["it"]              => true
  "Αχαΐα", ["ΑΪ\u{301}Α"]      => true
  "Αχαΐα", ["αι"]              => false

  // Unicode can only join these accents once the letters before them are folded.
  "AJ\u{30c}", ["AJ"]          => true
  "AJ\u{30c}", ["aj"]          => true
  "kı\u{301}", ["kı"]          => true
  "kı\u{301}", ["KI"]          => true
}

test "a fragment is found however any letter in it is cased or typed" {
  for letter in changeable_letters() {
    fragment = "a{letter}z"
    for spelling in spellings(fragment) {
      expect is_forbidden("B{spelling}y", [fragment]) and is_forbidden("B{fragment}y", [spelling])
    }
  }
}

// The iota under a Greek letter is a whole letter in capitals, and takes any loose accent that
// followed it. Unicode counts that as another text.
fn moves_an_accent(text: Str, spelling: Str) -> Bool {
  apart = unicode.nfd(text)
  apart.contains("\u{345}") and unicode.fold_full(apart) != unicode.fold_full(unicode.nfd(spelling))
}

test "any run of a name's letters bans it in any spelling, whatever stands beside the run" {
  var names = Set<Text>()
  for letter in changeable_letters() {
    for spelling in spellings(letter) + ["{letter}\u{301}"] {
      names.add(unicode.nfc("{spelling}y"))
    }
  }

  for name in names {
    for run in runs_of(name) {
      for fragment in spellings(run) {
        expect is_forbidden(name, [fragment]) or moves_an_accent(run, fragment)
      }
    }
  }
}

const pieces = pieces_of("abé")

type Piece = Int where 0 <= it < 3
type Word = List<Piece>

test "bans agree with looking for each fragment" (word: Word, banned: List<Word>) {
  name = spelled(word, pieces)
  fragments = banned.map(fragment => spelled(fragment, pieces))
  expected = fragments.any(fragment => fragment != "" and name.contains(fragment))
  expect is_forbidden(name, fragments) == expected
}

// What a file adds to a line, and then what a fragment keeps, though some of it is as hard to see.
const file_marks = "\u{feff}\r\n"
const line_pieces = pieces_of("\u{feff}\r\na \t\u{200d}")

type LinePiece = Int where 0 <= it < 7
type Line = List<LinePiece> where it.size <= 5

fn with_plain_spaces(text: Str) -> Text {
  text.replace("\r", " ").replace("\n", " ").replace("\t", " ")
}

test "a line bans just what's between the marks that a file adds" (line: Line, other: Line) {
  ban = spelled(line, line_pieces)
  fragment = with_plain_spaces(plain_stripped(ban, file_marks))
  for name in runs_of(ban) + [spelled(other, line_pieces)] {
    has_it = fragment != "" and with_plain_spaces(name).contains(fragment)
    expect is_forbidden(name, [ban]) == has_it
  }
}
