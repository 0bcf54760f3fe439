import unicode
import ./helpers { changeable_letters, spellings }

fn is_forbidden(name: Str, fragments: [Text]) -> Bool { Bans(fragments).forbids(name) }

test is_forbidden {
  "Ashford", ["ash"]           => true
  "Ashford", ["x", "HF"]       => true
  "Ashford", ["ord"]           => true
  "Ashford", ["ashford"]       => true
  "Ashford", ["ashfords", "q"] => false
  "Ashford", []                => false
  "Ashford", [""]              => false
  "New Town", ["newt"]         => false
  "New Town", [" "]            => true
  "Straße", ["SS"]             => true
  "José", ["se\u{301}"]        => true
  "Jose\u{301}", ["É"]         => true
  "Año", ["ano"]               => false
  "An\u{303}o", ["an"]         => false
  "Irmak", ["ır"]              => true
  "Kırka", ["KIR"]             => true
  "İtmir", ["it"]              => true
  "Αχαΐα", ["ΑΪ\u{301}Α"]      => true
  "Αχαΐα", ["αι"]              => false

  // Unicode can only join these accents once the letters before them are folded.
  "AJ\u{30c}", ["AJ"]          => true
  "kı\u{301}", ["kı"]          => true
}

test "a fragment is found however any letter in it is cased or typed" {
  for letter in changeable_letters() {
    fragment = "a{letter}z"
    for spelling in spellings(fragment) {
      expect is_forbidden("B{spelling}y", [fragment]) and is_forbidden("B{fragment}y", [spelling])
    }
  }
}

// Every run of a text's letters, where an accent that isn't joined is a letter of its own.
fn runs_of(text: Str) -> List<Text> {
  all = text.chars.map(letter => "{letter}")
  var runs = List<Text>()
  for from in 0..all.size {
    for to in from + 1..=all.size { runs.push(all[from..to].join("")) }
  }

  runs
}

test "any run of a name's letters bans it in any spelling, whatever stands beside the run" {
  var names = Set<Text>()
  for letter in changeable_letters() {
    for spelling in spellings(letter) + ["{letter}\u{301}"] {
      names.add(unicode.nfc("{spelling}y"))
    }
  }

  for name in names {
    for run in runs_of(name) {
      for fragment in spellings(run) { expect is_forbidden(name, [fragment]) }
    }
  }
}

type Letter = Int where 0 <= it < 3

fn spelled(word: [Letter]) -> Text { word.map(letter => ["a", "b", "é"][letter]).join("") }

test "it agrees with looking for each fragment" (name: List<Letter>, banned: List<List<Letter>>) {
  fragments = banned.map(fragment => spelled(fragment))
  expected = fragments.any(fragment => fragment != "" and spelled(name).contains(fragment))
  expect is_forbidden(spelled(name), fragments) == expected
}
