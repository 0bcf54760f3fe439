fn is_forbidden(name: Str, fragments: [Text]) -> Bool { Bans(fragments).forbids(name) }

test is_forbidden {
  "Ashford", ["ash"]           => true
  "Ashford", ["x", "HF"]       => true
  "Ashford", ["ord"]           => true
  "Ashford", ["ashford"]       => true
  "Ashford", ["ashfords", "q"] => false
  "Ashford", []                => false
  "Ashford", [""]              => false
  "New Town", ["newt"]         => false
  "New Town", [" "]            => true
  "Straße", ["SS"]             => true
  "José", ["se\u{301}"]        => true
  "Jose\u{301}", ["É"]         => true
  "Año", ["ano"]               => false
}

type Letter = Int where 0 <= it < 3

fn spelled(word: [Letter]) -> Text { word.map(letter => ["a", "b", "é"][letter]).join("") }

test "it agrees with looking for each fragment" (name: List<Letter>, banned: List<List<Letter>>) {
  fragments = banned.map(fragment => spelled(fragment))
  expected = fragments.any(fragment => fragment != "" and spelled(name).contains(fragment))
  expect is_forbidden(spelled(name), fragments) == expected
}
