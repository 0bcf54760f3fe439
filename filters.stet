// Decides which names may be given out, and remembers those that were.
import unicode
import ./bans { Bans }
import ./letters
import ./nearness { Words }

// Why a name was rejected. If several apply, the first in this table gets the blame.
pub table Filter | reason: Str {
  banned         | "had a banned fragment"
  example        | "copied an example"
  near_example   | "were too near an example"
  repeat         | "repeated an earlier name"
  near_earlier   | "were too near an earlier name"
}

pub data Rules {
  // A name this many edits or fewer from an example or an earlier name is rejected. An edit adds,
  // drops or changes one letter. With 0, only copies are rejected.
  distance: Size = 1,

  // Fragments that no name may contain, in any case.
  banned: List<Text> = [],

  // Names to treat as earlier results, such as those from the program's last run.
  taken: List<Text> = [],
}

// The letters by which names are compared. Each is folded to exactly one, so that ignoring case can
// only bring two names nearer.
pub fn key(name: Str) -> List<Char> { letters.tidy(name).chars.map(unicode.fold_char) }

pub type Filters { distance: Size, bans: Bans, examples: Words, earlier: Words }

pub fn Filters.new(examples: [Text], rules: Rules) -> Filters {
  Filters {
    distance: rules.distance,
    bans: Bans(rules.banned),
    examples: words_of(examples),
    earlier: words_of(rules.taken),
  }
}

fn words_of(names: [Text]) -> Words {
  var words = Words()
  for name in names {
    // A blank line isn't a name, and would rule out all the shortest ones.
    word = key(name)
    if not word.is_empty() { words.add(word) }
  }

  words
}

// Returns the filter that rejects the name. If none does, it counts as an earlier name from now on.
pub fn Filters.admit(edit self, name: Str) -> Filter? {
  if @bans.forbids(name) { return :banned }

  word = key(name)
  if @examples.has_near(word, 0) { return :example }
  if @examples.has_near(word, @distance) { return :near_example }
  if @earlier.has_near(word, 0) { return :repeat }
  if @earlier.has_near(word, @distance) { return :near_earlier }

  @earlier.add(word)
  none
}
