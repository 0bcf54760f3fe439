// Decides which names may be given out, and remembers those that were.
import unicode
import ./bans { Bans }
import ./letters { folded }
import ./nearness { Words, edit_distance }

// Why a name was rejected. If several apply, the first in this table gets the blame.
pub table Filter | reason: Str {
  banned         | "had a banned fragment"
  example        | "copied an example"
  near_example   | "were too near an example"
  repeat         | "repeated an earlier name"
  near_earlier   | "were too near an earlier name"
  unjoined       | "had letters that would join into one"
}

pub data Rules {
  // A name this many edits or fewer from an example or an earlier name is rejected. An edit adds,
  // drops or changes one letter. With 0, only copies are rejected.
  distance: Size = 1,

  // Fragments that no name may contain, in any case.
  banned: List<Text> = [],

  // Names to treat as earlier results, such as those from the program's last run.
  taken: List<Text> = [],
}

// The letters by which names are compared. Each is folded to exactly one, so that ignoring case can
// only bring two names nearer.
pub fn key(name: Str) -> List<Char> { letters.tidy(name).chars.map(unicode.fold_char) }

pub type Filters {
  pub readonly rules: Rules,
  bans: Bans,
  example_words: Words,
  earlier_words: Words,
  pub readonly examples: List<Text>,
  pub readonly admitted: List<Text>,
}
  claim @bans.is_for(@rules.banned)
  claim every name in @examples { key(name).is_empty() or @example_words.has(key(name)) }
  claim every name in @rules.taken { key(name).is_empty() or @earlier_words.has(key(name)) }
  claim every name in @admitted { @earlier_words.has(key(name)) }

  // What holds of all the names that were ever admitted.
  claim every name in @admitted { unicode.nfc(name) == name }
  claim every name in @admitted {
    every other in @examples {
      key(other).is_empty() or edit_distance(key(other), key(name)) > @rules.distance
    }
  }
  claim every name in @admitted {
    every other in @rules.taken {
      key(other).is_empty() or edit_distance(key(other), key(name)) > @rules.distance
    }
  }
  claim every later in 0..@admitted.size {
    every earlier in 0..later {
      edit_distance(key(@admitted[earlier]), key(@admitted[later])) > @rules.distance
    }
  }
  claim every name in @admitted {
    every fragment in @rules.banned {
      folded(fragment).is_empty() or not folded(name).contains(folded(fragment))
    }
  }
  claim every name in @admitted {
    every fragment in @rules.banned { fragment.is_empty() or not name.contains(fragment) }
  }

pub fn Filters.new(examples: [Text], take rules: Rules) -> Filters {
  claim result.examples == examples and result.rules == old rules and result.admitted.size == 0

  Filters {
    bans: Bans(rules.banned),
    example_words: words_of(examples),
    earlier_words: words_of(rules.taken),
    rules,
    examples,
    admitted: [],
  }
}

fn words_of(names: [Text]) -> Words {
  claim every name in names { key(name).is_empty() or result.has(key(name)) }

  var words = Words()
  for name in names {
    // A blank line isn't a name, and would rule out all the shortest ones.
    word = key(name)
    if not word.is_empty() { words.add(word) }
  }

  words
}

// Returns the filter that rejects the name. If none does, it counts as an earlier name from now on.
pub fn Filters.admit(edit self, name: Str) -> Filter? {
  claim @admitted == if result is none { old @admitted + [name] } else { old @admitted }
  claim @rules == old @rules and @examples == old @examples

  if @bans.forbids(name) { return :banned }

  word = key(name)
  if @example_words.has_near(word, 0) { return :example }
  if @example_words.has_near(word, @rules.distance) { return :near_example }
  if @earlier_words.has_near(word, 0) { return :repeat }
  if @earlier_words.has_near(word, @rules.distance) { return :near_earlier }

  // An accent can land after a letter that Unicode joins it to. The name would then be shorter than
  // it was planned to be, and might lose its beginning or its ending.
  if unicode.nfc(name) != name { return :unjoined }

  @earlier_words.add(word)
  @admitted.push(name)
  none
}
