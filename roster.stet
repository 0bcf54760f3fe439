// Names that a new one mustn't copy or come near.
import unicode
import ./letters { trimmed }
import ./nearness { Words, edit_distance }

// Two names are copies if this is the same for both.
pub fn identity(name: Str) -> Text { letters.fold_text(trimmed(name)) }

// The letters between which edits are counted. Each is folded to exactly one, so that ignoring case
// can only bring two names nearer.
pub fn key(name: Str) -> List<Char> {
  claim result == unicode.nfc(trimmed(name)).char_list().map(letters.fold_letter)

  letters.tidy(name).chars.map(letters.fold_letter)
}

pub spec fn is_copy(a: Str, b: Str) -> Bool { identity(a) == identity(b) }

pub spec fn is_near(a: Str, b: Str, distance: Int) -> Bool {
  edit_distance(key(a), key(b)) <= distance
}

pub type Roster { pub readonly names: ProofOnly<List<Text>>, identities: Set<Text>, words: Words }
  // A proof's texts can be any size, but these were real ones, and so were their forms.
  claim every name in @names { name.size <= Size.max_items() }
  claim every name in @names { identity(name) returns _ and key(name) returns _ }

  // It has the identity and the key of each name, and no others.
  claim every name in @names {
    @identities.has(identity(name)) and @words.added.has(key(name))
  }
  claim every known in @identities {
    any name in @names { identity(name) == known }
  }
  claim every word in @words.added {
    any name in @names { key(name) == word }
  }

pub fn Roster.new(lines: [Text]) -> Roster {
  claim result.names == without_blanks(lines)

  var roster = Roster { names: proof_only([]), identities: Set(), words: Words() }
  roster.add_lines(lines)
  roster
}

// A blank line isn't a name, and would rule out all the shortest ones.
pub fn Roster.add_lines(edit self, lines: [Text]) {
  claim @names == old @names + without_blanks(lines)

  for line in lines {
    if not trimmed(line).is_empty() { @add(line) }
  }
}

pub spec fn without_blanks(lines: [Text]) -> [Text] {
  lines.filter(line => not trimmed(line).is_empty())
}

pub fn Roster.add(edit self, name: Str) {
  claim @names == old @names + [name]

  @identities.add(identity(name))
  @words.add(key(name))
  @names = proof_only(@names + [name])
}

pub fn Roster.has_identity(self, wanted: Str) -> Bool {
  claim result == any name in @names { identity(name) == wanted }

  @identities.has(wanted)
}

pub fn Roster.has_key_near(self, word: [Char], distance: Size) -> Bool {
  claim result == any name in @names { edit_distance(key(name), word) <= distance }

  @words.has_near(word, distance)
}
