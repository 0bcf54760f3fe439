// The fragments that a name mustn't contain.
import unicode
import ./letters { fold_text }

// A fragment without the byte order mark or the line's end that reading a file can leave on it. Its
// spaces are kept, since banning " ton" isn't banning "ton".
pub fn bare(fragment: Str) -> Str {
  claim fragment.contains(result)
  claim every mark in ["\u{feff}", "\r", "\n"] {
    not result.starts_with(mark) and not result.ends_with(mark)
  }

  unicode.trim_where(fragment, letter => letter is '\u{feff}' | '\r' | '\n')
}

// Each fragment is also looked for unfolded, which a slip in folding can't defeat.
pub spec fn is_banned(name: Str, fragments: [Text]) -> Bool {
  any fragment in fragments {
    shows(name, bare(fragment))
      or shows(fold_text(name), fold_text(bare(fragment)))
      or any piece in folded_pieces(name) { shows(piece, fold_text(bare(fragment))) }
  }
}

// Folding can join a loose accent to a letter, and so hide a fragment that starts or ends between
// them: "H̱" is two letters, but folds to the one letter "ẖ". This cuts a name at such seams, and
// folds each piece that it can be cut to. Nearly every name has no seam, and so no pieces.
fn folded_pieces(name: Str) -> List<Text> {
  joined = unicode.nfc(name)
  var cuts: List<Int> = [0], pieces = List<Text>()
  for (at, letter) in unicode.char_indices(joined) {
    if unicode.category(letter) == :nonspacing_mark
        and fold_text(joined[..at]) + fold_text(joined[at..]) != fold_text(joined) {
      cuts.push(at)
    }
  }

  if cuts.size == 1 { return pieces }
  cuts.push(joined.size)
  for i, from in cuts {
    for to in cuts[i + 1..] { pieces.push(fold_text(joined[from..to])) }
  }

  pieces
}

// An empty fragment, as from a blank line in a file, bans nothing.
spec fn shows(text: [u8], fragment: [u8]) -> Bool { fragment.size > 0 and text.contains(fragment) }

pub type Bans { as_given: Parts, as_folded: Parts }

pub spec fn Bans.is_for(self, fragments: [Text]) -> Bool {
  @as_given.is_for(fragments.map(fragment => copy bare(fragment)))
    and @as_folded.is_for(fragments.map(fragment => fold_text(bare(fragment))))
}

pub fn Bans.new(fragments: [Text]) -> Bans {
  claim result.is_for(fragments)

  Bans {
    as_given: Parts(fragments.map(fragment => copy bare(fragment))),
    as_folded: Parts(fragments.map(fragment => fold_text(bare(fragment)))),
  }
}

pub fn Bans.forbids(self, name: Str) -> Bool {
  claim every fragments: List<Text> {
    if @is_for(fragments) { result == is_banned(name, fragments) }
  }

  @as_given.has_one_in(name)
    or @as_folded.has_one_in(fold_text(name))
    or folded_pieces(name).any(piece => @as_folded.has_one_in(piece))
}

// A name has few parts and a list of rude words is long, so each part is looked up in a set.
type Parts { fragments: Set<List<u8>>, longest: Size }
  claim every fragment in @fragments { fragment.size <= @longest }

spec fn Parts.is_for(self, fragments: [Text]) -> Bool {
  (every fragment in fragments { @fragments.has(fragment.bytes) }) and every part in @fragments {
    any fragment in fragments { fragment.bytes == part }
  }
}

fn Parts.new(fragments: [Text]) -> Parts {
  claim result.is_for(fragments)

  var keys = Set<List<u8>>(), longest: Size = 0
  for fragment in fragments {
    keys.add(fragment.bytes)
    longest = max(longest, fragment.size)
  }

  Parts { fragments: keys, longest }
}

fn Parts.has_one_in(self, key: [u8]) -> Bool {
  claim result == any part in @fragments { shows(key, part) }

  for from in 0..key.size {
    if @has_one_at(key, from) { return true }
  }

  false
}

fn Parts.has_one_at(self, key: [u8], from: Size) -> Bool {
  require from < key.size
  claim result == any part in @fragments { part.size > 0 and appears_at(key, part, from) }

  for to in from + 1..min(from + @longest, key.size) + 1 {
    invariant every part in @fragments {
      if 0 < part.size < to - from { not appears_at(key, part, from) }
    }

    if @fragments.has(key[from..to]) { return true }
  }

  false
}
