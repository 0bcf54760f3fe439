// The fragments that a name mustn't contain.
import unicode

// The form in which names and fragments are compared. Folding in full lets "ss" ban "ß" too.
pub fn folded(text: Str) -> Text { unicode.fold_full(unicode.nfc(text)) }

// A name has few parts and a list of rude words is long, so each part is looked up in a set.
pub type Bans { fragments: Set<List<u8>>, longest: Size }
  claim every fragment in @fragments { fragment.size <= @longest }

pub spec fn Bans.has(self, folded_fragment: [u8]) -> Bool { @fragments.has(folded_fragment) }

// An empty fragment, as from a blank line in a file, bans nothing.
pub fn Bans.new(fragments: [Text]) -> Bans {
  claim every fragment in fragments { result.has(folded(fragment)) }

  var keys = Set<List<u8>>(), longest: Size = 0
  for fragment in fragments {
    invariant every key in keys { key.size <= longest }

    key = folded(fragment)
    keys.add(key.bytes)
    longest = max(longest, key.size)
  }

  Bans { fragments: keys, longest }
}

pub fn Bans.forbids(self, name: Str) -> Bool {
  claim result == any part in @fragments { part.size > 0 and folded(name).bytes.contains(part) }

  key = folded(name)
  for from in 0..key.size {
    invariant every part in @fragments {
      every at in 0..from { part.size == 0 or not appears_at(key.bytes, part, at) }
    }

    if @has_one_at(key.bytes, from) { return true }
  }

  false
}

fn Bans.has_one_at(self, key: [u8], from: Size) -> Bool {
  require from < key.size
  claim result == any part in @fragments { part.size > 0 and appears_at(key, part, from) }

  for to in from + 1..min(from + @longest, key.size) + 1 {
    invariant every part in @fragments {
      if 0 < part.size < to - from { not appears_at(key, part, from) }
    }

    if @fragments.has(key[from..to]) { return true }
  }

  false
}
