// The fragments that a name mustn't contain.
import unicode

// The form in which names and fragments are compared. Folding in full lets "ss" ban "ß" too.
pub fn folded(text: Str) -> Text { unicode.fold_full(unicode.nfc(text)) }

// A name has few parts and a list of rude words is long, so each part is looked up in a set.
pub type Bans { fragments: Set<List<u8>>, longest: Size }

// An empty fragment, as from a blank line in a file, bans nothing.
pub fn Bans.new(fragments: [Text]) -> Bans {
  var bans = Bans { fragments: Set(), longest: 0 }
  for fragment in fragments {
    key = folded(fragment)
    bans.fragments.add(key.bytes)
    bans.longest = max(bans.longest, key.size)
  }

  bans
}

pub fn Bans.forbids(self, name: Str) -> Bool {
  key = folded(name)
  for from in 0..key.size {
    for to in from + 1..min(from + @longest, key.size) + 1 {
      if @fragments.has(key.bytes[from..to]) { return true }
    }
  }

  false
}
