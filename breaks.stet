// Learns how many of the examples have each word break.
import ./letters

// The weight of the examples that have each break, and of them all.
pub type Breaks { weights: Map<Char, F64> = Map(), total: F64 = 0.0 }

pub fn Breaks.new() -> Breaks { Breaks {} }

// Learns from one list, each of whose examples has this weight.
pub fn Breaks.learn(edit self, names: [Text], weight: F64) {
  var counts = Map<Char, Int>(), found = Set<Char>()
  for name in names {
    found.clear()
    for letter in name.chars {
      if letters.is_word_break(letter) and found.add(letter) { counts.increment(letter) }
    }
  }

  // These sums are made alike, so a break that every example has gets a share of exactly 1.
  for mark, count in counts { @weights.get_or_insert(mark, 0.0) += weight * F64(count) }
  @total += weight * F64(names.size)
}

// The share of the examples that have this word break, by weight. It's 0 for any other letter.
pub fn Breaks.share(self, letter: Char) -> F64 {
  weight = @weights.get(letter) else return 0.0
  weight / @total
}
