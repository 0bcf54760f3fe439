fn chain_of(names: [Str], order: Order) -> Chain {
  var chain = Chain(order)
  for name in names { chain.learn(name.char_list(), 1.0) }
  chain
}

fn Chain.context_of(self, text: Str) -> ContextId { @after_all(start, text.char_list()) }

fn is_about(a: F64, b: F64) -> Bool { (a - b).abs() < 1e-12 }

test "chances worked out by hand" {
  chain = chain_of(["ab", "ab", "ac"], 1)
  after_a = chain.context_of("a")

  // "a" was seen 3 times, so it falls back 1 time in 10, on the 6 letters of the examples.
  expect is_about(chain.letter_chance(after_a, 'b'), 0.9 * 2.0 / 3.0 + 0.1 * 2.0 / 6.0)
  expect is_about(chain.letter_chance(after_a, 'a'), 0.1 * 3.0 / 6.0)
  expect chain.letter_chance(after_a, 'z') == 0.0 and chain.end_chance(after_a) == 0.0
  expect is_about(chain.end_chance(chain.context_of("ab")), 0.8)
}

test "a thin context leans on a shorter one more than a well-known context does" {
  thin = chain_of(["xab", "ac"], 2)
  thick = chain_of(["xab", "xab", "xab", "xab", "ac"], 2)
  expect thin.letter_chance(thin.context_of("xa"), 'c') > 0.2
  expect 0.0 < thick.letter_chance(thick.context_of("xa"), 'c') < 0.02
}

test "a context is at most as long as the order" {
  expect chain_of(["xab", "yab"], 2).context_of("xab")
    == chain_of(["xab", "yab"], 2).context_of("yab")
  expect chain_of(["xab", "yab"], 3).context_of("xab")
    != chain_of(["xab", "yab"], 3).context_of("yab")
}

test "a new word falls back on how names start" {
  chain = chain_of(["ab cd"], 1)
  expect chain.contexts[chain.context_of("ab ")].shorter == start
  expect chain.context_of("ab-") == start and chain.context_of("abz") == anywhere
}

test "a space only follows a letter that it followed in an example" {
  chain = chain_of(["ab cd"], 2)
  expect chain.letter_chance(chain.context_of("ab"), ' ') > 0.0
  expect chain.letter_chance(chain.context_of("a"), ' ') == 0.0
  expect chain.end_chance(chain.context_of("ab ")) == 0.0
}

type Pick = Int where 0 <= it < 5
type SmallOrder = Int where 1 <= it <= 4
const alphabet = ['a', 'b', 'c', ' ', '\'']

test "in every context, the chances add up to 1" (names: List<List<Pick>>, order: SmallOrder) {
  var chain = chain_of(["a"], order)
  for i, name in names {
    chain.learn(name.map(pick => alphabet[pick]), 1.0 / F64(i + 1))
  }

  for id, context in chain.contexts {
    expect is_about(
      alphabet.sum(letter => chain.letter_chance(id, letter)) + chain.end_chance(id),
      1.0,
    )
    if context.shorter is some(shorter) { expect shorter < id }
  }
}

test "a score is the geometric mean of the chances" {
  chain = chain_of(["ab", "ab", "ac"], 1)
  expected = ((0.9 + 0.1 * 0.5) * (0.6 + 0.1 / 3.0) * 0.8).pow(1.0 / 3.0)
  expect is_about(chain.score(['a', 'b']), expected)
  expect 0.0 < chain.score(['z']) < 1e-5
}
