import ./helpers { is_about }

pub fn chain_of(names: [Str], order: Order = 3) -> Chain {
  var chain = Chain(order)
  for name in names { chain.learn(name.char_list(), 1.0) }
  chain
}

pub fn context_of(chain: Chain, beginning: Str) -> ContextId {
  chain.after_all(start, beginning.char_list())
}

test "a chain's chances match those that were worked out by hand" {
  chain = chain_of(["ab", "ab", "ac"], 1)
  after_a = context_of(chain, "a")

  // "a" was seen 3 times, so it falls back 1 time in 19, on vowels. So do they, on all 6 letters.
  rarely = 1.0 / 19.0 / 19.0
  expect is_about(
    chain.letter_chance(after_a, 'b'),
    (1.0 - rarely) * 2.0 / 3.0 + rarely * 2.0 / 6.0,
  )
  expect is_about(chain.letter_chance(after_a, 'a'), rarely * 3.0 / 6.0)
  expect chain.letter_chance(after_a, 'z') == 0.0 and chain.end_chance(after_a) == 0.0
  expect is_about(chain.end_chance(context_of(chain, "ab")), 8.0 / 9.0)
}

test "a thin context leans on a shorter one more than a well-known context does" {
  thin = chain_of(["xab", "ac"], 2)
  thick = chain_of(["xab"].repeat(10) + ["ac"], 2)
  expect thin.letter_chance(context_of(thin, "xa"), 'c') > 0.2
  expect 0.0 < thick.letter_chance(context_of(thick, "xa"), 'c') < 0.02
}

test "a context is at most as long as the order" {
  expect context_of(chain_of(["xab", "yab"], 2), "xab")
    == context_of(chain_of(["xab", "yab"], 2), "yab")
  expect context_of(chain_of(["xab", "yab"], 3), "xab")
    != context_of(chain_of(["xab", "yab"], 3), "yab")
}

test "a letter keeps to what follows it after a vowel, or after a consonant" {
  chain = chain_of(["alm", "elm", "bla", "fla", "ig", "og"], 3)
  expect chain.letter_chance(context_of(chain, "il"), 'm') > 0.9
  expect chain.letter_chance(context_of(chain, "gl"), 'm') < 0.1
}

test "a letter that no example has is followed like others of its kind" {
  chain = chain_of(["banana"], 3)
  expect chain.letter_chance(context_of(chain, "z"), 'a') > 0.9
  expect chain.letter_chance(context_of(chain, "é"), 'n') > 0.9
}

test "Azerbaijani's ə and Turkish's İ are followed as vowels are" {
  chain = chain_of(["banana"], 3)
  expect chain.letter_chance(context_of(chain, each("ə", "İ")), 'n') > 0.9
}

test "a new word falls back on how words start" {
  chain = chain_of(["ab cd"], 1)
  expect chain.contexts[context_of(chain, "ab ")].shorter == word_start
  expect context_of(chain, "ab-") == word_start
}

test "a space only follows a letter that it followed in an example" {
  chain = chain_of(["ab cd"], 2)
  expect chain.letter_chance(context_of(chain, "ab"), ' ') > 0.0
  expect chain.letter_chance(context_of(chain, "a"), ' ') == 0.0
  expect chain.end_chance(context_of(chain, "ab ")) == 0.0
}

type Pick = Int where 0 <= it < 5
type SmallOrder = Int where 1 <= it <= 4
const alphabet = ['a', 'b', 'c', ' ', '\'']

test "in every context, the chances add up to 1" (names: List<List<Pick>>, order: SmallOrder) {
  var chain = chain_of(["a"], order)
  for i, name in names {
    chain.learn(name.map(pick => alphabet[pick]), 1.0 / F64(i + 1))
  }

  for id, context in chain.contexts {
    expect is_about(
      alphabet.sum(letter => chain.letter_chance(id, letter)) + chain.end_chance(id),
      1.0,
    )
    if context.shorter is some(shorter) { expect shorter < id }
  }
}

test "a score is the geometric mean of the chances" {
  chain = chain_of(["ab", "ab", "ac"], 1)
  expected = ((360.5 / 361.0) * (721.0 / 3.0 / 361.0) * (8.0 / 9.0)).pow(1.0 / 3.0)
  expect is_about(chain.score(['a', 'b']), expected)
  expect 0.0 < chain.score(['z']) < 1e-5
}
