// The standards that a request can set, in whole batches.
import namesmith { Filter, Generator, Model, Request, Rules, Style }
import random
import unicode
import ../samples { english_towns, kanji_cities, people }
import ./batches { batch_of, shortfall_of, texts }

const villes = Request {
  count: 100,
  length: :exactly(9),
  beginning: "Sa",
  ending: "ville",
  sayable: true,
}

fn words_of(name: Str) -> List<Text> { name.split(' ').map(word => copy word) }

fn has_4_to_8_letters(word: Str) -> Bool { 4 <= word.char_count() <= 8 }

fn has_vowel_third(name: Str) -> Bool { "aeiouy".has(name[2]) }

fn is_consonant(letter: Char) -> Bool { not "aeiouy".chars.has(letter) }

test "a standard is for one batch, and the names that it turned away can come later" {
  var smith = Generator(Model.learn(people)), rng = random.new(1), same_rng = random.new(1)
  expect texts(smith.invent(Request { count: 20, words: :exactly(99) }, edit rng)).is_empty()
  expect smith.invent(Request { count: 20 }, edit same_rng)
    == batch_of(Request { count: 20 }, examples: people)
}

test "a standard that makes no sense is named, and no name is given out" {
  var smith = Generator(Model.learn(people)), rng = random.new(1)
  few = Request { count: 5 }
  backward = Request { ..few, words: :between(3, 2) }
  expect smith.invent(backward, edit rng) fails :bad_words
  expect smith.invent(Request { ..few, word_length: :exactly(0) }, edit rng) fails :bad_word_length
  expect smith.invent(Request { ..few, lowest_score: 1.5 }, edit rng) fails :bad_lowest_score
  expect smith.invent(Request { ..few, lowest_score: 0.0 / 0.0 }, edit rng) fails :bad_lowest_score
  expect smith.invent(Request { ..backward, word_length: :exactly(0) }, edit rng) fails :bad_words
  expect smith.invent(
    Request { ..backward, ending: "ton", length: :exactly(3) },
    edit rng,
  ) fails :no_room
  expect smith.given().is_empty()
}

// Words and their lengths.

test "a request for 0 to 1 words gives names of one word" {
  names = texts(batch_of(Request { count: 100, words: :between(0, 1) }, examples: people))
  expect names.size == 100 and names.all(name => words_of(name).size == 1)
}

test "a number of words that can't be met gives an empty batch, and a ban is blamed first" {
  request = Request {
    count: 20,
    beginning: "Dr ",
    ending: " Jr",
    words: :exactly(2),
    lowest_score: 1.0,
  }

  for (banned, blamed) in [("", Filter.word_count), ("jr", Filter.banned)] {
    shortfall = shortfall_of(batch_of(request, Rules { banned: [banned] }, people))
    expect shortfall.names.is_empty() and shortfall.attempts == 2000
    expect shortfall.rejections == Map.of_pairs([(blamed, 2000)])
  }
}

test "a word that's all the caller's is let off the word length" {
  request = Request {
    count: 200,
    beginning: "Dr ",
    ending: " Jr",
    words: :exactly(4),
    word_length: :between(4, 8),
  }

  names = texts(batch_of(request, examples: people))
  expect names.size == 200
  for name in names {
    expect words_of(name) is ["Dr", first, last, "Jr"]
      and has_4_to_8_letters(first)
      and has_4_to_8_letters(last)
  }
}

test "a batch can ask for two words of 4 to 8 letters, and the next batch needn't" {
  var smith = Generator(Model.learn(people)), rng = random.new(1)
  request = Request { count: 500, words: :exactly(2), word_length: :between(4, 8), sayable: true }
  users = texts(smith.invent(request, edit rng)).map(name => words_of(name))
  expect users.size == 500
  expect users.all(words => words.size == 2 and words.all(word => has_4_to_8_letters(word)))

  longer = texts(smith.invent(Request { count: 200, words: :exactly(3) }, edit rng))
    .map(name => words_of(name))
  expect longer.size == 200 and longer.all(words => words.size == 3)
  expect longer.any(words => words.any(word => word.char_count() < 4))
}

// Sayable names, and the lowest score.

test "a cluster can end at a join as it ends an example, and an unsayable name can come later" {
  var smith = Generator(Model.learn(english_towns), Rules { distance: 0 }), rng = random.new(1)
  sayable = texts(smith.invent(villes, edit rng))
  expect sayable.size < 100 and sayable.has("Sandville") and sayable.has("Sathville")
  expect not sayable.has("Sashville") and not sayable.has("Salkville")

  later = texts(smith.invent(Request { ..villes, sayable: false }, edit rng))
  expect later.has("Sashville") and later.has("Salkville") and not later.has("Sandville")
}

test "a list in a blend lends its clusters unless its weight is 0" {
  weight = each(1.0, 0.0)
  blend = Model.blend([Style { names: english_towns }, Style { names: ["Nash"], weight }])
  var smith = Generator(blend, Rules { distance: 0 }), rng = random.new(1)
  expect texts(smith.invent(villes, edit rng)).has("Sashville") == (weight > 0.0)
}

test "a cluster that ends a name has no second chance" {
  request = Request { count: 20, length: :exactly(5), beginning: "Ma", ending: "ck", sayable: true }
  names = texts(batch_of(request, Rules { distance: 0 }, english_towns))
  expect names.size < 20 and names.has("Mayck") and names.all(name => has_vowel_third(name))
}

test "a cluster that's all in the beginning isn't judged" {
  request = Request { count: 20, beginning: "Sz", sayable: true }
  names = texts(batch_of(request, Rules { distance: 0 }, english_towns))
  expect names.size == 20 and names.all(name => has_vowel_third(name))
}

test "names in other scripts are all sayable" {
  batch = batch_of(Request { count: 30, sayable: true }, Rules { distance: 0 }, kanji_cities)
  expect batch is :full(_)
    and batch == batch_of(Request { count: 30 }, Rules { distance: 0 }, kanji_cities)
}

test "sayable towns start and end as the examples do, and none scores below the lowest" {
  request = Request { count: 5000, sayable: true, lowest_score: 0.25 }
  :full(names) = batch_of(request, examples: english_towns) else panic("the batch is short")
  for name in names {
    text = name.text.lower_ascii()
    (start, _) = unicode.split_prefix_where(text, is_consonant)
    (_, end) = unicode.split_suffix_where(text, is_consonant)
    expect name.score >= 0.25
    expect start.size < 2 or ["br", "ch", "gl", "gr", "shr", "st", "wh"].has(start)
    expect end.size < 2 or ["ch", "ck", "gh", "ld", "nd", "ng", "rd", "rn", "th"].has(end)
  }
}

test "a name whose score is the lowest score is given" {
  learned = Model.learn(english_towns)
  lowest_score = learned.score("Brada")
  request = Request { count: 10, length: :exactly(5), beginning: "B", ending: "ada", lowest_score }
  expect texts(batch_of(request, Rules { distance: 0 }, english_towns)) == ["Brada"]
  expect learned.score("Beada") < lowest_score
}
