import random
import unicode
import ./helpers { pieces_of, spelled }
import ./samples { english_towns, greek_towns, towns }
import ./test/batches { batch_of, digest, distance_between, texts }

test "a full batch has as many names as were asked for, each with its score" {
  count = each(0, 1, 100)
  :full(names) = batch_of(Request { count }) else panic("the batch is short")
  learned = Model.learn(towns)
  expect names.size == count and names.all(name => name.score == learned.score(name.text))
}

test "the random numbers alone decide the names" {
  request = Request { count: 20 }
  expect texts(batch_of(request, seed: 7)) == texts(batch_of(request, seed: 7))
  expect texts(batch_of(request, seed: 7)) != texts(batch_of(request, seed: 8))
}

// People keep a seed in place of its names, so a change to these is one that they'd notice.
test "a seed gives the names that it always has" {
  styles = [Style { names: towns, weight: 2.0 }, Style { names: ["Évry", "Nîmes", "Orléans"] }]
  var smith = Generator(Model.blend(styles), Rules { banned: ["st"] }), rng = random.new(7)
  framed = Request { count: 3, length: :between(8, 11), beginning: "Wé", ending: "by" }
  first = texts(smith.invent(Request { count: 4 }, edit rng))
  second = texts(smith.invent(framed, edit rng))
  expect first == ["Orchitby", "Whtonbury", "Brans", "Elter"]
  expect second == ["Wéashforby", "Wéanburyby", "Wéanderby"]
}

fn english_batch(before_first: Str) -> Batch {
  var examples = english_towns
  examples[0] = before_first + examples[0]
  batch_of(Request { count: 5000 }, Rules { distance: 0 }, examples)
}

test "a byte order mark before the first example changes no name or score" {
  unmarked = english_batch("")
  expect unmarked is :full(_)
  for mark in ["\u{feff}", " \u{feff} "] { expect english_batch(mark) == unmarked }
}

test "a byte order mark doesn't change a text's score" {
  learned = Model.learn(english_towns)
  expect learned.score("\u{feff}Ashford") == learned.score("Ashford")
}

test "a capital that the generator writes doesn't hide a copy or a ban" {
  examples: List<Text> = ["ıa", "Aı", "Aaıı"]
  request = Request { count: 9, length: :exactly(2) }
  expect texts(batch_of(request, Rules { distance: 0 }, examples)).sorted() == ["Aa", "Iı"]
  expect texts(batch_of(request, Rules { distance: 0, banned: ["ıı"] }, examples)) == ["Aa"]
}

test "an example in capitals doesn't put a capital İ inside a word" {
  examples: List<Text> = ["Ankara", "Bursa", "Konya", "Mersin", "Sivas", "DENİZLİ", "İstanbul"]
  names = texts(batch_of(Request { count: 100 }, examples: examples))
  expect names.size == 100 and not names.any(name => name.trim_prefix("İ").contains("İ"))
  expect names.any(name => name.starts_with("İ"))
}

test "a blend's names follow its weights" {
  styles = [
    Style { names: towns, weight: 3.0 },
    Style { names: ["Οία", "Άργος", "Πάτρα", "Βόλος"] },
  ]
  var smith = Generator(Model.blend(styles), Rules { distance: 0 }), rng = random.new(1)
  names = texts(smith.invent(Request { count: 200 }, edit rng))
  expect 20 < names.count(name => not name.bytes.is_ascii()) < 80
}

// With only three letters, names often collide, and fragments often form across a join.
const pieces = pieces_of("aBc")

type Piece = Int where 0 <= it < 3
type Word = List<Piece> where 1 <= it.size <= 5
type Affix = List<Piece> where it.size <= 2
type Few = Int where 0 <= it <= 3
type Ask { count: Few, beginning: Affix, ending: Affix, shortest: Few, spread: Few }
type Words = List<Word> where it.size <= 4
type Asks = List<Ask> where it.size <= 5

test "every rule holds over a run of batches" (
  more: Words,
  banned: Words,
  taken: Words,
  distance: Few,
  asks: Asks,
  seed: Int,
) {
  examples = more.map(word => spelled(word, pieces)) + ["abc"]
  rules = Rules {
    distance,
    banned: banned.map(word => spelled(word, pieces)),
    taken: taken.map(word => spelled(word, pieces)),
  }

  var smith = Generator(Model.learn(examples), rules), rng = random.new(seed)
  var known = examples + rules.taken
  for ask in asks {
    (beginning, ending) = (spelled(ask.beginning, pieces), spelled(ask.ending, pieces))
    shortest = beginning.size + ending.size + 1 + ask.shortest
    length = Length.between(shortest, shortest + ask.spread)
    request = Request { count: ask.count, length, beginning, ending, max_attempts: 20 }
    batch = smith.invent(request, edit rng)
    for name in texts(batch) {
      expect known.all(other => distance_between(name, other) > distance)
      expect not rules.banned.any(fragment => name.lower_ascii().contains(fragment.lower_ascii()))
      expect name.starts_with(beginning) and name.ends_with(ending)
      expect shortest <= name.size <= shortest + ask.spread
      known.push(name)
    }

    match batch {
      :full(names) => expect names.size == ask.count
      :short(shortfall) => {
        counts = shortfall.rejections.values()
        expect shortfall.names.size < ask.count and shortfall.attempts == 20
        expect shortfall.names.size + counts.sum() == 20
        expect shortfall.top_filter().map(top => shortfall.rejected_by(top)) == counts.max()
      }
    }
  }
}

const pads = pieces_of("\u{feff} \r\n\u{a0}")

type Pad = Int where 0 <= it < 5
type Padding = List<Pad> where it.size <= 3

fn padded(name: Str, sides: (Padding, Padding)) -> Text {
  spelled(sides.0, pads) + name + spelled(sides.1, pads)
}

test "no mix of whitespace and byte order marks around a name changes anything" (
  more: Words,
  taken: Words,
  sides: (Padding, Padding),
  distance: Few,
  seed: Int,
) {
  examples = more.map(word => spelled(word, pieces)) + ["abc", ""]
  rules = Rules { distance, taken: taken.map(word => spelled(word, pieces)) + [""] }
  padded_examples = examples.map(name => padded(name, sides))
  padded_rules = Rules { distance, taken: rules.taken.map(name => padded(name, sides)) }
  request = Request { count: 10, max_attempts: 20 }
  expect batch_of(request, padded_rules, padded_examples, seed)
    == batch_of(request, rules, examples, seed)

  learned = Model.learn(examples)
  expect examples.all(name => learned.score(padded(name, sides)) == learned.score(name))
}

type Extra = Int where 1 <= it <= 8
type Lightness = Int where 0 <= it <= 330
type AnyLists = List<(List<Text>, Lightness)> where it.size <= 3

test "any texts and any weights give a batch, of names as long as README.md counts them" (
  lists: AnyLists,
  beginning: Text,
  ending: Text,
  extra: Extra,
  seed: Int,
) {
  var styles = lists.map(((names, lightness)) => Style { names, weight: 0.1.pow(F64(lightness)) })
  styles.push(Style { names: ["Ely"] })
  length = unicode.nfc(beginning).char_count() + unicode.nfc(ending).char_count() + extra
  request = Request { count: 3, length: :exactly(length), beginning, ending, max_attempts: 10 }
  var smith = Generator(Model.blend(styles)), rng = random.new(seed)
  for name in texts(smith.invent(request, edit rng)) {
    expect unicode.nfc(name).char_count() == length
  }
}

test "a list that's almost weightless can be the only way to a length" {
  // The heavy list has no consonant, so every way to a final y has a chance as small as the weight.
  weight = each(1e-100, 1e-300, 1e-320)
  styles = [Style { names: ["Ao!?"] }, Style { names: ["Xy"], weight }]
  var smith = Generator(Model.blend(styles), Rules { distance: 0 }), rng = random.new(1)
  batch = smith.invent(Request { count: 9, length: :exactly(2) }, edit rng)
  expect texts(batch).sorted() == ["Ay", "Oy"]
}

test "one long example in capitals doesn't put every name in capitals" {
  brands: List<Text> = ["Nike", "Sony", "Dell", each("MERCEDES-BENZ", "Mercedes-Benz")]
  names = texts(batch_of(Request { count: 50 }, examples: brands, seed: 7))
  expect names[..3] == ["Nercel", "Dedes-Benz", "Dedell"] and digest(names) == "ab8e9650b8154763"
}

fn first_names_and(places: List<Text>, weights: (F64, F64)) -> List<Text> {
  names: List<Text> = ["Ann", "Bob", "Eve", "Tom", "Mary", "John", "Kate", "Paul", "Lucy", "Mark"]
  styles = [Style { names, weight: weights.0 }, Style { names: places, weight: weights.1 }]
  var smith = Generator(Model.blend(styles)), rng = random.new(7)
  texts(smith.invent(Request { count: 500 }, edit rng))
}

test "a list in capitals only puts a blend in capitals if it's the heavier" {
  weights = each((3.0, 2.0), (1.0, 1.0), (2.0, 3.0))
  usual = first_names_and(english_towns, weights)
  expect usual.size == 500
  expect first_names_and(english_towns.map(town => town.upper_ascii()), weights)
    == if weights.0 < weights.1 { usual.map(name => name.upper_ascii()) } else { usual }
}

test "a Greek example in capitals doesn't end names in σ" {
  examples = greek_towns + [each("ΡΟΔΟΣ", "Ροδος")]
  names = texts(batch_of(Request { count: 200 }, examples: examples, seed: 7))
  expect not names.any(name => name.ends_with("σ")) and digest(names) == "ac82499e419c3481"
}

test "a Greek name has the same score in capitals" {
  learned = Model.learn(greek_towns)
  score = learned.score(each("Βόλος", "βόλος", "ΒΌΛΟΣ"))
  expect score == learned.score("Βόλος") and score.to_fixed(2) == "0.61"
}

test "a capital that its small letter doesn't lead back to is still a letter to learn from" {
  expect Model.learn([each("İ", "İİ", "ẞ")]).examples.size == 1
  expect Model.learn(["--"]) fails :no_examples

  request = Request { count: 1, length: :exactly(3) }
  expect texts(batch_of(request, Rules { distance: 0 }, ["İİ"], seed: 7)) == ["İİİ"]
}
