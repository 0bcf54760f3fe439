// The rules of the package as a whole. The files in test/ each take one subject further.
import random
import unicode
import ./helpers { pieces_of, spelled }
import ./samples { readme_towns, towns }
import ./test/batches { batch_of, distance_between, scored, texts }

test "a full batch has as many names as were asked for, each with its score" {
  count = each(0, 1, 100)
  :full(names) = batch_of(Request { count }) else panic("the batch is short")
  learned = Model.learn(towns)
  expect names.size == count and names.all(name => name.score == learned.score(name.text))
}

test "the random numbers alone decide the names" {
  request = Request { count: 20 }
  expect texts(batch_of(request, seed: 7)) == texts(batch_of(request, seed: 7))
  expect texts(batch_of(request, seed: 7)) != texts(batch_of(request, seed: 8))
}

// People keep a seed in place of its names, so a change to these is one that they'd notice.
test "a seed gives the names that it always has" {
  styles = [Style { names: towns, weight: 2.0 }, Style { names: ["Évry", "Nîmes", "Orléans"] }]
  var smith = Generator(Model.blend(styles), Rules { banned: ["st"] }), rng = random.new(7)
  framed = Request { count: 3, length: :between(8, 11), beginning: "Wé", ending: "by" }
  first = texts(smith.invent(Request { count: 4 }, edit rng))
  second = texts(smith.invent(framed, edit rng))
  expect first == ["Orchitby", "Whtonbury", "Brans", "Elter"]
  expect second == ["Wéashforby", "Wéanburyby", "Wéanderby"]
}

test "README.md's first example gives the names and scores that it shows" {
  request = Request { count: 5, length: :between(7, 10), ending: "ton" }
  expect scored(batch_of(request, Rules { distance: 1, banned: ["ass"] }, readme_towns, seed: 7))
    == ["Binginton 0.11", "Cheston 0.48", "Whfonton 0.34", "Dorkinton 0.51", "Whinton 0.41"]
}

// With only three letters, names often collide, and fragments often form across a join.
const pieces = pieces_of("aBc")

type Piece = Int where 0 <= it < 3
type Word = List<Piece> where 1 <= it.size <= 5
type Affix = List<Piece> where it.size <= 2
type Few = Int where 0 <= it <= 3
type Ask { count: Few, beginning: Affix, ending: Affix, shortest: Few, spread: Few }
type Words = List<Word> where it.size <= 4
type Asks = List<Ask> where it.size <= 5

test "every rule holds over a run of batches" (
  more: Words,
  banned: Words,
  taken: Words,
  distance: Few,
  asks: Asks,
  seed: Int,
) {
  examples = more.map(word => spelled(word, pieces)) + ["abc"]
  rules = Rules {
    distance,
    banned: banned.map(word => spelled(word, pieces)),
    taken: taken.map(word => spelled(word, pieces)),
  }

  var smith = Generator(Model.learn(examples), rules), rng = random.new(seed)
  var known = examples + rules.taken
  for ask in asks {
    (beginning, ending) = (spelled(ask.beginning, pieces), spelled(ask.ending, pieces))
    shortest = beginning.size + ending.size + 1 + ask.shortest
    length = Length.between(shortest, shortest + ask.spread)
    request = Request { count: ask.count, length, beginning, ending, max_attempts: 20 }
    batch = smith.invent(request, edit rng)
    for name in texts(batch) {
      expect known.all(other => distance_between(name, other) > distance)
      expect not rules.banned.any(fragment => name.lower_ascii().contains(fragment.lower_ascii()))
      expect name.starts_with(beginning) and name.ends_with(ending)
      expect shortest <= name.size <= shortest + ask.spread
      known.push(name)
    }

    match batch {
      :full(names) => expect names.size == ask.count
      :short(shortfall) => {
        counts = shortfall.rejections.values()
        expect shortfall.names.size < ask.count and shortfall.attempts == 20
        expect shortfall.names.size + counts.sum() == 20
        expect shortfall.top_filter().map(top => shortfall.rejected_by(top)) == counts.max()
      }
    }
  }
}

const pads = pieces_of("\u{feff} \r\n\u{a0}")

type Pad = Int where 0 <= it < 5
type Padding = List<Pad> where it.size <= 3

fn padded(name: Str, sides: (Padding, Padding)) -> Text {
  spelled(sides.0, pads) + name + spelled(sides.1, pads)
}

test "no mix of whitespace and byte order marks around a name changes anything" (
  more: Words,
  taken: Words,
  sides: (Padding, Padding),
  distance: Few,
  seed: Int,
) {
  examples = more.map(word => spelled(word, pieces)) + ["abc", ""]
  rules = Rules { distance, taken: taken.map(word => spelled(word, pieces)) + [""] }
  padded_examples = examples.map(name => padded(name, sides))
  padded_rules = Rules { distance, taken: rules.taken.map(name => padded(name, sides)) }
  request = Request { count: 10, max_attempts: 20 }
  expect batch_of(request, padded_rules, padded_examples, seed)
    == batch_of(request, rules, examples, seed)

  learned = Model.learn(examples)
  expect examples.all(name => learned.score(padded(name, sides)) == learned.score(name))
}

type Extra = Int where 1 <= it <= 8
type Lightness = Int where 0 <= it <= 330
type AnyLists = List<(List<Text>, Lightness)> where it.size <= 3

test "any texts and any weights give a batch, of names as long as README.md counts them" (
  lists: AnyLists,
  beginning: Text,
  ending: Text,
  extra: Extra,
  seed: Int,
) {
  var styles = lists.map(((names, lightness)) => Style { names, weight: 0.1.pow(F64(lightness)) })
  styles.push(Style { names: ["Ely"] })
  length = unicode.nfc(beginning).char_count() + unicode.nfc(ending).char_count() + extra
  request = Request { count: 3, length: :exactly(length), beginning, ending, max_attempts: 10 }
  var smith = Generator(Model.blend(styles)), rng = random.new(seed)
  for name in texts(smith.invent(request, edit rng)) {
    expect unicode.nfc(name).char_count() == length
  }
}
