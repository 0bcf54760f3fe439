// Copies and near copies of the examples and of earlier names, in whole batches.
import namesmith { Generator, Model, Request, Rules, Style }
import random
import ../samples { english_towns, irish_surnames, towns }
import ./batches { batch_of, shortfall_of, texts }

test "the same random numbers don't repeat a name in a later batch" {
  var smith = Generator(Model.learn(towns)), rng = random.new(1), same_rng = random.new(1)
  first = texts(smith.invent(Request { count: 20 }, edit rng))
  second = texts(smith.invent(Request { count: 20 }, edit same_rng))
  expect Set.of(first + second).size == 40
}

test "a new generator can carry on from the names that an old one gave" {
  var smith = Generator(Model.learn(towns)), rng = random.new(1)
  first = texts(smith.invent(Request { count: 20 }, edit rng))
  expect smith.given() == first

  second = texts(batch_of(Request { count: 20 }, Rules { taken: smith.given() }, seed: 1))
  expect Set.of(first + second).size == 40
}

test "carrying on from a long run takes a new seed" {
  taken = texts(batch_of(Request { count: 5000 }, examples: english_towns, seed: 7))
  same_seed = batch_of(Request { count: 5 }, Rules { taken }, english_towns, seed: 7)
  expect "{shortfall_of(same_seed)}"
    == "made 0 of 5 names in 500 attempts, of which 335 repeated an earlier name"
  expect texts(batch_of(Request { count: 5 }, Rules { taken }, english_towns, seed: 8))
    == ["Ilkloakham", "Hexhrewsbury", "Ilmondondal", "Riford", "Tifalisbury"]
}

test "a style with no weight lends no letters, but its names still aren't copied" {
  styles = [Style { names: ["aabb", "bbaa"] }, Style { names: ["ab", "xy"], weight: 0.0 }]
  var smith = Generator(Model.blend(styles), Rules { distance: 0 }), rng = random.new(1)
  batch = smith.invent(Request { count: 10, length: :exactly(2) }, edit rng)
  expect texts(batch).sorted() == ["aa", "ba", "bb"]
}

// What mustn't hide a copy.

test "a taken name isn't given again, though it came with a byte order mark" {
  request = Request { count: 20, length: :exactly(3), beginning: "Z", ending: "d" }
  batch = batch_of(request, Rules { distance: 0, taken: ["\u{feff}Zad"] }, ["Anna", "Bella"])
  expect not texts(batch).has("Zad") and shortfall_of(batch).top_filter() == :repeat
}

test "a beginning and an ending keep their byte order marks, which hide no copy" {
  request = Request { count: 9, length: :exactly(4), beginning: "\u{feff}", ending: "b\u{feff}" }
  batch = batch_of(request, Rules { distance: 0 }, ["ab", "bba"])
  expect texts(batch) == ["\u{feff}bb\u{feff}"]
}

test "an example isn't copied with another apostrophe" {
  request = Request { count: 500, beginning: "O'" }
  names = texts(batch_of(request, Rules { distance: 0 }, irish_surnames, seed: 7))
  expect names.size == 500 and names.all(name => name.starts_with("O'"))
  expect not names.any(name => ["o'neil", "o'brien", "o'connor"].has(name.lower_ascii()))
}

test "another apostrophe doesn't take a name further from one that's taken" {
  expect texts(batch_of(Request { count: 32 }, examples: irish_surnames, seed: 7)).has("O’Neilsy")

  names =
    texts(batch_of(Request { count: 200 }, Rules { taken: ["O'Neilsey"] }, irish_surnames, seed: 7))
  expect names.size == 200 and not names.has("O’Neilsy")
}
