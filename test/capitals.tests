// Capitals in the examples, and in the names that come back.
import namesmith { Generator, Model, Request, Rules, Style }
import random
import ../samples { english_towns, greek_towns }
import ./batches { batch_of, digest, texts }

fn first_names_and(places: List<Text>, weights: (F64, F64)) -> List<Text> {
  names: List<Text> = ["Ann", "Bob", "Eve", "Tom", "Mary", "John", "Kate", "Paul", "Lucy", "Mark"]
  styles = [Style { names, weight: weights.0 }, Style { names: places, weight: weights.1 }]
  var smith = Generator(Model.blend(styles)), rng = random.new(7)
  texts(smith.invent(Request { count: 500 }, edit rng))
}

test "one long example in capitals doesn't put every name in capitals" {
  brands: List<Text> = ["Nike", "Sony", "Dell", each("MERCEDES-BENZ", "Mercedes-Benz")]
  names = texts(batch_of(Request { count: 50 }, examples: brands, seed: 7))
  expect names[..3] == ["Nercel", "Dedes-Benz", "Dedell"] and digest(names) == "ab8e9650b8154763"
}

test "a list in capitals only puts a blend in capitals if it's the heavier" {
  weights = each((3.0, 2.0), (1.0, 1.0), (2.0, 3.0))
  usual = first_names_and(english_towns, weights)
  expect usual.size == 500
  expect first_names_and(english_towns.map(town => town.upper_ascii()), weights)
    == if weights.0 < weights.1 { usual.map(name => name.upper_ascii()) } else { usual }
}

// Capitals that don't pair simply with one small letter.

test "a capital that the generator writes doesn't hide a copy or a ban" {
  examples: List<Text> = ["ıa", "Aı", "Aaıı"]
  request = Request { count: 9, length: :exactly(2) }
  expect texts(batch_of(request, Rules { distance: 0 }, examples)).sorted() == ["Aa", "Iı"]
  expect texts(batch_of(request, Rules { distance: 0, banned: ["ıı"] }, examples)) == ["Aa"]
}

test "an example in capitals doesn't put a capital İ inside a word" {
  examples: List<Text> = ["Ankara", "Bursa", "Konya", "Mersin", "Sivas", "DENİZLİ", "İstanbul"]
  names = texts(batch_of(Request { count: 100 }, examples: examples))
  expect names.size == 100 and not names.any(name => name.trim_prefix("İ").contains("İ"))
  expect names.any(name => name.starts_with("İ"))
}

test "a capital that its small letter doesn't lead back to is still a letter to learn from" {
  expect Model.learn([each("İ", "İİ", "ẞ")]).examples.size == 1
  expect Model.learn(["--"]) fails :no_examples

  request = Request { count: 1, length: :exactly(3) }
  expect texts(batch_of(request, Rules { distance: 0 }, ["İİ"], seed: 7)) == ["İİİ"]
}

test "a Greek example in capitals doesn't end names in σ" {
  examples = greek_towns + [each("ΡΟΔΟΣ", "Ροδος")]
  names = texts(batch_of(Request { count: 200 }, examples: examples, seed: 7))
  expect not names.any(name => name.ends_with("σ")) and digest(names) == "ac82499e419c3481"
}

test "a Greek name has the same score in capitals" {
  learned = Model.learn(greek_towns)
  score = learned.score(each("Βόλος", "βόλος", "ΒΌΛΟΣ"))
  expect score == learned.score("Βόλος") and score.to_fixed(2) == "0.61"
}
