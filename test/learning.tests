// What a model takes from its lists, as its batches and scores show.
import namesmith { Batch, Generator, Model, Request, Rules, Style }
import random
import ../samples { english_towns, greek_towns, japanese_towns, people, towns }
import ./batches { batch_of, scored, texts }

fn english_batch(before_first: Str) -> Batch {
  var examples = english_towns
  examples[0] = before_first + examples[0]
  batch_of(Request { count: 5000 }, Rules { distance: 0 }, examples)
}

test "a blend's names follow its weights" {
  styles = [
    Style { names: towns, weight: 3.0 },
    Style { names: ["Οία", "Άργος", "Πάτρα", "Βόλος"] },
  ]
  var smith = Generator(Model.blend(styles), Rules { distance: 0 }), rng = random.new(1)
  names = texts(smith.invent(Request { count: 200 }, edit rng))
  expect 20 < names.count(name => not name.bytes.is_ascii()) < 80
}

test "a beginning or an ending shifts a blend's shares, as README.md says" {
  blend = Model.blend([Style { names: people }, Style { names: greek_towns }])
  (beginning, ending, with_greek) = each(("", "", 71), ("Dr ", "", 44), ("", " Jr", 16))
  var smith = Generator(blend, Rules { distance: 0 }), rng = random.new(7)
  names = texts(smith.invent(Request { count: 200, beginning, ending }, edit rng))
  expect names.count(name => not name.bytes.is_ascii()) == with_greek
}

test "a seed keeps a blend's names and scores at a low order and a high one" {
  styles = [Style { names: english_towns }, Style { names: japanese_towns, weight: 2.0 }]
  order = each(1, 5)
  var smith = Generator(Model.blend(styles, order)), rng = random.new(7)
  expect scored(smith.invent(Request { count: 3 }, edit rng))
    == if order == 1 {
      ["Hizuryam 0.16", "Oyarira 0.12", "Caka 0.15"]
    } else {
      ["Hiyazaka 0.18", "Matsuy 0.29", "Wichester 0.35"]
    }
}

test "a list that's almost weightless can be the only way to a length" {
  // The heavy list has no consonant, so every way to a final y has a chance as small as the weight.
  weight = each(1e-100, 1e-300, 1e-320)
  styles = [Style { names: ["Ao!?"] }, Style { names: ["Xy"], weight }]
  var smith = Generator(Model.blend(styles), Rules { distance: 0 }), rng = random.new(1)
  batch = smith.invent(Request { count: 9, length: :exactly(2) }, edit rng)
  expect texts(batch).sorted() == ["Ay", "Oy"]
}

test "a byte order mark before the first example changes no name or score" {
  unmarked = english_batch("")
  expect unmarked is :full(_)
  for mark in ["\u{feff}", " \u{feff} "] { expect english_batch(mark) == unmarked }
}

test "a byte order mark doesn't change a text's score" {
  learned = Model.learn(english_towns)
  expect learned.score("\u{feff}Ashford") == learned.score("Ashford")
}
