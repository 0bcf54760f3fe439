// How invented letters meet each other, the beginning and the ending.
import namesmith { Filter, Model, Request, Rules }
import unicode
import ../samples { english_towns, greek_towns, hebrew_towns, people, readme_towns }
import ./batches { batch_of, digest, shortfall_of, texts }

fn names_after(beginning: Str, examples: [Text], seed: Int = 7) -> List<Text> {
  texts(batch_of(Request { count: 200, beginning }, Rules {}, examples, seed))
}

fn is_final(letter: Char) -> Bool {
  letter is 'ς' | '\u{5da}' | '\u{5dd}' | '\u{5df}' | '\u{5e3}' | '\u{5e5}'
}

// These names have nothing but letters, so a final one has to be the last.
fn has_final_inside(name: Str) -> Bool {
  all = name.char_list()
  all[..all.size - 1].any(is_final)
}

fn is_joined(name: Str) -> Bool { unicode.nfc(name) == name }

// A word break at the end of the beginning.

test "one example with a space doesn't take over a beginning that ends in one" {
  names = names_after("New ", english_towns + ["St Ives"], each(1..=10))
  expect names.size == 200 and names.count(name => name.starts_with("New I")) <= 30
}

test "one example with a small letter after its space doesn't take the next word's capital away" {
  names = names_after("New ", english_towns + ["Newcastle upon Tyne"])
  expect names.size == 200 and names.count(name => name[4] is 'a'..='z') <= 30
}

test "a seed keeps its names after a word break that every example has, or none" {
  doctors = names_after("Dr ", people)
  expect doctors[..2] == ["Dr Jarahompsone", "Dr Hughevan"]
  expect digest(doctors) == "4fd28d976ebab432"
  expect digest(names_after("New ", english_towns)) == "6bc12d62b9718893"
  expect digest(names_after("New-", english_towns + ["St Ives"])) == "95ea9dbdc3ecf5c0"
}

test "a seed keeps its names after a word break that only one example has" {
  expect names_after("New ", english_towns + ["St Ives"])[..3]
    == ["New Sord", "New Caster", "New Sham"]

  names = names_after("New ", english_towns + ["Newcastle upon Tyne"])
  expect names[..3] == ["New Tyne", "New Aston", "New Almon"]
  for at, name in names {
    expect (name[4] is 'a'..='z') == [42, 82, 95, 140].has(at + 1)
  }
}

test "a dash that no example has starts a new word, but a tab doesn't" {
  expect names_after("New–", english_towns)[..3] == ["New–Civerne", "New–Warwick", "New–Cam"]
  expect names_after("New\t", english_towns)[..3] == ["New\tewhitby", "New\taxton", "New\tgth"]
}

test "a text's score goes by the one example that has its space, whatever that one's share" {
  learned = Model.learn(english_towns + ["St Ives"])
  expect learned.score("New Ives") == 0.0934295441736768
  expect learned.score("New Ashford") == 0.09665646369519938
}

// No word break before the ending.

test "an ending is attached whatever its case, unless it brings its own space" {
  ending = each("son", "Smith", " Smith")
  names = texts(batch_of(Request { count: 1000, ending }, examples: people))
  expect names.size == 1000
  for name in names {
    expect name.strip_suffix(ending) is some(rest)
      and not rest.ends_with(" ")
      and not rest.ends_with("-")
  }
}

test "a space can't be the only invented letter before an ending, and uses up no attempts" {
  request = Request { count: 30, length: :exactly(11), beginning: "Mary", ending: "Wilson" }
  batch = batch_of(request, Rules { distance: 0 }, people)
  expect not texts(batch).has("Mary Wilson") and shortfall_of(batch).attempts == 3000
  expect shortfall_of(batch).rejections == Map.of_pairs([(Filter.repeat, 3000 - texts(batch).size)])
}

test "a seed keeps its names before an ending, if the examples have no word break" {
  framed = Request { count: 3, length: :between(8, 11), beginning: "Wé", ending: "by" }
  expect texts(batch_of(framed, examples: readme_towns))
    == ["Wérnhitby", "Wérntonbyby", "Wérdorkinby"]
}

// Final letters, such as ς.

test "a final letter can end a name, but doesn't turn up inside one" {
  names = texts(batch_of(Request { count: 150 }, examples: each(greek_towns, hebrew_towns)))
  expect names.size == 150 and not names.any(name => has_final_inside(name))
  expect names.any(name => name.chars.last() is some(last) and is_final(last))
}

test "an ending doesn't follow a final letter" {
  names = texts(batch_of(Request { count: 100, ending: "χώρι" }, examples: greek_towns))
  expect names.size == 100 and not names.any(name => has_final_inside(name))
}

test "a seed keeps its names if ς is written as a capital, or an example has it inside a word" {
  in_capitals: List<Text> = ["ΒΟΛΟΣ", "ΠΑΤΡΑ", "ΛΑΡΙΣΑ", "Άργος"]
  expect texts(batch_of(Request { count: 4 }, examples: in_capitals))
    == ["ΛΑΡΓΟΣ", "ΛΑΡΡΑ", "ΆΡΙΣΑ", "ΆΡΓΡΑ"]

  // The only Σ that these have is the capital of ς.
  framed = Request { count: 20, ending: "ΧΩΡΙ" }
  names = texts(batch_of(framed, examples: ["ΠΑΤΡΑ", "ΚΑΒΑΛΑ", "Άργος"]))
  expect names.any(name => name.ends_with("ΣΧΩΡΙ"))

  with_one_inside: List<Text> = ["Βόλος", "Πάτρα", "Λάρισα", "Άργοςπολη"]
  expect texts(batch_of(Request { count: 4 }, examples: with_one_inside))
    == ["Άργολη", "Άργος", "Βόλοςπολη", "Λάρισολη"]
}

// Accents that would join a letter.

test "an ending's accent doesn't shorten a name by joining an invented letter" {
  // Of the letters that the towns end in, only d can't be joined to this accent.
  request = Request { count: 20, length: :exactly(10), ending: "\u{301}s" }
  names = texts(batch_of(request))
  expect names.size == 20 and names.all(name => is_joined(name) and name.char_count() == 10)
}

test "a capital doesn't shorten a name by joining an accent that its small letter can't" {
  // This is how most programs lower "İzmir".
  examples: List<Text> = ["i\u{307}zmir", "Ali", "Bolu", "Van"]
  names =
    texts(batch_of(Request { count: 50, length: :exactly(5) }, Rules { distance: 0 }, examples))
  expect names.size == 50 and names.all(name => is_joined(name) and name.char_count() == 5)
}

test "an ending that would join every name gives an empty batch that says so" {
  // A Korean final consonant becomes part of the syllable before it.
  request = Request { count: 2, length: :exactly(5), ending: "\u{11ab}" }
  shortfall = shortfall_of(batch_of(request, examples: ["가나", "다라", "마나"]))
  expect shortfall.top_filter() == :unjoined
  expect "{shortfall}"
    == "made 0 of 2 names in 200 attempts, of which 200 had letters that would join into one"
}
