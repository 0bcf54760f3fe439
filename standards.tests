import ./model { Style }

fn missed(name: Str, request: Request) -> Filter? {
  learned = Model.learn(["Ava"])
  Standards(learned, request).first_missed(learned, name)
}

// The numbers of words, up to 9, that a name is taken to have.
fn word_counts(name: Str) -> List<Int> {
  List
    .filled_by(9, n => n + 1)
    .filter(n => missed(name, Request { count: 1, words: :exactly(n) }) is none)
}

test word_counts {
  "Anna"                    => [1]
  "Anna Lloyd-Evans"        => [2]
  " Anna  O'Hara "          => [2]
  "Anna - Bo"               => [3]
  "A\tb\u{a0}c\u{3000}d\ne" => [5]
  "A\u{200b}b\u{feff}c"     => [1]
}

test "a range of words includes both of its ends" {
  request = Request { count: 1, words: :between(2, 3) }
  expect missed(each("a b", "a b c"), request) is none
  expect missed(each("a", "a b c d"), request) == :word_count
}

fn has_words_of_four(beginning: Str, middle: Str, ending: Str) -> Bool {
  request = Request { count: 1, beginning, ending, word_length: :exactly(4) }
  missed(unicode.nfc(beginning) + middle + unicode.nfc(ending), request) is none
}

test has_words_of_four {
  "", "Anna Mark", ""                     => true
  "", "Ann Mark", ""                      => false
  "", "Anna Marks", ""                    => false
  "", "Anna-Mark", ""                     => false
  "", "Anna\u{a0} A-Bo", ""               => true
  "Dr ", "Anna", " Jr"                    => true
  "Dr", " Anna", " Jr"                    => true
  "Dr", "ew", ""                          => true
  "Dr", "Anna", ""                        => false
  "Dr", "- Anna", ""                      => false
  "Dr A", "n", "na Jr"                    => true
  "", "Anna", "s Jr"                      => false
  "E\u{301} Jo", "s", "e\u{301} E\u{301}" => true
  "", "Jose", "\u{301}"                   => true
  "", "Josq\u{301}", ""                   => false
}

test "the number of words is blamed before their length" {
  request = Request { count: 1, words: :exactly(2), word_length: :between(2, 3) }
  expect missed("a", request) == :word_count and missed("a bb", request) == :word_length
  expect missed("aa bbb", request) is none
}

test "the word length is blamed before a cluster" {
  request = Request { count: 1, word_length: :exactly(3), sayable: true }
  expect missed("Glbury", request) == :word_length and missed("Glb", request) == :unsayable
}

test "every list with a weight above 0 lends its clusters, however light it is" {
  weight = each(0.0, 1e-320, 1.0)
  learned =
    Model.blend([Style { names: ["Ava"], weight: 1e300 }, Style { names: ["Nash"], weight }])
  verdict = Standards(learned, Request { count: 1, sayable: true }).first_missed(learned, "Ash")
  expect (verdict is none) == (weight > 0.0)
}

test "how an accent was typed doesn't change a cluster or its place" {
  learned = Model.learn([each("Éçka", " E\u{301}c\u{327}ka\r")])
  standards = Standards(learned, Request { count: 1, sayable: true })
  expect standards.first_missed(learned, each("Óçko", "O\u{301}c\u{327}ko")) is none
  expect standards.first_missed(learned, "Ocko") == :unsayable
}

test "a cluster is blamed before the score" {
  request = Request { count: 1, sayable: true, lowest_score: 1.0 }
  expect missed("Glava", request) == :unsayable and missed("Lava", request) == :low_score
}

test "a score that's just the lowest is good enough, and the next one down isn't" {
  score = Model.learn(["Ava"]).score("Vava")
  expect missed("Vava", Request { count: 1, lowest_score: score }) is none
  expect missed("Vava", Request { count: 1, lowest_score: F64.from_bits(score.bits() + 1) })
    == :low_score
}
