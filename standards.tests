fn missed(name: Str, request: Request) -> Filter? { Standards(request).first_missed(name) }

// The numbers of words, up to 9, that a name is taken to have.
fn word_counts(name: Str) -> List<Int> {
  List
    .filled_by(9, n => n + 1)
    .filter(n => missed(name, Request { count: 1, words: :exactly(n) }) is none)
}

test word_counts {
  "Anna"                    => [1]
  "Anna Lloyd-Evans"        => [2]
  " Anna  O'Hara "          => [2]
  "Anna - Bo"               => [3]
  "A\tb\u{a0}c\u{3000}d\ne" => [5]
  "A\u{200b}b\u{feff}c"     => [1]
}

test "a range of words includes both of its ends" {
  request = Request { count: 1, words: :between(2, 3) }
  expect missed(each("a b", "a b c"), request) is none
  expect missed(each("a", "a b c d"), request) == :word_count
}

fn has_words_of_four(beginning: Str, middle: Str, ending: Str) -> Bool {
  request = Request { count: 1, beginning, ending, word_length: :exactly(4) }
  missed(unicode.nfc(beginning) + middle + unicode.nfc(ending), request) is none
}

test has_words_of_four {
  "", "Anna Mark", ""                     => true
  "", "Ann Mark", ""                      => false
  "", "Anna Marks", ""                    => false
  "", "Anna-Mark", ""                     => false
  "", "Anna\u{a0} A-Bo", ""               => true
  "Dr ", "Anna", " Jr"                    => true
  "Dr", " Anna", " Jr"                    => true
  "Dr", "ew", ""                          => true
  "Dr", "Anna", ""                        => false
  "Dr", "- Anna", ""                      => false
  "Dr A", "n", "na Jr"                    => true
  "", "Anna", "s Jr"                      => false
  "E\u{301} Jo", "s", "e\u{301} E\u{301}" => true
  "", "Jose", "\u{301}"                   => true
  "", "Josq\u{301}", ""                   => false
}

test "the number of words is blamed before their length" {
  request = Request { count: 1, words: :exactly(2), word_length: :between(2, 3) }
  expect missed("a", request) == :word_count and missed("a bb", request) == :word_length
  expect missed("aa bbb", request) is none
}
