fn missed(name: Str, request: Request) -> Filter? { Standards(request).first_missed(name) }

// The numbers of words, up to 9, that a name is taken to have.
fn word_counts(name: Str) -> List<Int> {
  List
    .filled_by(9, n => n + 1)
    .filter(n => missed(name, Request { count: 1, words: :exactly(n) }) is none)
}

test word_counts {
  "Anna"                    => [1]
  "Anna Lloyd-Evans"        => [2]
  " Anna  O'Hara "          => [2]
  "Anna - Bo"               => [3]
  "A\tb\u{a0}c\u{3000}d\ne" => [5]
  "A\u{200b}b\u{feff}c"     => [1]
}

test "a range of words includes both of its ends" {
  request = Request { count: 1, words: :between(2, 3) }
  expect missed(each("a b", "a b c"), request) is none
  expect missed(each("a", "a b c d"), request) == :word_count
}
