import ./helpers { pieces_of, plain_distance, spelled }

// The least distance at which a set of just `word` has something near `query`.
fn distance_found(word: Str, query: Str) -> Size {
  var words = Words(), distance: Size = 0
  words.add(word.char_list())
  while not words.has_near(query.char_list(), distance) { distance += 1 }
  distance
}

test distance_found {
  "bath", "bath"      => 0
  "bath", "both"      => 1
  "bath", "bat"       => 1
  "bath", "abath"     => 1
  "bath", "baht"      => 2
  "kitten", "sitting" => 3
  "", "ely"           => 3
  "ely", ""           => 3
  "josé", "jose"      => 1
}

expect not Words().has_near([], 9)

const pieces = pieces_of("abc")

type Piece = Int where 0 <= it < 3
type Word = List<Piece> where it.size <= 7
type Distance = Int where 0 <= it <= 4

test "the search agrees with measuring every word" (
  added: List<Word>,
  query: Word,
  distance: Distance,
) {
  wanted = spelled(query, pieces).char_list()
  var words = Words(), is_near = false
  for word in added {
    spelling = spelled(word, pieces).char_list()
    words.add(spelling)
    if plain_distance(spelling, wanted) <= distance { is_near = true }
    expect words.has_near(wanted, distance) == is_near
  }
}

test "a search doesn't follow a very long word to its end" {
  var words = Words()
  words.add(List.filled(200_000, 'a'))
  expect not words.has_near(['a', 'a'], 2)
}
