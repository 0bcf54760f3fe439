import ./drafter { drafts }

fn outcome(request: Request) -> Text {
  _ = drafts(request, ["Yahoo!"]) catch e { return "{e}" }
  "drafted"
}

const spans_with_no_positive: List<Span> = [
  :exactly(0),
  :exactly(-1),
  :between(3, 2),
  :between(-4, 0),
  :between(Int.max_value(), Int.min_value()),
]

const spans_with_a_positive: List<Span> = [
  :exactly(1),
  :exactly(999),
  :between(0, 1),
  :between(2, 2),
  :between(Int.min_value(), Int.max_value()),
]

test "a length has to leave room for a letter" {
  length = each(Length.exactly(6), :exactly(-1), :between(2, 6), :between(9, 8))
  expect drafts(Request { count: 1, length, beginning: "Ash", ending: "ton" }) fails :no_room
}

test "a number of words has to allow a number above 0, even if no names are wanted" {
  count = each(0, 1)
  for words in spans_with_no_positive {
    expect outcome(Request { count, words }) == "the number of words allows no number above 0"
  }

  for words in spans_with_a_positive { expect outcome(Request { count, words }) == "drafted" }
}

test "a word length has to allow a number above 0" {
  for word_length in spans_with_no_positive {
    expect outcome(Request { count: 1, word_length }) == "the word length allows no number above 0"
  }

  for word_length in spans_with_a_positive {
    expect outcome(Request { count: 1, word_length }) == "drafted"
  }
}

test "a lowest score has to be a number from 0 to 1" {
  for lowest_score in [
    -1e-300,
    1.0 + F64.epsilon(),
    1.5,
    F64.infinity(),
    -F64.infinity(),
    0.0 / 0.0,
  ] {
    expect outcome(Request { count: 1, lowest_score })
      == "the lowest score isn't a number from 0 to 1"
  }

  for lowest_score in [-0.0, 0.0, 0.5, 1.0] {
    expect outcome(Request { count: 1, lowest_score }) == "drafted"
  }
}

test "of several things that are wrong with a request, the first is named" {
  var request = Request { count: 1, length: :exactly(1) }
  expect drafts(request, ["Yahoo!"]) fails :out_of_reach
  request.lowest_score = 1.5
  expect drafts(request, ["Yahoo!"]) fails :bad_lowest_score
  request.word_length = :exactly(0)
  expect drafts(request, ["Yahoo!"]) fails :bad_word_length
  request.words = :between(3, 2)
  expect drafts(request, ["Yahoo!"]) fails :bad_words
  request.ending = "o"
  expect drafts(request, ["Yahoo!"]) fails :no_room
}
