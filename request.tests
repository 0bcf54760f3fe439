import random
import ./helpers { towns }

fn drafts(request: Request, examples: [Text] = towns) -> List<Text> {
  learned = Model.learn(examples)
  drafter = Drafter(learned, request)
  var rng = random.new(1), names = List<Text>()
  for _ in 0..request.count { names.push(drafter.draft(learned, edit rng)) }
  names
}

// These are counted as README.md says, with accents joined.
fn lengths(request: Request, examples: [Text] = towns) -> List<Int> {
  Set.of(drafts(request, examples).map(name => unicode.nfc(name).char_count())).keys().sorted()
}

test "names have every length in the range, and no other" {
  expect lengths(Request { count: 100, length: :exactly(9) }) == [9]
  expect lengths(Request { count: 100, length: :between(5, 7) }) == [5, 6, 7]
  expect lengths(Request { count: 500 }) == [3, 4, 5, 6, 7, 8, 9, 10]
}

test "lengths like the examples' leave out whitespace, loose accents and what teaches nothing" {
  examples: List<Text> = [" aaa ", "a\u{301}aaaa", "-", "---------"]
  expect lengths(Request { count: 300 }, examples) == [3, 4, 5]
  expect lengths(Request { count: 300, ending: "a\u{301}" }, examples) == [3, 4, 5, 6]
  expect lengths(Request { count: 300, beginning: "aa", ending: "a" }, examples) == [4, 5, 6, 7, 8]
}

test "a beginning and an ending don't share letters, even where they could" {
  request = Request { count: 300, beginning: "Ab", ending: "ba" }
  expect drafts(Request { ..request, length: :exactly(each(3, 4)) }) fails :no_room
  expect lengths(Request { ..request, length: :between(1, 6) }, ["Aba", "Abba"]) == [5, 6]
}

test "a range can be as wide as an Int" {
  expect drafts(Request { count: 5, length: :between(Int.min_value(), Int.max_value()) }).size == 5
}

test "the beginning and the ending keep their case, and count toward the length" {
  request = Request { count: 50, length: :exactly(9), beginning: "McÉ", ending: "-ZÜ" }
  for name in drafts(request) {
    expect name.starts_with("McÉ") and name.ends_with("-ZÜ") and name.char_count() == 9
  }
}

test "an accent that was typed apart is joined to its letter" {
  [name] = drafts(Request { count: 1, length: :exactly(4), beginning: "E\u{301}" }) else panic("1")
  expect name.starts_with("É") and name.char_count() == 4
}

test "an ending can be longer than any example" {
  expect drafts(Request { count: 9, ending: "-on-the-Water" }).all(name => name.size > 13)
}

test "capitals follow the examples" {
  expect drafts(Request { count: 50 }).all(name => name[0] is 'A'..='Z')
  expect drafts(Request { count: 50, beginning: "New " }).all(name => name[4] is 'A'..='Z')
  expect drafts(Request { count: 50 }, ["ada", "bo"]).all(name => name == name.lower_ascii())
}

test "a length has to leave room for a letter" {
  length = each(Length.exactly(6), :exactly(-1), :between(2, 6), :between(9, 8))
  expect drafts(Request { count: 1, length, beginning: "Ash", ending: "ton" }) fails :no_room
}

test "a length that the examples can't finish in is refused" {
  expect drafts(Request { count: 1, length: :exactly(1) }, ["Yahoo!"]) fails :out_of_reach
}

type Extra = Int where 1 <= it <= 6

test "any text will do" (examples: List<Text>, beginning: Text, ending: Text, extra: Extra) {
  first = unicode.nfc(beginning)
  last = unicode.nfc(ending)
  length = first.char_count() + last.char_count() + extra
  request = Request { count: 3, length: :exactly(length), beginning, ending }
  for name in drafts(request, examples + ["Ely"]) {
    expect name.starts_with(first) and name.ends_with(last) and name.char_count() == length
  }
}
