import random
import ./helpers { pieces_of, spelled }
import ./request { Length }
import ./samples { towns }

pub fn drafts(request: Request, examples: [Text] = towns) -> List<Text> {
  request.validate()
  learned = Model.learn(examples)
  drafter = Drafter(learned, request)
  var rng = random.new(1), names = List<Text>()
  for _ in 0..request.count { names.push(drafter.draft(learned, edit rng)) }
  names
}

// These are counted as README.md says, with accents joined.
fn lengths(request: Request, examples: [Text] = towns) -> List<Int> {
  Set.of(drafts(request, examples).map(name => unicode.nfc(name).char_count())).keys().sorted()
}

test "names have every length in the range, and no other" {
  expect lengths(Request { count: 100, length: :exactly(9) }) == [9]
  expect lengths(Request { count: 100, length: :between(5, 7) }) == [5, 6, 7]
  expect lengths(Request { count: 500 }) == [3, 4, 5, 6, 7, 8, 9, 10]
}

test "lengths like the examples' leave out whitespace, loose accents and what teaches nothing" {
  examples: List<Text> = [" aaa ", "a\u{301}aaaa", "-", "---------"]
  expect lengths(Request { count: 300 }, examples) == [3, 4, 5]
  expect lengths(Request { count: 300, ending: "a\u{301}" }, examples) == [3, 4, 5, 6]
  expect lengths(Request { count: 300, beginning: "aa", ending: "a" }, examples) == [4, 5, 6, 7, 8]
}

test "a beginning and an ending don't share letters, even where they could" {
  request = Request { count: 300, beginning: "Ab", ending: "ba" }
  expect drafts(Request { ..request, length: :exactly(each(3, 4)) }) fails :no_room
  expect lengths(Request { ..request, length: :between(1, 6) }, ["Aba", "Abba"]) == [5, 6]
}

test "a range can be as wide as an Int" {
  expect drafts(Request { count: 5, length: :between(Int.min_value(), Int.max_value()) }).size == 5
}

test "the beginning and the ending keep their case, and count toward the length" {
  request = Request { count: 50, length: :exactly(9), beginning: "McÉ", ending: "-ZÜ" }
  for name in drafts(request) {
    expect name.starts_with("McÉ") and name.ends_with("-ZÜ") and name.char_count() == 9
  }
}

test "an accent that was typed apart is joined to its letter" {
  [name] = drafts(Request { count: 1, length: :exactly(4), beginning: "E\u{301}" }) else panic("1")
  expect name.starts_with("É") and name.char_count() == 4
}

test "an ending can be longer than any example" {
  expect drafts(Request { count: 9, ending: "-on-the-Water" }).all(name => name.size > 13)
}

test "capitals follow the examples" {
  expect drafts(Request { count: 50 }).all(name => name[0] is 'A'..='Z')
  expect drafts(Request { count: 50, beginning: "New " }).all(name => name[4] is 'A'..='Z')
  expect drafts(Request { count: 50 }, ["ada", "bo"]).all(name => name == name.lower_ascii())
}

test "a length that the examples can't finish in is refused" {
  expect drafts(Request { count: 1, length: :exactly(1) }, ["Yahoo!"]) fails :out_of_reach
}

type Extra = Int where 1 <= it <= 6

test "drafts have the shape that was asked for, from any examples, beginning and ending" (
  examples: List<Text>,
  beginning: Text,
  ending: Text,
  extra: Extra,
) {
  first = unicode.nfc(beginning)
  last = unicode.nfc(ending)
  length = first.char_count() + last.char_count() + extra
  request = Request { count: 3, length: :exactly(length), beginning, ending }
  for name in drafts(request, examples + ["Ely"]) {
    expect name.starts_with(first) and name.ends_with(last) and name.char_count() == length
  }
}

test "no word break of any script is invented just before an ending" {
  for code in 0..0x2_0000 {
    mark = Char.of(u32(code)) else continue
    if not mark.is_space() and unicode.category(mark) != :dash_punctuation { continue }

    examples: List<Text> = ["Ann{mark}Bo", "Al{mark}Bo"]
    names = drafts(Request { count: 20, ending: "Bo" }, examples)
    expect not names.any(name => name.ends_with(unicode.nfc("{mark}Bo")))
  }
}

test "no letter of any alphabet follows a final letter, though a space or a hyphen can" {
  last = each("ς", "\u{5da}", "\u{5dd}", "\u{5df}", "\u{5e3}", "\u{5e5}")
  other = each("α", "\u{5d0}", "z", "ж", "明")
  examples: List<Text> = ["{other}{last}", "{other}{last} {other}", "{other}{last}-{other}"]
  ending = each("", "Z", "\u{5d1}")
  names = drafts(Request { count: 60, length: :between(3, 9), ending }, examples)
  followers =
    names.flat_map(name => name.split_text(last)[1..].filter_map(rest => rest.chars.first()))
  expect Set.of(followers) == Set.of([' ', '-'])
}

test "a final letter is only let off by a learned example that has it before a letter" {
  weight = each(0.0, 1.0)
  learned =
    Model.blend([model.Style { names: ["aς", "aם"] }, model.Style { names: ["ςa"], weight }])
  request = Request { count: 1, length: :exactly(2), ending: "z" }
  if weight == 0.0 {
    expect Drafter(learned, request) fails :out_of_reach
    return
  }

  drafter = Drafter(learned, request)
  var rng = random.new(1), names = Set<Text>()
  for _ in 0..50 { names.add(drafter.draft(learned, edit rng)) }
  expect names == Set.of(["az", "ςz"])
}

const sigma_pieces = pieces_of("ΣΣαz明 -7'")

type SigmaPiece = Int where 0 <= it < 9
type SigmaWord = List<SigmaPiece> where it.size <= 4
type SigmaWords = List<SigmaWord> where it.size <= 3

// Writes each Σ as σ, and then mends those that are between a letter and anything else.
fn in_small_letters(text: Str) -> Text {
  var small = text.replace("Σ", "σ") + "."
  for before in "σαz明".chars {
    for after in " -7'.".chars {
      small = small.replace("{before}σ{after}", "{before}ς{after}")
    }
  }

  copy small.trim_suffix(".")
}

test "a Σ counts as the small letter that would be written there" (
  words: SigmaWords,
  text: SigmaWord,
) {
  examples = words.map(word => spelled(word, sigma_pieces)) + ["ασα", "αzς", "zς α"]
  small_examples = examples.map(example => in_small_letters(example))
  capitals = spelled(text, sigma_pieces)
  score = Model.learn(examples).score(capitals)
  expect score == Model.learn(small_examples).score(in_small_letters(capitals))

  // An ending comes after a letter, and a beginning may well go on with one.
  small_ending = in_small_letters("α" + capitals).trim_prefix("α")
  for (request, small) in [
    (Request { count: 20, ending: capitals }, Request { count: 20, ending: small_ending }),
    (
      Request { count: 20, beginning: capitals },
      Request { count: 20, beginning: capitals.replace("Σ", "σ") },
    ),
  ] {
    expect drafts(request, examples).map(name => unicode.upper(name))
      == drafts(small, small_examples).map(name => unicode.upper(name))
  }
}

// How many of 1,000 drafts go on from the beginning with a bracket. No word starts with one unless
// an example with that word break says so.
fn brackets_after(styles: [model.Style], request: Request) -> Int {
  learned = Model.blend(styles)
  drafter = Drafter(learned, request)
  var rng = random.new(1), found = 0
  for _ in 0..1000 {
    name = drafter.draft(learned, edit rng)
    if name.starts_with(unicode.nfc(request.beginning) + "(") { found += 1 }
  }

  found
}

type Quarters = Int where 0 <= it <= 4
type Weight = Int where 1 <= it <= 3
type Mixes = List<(Quarters, Weight)> where 1 <= it.size <= 3
type Mark = Int where 0 <= it < 6

test "the examples with a word break decide what follows it as often as their share" (
  mixes: Mixes,
  mark_at: Mark,
  is_short: Bool,
  has_ending: Bool,
) {
  mark = [" ", "\u{a0}", "\u{2000}", "\t", "-", "–"][mark_at]
  var styles = List<model.Style>(), with_break = 0, total = 0
  for at, (quarters, weight) in mixes {
    // There are enough that they seldom fall back. Having the break twice earns no more of a share.
    names = List<Text>.filled(quarters, "Ab{mark}(o{mark}(o") + List.filled(4 - quarters, "Bababo")
    styles.push(model.Style { names: names.repeat(50 * (at + 1)), weight: F64(weight) })
    with_break += quarters * weight
    total += 4 * weight
  }

  // A short length or this ending suits those examples far better than the rest.
  ending = if has_ending { "o" } else { "" }
  length: Length = if is_short { :exactly(6) } else { :between(6, 12) }
  found = brackets_after(styles, Request { count: 1, length, beginning: "New{mark}", ending })
  expect (found - 1000 * with_break / total).abs() <= 60
}

test "the examples with a word break always decide if no other start reaches the length" {
  request = Request { count: 20, length: :exactly(3), beginning: "X " }
  expect drafts(request, ["a !", "ab?", "ba?"]).all(name => name == "X !")
}

// A plain version of which names can be drafted, from these few letters.
const alphabet = "abςם"
const free_letters = alphabet + "7"
const word_breaks = " -"
const few_letters = free_letters + word_breaks + "'"

// `before` is none at the start of a name, and `after` is none at its end.
fn has_pair(examples: [Text], before: Char?, after: Char?) -> Bool {
  for example in examples {
    all = example.char_list()
    for at in 0..=all.size {
      if all.get(at - 1) == before and all.get(at) == after { return true }
    }
  }

  false
}

fn can_follow(examples: [Text], before: Char?, letter: Char) -> Bool {
  is_known = examples.any(example => example.chars.has(letter))
  has_pair(examples, before, letter) or (is_known and free_letters.chars.has(letter))
}

fn strands_a_final(examples: [Text], invented: Char, next: Char) -> Bool {
  "ςם".chars.has(invented)
    and alphabet.chars.has(next)
    and not alphabet.chars.any(letter => has_pair(examples, invented, letter))
}

fn can_finish(examples: [Text], last: Char, ending: Str) -> Bool {
  first = ending.chars.first() else return has_pair(examples, last, none)
  if word_breaks.chars.has(last) or strands_a_final(examples, last, first) { return false }
  can_follow(examples, last, first) or has_pair(examples, last, none)
}

fn possible_names(examples: [Text], beginning: Str, ending: Str, extra: Int) -> List<Text> {
  var starts: List<Text> = [beginning]
  for left in reverse 0..extra {
    var longer = List<Text>()
    for start in starts {
      for letter in few_letters.chars {
        before = start.chars.last()
        if not can_follow(examples, before, letter) { continue }
        if start != beginning and before is some(last) and strands_a_final(examples, last, letter) {
          continue
        }

        if left > 0 or can_finish(examples, letter, ending) { longer.push("{start}{letter}") }
      }
    }

    starts = longer
  }

  starts.map(start => start + ending)
}

type Pick = Int where 0 <= it < 8
type Word = List<Pick> where it.size <= 4
type Words = List<Word> where 1 <= it.size <= 3
type Affix = List<Pick> where it.size <= 2

test "every draft is joined soundly, and a length is out of reach only if none could be" (
  words: Words,
  frame: (Affix, Affix),
) {
  pieces = pieces_of(few_letters)
  examples: List<Text> = words.map(word => copy spelled(word, pieces).trim())
  taught = examples.filter(example => example.chars.any(letter => free_letters.chars.has(letter)))
  if taught.is_empty() { return }

  (beginning, ending) = (spelled(frame.0, pieces), spelled(frame.1, pieces))
  for extra in 1..=3 {
    length = beginning.char_count() + extra + ending.char_count()
    request = Request { count: 30, length: :exactly(length), beginning, ending }
    possible = possible_names(taught, beginning, ending, extra)
    if possible.is_empty() {
      expect drafts(request, examples) fails :out_of_reach
    } else {
      expect drafts(request, examples).all(name => possible.has(name))
    }
  }
}
