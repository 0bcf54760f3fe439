import unicode
import ./helpers { is_about }

const fords_and_tons: List<Text> = [
  "Ashford", "Bedford", "Bradford", "Stafford", "Ashton", "Boston",
]

const islands: List<Text> = ["Oahu", "Maui", "Kauai", "Lanai", "Molokai"]

fn blend_of(ford_weight: F64, island_weight: F64) -> Model {
  Model.blend([
    Style { names: fords_and_tons, weight: ford_weight },
    Style { names: islands, weight: island_weight },
  ])
}

test "a name scores higher the more like the examples it is" {
  model = Model.learn(fords_and_tons)
  expect model.score("Ashford") > model.score("Bosford") > model.score("Drofhsa")
  expect model.score("Drofhsa") > model.score("Qüxyl")
}

test "a score ignores case, and the whitespace around a name" {
  model = Model.learn(fords_and_tons)
  expect model.score(" ASHFORD\n") == model.score("Ashford")
}

test "any text has a score above 0 and up to 1" (examples: List<Text>, name: Text) {
  expect 0.0 < Model.learn(examples + ["a"]).score(name) <= 1.0
}

test "the heavier list's names are the more typical" {
  expect blend_of(9.0, 1.0).score("Bosford") > blend_of(1.0, 9.0).score("Bosford")
  expect blend_of(9.0, 1.0).score("Kanai") < blend_of(1.0, 9.0).score("Kanai")
}

test "only the ratio of the weights matters" {
  scale = each(1e-300, 100.0, 5e307)
  expect is_about(blend_of(3.0 * scale, scale).score("Maford"), blend_of(3.0, 1.0).score("Maford"))
}

test "a list's share goes by its weight, and not by its size" {
  many = Style { names: List<Text>.filled(900, "a"), weight: 1.0 }
  few = Style { names: List<Text>.filled(100, "b"), weight: 3.0 }
  chance = Model.blend([many, few]).chain.letter_chance(chain.start, 'b')
  expect is_about(chance, 0.75)
}

test "a list with no weight teaches nothing" {
  expect blend_of(2.0, 0.0).score("Maui") == Model.learn(fords_and_tons).score("Maui")
}

test "a list with no weight has no say in the lengths" {
  expect (blend_of(1.0, 0.0).shortest, blend_of(1.0, 0.0).longest) == (6, 8)
  expect (blend_of(0.0, 1.0).shortest, blend_of(0.0, 1.0).longest) == (4, 7)
  expect (blend_of(1.0, 1.0).shortest, blend_of(1.0, 1.0).longest) == (4, 8)
}

test "a weight too small to count is like none" {
  expect blend_of(1e300, 1e-300).score("Maui") == Model.learn(fords_and_tons).score("Maui")
}

test "a weight too small to count has no say in the lengths, and can't be all that's learned" {
  expect (blend_of(1e300, 1e-300).shortest, blend_of(1e300, 1e-300).longest) == (6, 8)

  styles = [Style { names: ["--"], weight: 1e300 }, Style { names: islands, weight: 1e-300 }]
  expect Model.blend(styles) fails :no_examples
}

test "blank examples change nothing" {
  expect Model.learn(fords_and_tons + ["", " ", "--"]).score("Aston")
    == Model.learn(fords_and_tons).score("Aston")
}

test "there has to be something to learn from" {
  expect Model.learn([]) fails :no_examples
  expect Model.learn(["", " - "]) fails :no_examples
  expect blend_of(0.0, 0.0) fails :no_examples
}

test "a weight has to be finite, and can't be negative" {
  expect blend_of(1.0, each(-1.0, F64.infinity(), 0.0 / 0.0)) fails :bad_weight(1)
}

expect "{LearnError.bad_weight(1)}" == "the weight of styles[1] is negative or isn't finite"

// An example is an x and then one letter for each Bool, which says whether it's a capital. `times`
// repeats a list's examples, so that lists of many sizes tie.
type Cases = List<Bool> where it.size <= 5
type Ballots = List<Cases> where 1 <= it.size <= 3
type Tenths = Int where 1 <= it <= 3
type Times = Int where 1 <= it <= 10
type Voters { examples: Ballots, tenths: Tenths, times: Times }
type Election = List<Voters> where 1 <= it.size <= 3

test "each example has one vote at a place, and a tie gives small letters" (lists: Election) {
  // The marks put each of those letters inside a word, or else after a space or an apostrophe.
  mark = each("", " ", "'")
  var styles = List<Style>(), lead = 0
  for list in lists {
    names = list.examples.map(cases => {
      "x" + cases.map(is_capital => mark + if is_capital { "A" } else { "a" }).join("")
    })

    styles.push(Style { names: names.repeat(list.times), weight: F64(list.tenths) / 10.0 })

    // Sixtieths of a weight are whole numbers, so this count is exact.
    for cases in list.examples {
      vote = cases.sum(is_capital => if is_capital { 1 } else { -1 }).sign()
      lead += vote * list.tenths * 6 / list.examples.size
    }
  }

  place = capitals.place_after_beginning("x{mark}")
  expect Model.blend(styles).capitals.write(place, ['b']) == if lead > 0 { "B" } else { "b" }
}

test "rounding doesn't break a tie between lists of any sizes, but the lightest list can" {
  tie_breaker = each(0.0, 1e-12)
  for size in 1..=30 {
    styles = [
      Style { names: List<Text>.filled(size, "AB"), weight: 0.1 },
      Style { names: List<Text>.filled(7, "AB"), weight: 0.2 },
      Style { names: List<Text>.filled(31 - size, "Ab"), weight: 0.3 },
      Style { names: ["AB"], weight: tie_breaker },
    ]

    expect Model.blend(styles).capitals.write(:in_word, ['b'])
      == if tie_breaker > 0.0 { "B" } else { "b" }
  }
}

// This takes in what the letter lends to the fallback, as well as what follows it.
fn score_of_three(letter: Char) -> F64 {
  Model.learn(["{letter}".repeat(2)]).score("{letter}".repeat(3))
}

test "every capital and small letter is learned as É or Ç is, even if it has no other case" {
  for code in 0..0x2_0000 {
    letter = Char.of(u32(code)) else continue
    is_cased = unicode.category(letter) is :uppercase_letter | :titlecase_letter | :lowercase_letter

    // Σ is learned as two letters, σ and ς.
    if not is_cased or letter == 'Σ' { continue }

    like = if letters.kind(letter) == :vowel { 'É' } else { 'Ç' }
    expect score_of_three(letter) == score_of_three(like)
  }
}
