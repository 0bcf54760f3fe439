import random
import ./chain { chain_of, context_of }

const lowered_towns = ["ashford", "bedford", "stafford", "ashton", "boston", "dover", "st ives"]

fn middles(
  habits: Chain,
  beginning: Str,
  ending: Str,
  fewest: Int,
  most: Int,
  count: Size = 200,
  finals: [Char] = [],
) -> List<Text> {
  from = context_of(habits, beginning)
  planned = plan(habits, from, ending.char_list(), fewest, most, finals) else return []
  var rng = random.new(1), grown = List<Text>()
  for _ in 0..count {
    grown.push(planned.grow(habits, edit rng).map(letter => "{letter}").join(""))
  }

  grown
}

test "every middle has the size that was asked for, however unlike the examples that is" {
  size = each(1, 2, 7, 30)
  grown =
    middles(chain_of(lowered_towns), each("", "ash", "zq"), each("", "ton", "ÿ"), size, size, 20)
  expect grown.size == 20 and grown.all(middle => middle.size == size)
}

test "the chances of a very long name don't round to zero" {
  expect middles(chain_of(["ab", "ba"], 1), "", "", 5000, 5000, 1)[0].size == 5000
}

test "a range with no real end is planned only as far as it matters" {
  planned = plan(chain_of(lowered_towns), chain.start, [], 1, Int.max_value()) else panic("no plan")
  expect 50 < planned.rows.size < 1000
}

test "there's no plan if no name can end in time" {
  expect plan(chain_of(["ab!"]), chain.start, [], 1, 1) is none
  expect plan(chain_of(["ab!"]), chain.start, [], 1, 2) is not none
}

test "a range with no real end is given up if no middle can reach the ending" {
  // Any number of apostrophes could lead to this ending, but only at the start of a name.
  habits = chain_of(["''a-"])
  expect plan(habits, chain.start, ['\''], 1, Int.max_value()) is not none
  expect plan(habits, context_of(habits, "a"), ['\''], 1, Int.max_value()) is none
}

test "a range with no real end is given up if a final letter stops every middle short" {
  // After an x, the only letter on offer is ς. The dashes could go on forever, but can't be
  // reached.
  habits = chain_of(["--ς"])
  expect plan(habits, context_of(habits, "x"), [], 1, Int.max_value(), ['ς']) is not none
  expect plan(habits, context_of(habits, "x"), [], 2, Int.max_value(), ['ς']) is none
}

test "a digit can follow a final letter, and so can a letter if the caller wrote the final one" {
  habits = chain_of(["ς", "a", "7"])
  grown = Set.of(middles(habits, "ς", "", 2, 2, 500, ['ς']))
  expect grown == Set.of(["aa", "aς", "a7", "7a", "7ς", "77", "ς7"])
}

test "a range is planned as far as the shortest middle, even if that needs every letter" {
  expect middles(chain_of(["a(.)!"]), "x", "", 1, 5, 1) == ["a(.)!"]
}

test "a middle carries on from the beginning" {
  grown = middles(chain_of(lowered_towns), "bo", "", 1, 9)
  expect grown.count(middle => middle.starts_with("s")) > 120
}

test "a middle leads into the ending" {
  // "ord" only ever follows f, but b, d and t get a share, as they come before an o too.
  expect middles(chain_of(lowered_towns), "", "ord", 1, 9).count(middle => middle.ends_with("f"))
    > 140
  expect middles(chain_of(lowered_towns), "", "", 1, 9).count(middle => middle.ends_with("f")) == 0
}

test "an ending that starts with a rare letter doesn't always follow the same one" {
  common = ["ashford", "boston", "ely", "bath"].repeat(20)
  grown = middles(chain_of(common + ["dover"]), "", "ville", 1, 9)
  expect grown.count(middle => not middle.ends_with("o")) > 100
}

test "a name never starts or ends with a space, or has two in a row" {
  grown = middles(chain_of(["a b", "b a", "ab b a"]), "", "", 1, 9, 1000)
  expect grown.all(middle => middle == middle.trim() and not middle.contains("  "))
}

// The plain way to grow a name, which takes no notice of how long it gets.
fn grow_blindly(habits: Chain, edit rng: Rng) -> Text {
  var name = "", id = chain.start
  loop {
    context = habits.contexts[id]
    if rng.chance(context.fallback_chance()) {
      id = context.shorter else panic("nothing to fall back on")
      continue
    }

    chances = context.followers.map((_, follower) => context.own_chance(follower.weight))
    end_chance = 1.0 - context.fallback_chance() - chances.sum()
    pick = rng.weighted(chances + [end_chance]) else panic("nothing follows")
    if pick == chances.size { return name }
    name.push_char(context.followers.key_at(pick))
    id = context.followers.value_at(pick).next
  }
}

test "planned names are as likely as blindly grown ones that happen to fit" {
  (examples, finals) = each((["ab", "abba", "baa", "b"], ""), (["aς", "ab7ς", "bς a", "ς"], "ς"))
  habits = chain_of(examples, 2)
  count = 10_000
  var rng = random.new(2), difference = Map<Text, Int>(), kept = 0
  while kept < count {
    name = grow_blindly(habits, edit rng)
    if not 2 <= name.char_count() <= 4 { continue }
    if ["ςa", "ςb", "ςς"].any(join => name.contains(join)) { continue }

    difference.increment(name)
    kept += 1
  }

  for name in middles(habits, "", "", 2, 4, count, finals.char_list()) {
    difference.get_or_insert(name, 0) -= 1
  }

  // Chance alone gives the commonest name a difference of about 60.
  expect difference.all((_, gap) => gap.abs() < 200)
}
