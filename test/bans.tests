// Banned fragments, in whole batches.
import namesmith { Batch, Request, Rules }
import ../samples { english_towns, irish_surnames, people, readme_towns }
import ./batches { batch_of, shortfall_of, texts }

test "a banned fragment can't form across the beginning or the ending" {
  // These bans take nine names in ten, so the batch needs more attempts than most.
  request = Request { count: 40, beginning: "Bo", ending: "ord", max_attempts: 50_000 }
  unbanned = texts(batch_of(request))
  expect unbanned.any(name => name.starts_with("Bos"))
    and unbanned.any(name => name.ends_with("ford"))

  names = texts(batch_of(request, Rules { banned: ["BOS", "fo"] }))
  expect names.size == 40 and not names.any(name => name.contains("Bos") or name.contains("fo"))
}

test "a banned fragment inside the beginning gives an empty batch that blames the ban" {
  shortfall =
    shortfall_of(batch_of(Request { count: 2, beginning: "Mud" }, Rules { banned: ["ud"] }))
  expect shortfall.names.is_empty() and shortfall.top_filter() == :banned
  expect "{shortfall}" == "made 0 of 2 names in 200 attempts, of which 200 had a banned fragment"
}

test "a ban in small letters stops the capital too, whatever accent follows it" {
  // Unicode can join this line to a small h, but not to a capital.
  examples: List<Text> = ["H\u{331}olon", "H\u{331}adera", "Eilat", "Arad", "Ramla", "Lod"]
  names = texts(batch_of(Request { count: 50 }, Rules { banned: [each("H", "h")] }, examples))
  expect names.size == 50 and not names.any(name => name.contains("H"))
}

test "banning the examples keeps out a name that only adds to one, which no standard does" {
  request = Request { count: 200, ending: "bury", sayable: true, lowest_score: 0.25 }
  examples = english_towns
  unbanned = texts(batch_of(request, examples: examples))
  expect unbanned.any(name => examples.any(town => name.starts_with(town)))

  names = texts(batch_of(request, Rules { banned: examples }, examples))
  expect names.size == 200 and not names.any(name => examples.any(town => name.contains(town)))
}

// How a ban was typed, or read from a file.

fn batch_without(banned: List<Text>) -> Batch {
  batch_of(Request { count: 200 }, Rules { banned }, readme_towns)
}

test "a ban that was read with a byte order mark or a line's end still bans" {
  expect texts(batch_without([])).any(name => name.contains("ton"))
  expect batch_without([each("\u{feff}ton", "ton\r\n")]) == batch_without(["ton"])
}

test "a ban keeps its spaces, and bans nothing if it's only a byte order mark or a line's end" {
  expect batch_without([each("\u{feff}", "\r", " ton")]) == batch_without([])
}

test "a ban that ends in a space or a tab doesn't match the end of a name" {
  rules = Rules { banned: [each("", "hex ", "hex\t")] }
  expect texts(batch_of(Request { count: 5 }, rules, english_towns, seed: 7))
    == ["Citharter", "Barlbord", "Abanrich", "Aylkenhex", "Hexhard"]
}

test "a ban finds its fragment with another apostrophe, space or hyphen" {
  pasted_people = people.map(name => name.replace(" ", "\u{a0}"))
  (examples, count, typed, pasted) = each(
    (irish_surnames, 200, "o'neil", "o’neil"),
    (pasted_people, 500, "mary s", "mary\u{a0}s"),
    (people, 500, "d\u{2011}e", "d-e"),
  )

  names = texts(batch_of(Request { count }, Rules { banned: [typed] }, examples, seed: 7))
    .map(name => name.lower_ascii())
  expect names.size == count
  expect not names.any(name => name.contains(typed) or name.contains(pasted))
}
