// Batches that come back as user names.
import namesmith { Batch, Filter, Generator, Model, Request, Rules, Style }
import random
import ../samples { english_towns, kanji_cities, people }
import ./batches { batch_of, digest, distance_between, shortfall_of, texts }

const test_users = Request {
  count: 5,
  words: :exactly(2),
  word_length: :between(4, 8),
  sayable: true,
}

fn user_batch(request: Request, examples: [Text] = people, rules: Rules = Rules {}) -> Batch {
  batch_of(Request { ..request, user_names: true }, rules, examples, seed: 7)
}

fn scores(batch: Batch) -> List<F64> { batch.names_so_far().map(name => name.score) }

// How they're written, and what goes by the person.

test "a seed gives the same people as user names, with the same scores" {
  user_names = user_batch(test_users)
  usual = batch_of(test_users, examples: people, seed: 7)
  expect texts(user_names)
    == ["susarkwright", "sarahsmighus", "marahwrites", "marysmilen", "areterysmith"]
  expect texts(usual)
    == ["Susark Wright", "Sarah Smighus", "Marah Writes", "Mary Smilen", "Aretery Smith"]
  expect scores(user_names) == scores(usual)
}

test "user names are for one batch, and each name is listed as it came back" {
  var smith = Generator(Model.learn(people)), rng = random.new(7)
  user_names = texts(smith.invent(Request { ..test_users, user_names: true }, edit rng))
  usual = texts(smith.invent(Request { ..test_users, count: 3 }, edit rng))
  expect usual == ["Susan Ston", "Helen Thon", "Mary Smighes"]
  expect user_names == texts(user_batch(test_users)) and smith.given() == user_names + usual
}

test "a user name's length counts the space that was dropped" {
  expect texts(user_batch(Request { ..test_users, count: 3, length: :exactly(12) }))
    == ["annarkstone", "karyloyd-es", "peterenjone"]
}

test "a user name's standards go by the words that it had" {
  request = Request {
    count: 3,
    beginning: "Dr ",
    ending: " Jr",
    words: :exactly(4),
    word_length: :between(4, 8),
  }

  expect texts(user_batch(request))
    == ["drwrilenthelsonjr", "drjomarkstoneterjr", "drjonsanwiteterjr"]
}

test "a user name's beginning and ending lose only their whitespace and capitals" {
  request = Request { count: 2, beginning: "Émile\u{a0}", ending: " O'Neil-Day 2" }
  expect texts(user_batch(request)) == ["émilestonelono'neil-day2", "émilejono'neil-day2"]
}

test "towns can be user names, and a script with no capitals is left as it is" {
  expect texts(user_batch(Request { count: 5 }, english_towns))
    == ["citharter", "barlbord", "abanrich", "aylkenhex", "hexhard"]

  batch = user_batch(Request { count: 30 }, kanji_cities, Rules { distance: 0 })
  expect batch is :full(_)
  expect batch == batch_of(Request { count: 30 }, Rules { distance: 0 }, kanji_cities, seed: 7)
}

test "an accent that only joins a small letter costs no person, and is joined" {
  request = Request { count: 20, beginning: "J\u{30c}" }
  usual = texts(batch_of(request, examples: people, seed: 7))
  expect usual.size == 20
  expect texts(user_batch(request))
    == usual.map(name => name.replace("J\u{30c}", "\u{1f0}").replace(" ", "").lower_ascii())
}

test "a request for user names comes back empty, or fails, as any other would" {
  request = Request { count: 20, beginning: "Dr ", ending: " Jr", words: :exactly(1) }
  shortfall = shortfall_of(user_batch(request))
  expect shortfall.names.is_empty() and shortfall.attempts == 2000
  expect shortfall.rejections == Map.of_pairs([(Filter.word_count, 2000)])
  expect user_batch(Request { ..request, length: :exactly(6) }) fails :no_room
}

test "a short batch's names are user names too" {
  request = Request { count: 10, length: :exactly(4), beginning: "X " }
  batch = user_batch(request, ["Aabb", "Bbaa"], Rules { distance: 0 })
  expect batch is :short(_) and texts(batch).sorted() == ["xaa", "xab", "xba", "xbb"]
}

// The rules on bans and copies hold for them too.

test "dropping a space doesn't let a banned fragment into a user name" {
  request = Request { count: 200 }
  rules = Rules { banned: ["ysm"] }
  expect texts(batch_of(request, rules, people, seed: 7)).any(name => name.contains("y Sm"))

  user_names = texts(user_batch(request, people, rules))
  expect user_names.size == 200 and not user_names.any(name => name.contains("ysm"))
}

test "no two people share a user name, even in a run that carries on from another" {
  examples: List<Text> = ["Ab Ba", "A Bab", "Abba"]
  request = Request { count: 15, length: :between(4, 9), max_attempts: 20_000 }
  first = texts(user_batch(request, examples, Rules { distance: 0 }))
  second = texts(user_batch(request, examples, Rules { distance: 0, taken: first }))
  expect first.size == 15 and second.size == 15
  expect Set.of(first + second + ["abba"]).size == 31
}

test "an example's own user name isn't given out" {
  batch =
    user_batch(Request { count: 3 }, ["Mary Ann Smith", "Maryann Jones"], Rules { distance: 0 })
  expect texts(batch) == ["maryannanes", "maryaryanns", "maryaryannes"]
}

test "no user name is near an example's own, and a seed keeps the names before such an attempt" {
  user_names = texts(user_batch(Request { count: 5000 }))
  expect user_names.size == 5000 and not user_names.has("peterjonhes")
  expect digest(user_names[..1280]) == "91cd25ebf23df296" and user_names[1280] == "hesanwright"
  for person in people {
    expect user_names.all(name => distance_between(name, person.replace(" ", "")) > 1)
  }
}

test "an example's own user name can come back before an ending, unless the examples are banned" {
  request = Request { count: 500, words: :exactly(2), sayable: true, ending: "@example.com" }
  unbanned = texts(user_batch(request))
  expect unbanned[43] == "karenthompson@example.com" and unbanned[62] == "marysmith@example.com"

  addresses = texts(user_batch(request, people, Rules { banned: people }))
  expect addresses.size == 500
  for person in people {
    expect not addresses.has(person.replace(" ", "").lower_ascii() + "@example.com")
  }
}

test "another person can have an example's user name before an ending, unless that's banned too" {
  examples: List<Text> = ["Mary Ann Smith", "Maryann Jones"]
  request = Request { count: 20, ending: "@example.com" }
  expect texts(user_batch(request, examples, Rules { banned: examples }))
    .has("maryannsmith@example.com")

  rules = Rules { banned: examples + ["maryannsmith", "maryannjones"] }
  addresses = texts(user_batch(request, examples, rules))
  expect addresses.size == 20 and not addresses.has("maryannsmith@example.com")
}

test "a generator remembers the people behind its user names, but one that carries on doesn't" {
  request = Request { count: 1, beginning: "Dr ", ending: " Jr" }
  var smith = Generator(Model.learn(people)), rng = random.new(7), same_rng = random.new(7)
  _ = smith.invent(Request { ..request, user_names: true }, edit rng)

  person = texts(batch_of(request, examples: people, seed: 7))
  expect texts(batch_of(request, Rules { taken: smith.given() }, people, seed: 7)) == person
  expect texts(smith.invent(request, edit same_rng)) != person
}

test "an example with no weight blocks its own user name, but a taken name doesn't" {
  examples: List<Text> = ["Mary Ann Smith", "Maryann Jones"]
  blend = Model.blend([Style { names: examples }, Style { names: ["Mary Annanes"], weight: 0.0 }])
  var smith = Generator(blend, Rules { distance: 0 }), rng = random.new(7)
  expect texts(smith.invent(Request { count: 3, user_names: true }, edit rng))
    == ["maryaryanns", "maryaryannes", "maryaryanes"]

  rules = Rules { distance: 0, taken: ["Mary Annanes"] }
  expect texts(user_batch(Request { count: 3 }, examples, rules))
    == ["maryannanes", "maryaryanns", "maryaryannes"]
}

test "a seed keeps its names and its report when user names come between other batches" {
  var smith = Generator(Model.learn(people)), rng = random.new(7)
  request = Request { ..test_users, count: 300 }
  usual = texts(smith.invent(request, edit rng))
  expect usual.size == 300 and usual[299] == "Karen Thones"

  batch = smith.invent(Request { ..request, user_names: true, max_attempts: 1000 }, edit rng)
  user_names = texts(batch)
  expect user_names.size == 153
    and user_names[0] == "susantheson"
    and user_names[152] == "herkstones"
  expect shortfall_of(batch).rejections == Map.of_pairs([
    (Filter.word_count, 198),
    (Filter.word_length, 287),
    (Filter.unsayable, 117),
    (Filter.example, 24),
    (Filter.near_example, 33),
    (Filter.repeat, 67),
    (Filter.near_earlier, 121),
  ])

  expect texts(smith.invent(Request { ..request, count: 2 }, edit rng))
    == ["Hevanna Tone", "Mannan Hughens"]
}
