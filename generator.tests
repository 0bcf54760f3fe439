// Compares whole batches with a plain version of the rules. The plain version knows its few letters
// from the lists below, so it shares neither the package's folding nor Unicode's tables.
import ./helpers { plain_distance, plain_stripped, runs_of, spelled }
import ./model { Style }
import ./request { Span }

// These come to so few letters that names often collide. They have two cases, three and four, an
// accent that's joined, typed apart and all alone, a letter that folds to two, a space, a
// line's end and a byte order mark.
const pieces: List<Text> =
  "e|s|E|é|\u{301}|ı|I|ß|S| |E\u{301}|i|İ|σ|Σ|ς|\r|\u{feff}".split('|').map(piece => copy piece)

fn plain_joined(text: Str) -> Text {
  var joined = copy text
  for at, letter in "eEsSiI".char_list() {
    joined = joined.replace("{letter}\u{301}", "{"éÉśŚíÍ".char_list()[at]}")
  }

  joined
}

table plain_small(letter: Char) -> Char {
  'E'               => 'e'
  'É'               => 'é'
  'S'               => 's'
  'Ś'               => 'ś'
  'I' or 'İ' or 'ı' => 'i'
  'Í'               => 'í'
  'Σ' or 'ς'        => 'σ'
  '\r'              => ' '
  else              => letter
}

fn plain_trimmed(name: Str) -> Text { plain_stripped(name, " \r\u{feff}") }

fn plain_letters(name: Str) -> List<Char> {
  plain_joined(plain_trimmed(name)).chars.map(plain_small)
}

fn plain_folded(text: Str) -> Text {
  plain_joined(text.chars.map(letter => "{plain_small(letter)}").join("").replace("ß", "ss"))
}

fn has_fragment(name: Str, line: Str) -> Bool {
  fragment = plain_stripped(line, "\u{feff}\r\n")
  if fragment == "" { return false }
  name.contains(fragment)
    or runs_of(plain_joined(name)).any(run => plain_folded(run).contains(plain_folded(fragment)))
}

fn copies_any(name: Str, others: [Text]) -> Bool {
  others.any(other => plain_folded(plain_trimmed(other)) == plain_folded(plain_trimmed(name)))
}

fn is_near_any(name: Str, others: [Text], distance: Int) -> Bool {
  others.any(other => plain_distance(plain_letters(other), plain_letters(name)) <= distance)
}

// A name's letter in its small form, and whether it was invented.
type Marked { letter: Char, is_invented: Bool }

fn plain_marked(name: Str, beginning: Str, ending: Str) -> List<Marked> {
  var marked = plain_joined(name).chars
    .map(letter => Marked { letter: plain_small(letter), is_invented: true })
  for at, _ in plain_joined(beginning).char_list() { marked[at].is_invented = false }
  for back in 1..=min(plain_joined(ending).char_count(), marked.size) {
    marked[marked.size - back].is_invented = false
  }

  marked
}

fn plain_words(name: [Marked]) -> List<List<Marked>> {
  var words: List<List<Marked>> = [[]]
  for each in name {
    if each.letter is ' ' | '\r' { words.push([]) } else { words[words.size - 1].push(each) }
  }

  words.filter(word => not word.is_empty())
}

fn has_at(name: [Marked], at: Int, wanted: Str) -> Bool {
  name.get(at) is some(each) and wanted.chars.has(each.letter)
}

const vowels = "eéií"
const consonants = "sśßσ"

fn plain_clusters(name: [Marked]) -> List<(Int, Int)> {
  var found = List<(Int, Int)>()
  for from in 0..name.size {
    var to = from
    while has_at(name, to, consonants) { to += 1 }
    if to - from >= 2 and not has_at(name, from - 1, consonants) { found.push((from, to)) }
  }

  found
}

// A cluster and its place, as "+ss-" for one with a vowel before it and none after it.
fn placed(name: [Marked], from: Int, to: Int) -> Text {
  before = if has_at(name, from - 1, vowels) { "+" } else { "-" }
  after = if has_at(name, to, vowels) { "+" } else { "-" }
  before + name[from..to].map(each => "{each.letter}").join("") + after
}

fn plain_sayable(name: [Marked], taught: [Text]) -> Bool {
  var known = List<Text>()
  for example in taught {
    marked = plain_marked(example, "", "")
    for (from, to) in plain_clusters(marked) { known.push(placed(marked, from, to)) }
  }

  for (from, to) in plain_clusters(name) {
    invented = name[from..to].count(each => each.is_invented)
    if invented == 0 or known.has(placed(name, from, to)) { continue }

    is_between_vowels = has_at(name, from - 1, vowels) and has_at(name, to, vowels)
    if not is_between_vowels or invented == to - from { return false }
    if invented == 1 { continue }

    // This really cuts the word, leaving the invented part and any vowel that's still beside it.
    var cut = name[from..to].filter(each => each.is_invented)
    if name[from].is_invented { cut.insert(0, name[from - 1]) }
    if name[to - 1].is_invented { cut.push(name[to]) }
    if not plain_clusters(cut).all(((start, end)) => known.has(placed(cut, start, end))) {
      return false
    }
  }

  true
}

fn is_outside(number: Int, span: Span?) -> Bool {
  match span {
    none => false
    some(:exactly(wanted)) => number != wanted
    some(:between(low, high)) => number < low or number > high
  }
}

fn plain_missed(name: Str, score: F64, wanted: Request, taught: [Text]) -> Filter? {
  marked = plain_marked(name, wanted.beginning, wanted.ending)
  words = plain_words(marked)
  if is_outside(words.size, wanted.words) { return :word_count }
  for word in words {
    if word.any(each => each.is_invented) and is_outside(word.size, wanted.word_length) {
      return :word_length
    }
  }

  if wanted.sayable and not plain_sayable(marked, taught) { return :unsayable }
  if wanted.lowest_score is some(lowest) and score < lowest { return :low_score }
  none
}

fn plain_blame(
  name: Str,
  missed: Filter?,
  rules: Rules,
  examples: [Text],
  earlier: [Text],
) -> Filter? {
  if rules.banned.any(fragment => has_fragment(name, fragment)) { return :banned }
  if missed is some(filter) { return filter }
  if copies_any(name, examples) { return :example }
  if is_near_any(name, examples, rules.distance) { return :near_example }
  if copies_any(name, earlier) { return :repeat }
  if is_near_any(name, earlier, rules.distance) { return :near_earlier }
  if plain_joined(name) != name { return :unjoined }
  none
}

fn plain_user_name(name: Str) -> Text {
  kept = name.chars.filter(letter => letter is not ' ' | '\r')
  small = kept.map(letter => if letter is 'ı' | 'ς' { letter } else { plain_small(letter) })
  plain_joined(small.map(letter => "{letter}").join(""))
}

// A plain version of a generator. It has the real drafts, and judges them by the rules above.
type PlainGenerator {
  learned: Model,
  rules: Rules,
  examples: List<Text>,
  taught: List<Text>,

  // The earlier names, as they were drafted and as they came back. Both start with the taken ones.
  people: List<Text>,
  texts: List<Text>,
}

fn PlainGenerator.new(styles: [Style], learned: Model, rules: Rules) -> PlainGenerator {
  taken = rules.taken.filter(name => plain_trimmed(name) != "")
  PlainGenerator {
    learned,
    rules,
    examples: styles.flat_map(style => style.names).filter(name => plain_trimmed(name) != ""),
    taught: styles.filter(style => style.weight > 0.0).flat_map(style => style.names),
    people: taken,
    texts: taken,
  }
}

fn plain_fixed_length(wanted: Request) -> Int {
  plain_joined(wanted.beginning).char_count() + plain_joined(wanted.ending).char_count()
}

// The shortest and the longest length that a request allows.
fn PlainGenerator.lengths(self, wanted: Request) -> (Int, Int) {
  sizes = @taught
    .filter(name => name.chars.any(letter => letter is not ' ' | '\u{301}' | '\r' | '\u{feff}'))
    .map(name => plain_letters(name).size)
    .sorted()

  match wanted.length {
    :like_examples => (sizes[0], sizes[sizes.size - 1] + plain_fixed_length(wanted))
    :exactly(length) => (length, length)
    :between(low, high) => (low, high)
  }
}

fn PlainGenerator.blame(self, person: Str, text: Str, wanted: Request) -> Filter? {
  missed = plain_missed(person, @learned.score(person), wanted, @taught)
  own_user_names = @examples.map(name => plain_user_name(name))
  originals = if wanted.user_names { @examples + own_user_names } else { @examples }
  broken = [
    plain_blame(person, missed, @rules, @examples, @people),
    plain_blame(text, none, @rules, originals, @texts),
  ]

  Filter.all.first_where(each => broken.has(each))
}

const attempt_limit = 12

fn PlainGenerator.invent(edit self, wanted: Request, edit rng: Rng) -> Batch {
  drafter = Drafter(@learned, wanted)
  var names = List<Name>(), rejections = Map<Filter, Int>()
  for _ in 0..attempt_limit {
    if names.size == wanted.count { break }

    person = drafter.draft(@learned, edit rng)
    text = if wanted.user_names { plain_user_name(person) } else { person }
    if @blame(person, text, wanted) is some(filter) {
      rejections.increment(filter)
    } else {
      @people.push(person)
      @texts.push(text)
      names.push(Name { text, score: @learned.score(person) })
    }
  }

  if names.size == wanted.count { return :full(names) }
  :short(Shortfall { names, wanted: wanted.count, attempts: attempt_limit, rejections })
}

fn middle_of(name: Str, beginning: Str, ending: Str) -> Text? {
  rest = try name.strip_prefix(plain_joined(beginning))
  rest.strip_suffix(plain_joined(ending))
}

// What's generated for each run.

type Piece = Int where 0 <= it < 18
type Word = List<Piece> where it.size <= 3
type Words = List<Word> where it.size <= 3
type Affix = List<Piece> where it.size <= 2
type Few = Int where 0 <= it <= 2
type Lists = List<(Words, Few)> where it.size <= 3

// What a generator is made from. Each list comes with its weight.
type Setup { lists: Lists, banned: Words, taken: Words, distance: Few, more_order: Few }

fn Setup.styles(self) -> List<Style> {
  generated = @lists.map(((words, weight)) => Style {
    names: words.map(word => spelled(word, pieces)),
    weight: F64(weight),
  })

  generated + [Style { names: ["Sı", "ıé", "Eß"] }]
}

fn Setup.rules(self) -> Rules {
  Rules {
    distance: @distance,
    banned: @banned.map(word => spelled(word, pieces)),
    taken: @taken.map(word => spelled(word, pieces)),
  }
}

// `extra` is how many letters the least length leaves between the beginning and the ending.
type Reach = like_examples | exactly | between(Few)
type Ask { count: Few, frame: (Affix, Affix)?, span: Reach, extra: Few }
type Asks = List<Ask> where 1 <= it.size <= 4

fn Ask.request(self) -> Request {
  var wanted = Request { count: 3 * @count, max_attempts: attempt_limit }
  if @frame is some((beginning, ending)) {
    wanted.beginning = spelled(beginning, pieces)
    wanted.ending = spelled(ending, pieces)
  }

  least = plain_fixed_length(wanted) + @extra
  wanted.length = match @span {
    :like_examples => :like_examples
    :exactly => :exactly(least)
    :between(spread) => :between(least, least + spread)
  }

  wanted
}

// A request's standards. A pair is a range's low end and its spread.
type Bar { words: (Few, Few)?, word_length: (Few, Few)?, sayable: Bool, tenths: Few? }
type Bars = List<Bar> where 1 <= it.size <= 4

fn span_of(pair: (Few, Few)) -> Span {
  (low, spread) = pair
  if spread == 0 { :exactly(low + 1) } else { :between(low, low + spread) }
}

// Each ask has the bar and the choice of user names at its own position, if there's one.
fn requests_of(asks: Asks, bars: [Bar] = [], user_names: [Bool] = []) -> List<Request> {
  var requests = asks.map(ask => ask.request())
  for at, edit wanted in requests {
    wanted.user_names = user_names.get(at) else false
    bar = bars.get(at) else continue
    wanted.words = bar.words.map(span_of)
    wanted.word_length = bar.word_length.map(span_of)
    wanted.sayable = bar.sayable
    wanted.lowest_score = bar.tenths.map(tenths => F64(tenths) / 10.0)
  }

  requests
}

fn word_of(text: Str) -> Word {
  text.chars.map(letter => pieces.find("{letter}") else panic("{letter} isn't a piece"))
}

// The comparisons.

// The same random numbers give both generators the same drafts.
fn compare_batches(setup: Setup, requests: [Request], seed: Int) {
  learned = Model.blend(setup.styles(), 1 + setup.more_order)
  var smith = Generator(learned, setup.rules()), rng = random.new(seed)
  var plain = PlainGenerator(setup.styles(), learned, setup.rules()), same_rng = random.new(seed)
  for wanted in requests {
    (low, high) = plain.lengths(wanted)
    if high <= plain_fixed_length(wanted) {
      expect smith.invent(wanted, edit rng) fails :no_room
      continue
    }

    known = plain.people.size
    expected = plain.invent(wanted, edit same_rng)
    expect smith.invent(wanted, edit rng) == expected
    for person in plain.people[known..] {
      expect low <= plain_joined(person).char_count() <= high
      expect middle_of(person, wanted.beginning, wanted.ending) is some(middle) and middle != ""
    }
  }
}

test "batches from a blend agree with the plain rules, name by name and count by count" (
  setup: Setup,
  asks: Asks,
  seed: Int,
) {
  compare_batches(setup, requests_of(asks), seed)
}

test "batches that have standards agree with the plain rules, as do those after them" (
  setup: Setup,
  asks: Asks,
  bars: Bars,
  seed: Int,
) {
  compare_batches(setup, requests_of(asks, bars), seed)
}

test "batches of user names agree with the plain rules, among batches of other names" (
  setup: Setup,
  asks: Asks,
  bars: Bars?,
  is_usual: [Bool; 4],
  seed: Int,
) {
  compare_batches(setup, requests_of(asks, bars else [], is_usual.map(usual => not usual)), seed)
}

// Generated lists seldom have a space inside an example, and that's where user names collide.
test "user names that are crowded with spaces agree with the plain rules" (
  distance: Few,
  user_names: [Bool; 4],
  seed: Int,
) {
  lists: Lists = [
    (["E s", "S e", "e ı"].map(word_of), 2),
    (["s s", "Ese", "I \u{301}"].map(word_of), 2),
  ]
  setup = Setup { lists, banned: [word_of("ee")], taken: [word_of("sse")], distance, more_order: 0 }
  asks = List.filled(4, Ask { count: 2, frame: (word_of("s"), []), span: :between(2), extra: 2 })
  compare_batches(setup, requests_of(asks, user_names: user_names), seed)
}

// Drafts seldom have a cluster that crosses a join, so this tries them all.
test "every short name, cut into three in every way, is judged as the plain standards judge it" {
  taught: List<Text> = each(["Sße", "eßS", "ssß", "eßße"], ["Ess ße", "ssé", "isßs", "ßß i"])
  learned = Model.learn(taught)
  var names: List<Text> = [""]
  for _ in 0..6 {
    names = names.flat_map(name => ["e", "s", "ß", " "].map(letter => name + letter))
  }

  for before in 0..6 {
    for after in 0..6 - before {
      // Only the lengths of the beginning and the ending matter.
      frame = Request { count: 1, beginning: "e".repeat(before), ending: "e".repeat(after) }
      for wanted in [
        Request { ..frame, sayable: true },
        Request { ..frame, word_length: :between(2, 3) },
      ] {
        standards = Standards(learned, wanted)
        for name in names {
          expect standards.first_missed(learned, name) == plain_missed(name, 1.0, wanted, taught)
        }
      }
    }
  }
}
