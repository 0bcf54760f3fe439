// Compares whole batches with a plain version of the rules. The plain version knows its few letters
// from the lists below, so it shares neither the package's folding nor Unicode's tables.
import ./helpers { plain_distance, plain_stripped, runs_of }
import ./model { Style }
import ./request { Length }

// These come to so few letters that names often collide. They have two cases, three and four, an
// accent that's joined, typed apart and all alone, a letter that folds to two, a space, a
// line's end and a byte order mark.
const pieces: List<Text> =
  "e|s|E|é|\u{301}|ı|I|ß|S| |E\u{301}|i|İ|σ|Σ|ς|\r|\u{feff}".split('|').map(piece => copy piece)

fn plain_joined(text: Str) -> Text {
  var joined = copy text
  for at, letter in "eEsSiI".char_list() {
    joined = joined.replace("{letter}\u{301}", "{"éÉśŚíÍ".char_list()[at]}")
  }

  joined
}

table plain_small(letter: Char) -> Char {
  'E'               => 'e'
  'É'               => 'é'
  'S'               => 's'
  'Ś'               => 'ś'
  'I' or 'İ' or 'ı' => 'i'
  'Í'               => 'í'
  'Σ' or 'ς'        => 'σ'
  else              => letter
}

fn plain_trimmed(name: Str) -> Text { plain_stripped(name, " \r\u{feff}") }

fn plain_letters(name: Str) -> List<Char> {
  plain_joined(plain_trimmed(name)).chars.map(plain_small)
}

fn plain_folded(text: Str) -> Text {
  plain_joined(text.chars.map(letter => "{plain_small(letter)}").join("").replace("ß", "ss"))
}

fn has_fragment(name: Str, line: Str) -> Bool {
  fragment = plain_stripped(line, "\u{feff}\r\n")
  if fragment == "" { return false }
  name.contains(fragment)
    or runs_of(plain_joined(name)).any(run => plain_folded(run).contains(plain_folded(fragment)))
}

fn copies_any(name: Str, others: [Text]) -> Bool {
  others.any(other => plain_folded(plain_trimmed(other)) == plain_folded(plain_trimmed(name)))
}

fn is_near_any(name: Str, others: [Text], distance: Int) -> Bool {
  others.any(other => plain_distance(plain_letters(other), plain_letters(name)) <= distance)
}

fn plain_blame(name: Str, rules: Rules, examples: [Text], earlier: [Text]) -> Filter? {
  if rules.banned.any(fragment => has_fragment(name, fragment)) { return :banned }
  if copies_any(name, examples) { return :example }
  if is_near_any(name, examples, rules.distance) { return :near_example }
  if copies_any(name, earlier) { return :repeat }
  if is_near_any(name, earlier, rules.distance) { return :near_earlier }
  if plain_joined(name) != name { return :unjoined }
  none
}

type Piece = Int where 0 <= it < 18
type Word = List<Piece> where it.size <= 3
type Words = List<Word> where it.size <= 3
type Affix = List<Piece> where it.size <= 2
type Few = Int where 0 <= it <= 2
type Lists = List<(Words, Few)> where it.size <= 3

// `extra` is how many letters the least length leaves between the beginning and the ending.
type Span = like_examples | exactly | between(Few)
type Ask { count: Few, frame: (Affix, Affix)?, span: Span, extra: Few }
type Asks = List<Ask> where 1 <= it.size <= 4

fn spelled(word: [Piece]) -> Text { word.map(piece => pieces[piece]).join("") }

fn all_spelled(words: [Word]) -> List<Text> { words.map(word => spelled(word)) }

const attempt_limit = 12

test "batches from a blend agree with the plain rules, name by name and count by count" (
  lists: Lists,
  banned: Words,
  taken: Words,
  distance: Few,
  more_order: Few,
  asks: Asks,
  seed: Int,
) {
  var styles =
    lists.map(((words, weight)) => Style { names: all_spelled(words), weight: F64(weight) })
  styles.push(Style { names: ["Sı", "ıé", "Eß"] })
  examples = styles.flat_map(style => style.names).filter(name => plain_trimmed(name) != "")
  taught = styles.filter(style => style.weight > 0.0).flat_map(style => style.names)
  example_lengths = taught
    .filter(name => name.chars.any(letter => letter is not ' ' | '\u{301}' | '\r' | '\u{feff}'))
    .map(name => plain_letters(name).size)
    .sorted()

  rules = Rules { distance, banned: all_spelled(banned), taken: all_spelled(taken) }
  learned = Model.blend(styles, 1 + more_order)
  var smith = Generator(learned, rules), rng = random.new(seed), same_rng = random.new(seed)
  var earlier = rules.taken.filter(name => plain_trimmed(name) != "")
  for ask in asks {
    (beginning, ending) = ask.frame.map(frame => (spelled(frame.0), spelled(frame.1))) else ("", "")
    fixed = plain_joined(beginning).char_count() + plain_joined(ending).char_count()
    least = fixed + ask.extra
    (length, low, high) = match ask.span {
      :like_examples => (
        Length.like_examples,
        example_lengths[0],
        example_lengths[example_lengths.size - 1] + fixed,
      )
      :exactly => (Length.exactly(least), least, least)
      :between(spread) => (Length.between(least, least + spread), least, least + spread)
    }

    wanted = Request {
      count: 3 * ask.count,
      length,
      beginning,
      ending,
      max_attempts: attempt_limit,
    }

    if high <= fixed {
      expect smith.invent(wanted, edit rng) fails :no_room
      continue
    }

    // The same random numbers give the same drafts, for the plain rules to judge.
    drafter = Drafter(learned, wanted)
    var kept = List<Text>(), rejections = Map<Filter, Int>()
    for _ in 0..attempt_limit {
      if kept.size == wanted.count { break }

      name = drafter.draft(learned, edit same_rng)
      if plain_blame(name, rules, examples, earlier + kept) is some(filter) {
        rejections.increment(filter)
      } else {
        kept.push(name)
      }
    }

    names = kept.map(text => Name { text, score: learned.score(text) })
    expected: Batch = if kept.size == wanted.count {
      :full(names)
    } else {
      :short(Shortfall { names, wanted: wanted.count, attempts: attempt_limit, rejections })
    }

    expect smith.invent(wanted, edit rng) == expected
    for name in kept {
      expect low <= plain_joined(name).char_count() <= high
      expect middle_of(name, beginning, ending) is some(middle) and middle != ""
    }

    earlier += kept
  }
}

fn middle_of(name: Str, beginning: Str, ending: Str) -> Text? {
  rest = try name.strip_prefix(plain_joined(beginning))
  rest.strip_suffix(plain_joined(ending))
}
