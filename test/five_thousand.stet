// The size that SPEC.md speaks of: five thousand names from fifty examples. Every pair of them is
// measured here in the plain way, with none of the package's code.
import namesmith { Generator, Model, Request, Rules }
import random

const english: Str = embed "../demo/english.txt"
const japanese: Str = embed "../demo/japanese.txt"
const people = """
  Mary Smith
  Peter Jones
  Helen Hughes
  Sarah Wilson
  Karen Thompson
  Susan Wright
  Anna Lloyd-Evans
  Mark Stone
  """

fn is_within(a: [u8], b: [u8], edits: Int) -> Bool {
  max_depth 100

  if (a.size - b.size).abs() > edits { return false }
  if a.is_empty() or b.is_empty() { return true }
  if a[0] == b[0] { return is_within(a[1..], b[1..], edits) }
  is_within(a[1..], b[1..], edits - 1)
    or is_within(a[1..], b, edits - 1)
    or is_within(a, b[1..], edits - 1)
}

fn check(list: Str, distance: Size, user_names: Bool = false) {
  examples: List<Text> = list.lines().map(line => copy line)
  rules = Rules { distance, banned: ["ass", "hex", "uku"] }
  var generator = Generator(Model.learn(examples), rules), rng = random.new(1)
  batch = generator.invent(Request { count: 5000, user_names }, edit rng)
  if batch is :short(shortfall) { panic("{shortfall}") }

  var known = examples.map(name => name.lower_ascii())
  if user_names { known += known.map(name => name.replace(" ", "")) }
  originals = known.size
  for name in batch.names_so_far() {
    text = name.text.lower_ascii()
    if user_names and name.text != text.replace(" ", "") { panic("{name.text} isn't a user name") }
    if rules.banned.any(fragment => text.contains(fragment)) { panic("{text} is banned") }
    for other in known {
      if is_within(text, other, distance) { panic("{text} is too near {other}") }
    }

    known.push(text)
  }

  if known.size != originals + 5000 { panic("there are {known.size} names and examples") }
}

fn main() {
  check(english, 2)
  check(japanese, 1)
  check(people, 1, user_names: true)
}
