// Invents town names from fifty English ones and fifty Japanese ones.
import namesmith { Batch, Generator, Model, Request, Rules, Style }
import random

const english_text: Str = embed "english.txt"
const japanese_text: Str = embed "japanese.txt"

fn lines_of(text: Str) -> List<Text> { text.lines().map(line => copy line) }

// Prints the most typical names first.
fn show(title: Str, batch: Batch) {
  Console.print(title)
  if batch is :short(shortfall) { Console.print("  Short: {shortfall}.") }

  best = batch.names_so_far().sorted_by(name => -name.score)
  for name in best.first_items(6) { Console.print("  {name.score.to_fixed(2)}  {name.text}") }
}

fn main() {
  english = lines_of(english_text)
  japanese = lines_of(japanese_text)

  // For other names on each run, seed it with `Random.bytes(8).load_le64(0)`.
  var rng = random.new(2027)

  // One generator never repeats itself, so these batches can all go on the same map.
  var towns = Generator(Model.learn(english), Rules { distance: 2, banned: ["hex", "dud"] })
  show("English", towns.invent(Request { count: 12 }, edit rng))

  harbors = Request { count: 12, length: :between(10, 13), beginning: "Wa", ending: "mouth" }
  show("Wa…mouth", towns.invent(harbors, edit rng))

  blend =
    Model.blend([Style { names: english, weight: 1.0 }, Style { names: japanese, weight: 2.0 }])
  var blended = Generator(blend, Rules { distance: 3 })
  show("One part English to two parts Japanese", blended.invent(Request { count: 12 }, edit rng))

  // There aren't this many short names that are all three edits apart.
  crowded = Request { count: 500, length: :exactly(4), max_attempts: 2000 }
  show("Four letters", towns.invent(crowded, edit rng))
}
