// Learns from lists of example names, and scores a name by how like them it is.
import ./breaks { Breaks }
import ./capitals { Capitals }
import ./chain { Chain, Order }
import ./letters

const default_order = 3

// A list of examples, and its share of a blend. Only the ratios of the weights matter, and a long
// list counts no more than a short one of the same weight.
pub data Style { names: List<Text>, weight: F64 = 1.0 }

// `bad_weight` has the position of the style.
pub type LearnError = no_examples | bad_weight(Int)

LearnError is Shown {
  fn text(self) -> Text {
    match self {
      :no_examples => "there's no example with a letter in it and a weight above 0"
      :bad_weight(at) => "the weight of styles[{at}] is negative or isn't finite"
    }
  }
}

pub type Model {
  // Every name that it was given, even in a style with no weight.
  pub readonly examples: List<Text>,

  // Those of the examples that have a letter and a weight above 0, trimmed and with accents joined.
  internal readonly lessons: List<Text>,

  internal chain: Chain,
  internal capitals: Capitals,
  internal breaks: Breaks,

  // The lengths of the examples that it learned from.
  internal readonly shortest: Size,
  internal readonly longest: Size,
}
  claim 1 <= @shortest <= @longest
  claim has_length(@examples, @shortest) and has_length(@examples, @longest)

spec fn has_length(names: [Text], length: Int) -> Bool {
  any name in names { letters.tidy(name).char_count() == length }
}

spec fn lessons_in(style: Style) -> [Text] {
  if style.weight > 0.0 { style.names.map(letters.tidy).filter(has_letter) } else { [] }
}

// Learns from one list. Each letter will depend on up to `order` letters before it, so a higher
// order stays closer to the examples.
pub fn Model.learn(names: [Text], order: Order = default_order) -> Model fails LearnError
    uses nothing {
  claim if succeeds { result.examples == names }
  claim if succeeds { result.lessons == names.map(letters.tidy).filter(has_letter) }

  Model.blend([Style { names }], order)
}

// Learns from several lists at once.
pub fn Model.blend(styles: [Style], order: Order = default_order) -> Model fails LearnError
    uses nothing {
  claim if succeeds { result.examples == styles.flat_map(style => style.names) }
  claim if succeeds {
    result.lessons == styles.flat_map(style => lessons_in(style))
  }

  var top_weight = 0.0
  for at, style in styles {
    if not style.weight.is_finite() or style.weight < 0.0 { fail :bad_weight(at) }
    top_weight = max(top_weight, style.weight)
  }

  examples = styles.flat_map(style => style.names)
  var learned = Chain(order), learned_capitals = Capitals(), learned_breaks = Breaks()
  var lengths = List<Size>(), all_lessons = List<Text>()
  for done, style in styles {
    invariant all_lessons == styles[..done].flat_map(each => lessons_in(each))
    invariant every length in lengths { length >= 1 and has_length(examples, length) }

    lessons = style.names.map(letters.tidy).filter(has_letter)
    if lessons.is_empty() or style.weight == 0.0 { continue }

    // However light a list is, its clusters count, even if its weight rounds to 0 below.
    all_lessons.extend(lessons)

    // Dividing by the top weight keeps the totals finite, however large the weights are.
    weight = style.weight / top_weight / F64(lessons.size)
    if weight == 0.0 { continue }

    learned_capitals.learn(lessons, weight)
    learned_breaks.learn(lessons, weight)
    for name in lessons {
      prove name.char_count() >= 1
      prove has_length(style.names, name.char_count())
      learned.learn(letters.lower_name(name), weight)
      lengths.push(name.char_count())
    }
  }

  Model {
    examples,
    lessons: all_lessons,
    chain: learned,
    capitals: learned_capitals,
    breaks: learned_breaks,
    shortest: lengths.min() else fail :no_examples,
    longest: lengths.max() else fail :no_examples,
  }
}

// A blank line or a row of dashes has nothing to teach.
fn has_letter(name: Str) -> Bool {
  claim if result { name.char_count() >= 1 }

  name.chars.any(letter => letters.stands_alone(letters.lower_letter(letter)))
}

// The final letters that it could write, and that no letter of any alphabet may follow.
internal fn Model.finals(self) -> List<Char> {
  letters.finals.filter(letter => @chain.only_ends_words(letter) and @capitals.can_keep(letter))
}

// How typical a name is, above 0 and up to 1: the geometric mean of the chances that the model
// gives to each of its letters and to its end. Only compare scores from the same model.
pub fn Model.score(self, name: Str) -> F64 { @chain.score(letters.lower_name(letters.tidy(name))) }
