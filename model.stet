// Learns from lists of example names, and scores a name by how like them it is.
import ./breaks { Breaks }
import ./capitals { Capitals }
import ./chain { Chain, Order }
import ./letters

const default_order = 3

// A list of examples, and its share of a blend. Only the ratios of the weights matter, and a long
// list counts no more than a short one of the same weight.
pub data Style { names: List<Text>, weight: F64 = 1.0 }

// `bad_weight` has the position of the style.
pub type LearnError = no_examples | bad_weight(Int)

LearnError is Shown {
  fn text(self) -> Text {
    match self {
      :no_examples => "there's no example with a letter in it and a weight above 0"
      :bad_weight(at) => "the weight of styles[{at}] is negative or isn't finite"
    }
  }
}

pub type Model {
  // Every name that it was given, even in a style with no weight.
  pub readonly examples: List<Text>,

  // Those of the examples that have a letter and a weight above 0, trimmed and with accents joined.
  internal readonly lessons: List<Text>,

  internal chain: Chain,
  internal capitals: Capitals,
  internal breaks: Breaks,

  // The lengths of the examples that it learned from.
  internal readonly shortest: Size,
  internal readonly longest: Size,
}
  claim 1 <= @shortest <= @longest
  claim has_length(@examples, @shortest) and has_length(@examples, @longest)

spec fn has_length(names: [Text], length: Int) -> Bool {
  any name in names { letters.tidy(name).char_count() == length }
}

spec fn lessons_in(style: Style) -> [Text] {
  if style.weight > 0.0 { style.names.map(letters.tidy).filter(has_letter) } else { [] }
}

// Learns from one list. Each letter will depend on up to `order` letters before it, so a higher
// order stays closer to the examples.
pub fn Model.learn(names: [Text], order: Order = default_order) -> Model fails LearnError
    uses nothing {
  claim if succeeds { result.examples == names }
  claim if succeeds { result.lessons == names.map(letters.tidy).filter(has_letter) }

  Model.blend([Style { names }], order)
}

// Learns from several lists at once.
pub fn Model.blend(styles: [Style], order: Order = default_order) -> Model fails LearnError
    uses nothing {
  claim if succeeds { result.examples == styles.flat_map(style => style.names) }
  claim if succeeds {
    result.lessons == styles.flat_map(style => lessons_in(style))
  }

  top_weight = checked_top_weight(styles)
  examples = styles.flat_map(style => style.names)
  var habits = Habits(order), lessons = List<Text>(), lengths: Lengths? = none
  for done, style in styles {
    invariant lessons == styles[..done].flat_map(each => lessons_in(each))
    invariant if lengths is some(found) { found.are_from(examples) }

    its_lessons = style.lessons()
    if weight_of_each(its_lessons, style.weight, top_weight) is some(weight) {
      habits.learn(its_lessons, weight)
      for name in its_lessons {
        prove name.char_count() >= 1
        prove has_length(style.names, name.char_count())
        lengths = widened(lengths, name.char_count())
      }
    }

    // However light a list is, its clusters count.
    lessons.append(its_lessons)
  }

  Lengths { shortest, longest } = lengths else fail :no_examples
  Habits { chain, capitals, breaks } = take habits
  Model { examples, lessons, chain, capitals, breaks, shortest, longest }
}

// The largest of the weights, if they're all sound.
fn checked_top_weight(styles: [Style]) -> F64 fails LearnError {
  var top_weight = 0.0
  for at, style in styles {
    if not style.weight.is_finite() or style.weight < 0.0 { fail :bad_weight(at) }
    top_weight = max(top_weight, style.weight)
  }

  top_weight
}

// The names to learn from. A style with no weight has none, and is only there not to be copied.
fn Style.lessons(self) -> List<Text> {
  claim result == lessons_in(self)

  if @weight > 0.0 { @names.map(letters.tidy).filter(has_letter) } else { [] }
}

// A blank line or a row of dashes has nothing to teach.
fn has_letter(name: Str) -> Bool {
  claim if result { name.char_count() >= 1 }

  name.chars.any(letter => letters.stands_alone(letters.lower_letter(letter)))
}

// A list's lessons share its weight. It's none if there are no lessons, or if each one's share is
// too small to count.
fn weight_of_each(lessons: [Text], list_weight: F64, top_weight: F64) -> F64? {
  if lessons.is_empty() { return none }

  // Dividing by the top weight keeps the totals finite, however large the weights are.
  weight = list_weight / top_weight / F64(lessons.size)
  if weight > 0.0 { weight } else { none }
}

// The parts of a model that learn by weight.
type Habits { chain: Chain, capitals: Capitals, breaks: Breaks }

fn Habits.new(order: Order) -> Habits {
  Habits { chain: Chain(order), capitals: Capitals(), breaks: Breaks() }
}

// Learns from one list, each of whose lessons has this weight.
fn Habits.learn(edit self, lessons: [Text], weight: F64) {
  @capitals.learn(lessons, weight)
  @breaks.learn(lessons, weight)
  for name in lessons { @chain.learn(letters.lower_name(name), weight) }
}

type Lengths { shortest: Size, longest: Size }

spec fn Lengths.are_from(self, examples: [Text]) -> Bool {
  1 <= @shortest <= @longest and has_length(examples, @shortest) and has_length(examples, @longest)
}

fn widened(lengths: Lengths?, length: Size) -> Lengths {
  known = lengths else return Lengths { shortest: length, longest: length }
  Lengths { shortest: min(known.shortest, length), longest: max(known.longest, length) }
}

// The final letters that it could write, and that no letter of any alphabet may follow.
internal fn Model.finals(self) -> List<Char> {
  letters.finals.filter(letter => @chain.only_ends_words(letter) and @capitals.can_keep(letter))
}

// How typical a name is, above 0 and up to 1: the geometric mean of the chances that the model
// gives to each of its letters and to its end. Only compare scores from the same model.
pub fn Model.score(self, name: Str) -> F64 { @chain.score(letters.lower_name(letters.tidy(name))) }
