// What a caller asks for, and what can be wrong with it.
import unicode
import ./model { Model }

const default_attempts_per_name = 100

// A whole name's length, in Chars. `between` includes both of its ends. `like_examples` runs from
// the shortest example to the longest, with room for the beginning and the ending on top.
pub type Length = like_examples | exactly(Int) | between(Int, Int)

// The numbers that a standard allows. `between` includes both of its ends.
pub type Span = exactly(Int) | between(Int, Int)

pub spec fn Span.allows(self, number: Int) -> Bool {
  (self is :exactly(wanted) and number == wanted)
    or (self is :between(low, high) and low <= number and number <= high)
}

internal fn Span.has(self, number: Int) -> Bool {
  claim result == @allows(number)

  match self {
    :exactly(wanted) => number == wanted
    :between(low, high) => low <= number <= high
  }
}

fn Span.has_positive(self) -> Bool {
  claim result == any number: Int { number > 0 and @allows(number) }

  prove if self is :exactly(wanted) { @allows(wanted) }
  prove if self is :between(low, high) and low <= high { @allows(high) }
  match self {
    :exactly(wanted) => wanted > 0
    :between(low, high) => low <= high and high > 0
  }
}

pub data Request {
  count: Size,
  length: Length = :like_examples,

  // These keep the case that they're given in. At least one letter is invented between them. The
  // last of those is never a word break, so "Smith" is attached, and " Smith" is a word of its own.
  beginning: Text = "",
  ending: Text = "",

  // For the whole batch. If it's none, that's 100 for each name that was asked for.
  max_attempts: Size? = none,

  // Whether this batch's names come back as user names, such as "karenwiles" for "Karen Wiles". The
  // other fields, and the scores, go by the name before it's rewritten.
  user_names: Bool = false,

  // The rest are standards, for this batch alone. A name that misses one uses an attempt, and
  // doesn't block a later name.

  // How many words the whole name has. Only whitespace separates them.
  words: Span? = none,

  // The length of each word that has an invented letter, counted as the whole name's is.
  word_length: Span? = none,

  // Whether consonants may only cluster as they do in the examples.
  sayable: Bool = false,

  // From 0 to 1. A name whose score is just this is good enough.
  lowest_score: F64? = none,
}

pub fn Request.attempt_limit(self) -> Int {
  claim if @max_attempts is some(most) { result == most } else { result == 100 * @count }

  @max_attempts else (@count * default_attempts_per_name)
}

// How many of a name's letters its beginning and its ending take up.
pub spec fn Request.fixed_length(self) -> Int {
  unicode.nfc(@beginning).char_count() + unicode.nfc(@ending).char_count()
}

// Whether a name has the beginning and the ending, with at least one letter between them.
pub spec fn Request.is_framing(self, name: Str) -> Bool {
  name.starts_with(unicode.nfc(@beginning))
    and name.ends_with(unicode.nfc(@ending))
    and name.char_count() > @fixed_length()
}

pub spec fn Request.allows_length(self, learned: Model, length: Int) -> Bool {
  match @length {
    :like_examples => learned.shortest <= length <= learned.longest + @fixed_length()
    :exactly(wanted) => length == wanted
    :between(low, high) => low <= length <= high
  }
}

// Whether some length that it allows is more than the beginning and the ending take up.
pub spec fn Request.has_room(self) -> Bool {
  match @length {
    :like_examples => true
    :exactly(wanted) => wanted > @fixed_length()
    :between(low, high) => low <= high and high > @fixed_length()
  }
}

spec fn allows_no_positive(standard: Span?) -> Bool {
  standard is some(span) and every number: Int { number <= 0 or not span.allows(number) }
}

// The first thing that's wrong with it, whatever the examples are.
pub spec fn Request.first_mistake(self) -> RequestError? {
  if not @has_room() { return :no_room }
  if allows_no_positive(@words) { return :bad_words }
  if allows_no_positive(@word_length) { return :bad_word_length }
  if @lowest_score is some(lowest) and (lowest.is_nan() or lowest < 0.0 or lowest > 1.0) {
    return :bad_lowest_score
  }

  none
}

// A request that can't be carried out. If several of these apply, it fails with the first.
pub type RequestError = no_room | bad_words | bad_word_length | bad_lowest_score | out_of_reach

RequestError is Shown {
  fn text(self) -> Text {
    match self {
      :no_room => "the length leaves no room for a letter between the beginning and the ending"
      :bad_words => "the number of words allows no number above 0"
      :bad_word_length => "the word length allows no number above 0"
      :bad_lowest_score => "the lowest score isn't a number from 0 to 1"
      :out_of_reach => "the examples show no way to finish a name of that length"
    }
  }
}

// Fails with the request's first mistake. Only drafting can tell whether it's out of reach.
internal fn Request.validate(self) fails RequestError {
  claim succeeds == (@first_mistake() is none)
  claim (fails :no_room) == not @has_room()
  claim (fails :bad_words) == (@first_mistake() == :bad_words)
  claim (fails :bad_word_length) == (@first_mistake() == :bad_word_length)
  claim (fails :bad_lowest_score) == (@first_mistake() == :bad_lowest_score)

  if not @length.can_exceed(@count_fixed()) { fail :no_room }
  if @words is some(span) and not span.has_positive() { fail :bad_words }
  if @word_length is some(span) and not span.has_positive() { fail :bad_word_length }
  if @lowest_score is some(lowest) and not (0.0 <= lowest <= 1.0) { fail :bad_lowest_score }
}

internal fn Request.count_fixed(self) -> Int {
  claim result == @fixed_length()

  unicode.nfc(@beginning).char_count() + unicode.nfc(@ending).char_count()
}

fn Length.can_exceed(self, fixed: Int) -> Bool {
  match self {
    :like_examples => true
    :exactly(length) => length > fixed
    :between(low, high) => low <= high and high > fixed
  }
}
