// What a caller asks for, and how to draft names that fit it.
import random { Rng }
import unicode
import ./growth { Plan }
import ./letters
import ./model { Model }

const default_attempts_per_name = 100

// A whole name's length, in Chars. `between` includes both of its ends. `like_examples` runs from
// the shortest example to the longest, with room for the beginning and the ending on top.
pub type Length = like_examples | exactly(Int) | between(Int, Int)

pub data Request {
  count: Size,
  length: Length = :like_examples,

  // These keep the case that they're given in. At least one letter is invented between them.
  beginning: Text = "",
  ending: Text = "",

  // For the whole batch. If it's none, that's 100 for each name that was asked for.
  max_attempts: Size? = none,
}

pub fn Request.attempt_limit(self) -> Int {
  @max_attempts else (@count * default_attempts_per_name)
}

// Whether a name has the beginning and the ending.
pub spec fn Request.is_framing(self, name: Str) -> Bool {
  name.starts_with(unicode.nfc(@beginning)) and name.ends_with(unicode.nfc(@ending))
}

// A request that no number of attempts could meet.
pub type RequestError = no_room | out_of_reach

RequestError is Shown {
  fn text(self) -> Text {
    match self {
      :no_room => "the length leaves no room for a letter between the beginning and the ending"
      :out_of_reach => "the examples show no way to finish a name of that length"
    }
  }
}

// Makes names of the right shape, which the filters have yet to see.
internal type Drafter { pub readonly beginning: Text, pub readonly ending: Text, plan: Plan }

internal fn Drafter.new(learned: Model, request: Request) -> Drafter fails RequestError {
  claim if succeeds {
    result.beginning == unicode.nfc(request.beginning)
      and result.ending == unicode.nfc(request.ending)
  }

  beginning = unicode.nfc(request.beginning)
  ending = unicode.nfc(request.ending)
  fixed = beginning.char_count() + ending.char_count()
  (shortest, longest) = match request.length {
    :like_examples => (Int(learned.shortest), learned.longest + fixed)
    :exactly(length) => (length, length)
    :between(low, high) => (low, high)
  }

  least = max(shortest, fixed + 1)
  if longest < least { fail :no_room }

  before = letters.lowered(beginning)
  after = letters.lowered(ending)
  plan = growth.plan(learned.chain, before, after, least - fixed, longest - fixed)
  Drafter { beginning, ending, plan: plan else fail :out_of_reach }
}

// `learned` has to be the model that the drafter was made for.
internal fn Drafter.draft(self, learned: Model, edit rng: Rng) -> Text {
  claim result.starts_with(@beginning) and result.ends_with(@ending)

  middle = learned.capitals.write(@beginning, @plan.grow(learned.chain, edit rng))
  @beginning + middle + @ending
}
