// Drafts names of the shape that a request asks for.
import random { Rng }
import unicode
import ./chain
import ./growth { Plan }
import ./letters
import ./model { Model }
import ./request { Request, RequestError }

// Makes names of the right shape, which the filters have yet to see.
internal type Drafter { beginning: Text, ending: Text, plan: Plan, any_word: AnyWord? }
  claim if @any_word is some(other) { other.plan.fewest == @plan.fewest }

// If the beginning ends in a word break that only some of the examples have, those only get their
// share of the drafts. The rest start as any word might. This is drawn before the size is, so a
// length or an ending that suits those few examples wins them no more.
type AnyWord { plan: Plan, share: F64 }

// The most letters that it can invent for a name.
spec fn Drafter.most(self) -> Int {
  if @any_word is some(other) { max(@plan.most(), other.plan.most()) } else { @plan.most() }
}

internal spec fn Drafter.is_for(self, learned: Model, request: Request) -> Bool {
  @beginning == unicode.nfc(request.beginning)
    and @ending == unicode.nfc(request.ending)
    and @plan.fewest >= 1
    and request.allows_length(learned, request.fixed_length() + @plan.fewest)
    and request.allows_length(learned, request.fixed_length() + @most())
}

internal fn Drafter.new(learned: Model, request: Request) -> Drafter fails RequestError {
  proved require request.has_room()
  claim if succeeds { result.is_for(learned, request) } else { fails :out_of_reach }

  beginning = unicode.nfc(request.beginning)
  ending = unicode.nfc(request.ending)
  fixed = beginning.char_count() + ending.char_count()
  (shortest, longest) = match request.length {
    :like_examples => (Int(learned.shortest), learned.longest + fixed)
    :exactly(length) => (length, length)
    :between(low, high) => (low, high)
  }

  least = max(shortest, fixed + 1)

  from = learned.chain.after_all(chain.start, letters.lower_beginning(beginning))
  after = letters.lower_ending(ending)
  (fewest, most, finals) = (least - fixed, longest - fixed, learned.finals())
  plan = growth.plan(learned.chain, from, after, fewest, most, finals) else fail :out_of_reach

  var any_word: AnyWord? = none
  break_share = if beginning.chars.last() is some(last) { learned.breaks.share(last) } else { 0.0 }
  if 0.0 < break_share < 1.0
      and growth.plan(learned.chain, chain.word_start, after, fewest, most, finals) is some(other) {
    any_word = AnyWord { plan: other, share: 1.0 - break_share }
  }

  Drafter { beginning, ending, plan, any_word }
}

// `learned` has to be the model that the drafter was made for.
internal fn Drafter.draft(self, learned: Model, edit rng: Rng) -> Text {
  claim result.starts_with(@beginning) and result.ends_with(@ending)
  claim @plan.fewest
    <= result.char_count() - @beginning.char_count() - @ending.char_count()
    <= @most()

  middle = if @any_word is some(other) and rng.chance(other.share) {
    // The examples with the break don't choose this word's capital either.
    learned.capitals.write("", other.plan.grow(learned.chain, edit rng))
  } else {
    learned.capitals.write(@beginning, @plan.grow(learned.chain, edit rng))
  }

  @beginning + middle + @ending
}
