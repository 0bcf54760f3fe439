// Drafts names of the shape that a request asks for, which the filters have yet to see. A draft is
// the beginning, a middle of invented letters, and the ending.
import random { Rng }
import unicode
import ./capitals { Place, place_after_beginning }
import ./chain
import ./growth { Plan }
import ./letters
import ./model { Model }
import ./request { Request, RequestError }

internal type Drafter { beginning: Text, ending: Text, sizes: Sizes, openings: Openings }
  claim @openings.keep_to(@sizes)

// How many letters a middle may have.
type Sizes { fewest: Int, most: Int }

// One way for a middle to start: the plan that grows it, and the place that decides its first
// letter's case.
type Opening { plan: Plan, place: Place }

type Openings = only(Opening) | mixed(Mix)

// If the beginning ends in a word break that only some of the examples have, those only get their
// share of the drafts. The rest start as any word might. This is drawn before the size is, so a
// length or an ending that suits those few examples wins them no more.
type Mix { after_break: Opening, any_word: Opening, break_share: F64 }

spec fn Opening.keeps_to(self, sizes: Sizes) -> Bool {
  @plan.fewest == sizes.fewest and @plan.most() <= sizes.most
}

spec fn Openings.keep_to(self, sizes: Sizes) -> Bool {
  match self {
    :only(opening) => opening.keeps_to(sizes)
    :mixed(mix) => mix.after_break.keeps_to(sizes) and mix.any_word.keeps_to(sizes)
  }
}

spec fn Sizes.are_for(self, learned: Model, request: Request) -> Bool {
  @fewest >= 1
    and request.allows_length(learned, request.fixed_length() + @fewest)
    and request.allows_length(learned, request.fixed_length() + @most)
}

internal spec fn Drafter.is_for(self, learned: Model, request: Request) -> Bool {
  @beginning == unicode.nfc(request.beginning)
    and @ending == unicode.nfc(request.ending)
    and @sizes.are_for(learned, request)
}

internal fn Drafter.new(learned: Model, request: Request) -> Drafter fails RequestError {
  proved require request.has_room()
  claim if succeeds { result.is_for(learned, request) } else { fails :out_of_reach }

  beginning = unicode.nfc(request.beginning)
  ending = unicode.nfc(request.ending)
  sizes = middle_sizes(learned, request)
  openings = plan_openings(learned, beginning, ending, sizes) else fail :out_of_reach
  Drafter { beginning, ending, sizes, openings }
}

fn middle_sizes(learned: Model, request: Request) -> Sizes {
  proved require request.has_room()
  claim result.are_for(learned, request)

  fixed = request.count_fixed()
  (shortest, longest) = match request.length {
    :like_examples => (Int(learned.shortest), learned.longest + fixed)
    :exactly(length) => (length, length)
    :between(low, high) => (low, high)
  }

  Sizes { fewest: max(shortest, fixed + 1) - fixed, most: longest - fixed }
}

// Returns none if no middle of these sizes can carry on from the beginning and reach the ending.
fn plan_openings(learned: Model, beginning: Str, ending: Str, sizes: Sizes) -> Openings? {
  require sizes.fewest >= 1
  claim if result is some(openings) { openings.keep_to(sizes) }

  from = learned.chain.after_all(chain.start, letters.lower_beginning(beginning))
  carrying_on = Opening {
    plan: try plan_middle(learned, from, ending, sizes),
    place: place_after_beginning(beginning),
  }

  break_share = if beginning.chars.last() is some(last) { learned.breaks.share(last) } else { 0.0 }
  if not (0.0 < break_share < 1.0) { return :only(carrying_on) }

  // The examples with the break don't choose this word's capital either.
  plan = plan_middle(learned, chain.word_start, ending, sizes) else return :only(carrying_on)
  :mixed(Mix { after_break: carrying_on, any_word: Opening { plan, place: :first }, break_share })
}

fn plan_middle(learned: Model, from: chain.ContextId, ending: Str, sizes: Sizes) -> Plan? {
  require sizes.fewest >= 1

  lowered = letters.lower_ending(ending)
  growth.plan(learned.chain, from, lowered, sizes.fewest, sizes.most, learned.finals())
}

// `learned` has to be the model that the drafter was made for.
internal fn Drafter.draft(self, learned: Model, edit rng: Rng) -> Text {
  claim result.starts_with(@beginning) and result.ends_with(@ending)
  claim @sizes.fewest
    <= result.char_count() - @beginning.char_count() - @ending.char_count()
    <= @sizes.most

  middle = @openings.pick(edit rng).write_middle(learned, edit rng)
  @beginning + middle + @ending
}

fn Openings.pick(self, edit rng: Rng) -> read Opening {
  match self {
    :only(opening) => opening
    :mixed(mix) => if rng.chance(1.0 - mix.break_share) { mix.any_word } else { mix.after_break }
  }
}

fn Opening.write_middle(self, learned: Model, edit rng: Rng) -> Text {
  claim @plan.fewest <= result.char_count() <= @plan.most()

  learned.capitals.write(@place, @plan.grow(learned.chain, edit rng))
}
