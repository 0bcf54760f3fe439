// Invents names in batches.
import random { Rng }
import unicode
import ./drafter { Drafter }
import ./filters { Filter, Filters, Rules, is_apart_from_user_names, text_of }
import ./letters { trimmed }
import ./model { Model }
import ./request { Request, RequestError }
import ./standards { Standards, first_unmet }

// `score` is what `Model.score` gives the text, or for a user name, the name before it was
// rewritten.
pub data Name { text: Text, score: F64 }

pub type Batch = full(List<Name>) | short(Shortfall)

// A batch whose attempts ran out.
pub data Shortfall {
  names: List<Name>,
  wanted: Size,
  attempts: Size,

  // How many attempts each filter rejected. It leaves out those that rejected none.
  rejections: Map<Filter, Int>,
}

// The names that were made, for a caller who can do with fewer than it asked for.
pub fn Batch.names_so_far(self) -> [Name] {
  match self {
    :full(names) => names
    :short(shortfall) => shortfall.names
  }
}

pub fn Shortfall.rejected_by(self, filter: Filter) -> Int { @rejections.get(filter) else 0 }

// The filter that rejected the most, or the first of those that tie. It's none if nothing was
// rejected, which means that fewer attempts were allowed than names were wanted.
pub fn Shortfall.top_filter(self) -> Filter? {
  claim (result is none) == every filter: Filter { @rejected_by(filter) <= 0 }
  claim if result is some(top) {
    every filter: Filter { @rejected_by(filter) <= @rejected_by(top) }
  }

  claim if result is some(top) {
    every filter: Filter {
      if Int(filter) < Int(top) { @rejected_by(filter) < @rejected_by(top) }
    }
  }

  var top: Filter? = none, most = 0
  for filter in Filter.all {
    if @rejected_by(filter) > most {
      top = filter
      most = @rejected_by(filter)
    }
  }

  top
}

Shortfall is Shown {
  fn text(self) -> Text {
    made = "made {@names.size} of {@wanted} names in {@attempts} attempts"
    top = @top_filter() else return "{made}, and none were rejected"
    "{made}, of which {@rejected_by(top)} {top.reason}"
  }
}

// It remembers every name that it has given out, so keep one for as long as names have to differ.
pub type Generator { pub readonly model: Model, filters: Filters }
  // So the claims of Filters, on near copies and bans, are about this generator's own examples.
  claim @filters.examples == @model.examples

  // However edits are counted, nobody gets the same name twice, or an example back.
  claim every later in 0..@given().size {
    every earlier in 0..later { @given()[earlier] != @given()[later] }
  }
  claim every name in @given() { trimmed(name).is_empty() or not @model.examples.has(name) }

pub fn Generator.new(take learned: Model, rules: Rules = Rules {}) -> Generator uses nothing {
  claim result.model.examples == old learned.examples and result.filters.rules == rules
  claim result.given().is_empty()

  Generator { filters: Filters(learned.examples, rules), model: learned }
}

// Every name that it has given out, in order. Pass them as `Rules.taken` to carry on in a later
// run, with a new seed. That run won't know the people behind any user names.
pub fn Generator.given(self) -> [Text] { @filters.texts }

// Invents `wanted.count` names, or as many as it can before the attempts run out.
pub fn Generator.invent(edit self, wanted: Request, edit rng: Rng) -> Batch fails RequestError
    uses nothing {
  claim @filters.rules == old @filters.rules and identical(@model, old @model)
  claim if succeeds {
    @given() == (old self).given() + result.names_so_far().map(name => name.text)
  } else {
    @given() == (old self).given()
  }

  claim if succeeds {
    every name in result.names_so_far() { unicode.nfc(name.text) == name.text }
  }

  // No user name could be taken for that of someone among the examples.
  claim if succeeds and wanted.user_names {
    every name in result.names_so_far() {
      is_apart_from_user_names(name.text, @model.examples, @filters.rules.distance)
    }
  }

  // Each name is a way of writing a person who fits the request, and who's remembered.
  spec known = old @filters.people.size
  claim if succeeds {
    @filters.people.size == known + result.names_so_far().size
      and every at, name in result.names_so_far() {
        is_name_of(name, @filters.people[known + at], wanted, @model)
      }
  }

  claim (fails :no_room) == not wanted.has_room()
  claim (fails :bad_words) == (wanted.first_mistake() == :bad_words)
  claim (fails :bad_word_length) == (wanted.first_mistake() == :bad_word_length)
  claim (fails :bad_lowest_score) == (wanted.first_mistake() == :bad_lowest_score)

  claim if succeeds {
    match result {
      :full(names) => names.size == wanted.count
      :short(shortfall) => shortfall.names.size < wanted.count
        and shortfall.wanted == wanted.count
        and shortfall.attempts == wanted.attempt_limit()
        and shortfall.attempts == shortfall.names.size + shortfall.rejections.values().sum()
    }
  }

  // These count the calls themselves, so they cover a full batch too, which reports no attempts.
  claim Drafter.draft.calls.size <= wanted.attempt_limit()
  claim Filters.admit.calls.size == Drafter.draft.calls.size
  claim before Filters.admit(_, tried, _, _) { last Drafter.draft returned tried }
  claim before Filters.admit(_, tried, missed, _) {
    missed == first_unmet(tried, (old @model).score(tried), wanted, old @model.lessons)
  }

  claim before Filters.admit(_, _, _, as_user_name) { as_user_name == wanted.user_names }

  // The report is of what happened. `admit` claims that its answer is the first rule that's broken.
  claim if succeeds and result is :short(shortfall) {
    shortfall.attempts == Drafter.draft.calls.size and every filter: Filter {
      shortfall.rejected_by(filter) == times_blamed(filter, Filters.admit.calls)
    }
  }

  wanted.validate()
  drafter = Drafter(@model, wanted)
  standards = Standards(@model, wanted)
  var names = List<Name>(), rejections = Map<Filter, Int>(), attempts: Size = 0
  while names.size < wanted.count and attempts < wanted.attempt_limit() {
    // The names so far belong to the people who were remembered last, in the same order.
    invariant @filters.people.size == known + names.size
    invariant every at, name in names {
      is_name_of(name, @filters.people[known + at], wanted, @model)
    }

    // `admit` claims this of each user name that it lets through.
    invariant if wanted.user_names {
      every name in names {
        is_apart_from_user_names(name.text, @model.examples, @filters.rules.distance)
      }
    }

    // Every attempt ends as a name or as one filter's rejection.
    invariant attempts == names.size + rejections.values().sum()
    invariant every filter: Filter {
      (rejections.get(filter) else 0) == times_blamed(filter, Filters.admit.calls)
    }

    attempts += 1

    // The filters see the whole name, just as the caller will.
    person = drafter.draft(@model, edit rng)
    missed = standards.first_missed(@model, person)
    if @filters.admit(person, missed, wanted.user_names) is some(filter) {
      rejections.increment(filter)
    } else {
      text = @filters.texts.last() else panic("a name has just been admitted")
      prove text == text_of(person, wanted.user_names)
      name = Name { text, score: @model.score(person) }
      prove is_name_of(name, person, wanted, @model)
      names.push(name)
    }
  }

  if names.size == wanted.count { return :full(names) }
  :short(Shortfall { names, wanted: wanted.count, attempts, rejections })
}

// Whether a name is this person's, written as it was asked for, and the person fits the request.
spec fn is_name_of(name: Name, person: Str, wanted: Request, learned: Model) -> Bool {
  opaque

  name.text == text_of(person, wanted.user_names)
    and identical(name.score, learned.score(person))
    and wanted.is_framing(person)
    // The length is the same whether or not the caller joins accents before counting.
    and unicode.nfc(person) == person
    and wanted.allows_length(learned, person.char_count())
    and first_unmet(person, name.score, wanted, learned.lessons) is none
}

spec fn times_blamed(filter: Filter, calls: [CallOf<Filters.admit>]) -> Int {
  calls.count(call => call.result is some(some(blamed)) and blamed == filter)
}
