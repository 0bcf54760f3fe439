// Decides which names may be given out, and remembers those that were.
//
// A name has two forms. Its *person* is the name as it was drafted, and its *text* is what the
// caller gets, which is the person again or else their user name. Both have to pass:
//
//     Form                   The examples that it meets         The earlier names that it meets
//     person                 the examples                       taken names and earlier people
//     text, as drafted       the examples                       taken names and earlier texts
//     text, as a user name   the examples and their user names  taken names and earlier texts
//
// The text is judged since "New Town" hides a fragment or a copy that "newtown" doesn't. The person
// is judged so that a seed gives the same people however they're written.
import unicode
import ./bans { Bans, bare, is_banned }
import ./letters { fold_text, trimmed }
import ./roster { Roster, is_copy, is_near, without_blanks }

// Why a name was rejected. If several apply, the first in this table gets the blame.
pub table Filter | reason: Str {
  banned         | "had a banned fragment"
  word_count     | "had the wrong number of words"
  word_length    | "had a word of the wrong length"
  unsayable      | "weren't sayable"
  low_score      | "scored too low"
  example        | "copied an example"
  near_example   | "were too near an example"
  repeat         | "repeated an earlier name"
  near_earlier   | "were too near an earlier name"
  unjoined       | "had letters that would join into one"
}

// In all of these, the apostrophes ', ‘ and ’ are one letter. So are the hyphens -, U+2010 and
// U+2011, and so is all whitespace.
pub data Rules {
  // A name this many edits or fewer from an example or an earlier name is rejected. An edit adds,
  // drops or changes one letter. With 0, only copies are rejected. A user name is also measured
  // from each example's own user name.
  distance: Size = 1,

  // Fragments that no name may contain, in any case. Byte order marks, carriage returns and line
  // feeds at either end of one are dropped, but its spaces count.
  banned: List<Text> = [],

  // Names to treat as earlier results, such as those from the program's last run.
  taken: List<Text> = [],
}

pub spec fn are_apart(a: Str, b: Str, distance: Int) -> Bool {
  not is_copy(a, b) and not is_near(a, b, distance)
}

pub spec fn is_apart_from_user_names(text: Str, examples: [Text], distance: Int) -> Bool {
  opaque

  every theirs in without_blanks(examples.map(letters.user_name)) {
    are_apart(theirs, text, distance)
  }
}

// The first rule that a name breaks, if `before` were the names before it, and `missed` the first
// standard that it misses.
pub spec fn first_broken(
  name: Str,
  missed: Filter?,
  rules: Rules,
  examples: [Text],
  before: [Text],
) -> Filter? {
  earlier = without_blanks(rules.taken) + before
  first_broken_among(name, missed, rules, without_blanks(examples), earlier)
}

// The same, given just the names that it has to keep away from.
spec fn first_broken_among(
  name: Str,
  missed: Filter?,
  rules: Rules,
  examples: [Text],
  earlier: [Text],
) -> Filter? {
  if is_banned(name, rules.banned) { return :banned }
  if missed is not none { return missed }
  if (any other in examples { is_copy(other, name) }) { return :example }
  if (any other in examples { is_near(other, name, rules.distance) }) { return :near_example }
  if (any other in earlier { is_copy(other, name) }) { return :repeat }
  if (any other in earlier { is_near(other, name, rules.distance) }) { return :near_earlier }
  if unicode.nfc(name) != name { return :unjoined }
  none
}

pub spec fn text_of(person: Str, as_user_name: Bool) -> Text {
  if as_user_name { letters.user_name(person) } else { person }
}

spec fn with_user_names(examples: [Text]) -> [Text] { examples + examples.map(letters.user_name) }

// The names that one form of a new name mustn't copy or come near.
type Rosters { examples: Roster, earlier: Roster }

spec fn Rosters.are_for(self, examples: [Text], taken: [Text], before: [Text]) -> Bool {
  @examples.names == without_blanks(examples) and @earlier.names == without_blanks(taken) + before
}

pub type Filters {
  pub readonly rules: Rules,
  pub readonly examples: List<Text>,

  // The two forms of each name that was admitted.
  pub readonly people: ProofOnly<List<Text>>,
  pub readonly texts: List<Text>,

  bans: Bans,

  // The examples, and the earlier people.
  for_people: Rosters,

  // The examples with their user names, and the earlier texts. Making it is costly, so it's none
  // until the first user name. Every text before that is its own person.
  for_user_names: Rosters?,
}
  claim @bans.is_for(@rules.banned)
  claim @for_people.are_for(@examples, @rules.taken, @people)
  claim if @for_user_names is some(rosters) {
    rosters.are_for(with_user_names(@examples), @rules.taken, @texts)
  } else {
    @texts == @people
  }

  // What holds of all the texts that were ever admitted.
  claim every text in @texts { unicode.nfc(text) == text }
  claim every text in @texts { trimmed(text).is_empty() or not @examples.has(text) }
  claim every text in @texts {
    every other in without_blanks(@examples) { are_apart(other, text, @rules.distance) }
  }
  claim every text in @texts {
    every other in without_blanks(@rules.taken) { are_apart(other, text, @rules.distance) }
  }
  claim every later in 0..@texts.size {
    every earlier in 0..later { are_apart(@texts[earlier], @texts[later], @rules.distance) }
  }
  claim every text in @texts {
    every fragment in @rules.banned {
      fold_text(bare(fragment)).is_empty()
        or not fold_text(text).contains(fold_text(bare(fragment)))
    }
  }
  claim every text in @texts {
    every fragment in @rules.banned {
      bare(fragment).is_empty() or not (text.contains(bare(fragment)) or text.contains(fragment))
    }
  }

pub fn Filters.new(examples: [Text], take rules: Rules) -> Filters {
  claim result.examples == examples and result.rules == old rules and result.texts.size == 0

  for_people = Rosters { examples: Roster(examples), earlier: Roster(rules.taken) }
  Filters {
    bans: Bans(rules.banned),
    rules,
    examples,
    people: proof_only([]),
    texts: [],
    for_people,
    for_user_names: none,
  }
}

// Returns the filter that rejects a name. If none does, its text is now the last of `texts`, and it
// counts as an earlier name from now on. `missed` is the first standard that the person misses.
pub fn Filters.admit(
  edit self,
  person: Str,
  missed: Filter? = none,
  as_user_name: Bool = false,
) -> Filter? {
  spec text = text_of(person, as_user_name)
  spec originals = if as_user_name { with_user_names(old @examples) } else { old @examples }
  claim result == first_of(
    first_broken(text, missed, @rules, originals, old @texts),
    first_broken(person, missed, @rules, @examples, old @people),
  )
  claim if result is none { missed is none and unicode.nfc(person) == person }
  claim if result is none and as_user_name {
    is_apart_from_user_names(text, @examples, @rules.distance)
  }

  claim @texts == if result is none { old @texts + [text] } else { old @texts }
  claim @people == if result is none { old @people + [person] } else { old @people }
  claim @rules == old @rules and @examples == old @examples

  if as_user_name { @admit_user_name(person, missed) } else { @admit_as_drafted(person, missed) }
}

// The text is the person, so it only needs judging again once some earlier texts are user names.
fn Filters.admit_as_drafted(edit self, person: Str, missed: Filter?) -> Filter? {
  var verdict = @judge(person, missed, @for_people.examples, @for_people.earlier)
  if @for_user_names is some(rosters) {
    verdict = first_of(@judge(person, missed, @for_people.examples, rosters.earlier), verdict)
  }

  if verdict is none { @remember(person, person) }
  verdict
}

fn Filters.admit_user_name(edit self, person: Str, missed: Filter?) -> Filter? {
  if @for_user_names is none { @for_user_names = @new_user_name_rosters() }
  rosters = @for_user_names else panic("they've just been made")

  text = letters.user_name(person)
  verdict = first_of(
    @judge(text, missed, rosters.examples, rosters.earlier),
    @judge(person, missed, @for_people.examples, @for_people.earlier),
  )

  if verdict is none { @remember(person, text) }
  verdict
}

// So far the earlier people are the earlier texts, so only the examples' user names are missing.
fn Filters.new_user_name_rosters(self) -> Rosters {
  proved require @for_user_names is none
  claim result.are_for(with_user_names(@examples), @rules.taken, @texts)

  var rosters = @for_people
  rosters.examples.add_lines(@examples.map(letters.user_name))
  rosters
}

// Counts both forms of a name as earlier ones from now on.
fn Filters.remember(edit self, person: Str, take text: Text) {
  proved require first_broken(text, none, @rules, @examples, @texts) is none
  proved require @for_user_names is not none or text == person
  claim @people == old @people + [person] and @texts == old @texts + [old text]
  claim @rules == old @rules and @examples == old @examples

  @for_people.earlier.add(person)
  @people = proof_only(@people + [person])

  if edit @for_user_names is some(rosters) { rosters.earlier.add(text) }
  @texts.push(text)
}

// The first filter that rejects one form of a name.
fn Filters.judge(self, name: Str, missed: Filter?, examples: Roster, earlier: Roster) -> Filter? {
  claim result == first_broken_among(name, missed, @rules, examples.names, earlier.names)

  if @bans.forbids(name) { return :banned }
  if missed is not none { return missed }

  identity = roster.identity(name)
  word = roster.key(name)
  if examples.has_identity(identity) { return :example }
  if examples.has_key_near(word, @rules.distance) { return :near_example }
  if earlier.has_identity(identity) { return :repeat }
  if earlier.has_key_near(word, @rules.distance) { return :near_earlier }

  // An accent can land after a letter that Unicode joins it to. The name would then be shorter than
  // it was planned to be, and might lose its beginning or its ending.
  if unicode.nfc(name) != name { return :unjoined }
  none
}

// Whichever comes first in the order of blame.
fn first_of(a: Filter?, b: Filter?) -> Filter? {
  one = a else return b
  other = b else return a
  if Int(one) <= Int(other) { one } else { other }
}
