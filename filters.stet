// Decides which names may be given out, and remembers those that were.
import unicode
import ./bans { Bans, bare, is_banned }
import ./letters { fold_text }
import ./roster { Roster, is_copy, is_near, without_blanks }

// Why a name was rejected. If several apply, the first in this table gets the blame.
pub table Filter | reason: Str {
  banned         | "had a banned fragment"
  word_count     | "had the wrong number of words"
  word_length    | "had a word of the wrong length"
  unsayable      | "weren't sayable"
  low_score      | "scored too low"
  example        | "copied an example"
  near_example   | "were too near an example"
  repeat         | "repeated an earlier name"
  near_earlier   | "were too near an earlier name"
  unjoined       | "had letters that would join into one"
}

// In all of these, the apostrophes ', ‘ and ’ are one letter. So are the hyphens -, U+2010 and
// U+2011, and so is all whitespace.
pub data Rules {
  // A name this many edits or fewer from an example or an earlier name is rejected. An edit adds,
  // drops or changes one letter. With 0, only copies are rejected. A user name is also measured
  // from each example's own user name.
  distance: Size = 1,

  // Fragments that no name may contain, in any case. Byte order marks, carriage returns and line
  // feeds at either end of one are dropped, but its spaces count.
  banned: List<Text> = [],

  // Names to treat as earlier results, such as those from the program's last run.
  taken: List<Text> = [],
}

pub spec fn are_apart(a: Str, b: Str, distance: Int) -> Bool {
  not is_copy(a, b) and not is_near(a, b, distance)
}

// The first rule that a name breaks, if `given` were the names before it, and `missed` the first
// standard that it misses.
pub spec fn first_broken(
  name: Str,
  missed: Filter?,
  rules: Rules,
  examples: [Text],
  given: [Text],
) -> Filter? {
  if is_banned(name, rules.banned) { return :banned }
  if missed is not none { return missed }
  if (any other in without_blanks(examples) { is_copy(other, name) }) { return :example }
  if (any other in without_blanks(examples) { is_near(other, name, rules.distance) }) {
    return :near_example
  }

  earlier = without_blanks(rules.taken) + given
  if (any other in earlier { is_copy(other, name) }) { return :repeat }
  if (any other in earlier { is_near(other, name, rules.distance) }) { return :near_earlier }
  if unicode.nfc(name) != name { return :unjoined }
  none
}

spec fn with_logins(examples: [Text]) -> [Text] { examples + examples.map(letters.user_name) }

pub type Filters {
  pub readonly rules: Rules,
  bans: Bans,
  example_roster: Roster,
  earlier_roster: Roster,
  pub readonly examples: List<Text>,
  pub readonly admitted: List<Text>,

  // The admitted names as they were before any was rewritten as a user name.
  pub readonly people: ProofOnly<List<Text>>,

  // Until the first user name, it would only repeat `earlier_roster`, and so it's none.
  people_roster: Roster?,

  // The examples and their own user names. Only a user name needs it, so it's none until the first.
  login_roster: Roster?,
}
  claim @bans.is_for(@rules.banned)
  claim @example_roster.names == without_blanks(@examples)
  claim @earlier_roster.names == without_blanks(@rules.taken) + @admitted
  claim if @people_roster is some(kept) {
    kept.names == without_blanks(@rules.taken) + @people
  } else {
    @people == @admitted
  }

  claim if @login_roster is some(kept) { kept.names == without_blanks(with_logins(@examples)) }

  // What holds of all the names that were ever admitted.
  claim every name in @admitted { unicode.nfc(name) == name }
  claim every name in @admitted {
    every other in without_blanks(@examples) { are_apart(other, name, @rules.distance) }
  }
  claim every name in @admitted {
    every other in without_blanks(@rules.taken) { are_apart(other, name, @rules.distance) }
  }
  claim every later in 0..@admitted.size {
    every earlier in 0..later {
      are_apart(@admitted[earlier], @admitted[later], @rules.distance)
    }
  }
  claim every name in @admitted {
    every fragment in @rules.banned {
      fold_text(bare(fragment)).is_empty()
        or not fold_text(name).contains(fold_text(bare(fragment)))
    }
  }
  claim every name in @admitted {
    every fragment in @rules.banned {
      bare(fragment).is_empty() or not (name.contains(bare(fragment)) or name.contains(fragment))
    }
  }

pub fn Filters.new(examples: [Text], take rules: Rules) -> Filters {
  claim result.examples == examples and result.rules == old rules and result.admitted.size == 0

  Filters {
    bans: Bans(rules.banned),
    example_roster: Roster(examples),
    earlier_roster: Roster(rules.taken),
    rules,
    examples,
    admitted: [],
    people: proof_only([]),
    people_roster: none,
    login_roster: none,
  }
}

// Returns the filter that rejects the name. If none does, it counts as an earlier name from now on.
// `missed` is the first of its batch's standards that it misses.
//
// A user name has to pass twice. It's judged as it will come back, since "New Town" hides a
// fragment or a copy that "newtown" doesn't. There the examples' own user names count as examples.
// And its person is judged among the earlier people, so that a seed gives the same ones however
// they're written.
pub fn Filters.admit(
  edit self,
  person: Str,
  missed: Filter? = none,
  user_name: Str? = none,
) -> Filter? {
  spec given = user_name else person
  spec originals = if user_name is none { old @examples } else { with_logins(old @examples) }
  claim result == first_of(
    first_broken(given, missed, @rules, originals, old @admitted),
    first_broken(person, missed, @rules, @examples, old @people),
  )
  claim if result is none { missed is none and unicode.nfc(person) == person }
  claim @admitted == if result is none { old @admitted + [given] } else { old @admitted }
  claim @people == if result is none { old @people + [person] } else { old @people }
  claim @rules == old @rules and @examples == old @examples

  if user_name is not none and @people_roster is none { @people_roster = @earlier_roster }
  if user_name is not none and @login_roster is none {
    var logins = @example_roster
    logins.add_lines(@examples.map(letters.user_name))
    @login_roster = logins
  }

  name = user_name else person
  var verdict = if user_name is not none and @login_roster is some(logins) {
    @judge(name, missed, logins, @earlier_roster)
  } else {
    @judge(name, missed, @example_roster, @earlier_roster)
  }

  if @people_roster is some(people) {
    verdict = first_of(verdict, @judge(person, missed, @example_roster, people))
  }

  if verdict is not none { return verdict }

  @earlier_roster.add(name)
  @admitted.push(name)
  if edit @people_roster is some(people) { people.add(person) }
  @people = proof_only(@people + [person])
  none
}

fn Filters.judge(self, name: Str, missed: Filter?, examples: Roster, earlier: Roster) -> Filter? {
  if @bans.forbids(name) { return :banned }
  if missed is not none { return missed }

  identity = roster.identity(name)
  word = roster.key(name)
  if examples.has_identity(identity) { return :example }
  if examples.has_key_near(word, @rules.distance) { return :near_example }
  if earlier.has_identity(identity) { return :repeat }
  if earlier.has_key_near(word, @rules.distance) { return :near_earlier }

  // An accent can land after a letter that Unicode joins it to. The name would then be shorter than
  // it was planned to be, and might lose its beginning or its ending.
  if unicode.nfc(name) != name { return :unjoined }
  none
}

// Whichever comes first in the order of blame.
fn first_of(a: Filter?, b: Filter?) -> Filter? {
  one = a else return b
  other = b else return a
  if Int(one) <= Int(other) { one } else { other }
}
