// Grows the letters between a name's beginning and its ending.
//
// Growing names blindly and keeping those that fit would waste nearly every attempt on a rare
// length or ending. So a plan first works backward from the ending, to find the chance of reaching
// it from each context in each number of letters. Each letter is then drawn by its own chance times
// that one, so every attempt fits, and the names are as likely as if they had been grown blindly.
// A join that no reader would accept is given no chance, so it wastes no attempt either.
import random { Rng }
import unicode
import ./chain { Chain, Context, ContextId }
import ./letters

// An ending can also be tacked on wherever a name could have ended, as in "Kingston" + "ville".
// This is how much that counts beside flowing into it. Without it, an ending whose first letter is
// rare would always follow the same few letters.
const tack_on_weight = 0.02

// How many of an ending's letters have a say in what comes before it.
const join_size = 3

// Planning stops at a length that's less likely than an earlier one by a factor of e^40. The random
// numbers are too coarse ever to pick it, and so a range can be as wide as the caller likes.
const negligible_log = 40.0

// For each context, the chance of reaching the ending in some exact number of letters. Each row is
// scaled up by the peak of the one before it, or a long name's chances would round to zero.
type Row {
  chances: List<F64>,

  // The same just after an invented final letter. A context can't say whether that's so, since
  // falling back forgets the letter. It's empty if the plan has no final letters.
  after_final: List<F64>,

  peak: F64,
}

fn Row.new(take chances: List<F64>, take after_final: List<F64>) -> Row {
  var peak = 0.0
  for chance in chances { peak = max(peak, chance) }
  Row { chances, after_final, peak }
}

fn Row.chance(self, id: ContextId, is_after_final: Bool) -> F64 {
  if is_after_final { @after_final[id] } else { @chances[id] }
}

// For each of a context's followers, gives `use` its chance times this row's for going on from
// there.
inline fn Row.weigh_followers(
  self,
  context: Context,
  finals: [Char],
  is_after_final: Bool,
  use: fn(F64),
) {
  // Most lists have no final letters, and asking about each letter would slow them by a tenth.
  if finals.is_empty() {
    for _, follower in context.followers {
      use(context.own_chance(follower.weight) * (@chances[follower.next] / @peak))
    }

    return
  }

  for letter, follower in context.followers {
    is_barred = is_after_final and unicode.is_letter(letter)
    onward = if is_barred { 0.0 } else { @chance(follower.next, finals.has(letter)) }
    use(context.own_chance(follower.weight) * (onward / @peak))
  }
}

// `rows[n]` is for n letters to go, and `size_weights[n]` is how likely a middle of `fewest + n`
// letters is.
pub type Plan {
  from: ContextId,
  finals: List<Char>,
  rows: List<Row>,
  pub readonly fewest: Size,
  size_weights: List<F64>,
}

// The most letters that one of its middles can have.
pub spec fn Plan.most(self) -> Int { @fewest + @size_weights.size - 1 }

// Plans middles of `fewest` to `most` letters, from a context to a lowered ending. No letter of any
// alphabet will follow one of `finals` in a middle. Returns none if the chain can't grow any.
pub fn plan(
  habits: Chain,
  from: ContextId,
  ending: [Char],
  fewest: Int,
  most: Int,
  finals: [Char] = [],
) -> Plan? {
  require fewest >= 1
  claim if result is some(planned) {
    fewest == planned.fewest and fewest <= planned.most() <= most
  }

  var rows: List<Row> = [ending_row(habits, ending, finals)]
  var log_weights = List<F64>(), best = -F64.infinity(), log_scale = 0.0
  for size in 1..=most {
    invariant log_weights.size == max(size - fewest, 0)
    invariant log_weights.size > 0 or not best.is_finite()

    // A longer middle would repeat a letter, and could be cut there to a size that has been tried.
    if not best.is_finite() and log_weights.size >= habits.alphabet_size() { break }

    previous = rows[size - 1]
    log_scale += previous.peak.ln()
    if previous.peak == 0.0 or log_scale < best - negligible_log { break }

    row = next_row(habits, previous, finals)
    if size >= fewest {
      log_weight = row.chances[from].ln() + log_scale
      best = max(best, log_weight)
      log_weights.push(log_weight)
    }

    rows.push(row)
  }

  if not best.is_finite() { return none }
  Plan {
    from,
    finals,
    rows,
    fewest,
    size_weights: log_weights.map(log_weight => (log_weight - best).exp()),
  }
}

// The row for no letters to go.
fn ending_row(habits: Chain, ending: [Char], finals: [Char]) -> Row {
  fits = List.filled_by(habits.contexts.size, id => fit(habits, id, ending))
  if finals.is_empty() { return Row(fits, []) }

  starts_with_letter = ending.first() is some(first) and unicode.is_letter(first)
  Row(fits, if starts_with_letter { List.filled(fits.size, 0.0) } else { fits })
}

// How well the ending follows a context. Only the ratios between contexts matter. It never follows
// an invented word break, so the caller decides whether it's a word of its own.
fn fit(habits: Chain, id: ContextId, ending: [Char]) -> F64 {
  first = ending.first() else return habits.end_chance(id)
  if habits.contexts[id].last_letter is some(last) and letters.is_word_break(last) { return 0.0 }

  rest = ending.first_items(join_size)[1..]
  here = habits.log_chance(habits.after(id, first), rest)
  elsewhere = habits.log_chance(habits.after(chain.anywhere, first), rest)
  flowing = habits.letter_chance(id, first) * (here - elsewhere).exp()
  flowing + tack_on_weight * habits.end_chance(id)
}

fn next_row(habits: Chain, previous: Row, finals: [Char]) -> Row {
  chances = next_chances(habits, previous, finals, is_after_final: false)
  if finals.is_empty() { return Row(chances, []) }
  Row(chances, next_chances(habits, previous, finals, is_after_final: true))
}

fn next_chances(habits: Chain, previous: Row, finals: [Char], is_after_final: Bool) -> List<F64> {
  var chances = List<F64>()
  for context in habits.contexts {
    var chance = 0.0
    previous.weigh_followers(context, finals, is_after_final, term => { chance += term })
    if context.shorter is some(shorter) { chance += context.fallback_chance() * chances[shorter] }
    chances.push(chance)
  }

  chances
}

// Grows one middle, in lower case. `habits` has to be the chain that the plan was made for.
pub fn Plan.grow(self, habits: Chain, edit rng: Rng) -> List<Char> {
  claim @fewest <= result.size <= @most()

  extra = rng.weighted(@size_weights) else panic("a plan has a size that can be grown")
  size = @fewest + extra
  var middle = List<Char>(), id = @from, weights = List<F64>()
  while middle.size < size {
    left = size - middle.size
    context = habits.contexts[id]
    is_after_final = middle.last() is some(last) and @finals.has(last)

    // These are the terms that `next_chances` added up: one for each follower, and then falling
    // back.
    weights.clear()
    @rows[left - 1].weigh_followers(context, @finals, is_after_final, term => weights.push(term))
    if context.shorter is some(shorter) {
      weights.push(context.fallback_chance() * @rows[left].chance(shorter, is_after_final))
    }

    pick = rng.weighted(weights) else panic("a plan only leads to contexts that reach the ending")
    if pick < context.followers.size {
      middle.push(context.followers.key_at(pick))
      id = context.followers.value_at(pick).next
    } else {
      id = context.shorter else panic("the last weight is for the shorter context")
    }
  }

  middle
}
