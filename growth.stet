// Grows the letters between a name's beginning and its ending.
//
// Growing names blindly and keeping those that fit would waste nearly every attempt on a rare
// length or ending. So a plan first works backward from the ending, to find the chance of reaching
// it from each context in each number of letters. Each letter is then drawn by its own chance times
// that one, so every attempt fits, and the names are as likely as if they had been grown blindly.
import random { Rng }
import ./chain { Chain, ContextId }
import ./letters

// An ending can also be tacked on wherever a name could have ended, as in "Kingston" + "ville".
// This is how much that counts beside flowing into it. Without it, an ending whose first letter is
// rare would always follow the same few letters.
const tack_on_weight = 0.02

// How many of an ending's letters have a say in what comes before it.
const join_size = 3

// Planning stops at a length that's less likely than an earlier one by a factor of e^40. The random
// numbers are too coarse ever to pick it, and so a range can be as wide as the caller likes.
const negligible_log = 40.0

// For each context, the chance of reaching the ending in some exact number of letters. Each row is
// scaled up by the peak of the one before it, or a long name's chances would round to zero.
type Row { chances: List<F64>, peak: F64 }

fn Row.new(take chances: List<F64>) -> Row {
  var peak = 0.0
  for chance in chances { peak = max(peak, chance) }
  Row { chances, peak }
}

fn Row.scaled(self, id: ContextId) -> F64 { @chances[id] / @peak }

// `rows[n]` is for n letters to go, and `size_weights[n]` is how likely a middle of `fewest + n`
// letters is.
pub type Plan {
  from: ContextId,
  rows: List<Row>,
  pub readonly fewest: Size,
  size_weights: List<F64>,
}

// The most letters that one of its middles can have.
pub spec fn Plan.most(self) -> Int { @fewest + @size_weights.size - 1 }

// Plans middles of `fewest` to `most` letters, between a lowered beginning and ending. Returns none
// if the chain can't grow any.
pub fn plan(habits: Chain, beginning: [Char], ending: [Char], fewest: Int, most: Int) -> Plan? {
  require fewest >= 1
  claim if result is some(planned) {
    fewest == planned.fewest and fewest <= planned.most() <= most
  }

  from = habits.after_all(chain.start, beginning)
  var rows: List<Row> = [Row(List.filled_by(habits.contexts.size, id => fit(habits, id, ending)))]
  var log_weights = List<F64>(), best = -F64.infinity(), log_scale = 0.0
  for size in 1..=most {
    invariant log_weights.size == max(size - fewest, 0)
    invariant log_weights.size > 0 or not best.is_finite()

    // A longer middle would repeat a letter, and could be cut there to a size that has been tried.
    if not best.is_finite() and log_weights.size >= habits.alphabet_size() { break }

    previous = rows[size - 1]
    log_scale += previous.peak.ln()
    if previous.peak == 0.0 or log_scale < best - negligible_log { break }

    row = next_row(habits, previous)
    if size >= fewest {
      log_weight = row.chances[from].ln() + log_scale
      best = max(best, log_weight)
      log_weights.push(log_weight)
    }

    rows.push(row)
  }

  if not best.is_finite() { return none }
  Plan {
    from,
    rows,
    fewest,
    size_weights: log_weights.map(log_weight => (log_weight - best).exp()),
  }
}

// How well the ending follows a context. Only the ratios between contexts matter. It never follows
// an invented word break, so the caller decides whether it's a word of its own.
fn fit(habits: Chain, id: ContextId, ending: [Char]) -> F64 {
  first = ending.first() else return habits.end_chance(id)
  if habits.contexts[id].last_letter is some(last) and letters.splits_words(last) { return 0.0 }

  rest = ending.first_items(join_size)[1..]
  here = habits.log_chance(habits.after(id, first), rest)
  elsewhere = habits.log_chance(habits.after(chain.anywhere, first), rest)
  flowing = habits.letter_chance(id, first) * (here - elsewhere).exp()
  flowing + tack_on_weight * habits.end_chance(id)
}

fn next_row(habits: Chain, previous: Row) -> Row {
  var chances = List<F64>()
  for context in habits.contexts {
    var chance = 0.0
    for _, follower in context.followers {
      chance += context.own_chance(follower.weight) * previous.scaled(follower.next)
    }

    if context.shorter is some(shorter) { chance += context.fallback_chance() * chances[shorter] }
    chances.push(chance)
  }

  Row(chances)
}

// Grows one middle, in lower case. `habits` has to be the chain that the plan was made for.
pub fn Plan.grow(self, habits: Chain, edit rng: Rng) -> List<Char> {
  claim @fewest <= result.size <= @most()

  extra = rng.weighted(@size_weights) else panic("a plan has a size that can be grown")
  size = @fewest + extra
  var middle = List<Char>(), id = @from, weights = List<F64>()
  while middle.size < size {
    left = size - middle.size
    context = habits.contexts[id]

    // These are the terms that `next_row` added up: one for each follower, and then falling back.
    weights.clear()
    for _, follower in context.followers {
      weights.push(context.own_chance(follower.weight) * @rows[left - 1].scaled(follower.next))
    }

    if context.shorter is some(shorter) {
      weights.push(context.fallback_chance() * @rows[left].chances[shorter])
    }

    pick = rng.weighted(weights) else panic("a plan only leads to contexts that reach the ending")
    if pick < context.followers.size {
      middle.push(context.followers.key_at(pick))
      id = context.followers.value_at(pick).next
    } else {
      id = context.shorter else panic("the last weight is for the shorter context")
    }
  }

  middle
}
