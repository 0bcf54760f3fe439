// Counts which letters follow which. It's a Markov chain whose states are contexts: the runs of up
// to `order` letters that the examples have.
import ./letters

// The most letters of context that the next one depends on.
pub type Order = Int where it >= 1

// A position in `Chain.contexts`.
pub type ContextId = Size

// The context of no letters, which knows only how common each letter is.
pub const anywhere: ContextId = 0

// The context before a name's first letter.
pub const start: ContextId = 1

// The least chance that a score gives a letter, so that one strange letter doesn't make it zero.
const least_chance = 1e-6

// `next` is the context that the letter leads to.
pub data Follower { weight: F64, next: ContextId }

pub type Context {
  // The context to fall back on, which is usually this one without its oldest letter. It always has
  // a smaller id. Only `anywhere` has none.
  pub readonly shorter: ContextId?,
  pub readonly followers: Map<Char, Follower> = Map(),
  end_weight: F64 = 0.0,
  total_weight: F64 = 0.0,
  heaviest_weight: F64 = 0.0,
}

// The chance of leaving the next letter to the shorter context. It's a half for a context that was
// seen once, and drops quickly, as a pair of letters that no example has is seldom pronounceable.
pub fn Context.fallback_chance(self) -> F64 {
  if @shorter is none { return 0.0 }

  // In a blend, sightings in a light list are worth only part of one in a heavy list.
  sightings = @total_weight / @heaviest_weight
  1.0 / (1.0 + sightings * sightings)
}

// The chance of what has this weight here, without falling back.
pub fn Context.own_chance(self, weight: F64) -> F64 {
  (1.0 - @fallback_chance()) * (weight / @total_weight)
}

fn Context.count(edit self, weight: F64) {
  @total_weight += weight
  @heaviest_weight = max(@heaviest_weight, weight)
}

pub type Chain { order: Order, pub readonly contexts: List<Context> }

// The chain has no chances to give until it has learned a name.
pub fn Chain.new(order: Order) -> Chain {
  Chain { order, contexts: [Context { shorter: none }, Context { shorter: anywhere }] }
}

// Counts the lowered letters of one example.
pub fn Chain.learn(edit self, name: [Char], weight: F64) {
  require weight > 0.0

  // The contexts that end at the current letter, from the shortest to the longest.
  var current: List<ContextId> = [anywhere, start]
  for letter in name {
    var following: List<ContextId> = [anywhere]
    for length, id in current {
      shorter = if length == 0 and letters.is_word_break(letter) {
        start
      } else {
        following[length]
      }

      is_full = length == @order
      next = @count_follower(id, letter, weight, shorter, is_full)
      if not is_full { following.push(next) }
    }

    current = following
  }

  // A name never ends just anywhere, so that it can't end in a space.
  for id in current[1..] {
    @contexts[id].end_weight += weight
    @contexts[id].count(weight)
  }
}

// Returns the context that the letter leads to. That's one letter longer and falls back on
// `shorter`, unless this one is already as long as the order allows. Then it's `shorter` itself.
fn Chain.count_follower(
  edit self,
  id: ContextId,
  letter: Char,
  weight: F64,
  shorter: ContextId,
  is_full: Bool,
) -> ContextId {
  unused_id = @contexts.size
  edit context = @contexts[id]
  first_sighting = Follower { weight: 0.0, next: if is_full { shorter } else { unused_id } }
  edit follower = context.followers.get_or_insert(letter, first_sighting)
  next = follower.next
  if id != anywhere or letters.stands_alone(letter) {
    follower.weight += weight
    context.count(weight)
  }

  if next == unused_id { @contexts.push(Context { shorter }) }
  next
}

// The longest known context after one more letter.
pub fn Chain.after(self, from: ContextId, letter: Char) -> ContextId {
  var remaining: ContextId? = from
  while remaining is some(id) {
    if @contexts[id].followers.get(letter) is some(follower) { return follower.next }
    remaining = @contexts[id].shorter
  }

  if letters.is_word_break(letter) { start } else { anywhere }
}

pub fn Chain.letter_chance(self, from: ContextId, letter: Char) -> F64 {
  @chance(from, context => context.followers.get(letter)?.weight else 0.0)
}

pub fn Chain.end_chance(self, from: ContextId) -> F64 {
  @chance(from, context => context.end_weight)
}

// Adds up the chances that a context and each of its shorter ones give to something.
fn Chain.chance(self, from: ContextId, weight_in: fn(Context) -> F64) -> F64 {
  var total = 0.0, reach = 1.0, remaining: ContextId? = from
  while remaining is some(id) {
    context = @contexts[id]
    total += reach * context.own_chance(weight_in(context))
    reach *= context.fallback_chance()
    remaining = context.shorter
  }

  total
}

// The context after a run of letters.
pub fn Chain.after_all(self, from: ContextId, run: [Char]) -> ContextId {
  var id = from
  for letter in run { id = @after(id, letter) }
  id
}

// The logarithm of the chance that a run of letters follows a context.
pub fn Chain.log_chance(self, from: ContextId, run: [Char]) -> F64 {
  var total = 0.0, id = from
  for letter in run {
    total += max(@letter_chance(id, letter), least_chance).ln()
    id = @after(id, letter)
  }

  total
}

// The geometric mean of the chances of a name's letters and of its end.
pub fn Chain.score(self, name: [Char]) -> F64 {
  log_end = max(@end_chance(@after_all(start, name)), least_chance).ln()
  ((@log_chance(start, name) + log_end) / F64(name.size + 1)).exp()
}
