// Counts which letters follow which. It's a Markov chain whose states are contexts, each of which
// knows one more thing about the latest letters than the context that it falls back on. After
// "…ash", with an order of 3, they are:
//
//     depth 0  nothing
//     depth 1  a consonant
//     depth 2  h
//     depth 3  h, after something that isn't a vowel
//     depth 4  sh
//     depth 5  ash
//
// Depths 1 and 3 keep a name pronounceable when it strays from the examples. Without them, "gl" and
// "lm" would add up to "Glmsford".
import unicode
import ./letters { Kind }

// The most letters of context that the next one depends on.
pub type Order = Int where it >= 1

// A position in `Chain.contexts`.
pub type ContextId = Size

// The context that knows only how common each letter is.
pub const anywhere: ContextId = 0

// The contexts before the first letter of any word, and of a whole name.
pub const word_start: ContextId = 1
pub const start: ContextId = 2

const one_letter_depth = 2
const two_letter_depth = 4

// The least chance that a score gives a letter, so that one strange letter doesn't make it zero.
const least_chance = 1e-6

// What a context knows that its shorter one doesn't.
type Clue = kind(Kind) | letter(Char) | name_start

// `next` is the context that the letter leads to, which always has it as its `last_letter`.
pub data Follower { weight: F64, next: ContextId }

pub type Context {
  // The context to fall back on, which always has a smaller id. Only `anywhere` has none.
  pub readonly shorter: ContextId?,
  depth: Size,
  pub readonly last_letter: Char? = none,  // It's none if the context doesn't know one.
  is_long: Bool = false,                   // Whether it knows two letters or more.
  pub readonly followers: Map<Char, Follower> = Map(),
  end_weight: F64 = 0.0,
  total_weight: F64 = 0.0,
  heaviest_weight: F64 = 0.0,
}

// The chance of leaving the next letter to the shorter context, which drops the more often this one
// was seen. A long context lets go readily, since that's where new names come from. A short one
// holds on, since what it has never seen is seldom pronounceable.
pub fn Context.fallback_chance(self) -> F64 {
  if @shorter is none { return 0.0 }
  if @total_weight == 0.0 { return 1.0 }

  // In a blend, a sighting in a light list is worth only part of one in a heavy list.
  sightings = @total_weight / @heaviest_weight
  if @is_long { 2.0 / (2.0 + sightings) } else { 1.0 / (1.0 + 2.0 * sightings * sightings) }
}

// The chance of what has this weight here, without falling back.
pub fn Context.own_chance(self, weight: F64) -> F64 {
  if weight == 0.0 { 0.0 } else { (1.0 - @fallback_chance()) * (weight / @total_weight) }
}

// A context that doesn't know the last letter only offers letters that can go anywhere. So a name
// never gets a space, an apostrophe or its end after a letter that no example has it after.
fn Context.knows_last_letter(self) -> Bool { @depth >= one_letter_depth }

fn Context.count_letter(edit self, letter: Char, next: ContextId, weight: F64) {
  counted = if @knows_last_letter() or letters.stands_alone(letter) { weight } else { 0.0 }
  @followers.get_or_insert(letter, Follower { weight: 0.0, next }).weight += counted
  @count(counted)
}

fn Context.count_end(edit self, weight: F64) {
  if not @knows_last_letter() { return }
  @end_weight += weight
  @count(weight)
}

fn Context.count(edit self, weight: F64) {
  @total_weight += weight
  @heaviest_weight = max(@heaviest_weight, weight)
}

pub type Chain {
  order: Order,
  pub readonly contexts: List<Context>,
  longer: Map<(ContextId, Clue), ContextId>,
}

// The chain has no chances to give until it has learned a name.
pub fn Chain.new(order: Order) -> Chain {
  var empty = Chain { order, contexts: [Context { shorter: none, depth: 0 }], longer: Map() }
  _ = empty.contexts_after([])  // This makes `word_start` and `start`.
  empty
}

// Counts the lowered letters of one example.
pub fn Chain.learn(edit self, name: [Char], weight: F64) {
  require weight > 0.0

  var current = @contexts_after([])
  for at, letter in name {
    following = @contexts_after(name[..at + 1])
    for depth, id in current {
      next = following[min(depth_after_letter(depth), following.size - 1)]
      @contexts[id].count_letter(letter, next, weight)
    }

    current = following
  }

  for id in current { @contexts[id].count_end(weight) }
}

// How much is known after one more letter. What a context had forgotten stays forgotten.
fn depth_after_letter(depth: Int) -> Int {
  if depth <= one_letter_depth { depth + 2 } else { depth + 1 }
}

// The contexts after the first letters of a name, by depth. It makes those that are new.
fn Chain.contexts_after(edit self, so_far: [Char]) -> List<ContextId> {
  var ids: List<ContextId> = [anywhere]
  for depth, clue in clues(so_far, @order) {
    shorter = ids[depth]
    id = @longer.get_or_insert((shorter, clue), @contexts.size)
    if id == @contexts.size {
      is_long = depth + 1 >= two_letter_depth and so_far.size >= 2
      last_letter = if depth + 1 >= one_letter_depth { so_far.last() } else { none }
      @contexts.push(Context { shorter, depth: depth + 1, last_letter, is_long })
    }

    ids.push(id)
  }

  ids
}

fn clues(so_far: [Char], order: Order) -> List<Clue> {
  var found = List<Clue>()
  for back in 0..min(order, so_far.size + 1) {
    letter = so_far.get(so_far.size - 1 - back)
    kind = letter.map(each => letters.kind(each)) else :separator
    if back == 0 { found.push(:kind(kind)) }

    // What can follow a word's first letter is much like what can follow it in a cluster.
    if back == 1 {
      found.push(:kind(if kind == :vowel { :vowel } else { :consonant }))
    }

    found.push(if letter is some(known) { :letter(known) } else { :name_start })
  }

  found
}

// How many different letters it has learned.
pub fn Chain.alphabet_size(self) -> Size { @contexts[anywhere].followers.size }

// Whether it has learned this letter, and never just before a letter of any alphabet.
pub fn Chain.only_ends_words(self, letter: Char) -> Bool {
  follower = @contexts[anywhere].followers.get(letter) else return false
  not @contexts[follower.next].followers.any((next, _) => unicode.is_letter(next))
}

// The longest known context after one more letter.
pub fn Chain.after(self, from: ContextId, letter: Char) -> ContextId {
  var remaining: ContextId? = from
  while remaining is some(id) {
    if @contexts[id].followers.get(letter) is some(follower) { return follower.next }
    remaining = @contexts[id].shorter
  }

  @longer.get((anywhere, :kind(letters.kind(letter)))) else anywhere
}

pub fn Chain.letter_chance(self, from: ContextId, letter: Char) -> F64 {
  @chance(from, context => context.followers.get(letter)?.weight else 0.0)
}

pub fn Chain.end_chance(self, from: ContextId) -> F64 {
  @chance(from, context => context.end_weight)
}

// Adds up the chances that a context and each of its shorter ones give to something.
fn Chain.chance(self, from: ContextId, weight_in: fn(Context) -> F64) -> F64 {
  var total = 0.0, reach = 1.0, remaining: ContextId? = from
  while remaining is some(id) {
    context = @contexts[id]
    total += reach * context.own_chance(weight_in(context))
    reach *= context.fallback_chance()
    remaining = context.shorter
  }

  total
}

// The context after a run of letters.
pub fn Chain.after_all(self, from: ContextId, run: [Char]) -> ContextId {
  var id = from
  for letter in run { id = @after(id, letter) }
  id
}

// The logarithm of the chance that a run of letters follows a context.
pub fn Chain.log_chance(self, from: ContextId, run: [Char]) -> F64 {
  var total = 0.0, id = from
  for letter in run {
    total += max(@letter_chance(id, letter), least_chance).ln()
    id = @after(id, letter)
  }

  total
}

// The geometric mean of the chances of a name's letters and of its end.
pub fn Chain.score(self, name: [Char]) -> F64 {
  log_end = max(@end_chance(@after_all(start, name)), least_chance).ln()
  ((@log_chance(start, name) + log_end) / F64(name.size + 1)).exp()
}
