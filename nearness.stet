// A set of words that can quickly say whether it has one within some edit distance of another.

// The fewest letters that have to be added, dropped or changed to turn one word into the other.
pub spec fn edit_distance(a: [Char], b: [Char]) -> Int {
  decreases a.size + b.size

  if a.size == 0 { return b.size }
  if b.size == 0 { return a.size }
  a_rest = a[..a.size - 1]
  b_rest = b[..b.size - 1]
  changed = edit_distance(a_rest, b_rest) + if a[a.size - 1] == b[b.size - 1] { 0 } else { 1 }
  min(changed, min(edit_distance(a_rest, b), edit_distance(a, b_rest)) + 1)
}

// A node stands for the letters on the way to it from the root, which is node 0.
type Node { is_word: Bool = false, branches: List<Branch> = [] }
type Branch { letter: Char, node: Size }

// The words are kept in a trie, so that those with the same start share the work of a search.
pub type Words { nodes: List<Node> }

pub fn Words.new() -> Words { Words { nodes: [Node {}] } }

pub fn Words.add(edit self, word: [Char]) {
  var at: Size = 0
  for letter in word { at = @step_or_grow(at, letter) }
  @nodes[at].is_word = true
}

fn Words.step_or_grow(edit self, at: Size, letter: Char) -> Size {
  if @nodes[at].branches.first_where(branch => branch.letter == letter) is some(branch) {
    return branch.node
  }

  node = @nodes.size
  @nodes.push(Node {})
  @nodes[at].branches.push(Branch { letter, node })
  node
}

pub fn Words.has_near(self, query: [Char], distance: Size) -> Bool {
  @search(0, query, distance, List.filled_by(query.size + 1, size => size))
}

// Searches at and below a node. `row[n]` is the edit distance from the node's letters to the first
// n of the query.
fn Words.search(self, at: Size, query: [Char], distance: Size, row: [Int]) -> Bool {
  node = @nodes[at]
  if node.is_word and row[query.size] <= distance { return true }

  var next = List.filled(row.size, 0)
  for branch in node.branches {
    // More letters never bring a word nearer than the least of its row.
    least = fill_row(row, branch.letter, query, edit next)
    if least <= distance and @search(branch.node, query, distance, next) { return true }
  }

  false
}

// Works out the row for one more letter, and returns its least item.
fn fill_row(row: [Int], letter: Char, query: [Char], edit next: [Int]) -> Int {
  require row.size == query.size + 1, next.size == row.size

  next[0] = row[0] + 1
  var least = next[0]
  for at, wanted in query {
    changed = row[at] + Int(wanted != letter)
    next[at + 1] = min(changed, min(row[at + 1], next[at]) + 1)
    least = min(least, next[at + 1])
  }

  least
}
