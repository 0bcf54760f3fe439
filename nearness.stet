// A set of words that can quickly say whether it has one within some edit distance of another.

part proofs/nearness

// The fewest letters that have to be added, dropped or changed to turn one word into the other.
pub spec fn edit_distance(a: [Char], b: [Char]) -> Int {
  claim result >= 0 and result >= a.size - b.size
  claim (result == 0) == (a == b)
  decreases a.size + b.size

  if a.size == 0 { return b.size }
  if b.size == 0 { return a.size }
  a_rest = a[..a.size - 1]
  b_rest = b[..b.size - 1]
  changed = edit_distance(a_rest, b_rest) + if a[a.size - 1] == b[b.size - 1] { 0 } else { 1 }
  min(changed, min(edit_distance(a_rest, b), edit_distance(a, b_rest)) + 1)
}

// A node stands for its `path`, the letters on the way to it from the root, which is node 0.
type Node { path: ProofOnly<List<Char>>, is_word: Bool = false, branches: List<Branch> = [] }
type Branch { letter: Char, node: Size }

// The words are kept in a trie, so that those with the same start share the work of a search.
pub type Words { nodes: List<Node>, pub readonly added: ProofOnly<List<List<Char>>> }
  claim is_trie(@nodes)

  // The trie has every word that was added, and no other.
  claim every word in @added { leads_to_word(@nodes, 0, word) }
  claim has_only(@nodes, @added)

  // A proof's lists can be any size, but these were real ones.
  claim every word in @added { word.size <= Size.max_items() }

pub fn Words.new() -> Words {
  claim result.added.size == 0

  Words { nodes: [Node { path: proof_only([]) }], added: proof_only([]) }
}

pub fn Words.add(edit self, word: [Char]) {
  claim @added == old @added + [word]

  var at: Size = 0
  spec var route: List<Int> = [0]
  for done, letter in word {
    invariant is_route(@nodes, route, word[..done]) and route[0] == 0 and route[done] == at
    invariant at < @nodes.size and @nodes[at].path == word[..done]

    // The nodes that are made on the way aren't words, so none is gained or lost yet.
    invariant is_trie(@nodes) and has_only(@nodes, @added) and only_grew(old @nodes, @nodes)

    at = step_or_grow(edit @nodes, at, letter)
    spec route = route + [Int(at)]
  }

  @nodes[at].is_word = true
  proof route_leads_to_word(@nodes, route, word)
  prove every other in @added { leads_to_word(@nodes, 0, other) } by {
    growing_keeps_words(old @nodes, @nodes, 0, other)
  }

  @added = proof_only(@added + [word])
}

fn step_or_grow(edit nodes: List<Node>, at: Size, letter: Char) -> Size {
  proved require is_trie(nodes)
  claim is_trie(nodes) and only_grew(old nodes, nodes)
  claim has_branch(nodes, at, letter, result)
  claim every id, node in nodes {
    if id < old nodes.size {
      node.path == (old nodes)[id].path and node.is_word == (old nodes)[id].is_word
    } else {
      not node.is_word
    }
  }

  if nodes[at].branches.first_where(branch => branch.letter == letter) is some(branch) {
    return branch.node
  }

  node = nodes.size
  nodes.push(Node { path: proof_only(nodes[at].path + [letter]) })
  nodes[at].branches.push(Branch { letter, node })
  node
}

pub fn Words.has_near(self, query: [Char], distance: Size) -> Bool {
  claim result == any word in @added { edit_distance(word, query) <= distance }

  @search(0, proof_only([]), query, distance, List.filled_by(query.size + 1, size => size))
}

// Searches at and below a node. `row[n]` is the edit distance from the node's letters to the first
// n of the query.
fn Words.search(
  self,
  at: Size,
  path: ProofOnly<List<Char>>,
  query: [Char],
  distance: Size,
  row: [Int],
) -> Bool {
  proved require is_row(row, path, query)
  proved require at < @nodes.size and @nodes[at].path == path
  claim result or is_far_below(@nodes, at, path, query, distance)
  claim if result {
    any word in @added { edit_distance(word, query) <= distance }
  }

  proved require path.size <= query.size + distance
  claim terminates
  spec depth = path.size
  decreases query.size + distance - depth

  node = @nodes[at]
  if node.is_word and row[query.size] <= distance { return true }

  var next = List.filled(row.size, 0)
  for branch in node.branches {
    // One row is reused for every branch.
    invariant next.size == row.size

    // More letters never bring a word nearer than the least of its row.
    least = fill_row(row, path, branch.letter, query, edit next)
    spec longer = path + [branch.letter]

    // allow(deep-input): however long the words are, it stops `distance` letters past the query's size.
    if least <= distance and @search(branch.node, proof_only(longer), query, distance, next) {
      return true
    }

    proof if least > distance {
      far_row_rules_out(@nodes, branch.node, longer, query, distance, next)
    }
  }

  false
}

// Works out the row for one more letter, and returns its least item.
fn fill_row(
  row: [Int],
  path: ProofOnly<List<Char>>,
  letter: Char,
  query: [Char],
  edit next: [Int],
) -> Int {
  require row.size == query.size + 1, next.size == row.size
  proved require is_row(row, path, query)
  claim is_row(next, path + [letter], query)
  claim every item in next { result <= item }
  claim result > path.size - query.size

  next[0] = row[0] + 1
  var least = next[0]
  for at, wanted in query {
    // Each item is a true edit distance, since it's worked out just as the definition is.
    invariant every n in 0..at + 1 {
      next[n] == edit_distance(path + [letter], query[..n]) and least <= next[n]
    }

    changed = row[at] + Int(wanted != letter)
    next[at + 1] = min(changed, min(row[at + 1], next[at]) + 1)
    least = min(least, next[at + 1])
  }

  least
}
