// Why a search of the trie finds a word exactly when one that was added is near.
part of nearness

// What a trie holds.

// Each branch leads to a node whose path is longer by the branch's letter.
spec fn is_trie(nodes: [Node]) -> Bool {
  nodes.size > 0 and nodes[0].path.size == 0 and every node in nodes {
    every branch in node.branches {
      branch.node < nodes.size and nodes[branch.node].path == node.path + [branch.letter]
    }
  }
}

spec fn has_only(nodes: [Node], words: [List<Char>]) -> Bool {
  every node in nodes {
    if node.is_word { words.has(node.path) }
  }
}

spec fn leads_to_word(nodes: [Node], at: Int, rest: [Char]) -> Bool {
  decreases rest.size

  if not 0 <= at < nodes.size { return false }
  if rest.size == 0 { return nodes[at].is_word }
  any branch in nodes[at].branches {
    branch.letter == rest[0] and leads_to_word(nodes, branch.node, rest[1..])
  }
}

// Adding a word.

spec fn has_branch(nodes: [Node], from: Int, letter: Char, to: Int) -> Bool {
  0 <= from < nodes.size
    and any branch in nodes[from].branches { branch.letter == letter and branch.node == to }
}

spec fn only_grew(before: [Node], after: [Node]) -> Bool {
  before.size <= after.size and every at in 0..before.size {
    (after[at].is_word or not before[at].is_word)
      and before[at].branches.size <= after[at].branches.size
      and every i in 0..before[at].branches.size { after[at].branches[i] == before[at].branches[i] }
  }
}

// `route` has the nodes that the word's letters lead through.
spec fn is_route(nodes: [Node], route: [Int], word: [Char]) -> Bool {
  route.size == word.size + 1
    and every i in 0..word.size { has_branch(nodes, route[i], word[i], route[i + 1]) }
}

proof fn route_leads_to_word(nodes: [Node], route: [Int], word: [Char]) {
  require is_route(nodes, route, word)
  require 0 <= route[word.size] < nodes.size and nodes[route[word.size]].is_word
  claim leads_to_word(nodes, route[0], word)
  decreases word.size

  if word.size > 0 { route_leads_to_word(nodes, route[1..], word[1..]) }
}

proof fn growing_keeps_words(before: [Node], after: [Node], at: Int, rest: [Char]) {
  require only_grew(before, after)
  claim if leads_to_word(before, at, rest) { leads_to_word(after, at, rest) }
  decreases rest.size

  if rest.size > 0 and 0 <= at < before.size {
    prove every branch in before[at].branches {
      if leads_to_word(before, branch.node, rest[1..]) {
        leads_to_word(after, branch.node, rest[1..])
      }
    } by {
      growing_keeps_words(before, after, branch.node, rest[1..])
    }
  }
}

// Searching.

spec fn is_row(row: [Int], path: [Char], query: [Char]) -> Bool {
  row.size == query.size + 1
    and every n in 0..row.size { row[n] == edit_distance(path, query[..n]) }
}

// No word at or below the node is near the query.
spec fn is_far_below(nodes: [Node], at: Int, path: [Char], query: [Char], distance: Int) -> Bool {
  every rest: List<Char> {
    if leads_to_word(nodes, at, rest) { edit_distance(path + rest, query) > distance }
  }
}

// If a path is far from every start of the query, then so is any longer path.
proof fn stays_far(path: [Char], rest: [Char], query: [Char], size: Int, distance: Int) {
  require 0 <= size <= query.size
  require every n in 0..query.size + 1 { edit_distance(path, query[..n]) > distance }
  claim edit_distance(path + rest, query[..size]) > distance
  decreases rest.size + size

  if rest.size > 0 and size > 0 {
    fewer = rest[..rest.size - 1]
    stays_far(path, fewer, query, size - 1, distance)
    stays_far(path, fewer, query, size, distance)
    stays_far(path, rest, query, size - 1, distance)
  }
}

proof fn far_row_rules_out(
  nodes: [Node],
  at: Int,
  path: [Char],
  query: [Char],
  distance: Int,
  row: [Int],
) {
  require is_row(row, path, query), every item in row { item > distance }
  claim is_far_below(nodes, at, path, query, distance)

  prove every rest: List<Char> { edit_distance(path + rest, query) > distance } by {
    stays_far(path, rest, query, query.size, distance)
  }
}
