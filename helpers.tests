// Plain versions to test against. They call none of the package's code.

// The textbook table of edit distances.
pub fn plain_distance(a: [Char], b: [Char]) -> Int {
  var cells = List.filled_by(a.size + 1, i => List.filled_by(b.size + 1, j => i + j))
  for i in 1..=a.size {
    for j in 1..=b.size {
      cost = if a[i - 1] == b[j - 1] { 0 } else { 1 }
      cells[i][j] = min(cells[i - 1][j - 1] + cost, min(cells[i - 1][j], cells[i][j - 1]) + 1)
    }
  }

  cells[a.size][b.size]
}

pub const towns: List<Text> = [
  "Ashford", "Bedford", "Bradford", "Stafford", "Ashton", "Boston", "Bolton", "Dover", "Andover",
  "Chester", "Dorchester", "Banbury", "Newbury", "Whitby", "Derby", "Ely", "St Ives", "Wareham",
]
