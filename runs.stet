// Finds unbroken runs in a name, such as its words.

// The positions from `from` up to, but not including, `to`. It's empty unless `from` is the less.
pub data Run { from: Int, to: Int }

pub fn Run.is_empty(self) -> Bool { @to <= @from }

pub fn Run.overlap(self, other: Run) -> Run {
  Run { from: max(@from, other.from), to: min(@to, other.to) }
}

// Each whole run of trues, in order.
pub fn runs_in(marks: [Bool]) -> List<Run> {
  var found = List<Run>(), from = 0
  for at, is_marked in marks {
    if is_marked { continue }
    if from < at { found.push(Run { from, to: at }) }
    from = at + 1
  }

  if from < marks.size { found.push(Run { from, to: marks.size }) }
  found
}
