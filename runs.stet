// Finds unbroken runs in a name, such as its words.

// The positions from `from` up to, but not including, `to`. It's empty unless `from` is the less.
pub data Run { from: Int, to: Int }

pub fn Run.is_empty(self) -> Bool { @to <= @from }

pub fn Run.overlap(self, other: Run) -> Run {
  Run { from: max(@from, other.from), to: min(@to, other.to) }
}

// Whether these positions are all marked, and neither of their neighbors is.
pub spec fn is_run(marks: [Bool], from: Int, to: Int) -> Bool {
  0 <= from < to <= marks.size
    and (every at in from..to { marks[at] })
    and (from == 0 or not marks[from - 1])
    and (to == marks.size or not marks[to])
}

// Each whole run of trues, in order.
pub fn runs_in(marks: [Bool]) -> List<Run> {
  claim every run in result { is_run(marks, run.from, run.to) }
  claim every run: Run {
    if is_run(marks, run.from, run.to) { result.has(run) }
  }

  var found = List<Run>(), from = 0
  for at, is_marked in marks {
    invariant 0 <= from <= at and (from == 0 or not marks[from - 1])
    invariant every inside in from..at { marks[inside] }

    // All that it has found are runs.
    invariant every run in found { is_run(marks, run.from, run.to) }

    // It has found every run that ended before here.
    invariant every run: Run {
      if is_run(marks, run.from, run.to) and run.to < at { found.has(run) }
    }

    if is_marked { continue }
    if from < at { found.push(Run { from, to: at }) }
    from = at + 1
  }

  if from < marks.size { found.push(Run { from, to: marks.size }) }
  found
}
