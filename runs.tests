fn runs_of_x(text: Str) -> List<(Int, Int)> {
  runs_in(text.chars.map(letter => letter == 'x')).map(run => (run.from, run.to))
}

test runs_of_x {
  ""        => []
  ".."      => []
  "xxx"     => [(0, 3)]
  ".x..xx." => [(1, 2), (4, 6)]
  "x.x"     => [(0, 1), (2, 3)]
}
