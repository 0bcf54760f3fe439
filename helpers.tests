// Plain versions to test against, and other helpers that tests share. They call none of the
// package's code.
import unicode

// A generated word is a list of positions among a few pieces, so that words often collide.
pub fn spelled(word: [Int], pieces: [Text]) -> Text { word.map(at => pieces[at]).join("") }

// Each of a text's characters, as a text of its own.
pub fn pieces_of(text: Str) -> List<Text> { text.chars.map(letter => "{letter}") }

pub fn is_about(a: F64, b: F64) -> Bool { (a - b).abs() < 1e-12 }

// The textbook table of edit distances.
pub fn plain_distance(a: [Char], b: [Char]) -> Int {
  var cells = List.filled_by(a.size + 1, i => List.filled_by(b.size + 1, j => i + j))
  for i in 1..=a.size {
    for j in 1..=b.size {
      cost = if a[i - 1] == b[j - 1] { 0 } else { 1 }
      cells[i][j] = min(cells[i - 1][j - 1] + cost, min(cells[i - 1][j], cells[i][j - 1]) + 1)
    }
  }

  cells[a.size][b.size]
}

// Every character that has another case, or can be typed as a letter and accents. Korean's 11,172
// syllables all come apart by one formula, so a few stand for the rest.
pub fn changeable_letters() -> List<Text> {
  var found: List<Text> = ["가", "각", "힣"]
  for code in 0..0x2_0000 {
    letter = Char.of(u32(code)) else continue
    if letter is '가'..='힣' { continue }

    text = "{letter}"
    if unicode.is_lower(letter)
        or unicode.lower_char(letter) != letter
        or unicode.nfd(text) != text {
      found.push(text)
    }
  }

  found
}

// The ways to write a text that differ only in case, or in how its accents were typed.
pub fn spellings(text: Str) -> List<Text> {
  var found = Set<Text>()
  for typed in [unicode.nfc(text), unicode.nfd(text)] {
    capitals = typed.chars.map(letter => "{unicode.upper_char(letter)}").join("")
    cases = [
      typed,
      capitals,
      unicode.upper(typed),
      unicode.lower(typed),
      unicode.lower_simple(typed),
    ]
    for cased in cases {
      found.extend([cased, unicode.nfc(cased), unicode.nfd(cased)])
    }
  }

  found.keys()
}

// Every run of a text's letters, where an accent that isn't joined is a letter of its own.
pub fn runs_of(text: Str) -> List<Text> {
  all = pieces_of(text)
  var runs = List<Text>()
  for from in 0..all.size {
    for to in from + 1..=all.size { runs.push(all[from..to].join("")) }
  }

  runs
}

// A text without any of these characters at its start or its end.
pub fn plain_stripped(text: Str, dropped: Str) -> Text {
  var kept = text.char_list()
  while kept.first() is some(first) and dropped.chars.has(first) { _ = kept.remove(0) }
  while kept.last() is some(last) and dropped.chars.has(last) { _ = kept.pop() }
  kept.map(letter => "{letter}").join("")
}
