import ./helpers { changeable_letters }

fn written(examples: [Str], before: Str, lowered: Str) -> Text {
  var capitals = Capitals()
  capitals.learn(examples.map(example => copy example), 1.0)
  capitals.write(place_after_beginning(before), lowered.char_list())
}

test written {
  ["Bath", "Ely"], "", "éton"                => "Éton"
  ["bath", "ely", "York"], "", "eton"        => "eton"
  ["BATH", "ELY"], "", "eton"                => "ETON"
  ["McKay", "Smith"], "", "mcnab"            => "Mcnab"
  ["St Ives", "Ross-on-wye"], "", "a b-c"    => "A B-c"
  ["O'Neil"], "", "d'arcy"                   => "D'Arcy"
  ["Bath"], "", "king's lynn"                => "King's Lynn"
  ["Bath"], "Ash", "ford"                    => "ford"
  ["Bath"], "New ", "ford"                   => "Ford"
  ["明华"], "", "华a"                        => "华a"

  // An example has one vote, or none if it's level. A tie gives small letters, even with no votes.
  ["xa", "xAA"], "x", "b"                    => "b"
  ["xAAa", "xAaaA"], "x", "b"                => "B"
  ["Bath", "Newcastle upon Tyne"], "", "a b" => "A b"
}

test "every letter that's learned is written in the case of its place, if it has that case" {
  for text in changeable_letters() {
    letter = letters.lower_beginning(text)[0]
    [first, second] = written(["Bath"], "", "{letter}{letter}").char_list() else panic("two")
    expect first == unicode.upper_char(first) and second == unicode.lower_char(second)
    expect letters.fold_letter(first) == letters.fold_letter(letter) == letters.fold_letter(second)
  }
}

test "in a blend, the heavier list decides on capitals" {
  var capitals = Capitals()
  capitals.learn(["Bath"], 1.0)
  capitals.learn(["ely"], 2.0)
  expect capitals.write(:first, ['a', 'b']) == "ab"
}
