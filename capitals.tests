fn written(examples: [Str], before: Str, lowered: Str) -> Text {
  var capitals = Capitals()
  for example in examples { capitals.learn(example, 1.0) }
  capitals.write(before, lowered.char_list())
}

test written {
  ["Bath", "Ely"], "", "éton"             => "Éton"
  ["bath", "ely", "York"], "", "eton"     => "eton"
  ["BATH", "ELY"], "", "eton"             => "ETON"
  ["McKay", "Smith"], "", "mcnab"         => "Mcnab"
  ["St Ives", "Ross-on-wye"], "", "a b-c" => "A B-c"
  ["O'Neil"], "", "d'arcy"                => "D'Arcy"
  ["Bath"], "", "king's lynn"             => "King's Lynn"
  ["Bath"], "Ash", "ford"                 => "ford"
  ["Bath"], "New ", "ford"                => "Ford"
  ["明华"], "", "华a"                     => "华a"
}

test "in a blend, the heavier list decides" {
  var capitals = Capitals()
  capitals.learn("Bath", 1.0)
  capitals.learn("ely", 2.0)
  expect capitals.write("", ['a', 'b']) == "ab"
}
