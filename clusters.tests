import ./helpers { changeable_letters }

expect "bZçßẞłλΣςжЖьъµ".chars.all(is_consonant)
expect not "aYéİıøωйЯ '-.7Ⅳ明ש\u{301}\u{2bc}".chars.any(is_consonant)

// The invented letters are those between the two bars, or else all of them.
fn can_say(examples: Str, name: Str) -> Bool {
  spelling = name.replace("|", "").char_list()
  invented = match name.split('|').list() {
    [beginning, _, ending] => Run {
      from: beginning.char_count(),
      to: spelling.size - ending.char_count(),
    }
    else => Run { from: 0, to: spelling.size }
  }

  Clusters(examples.split(',').map(example => copy example)).can_say(spelling, invented)
}

test can_say {
  // A cluster is a whole run, and keeps its place.
  "Ava", "Zoqixy"                => true
  "Stan", "Sto"                  => true
  "Stan", "Osto"                 => false
  "Stan", "Ost"                  => false
  "Stan", "St"                   => false
  "St Ives", "O'St"              => true
  "Astra", "Osto"                => false
  "Asta,Atra", "Ostro"           => false
  "Lloyd-Evans", "Ans-Llo"       => true
  "Stan", "Sto Glo"              => false

  // Case is ignored, but accents aren't.
  "STAN", "sto"                  => true
  "Ανς", "ΕΝΣ"                   => true
  "Aßla", "Eẞle"                 => true
  "Aßla", "Essle"                => false
  "Anda", "Añda"                 => false

  // Whatever isn't a consonant ends a cluster, and only a vowel is a vowel.
  "Ava", "שלום 東京 K2d"         => true
  "Ost", "Ast東a"                => true
  "Анна", "Омск"                 => false
  "Ẹnda", "Ẹ\u{301}nda"          => false

  // A cluster that's all the caller's isn't judged, but one invented letter makes it count.
  "Ava", "Sz|a|ck"               => true
  "Ava", "Sz|ba|"                => false
  "Ava", "Ma|r|ck"               => false
  "Barck", "Ma|r|ck"             => true

  // Between two vowels, a cluster that crosses a join has a second chance.
  "Ava", "Sa|n|ville"            => true
  "Ava", "Ash|b|y"               => true
  "Ava", "Ash|b|ton"             => true
  "Ava", "K|bury|"               => false
  "Bra", "K|bra|"                => false
  "Ond", "Sa|nd|ville"           => true
  "Onda,Ndo", "Sa|nd|ville"      => false
  "Ond", "Sa|nd|v"               => false
  "Ond", "Sa|nd|a"               => false
  "Bra", "Ash|bro|"              => true
  "Abra,Obr", "Ash|bro|"         => false
  "St Ives", "Ash|st|ville"      => true
  "Sta,Ast,Asta", "Ash|st|ville" => false
  "Andva", "Sa|nd|ville"         => true
}

test "no letter's case changes whether a name is sayable" {
  for text in changeable_letters() {
    letter = text.char_list()[0]
    for other in [unicode.upper_char(letter), unicode.lower_char(letter)] {
      expect is_consonant(other) == is_consonant(letter)
      expect can_say("a{letter}la", "a{other}la")
    }
  }
}
