import ./helpers { changeable_letters, spellings }

test tidy {
  "  Bath\r"       => "Bath"
  "Jose\u{301}"    => "José"
  "\u{a0}St Ives " => "St Ives"
  "A\u{feff}b"     => "A\u{feff}b"
}

test "of all the invisible characters, only a byte order mark is dropped with whitespace" {
  for code in 0..0x2_0000 {
    letter = Char.of(u32(code)) else continue
    if not unicode.is_default_ignorable(letter) { continue }

    name = "{letter}a{letter}"
    expect tidy(" {name} ") == if code == 0xfeff { "a" } else { name }
  }
}

expect lowered("McÉ 2") == ['m', 'c', 'é', ' ', '2']
expect lowered("İI") == ['İ', 'i']

expect " -–".chars.all(is_word_break) and not "a'.".chars.any(is_word_break)
expect "aß7明".chars.all(stands_alone) and not " -'İ\u{301}".chars.any(stands_alone)

expect "aéyøωя".chars.all(letter => kind(letter) == :vowel)
expect "bçß'λж明".chars.all(letter => kind(letter) == :consonant) and kind('-') == :word_break

// The vowels and the consonants of whole alphabets. They leave out й, ў and ъ, which can be either.
const alphabets = [
  ("aeiouy", "bcdfghjklmnpqrstvwxz"),                // English
  ("aàâæeéèêëiîïoôœuùûüyÿ", "ç"),                    // French
  ("aáäåæeéiíoóöøuúyý", "ðþß"),                      // German and the Nordic languages
  ("aăâeêioôơuưyặệợự", "đ"),                         // Vietnamese
  ("aeəıioöuü", "çğş"),                              // Azerbaijani and Turkish
  ("aɑeǝɛiɨɩoɔuʉʊ", "ɓɗɖƒɣƙŋʋ"),                     // Ewe, Hausa, Kabiye and their neighbors
  ("αάεέηήιίϊΐοόυύϋΰωώ", "βγδζθκλμνξπρσςτφχψ"),      // Greek
  ("аеёєиіїоуыэюя", "бвгґджзклмнпрстфхцчшщјљњћђџ"),  // Russian, Ukrainian and Serbian
  ("аәеиіоөуұүыэӣӯ", "ғқңһҗҳҷ"),                     // Kazakh, Tatar and Tajik
]

test "an alphabet's vowels are known from its consonants" {
  (its_vowels, its_consonants) = each(alphabets)
  expect its_vowels.chars.all(letter => kind(letter) == :vowel)
  expect its_consonants.chars.all(letter => kind(letter) == :consonant)
}

test "a letter is learned as the same kind however it's cased or typed" {
  for letter in changeable_letters() {
    for spelling in spellings(letter) {
      expect kind(lowered(spelling)[0]) == kind(lowered(letter)[0])
    }
  }
}
