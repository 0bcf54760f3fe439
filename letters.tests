import ./helpers { changeable_letters, spellings }

test tidy {
  "  Bath\r"       => "Bath"
  "Jose\u{301}"    => "José"
  "\u{a0}St Ives " => "St Ives"
  "A\u{feff}b"     => "A\u{feff}b"
}

test "of all the invisible characters, only a byte order mark is dropped with whitespace" {
  for code in 0..0x2_0000 {
    letter = Char.of(u32(code)) else continue
    if not unicode.is_default_ignorable(letter) { continue }

    name = "{letter}a{letter}"
    expect tidy(" {name} ") == if code == 0xfeff { "a" } else { name }
  }
}

test user_name {
  "Karen Wiles"               => "karenwiles"
  " A\tB\u{a0}C\u{3000}D\r\n" => "abcd"
  "Émile O'Neil-Day 2"        => "émileo'neil-day2"
  "A\u{200b}B\u{feff}"        => "a\u{200b}b\u{feff}"
  "東京 ℂ"                    => "東京ℂ"

  // Each capital becomes one letter, whatever stands beside it, and small letters aren't folded.
  "ΒΟΛΟΣ Άργος"               => "βολοσάργος"
  "İzmir Iğdır"               => "izmiriğdır"
  "GROẞE Straße"              => "großestraße"

  // The accents stay, and are joined where they now can be.
  "J\u{30c}an"                => "\u{1f0}an"
  "Jose \u{301}"              => "jos\u{e9}"
  "Q\u{301}"                  => "q\u{301}"
}

test "no character leaves whitespace or a capital in a user name, even before a loose accent" {
  for code in 0..0x2_0000 {
    letter = Char.of(u32(code)) else continue
    written = user_name("{letter} \u{301}{letter}")
    expect written.chars.all(each => not each.is_space() and unicode.lower_char(each) == each)
  }
}

expect lower_beginning("McÉ 2") == ['m', 'c', 'é', ' ', '2']
expect lower_beginning("İI") == ['İ', 'i']
expect lower_name("Σ ΣΑΣΣ-ΑΣ7Σ ΑΣ ασ") == "σ σασς-ας7σ ας ασ".char_list()

expect lower_ending("Σ") == ['ς'] and lower_beginning("ΑΣ") == ['α', 'σ']

expect " -–".chars.all(is_separator) and not "a'.\t\n".chars.any(is_separator)
expect " -–\t\n".chars.all(is_word_break) and not "a'.".chars.any(is_word_break)
expect "aß7明İẞ".chars.all(stands_alone) and not " -'ー\u{301}".chars.any(stands_alone)

expect "aéyøωя".chars.all(letter => kind(letter) == :vowel)
expect "bçß'λж明".chars.all(letter => kind(letter) == :consonant) and kind('-') == :separator

// The vowels and the consonants of whole alphabets. They leave out й, ў and ъ, which can be either.
const alphabets = [
  ("aeiouy", "bcdfghjklmnpqrstvwxz"),                // English
  ("aàâæeéèêëiîïoôœuùûüyÿ", "ç"),                    // French
  ("aáäåæeéiíoóöøuúyý", "ðþß"),                      // German and the Nordic languages
  ("aăâeêioôơuưyặệợự", "đ"),                         // Vietnamese
  ("aeəıioöuü", "çğş"),                              // Azerbaijani and Turkish
  ("aɑeǝɛiɨɩoɔuʉʊ", "ɓɗɖƒɣƙŋʋ"),                     // Ewe, Hausa, Kabiye and their neighbors
  ("αάεέηήιίϊΐοόυύϋΰωώ", "βγδζθκλμνξπρσςτφχψ"),      // Greek
  ("аеёєиіїоуыэюя", "бвгґджзклмнпрстфхцчшщјљњћђџ"),  // Russian, Ukrainian and Serbian
  ("аәеиіоөуұүыэӣӯ", "ғқңһҗҳҷ"),                     // Kazakh, Tatar and Tajik
]

test "an alphabet's vowels are known from its consonants" {
  (its_vowels, its_consonants) = each(alphabets)
  expect its_vowels.chars.all(letter => kind(letter) == :vowel)
  expect its_consonants.chars.all(letter => kind(letter) == :consonant)
}

test "a letter is learned as the same kind however it's cased or typed" {
  for letter in changeable_letters() {
    for spelling in spellings(letter) {
      expect kind(lower_beginning(spelling)[0]) == kind(lower_beginning(letter)[0])
    }
  }
}
