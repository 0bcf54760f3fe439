test tidy {
  "  Bath\r"       => "Bath"
  "Jose\u{301}"    => "José"
  "\u{a0}St Ives " => "St Ives"
}

expect lowered("McÉ 2") == ['m', 'c', 'é', ' ', '2']
expect lowered("İI") == ['İ', 'i']

expect " -–".chars.all(is_word_break) and not "a'.".chars.any(is_word_break)
expect "aß7明".chars.all(stands_alone) and not " -'İ\u{301}".chars.any(stands_alone)

expect "aéyøωя".chars.all(letter => kind(letter) == :vowel)
expect "bçß'λж明".chars.all(letter => kind(letter) == :consonant) and kind('-') == :word_break
