test "each filter is named when it rejects a name" {
  var filters = Filters(["Ashford"], Rules { banned: ["mud"] })
  expect filters.admit("Mudford") == :banned
  expect filters.admit("Ashford") == :example
  expect filters.admit("Ashfort") == :near_example
  expect filters.admit("Ashport") is none
  expect filters.admit("Ashport") == :repeat
  expect filters.admit("Ashpot") == :near_earlier
  expect filters.admit("Jose\u{301}") == :unjoined
}

test "a rejected name doesn't get in the way of others" {
  var filters = Filters(["Ashford"], Rules { banned: ["mud"] })
  expect filters.admit("Mudford") == :banned and filters.admit("Midford") is none
}

test "the distance that was chosen is too near, and one more isn't" {
  distance = each(0, 1, 2, 3)
  var filters = Filters(["aaaaaa"], Rules { distance })
  expect filters.admit("b".repeat(distance) + "a".repeat(6 - distance)) is not none
  expect filters.admit("b".repeat(distance + 1) + "a".repeat(5 - distance)) is none
}

test "case, stray whitespace and how an accent is typed don't hide a copy" {
  var filters = Filters([" JOSE\u{301}\r", "ΟΔΟΣ"], Rules { distance: 0 })
  expect filters.admit("José") == :example and filters.admit("Οδος") == :example
  expect filters.admit("Jose") is none
}

test "a letter whose capital is two letters is still one edit" {
  var filters = Filters(["Straße"], Rules {})
  expect filters.admit("Strabe") == :near_example
}

test "taken names count as earlier results" {
  var filters = Filters([], Rules { taken: ["Bath"] })
  expect filters.admit("bath") == :repeat and filters.admit("Both") == :near_earlier
}

test "a blank example doesn't rule out short names" {
  var filters = Filters([" "], Rules { taken: [""] })
  expect filters.admit("A") is none
}
