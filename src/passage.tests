fn keys(text: Str) -> Text {
  Passage(:french, text).tokens.map(token => token.key).join(" ")
}

expect keys("Jusqu’au 1ᵉʳ AOÛT, 17h30") == "jusqu ' au 1 er aout , 17 h 30"
expect keys("fe\u{301}vrier mil\u{ad}liard") == "fevrier milliard"
expect keys("**30** jours, 3–5, 1½") == "30 jours , 3 - 5 , 1 1/2"
expect keys("Voir https://a.ca/2027-01. a1@b.ca") == "voir https://a.ca/2027-01 . a1@b.ca"
expect keys("[5 $](https://a.ca/7)") == "5 $"

test "any one space is a narrow gap" {
  space = each(" ", "\u{a0}", "\u{202f}", "\u{2009}", "\n")
  expect Passage(:french, "1{space}500").is_spaced(1)
  expect Passage(:french, "1{space} 500").is_spaced(1) == (space == "\n")
}

test "phrases are found forward and backward" {
  passage = Passage(:english, "five per cent")
  expect passage.after(1, "percent | per cent") == 3
  expect passage.after(2, "cent of") is none
  expect passage.follows(2, "a | five per")
  expect not passage.follows(0, "five")
}

test "tokens come in order, inside the text" (text: Text) {
  var previous_end = 0
  passage = Passage(:english, text)
  for token in passage.tokens {
    expect previous_end <= token.start < token.end <= passage.display.text.size
    previous_end = token.end
  }
}
