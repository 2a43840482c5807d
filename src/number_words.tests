import ./spelling

// The first number, with "th" if it's an ordinal, and then any tokens that it left.
fn first(language: Language, text: Str) -> Text {
  passage = Passage(language, text)
  found = read(passage, 0) else return "none"
  rest = passage.tokens[found.end..].map(token => " {token.key}").join("")
  "{found.value.number}{if found.value.is_ordinal { "th" } else { "" }}{rest}"
}

test "every number below a thousand reads back" {
  for number in 0..1000 {
    expect first(:english, spelling.english(number)) == "{number}"
    expect first(:french, spelling.french(number)) == "{number}"
    expect first(:french, spelling.french(number).replace(" ", "-")) == "{number}"
  }
}

test "ordinals" {
  expect first(:english, "twenty-first") == "21th"
  expect first(:english, "thirtieth") == "30th"
  expect first(:english, "one hundred and fourth") == "104th"
  expect first(:french, "vingt et unième") == "21th"
  expect first(:french, "quatre-vingt-dix-neuvième") == "99th"
  expect first(:french, "quinzièmes") == "15th"
}

test "every ordinal up to the twentieth" {
  english = "first second third fourth fifth sixth seventh eighth ninth tenth eleventh twelfth "
    + "thirteenth fourteenth fifteenth sixteenth seventeenth eighteenth nineteenth twentieth"
  french = "premier deuxième troisième quatrième cinquième sixième septième huitième neuvième "
    + "dixième onzième douzième treizième quatorzième quinzième seizième dix-septième "
    + "dix-huitième dix-neuvième vingtième"
  for index, word in english.words().list() { expect first(:english, word) == "{index + 1}th" }
  for index, word in french.words().list() { expect first(:french, word) == "{index + 1}th" }
}

test "neighbors aren't joined" {
  expect first(:english, "two three") == "2 three"
  expect first(:english, "first hundred") == "1th hundred"
  expect first(:english, "twenty one-day") == "20 one - day"
  expect first(:english, "one hundred and two hundred") == "100 and two hundred"
  expect first(:french, "vingt et trente") == "20 et trente"
  expect first(:french, "trente secondes") == "30 secondes"
  expect first(:french, "cent premiers") == "100 premiers"
  expect first(:french, "cinquante cents") == "50 cents"
}

expect first(:english, "fifteen hundred") == "1500"
expect first(:french, "douze cents dollars") == "1200 dollars"
expect first(:english, "month") == "none"
expect first(:english, "cent") == "none"
