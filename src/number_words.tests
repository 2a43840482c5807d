import ./reading { found_by }
import ./spelling

// An ordinal ends in "th".
fn spelled(language: Language, text: Str) -> Text {
  found_by(read, Passage(language, text), 0, found => {
    "{found.number}{if found.is_ordinal { "th" } else { "" }}"
  })
}

test "every number below a thousand reads back" {
  for number in 0..1000 {
    expect spelled(:english, spelling.english(number)) == "{number}"
    expect spelled(:french, spelling.french(number)) == "{number}"
    expect spelled(:french, spelling.french(number).replace(" ", "-")) == "{number}"
  }
}

test "ordinals" {
  expect spelled(:english, "twenty-first") == "21th"
  expect spelled(:english, "thirtieth") == "30th"
  expect spelled(:english, "one hundred and fourth") == "104th"
  expect spelled(:french, "vingt et unième") == "21th"
  expect spelled(:french, "quatre-vingt-dix-neuvième") == "99th"
  expect spelled(:french, "quinzièmes") == "15th"
}

test "every ordinal up to the twentieth" {
  english = "first second third fourth fifth sixth seventh eighth ninth tenth eleventh twelfth "
    + "thirteenth fourteenth fifteenth sixteenth seventeenth eighteenth nineteenth twentieth"
  french = "premier deuxième troisième quatrième cinquième sixième septième huitième neuvième "
    + "dixième onzième douzième treizième quatorzième quinzième seizième dix-septième "
    + "dix-huitième dix-neuvième vingtième"
  for index, word in english.words().list() { expect spelled(:english, word) == "{index + 1}th" }
  for index, word in french.words().list() { expect spelled(:french, word) == "{index + 1}th" }
}

test "neighbors aren't joined" {
  expect spelled(:english, "two three") == "2 three"
  expect spelled(:english, "first hundred") == "1th hundred"
  expect spelled(:english, "twenty one-day") == "20 one - day"
  expect spelled(:english, "one hundred and two hundred") == "100 and two hundred"
  expect spelled(:french, "vingt et trente") == "20 et trente"
  expect spelled(:french, "trente secondes") == "30 secondes"
  expect spelled(:french, "cent premiers") == "100 premiers"
  expect spelled(:french, "cinquante cents") == "50 cents"
}

expect spelled(:english, "fifteen hundred") == "1500"
expect spelled(:french, "douze cents dollars") == "1200 dollars"
expect spelled(:english, "month") == "none"
expect spelled(:english, "cent") == "none"
