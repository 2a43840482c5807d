import ./passage { Language }
import ./reading { found_by }

fn numeral(language: Language, text: Str) -> Text {
  found_by(read, Passage(language, text), 0, value => value.text())
}

test "a comma separates thousands in English, and decimals in French" {
  expect numeral(:english, "1,500") == "1,500"
  expect numeral(:french, "1,500") == "1.5"
  expect numeral(:english, "0,500") == "0.5"
}

test "forms that have one reading are read in both languages" {
  language = each(Language.all)
  expect numeral(language, each("1 500 000,25", "1,500,000.25", "1.500.000,25")) == "1,500,000.25"
  expect numeral(language, each("1,5", "1.50", "1.500", "1½", "1 1/2")) == "1.5"
  expect numeral(language, ".5") == "0.5"
  expect numeral(language, "0,123 45") == "0.12345"
}

test "neighbors aren't joined" {
  expect numeral(:french, "2027 500") == "2,027 500"
  expect numeral(:french, "5 1000") == "5 1000"
  expect numeral(:french, "5  100") == "5 100"
  expect numeral(:french, "1, 500") == "1 , 500"
  expect numeral(:french, "1,2,3") == "1 , 2 , 3"
  expect numeral(:english, "24/7") == "24 / 7"
}

test "any amount reads the same in both conventions" (units: u64, cents: u8) {
  english = "{rational.from_digits("{units}")?.text() else ""}.{cents}"
  french = english.replace(",", "\u{202f}").replace(".", ",")
  expected = rational.from_digits("{units}{cents}", "{cents}".size)
  expect read(Passage(:english, english), 0)?.value == expected
  expect read(Passage(:french, french), 0)?.value == expected
}

expect is_in_name(Passage(:english, "T4"), 1) and is_in_name(Passage(:english, "COVID-19"), 2)
expect not is_in_name(Passage(:english, "Phase 4"), 1)
expect numeral(:english, "2⅛") == "2.125"
