import ./passage { Language }
import ./reading { agree }

fn suffix(language: Language, text: Str) -> Measure? {
  read_suffix(Passage(language, text), 0, has_scale: true)?.value
}

test "currencies" {
  expect suffix(:french, each("$", "$ CA", "de dollars canadiens", "CAD")) == :dollars
  expect suffix(:french, each("$ US", "$US", "$ É.-U.", "dollars américains", "USD")) == :us_dollars
  expect suffix(:french, "d’euros") == :euros
  expect read_sign(Passage(:english, each("US$5", "U.S. $5", "$US5")), 0)?.value == :us_dollars
  expect read_sign(Passage(:english, "us $5"), 0) is none
  expect suffix(:english, "$500") is none
}

test "periods" {
  expect suffix(:french, "jours ouvrables") == :business_days
  expect suffix(:english, "consecutive working days") == :business_days
  expect suffix(:english, "calendar days") == :days
  expect suffix(:french, "dernières années") == :years
}

expect suffix(:french, each("%", "pour cent", "p. 100")) == :percent
expect suffix(:english, "people") is none

test "business time isn't calendar time" {
  expect not agree("30 days", each("30 journées ouvrables", "30 jours consécutifs ouvrables"))
  expect not agree("within 48 hours", "dans les 48 heures ouvrables")
  expect agree("a 30 working-day period", "un délai de 30 jours ouvrables")
}
