import ./passage { Language }
import ./reading { agree }

fn suffix(language: Language, text: Str) -> Measure? {
  read_suffix(Passage(language, text), 0, has_scale: true)?.value
}

test "currencies" {
  expect suffix(:french, each("$", "$ CA", "de dollars canadiens", "CAD")) == :dollars
  expect suffix(:french, each("$ US", "$US", "$ É.-U.", "dollars américains", "USD")) == :us_dollars
  expect suffix(:french, "d’euros") == :euros
  expect read_sign(Passage(:english, each("US$5", "U.S. $5", "$US5")), 0)?.value == :us_dollars
  expect read_sign(Passage(:english, "us $5"), 0) is none
  expect suffix(:english, "$500") is none
}

test "periods" {
  expect suffix(:french, "jours ouvrables") == :business_days
  expect suffix(:english, "consecutive working days") == :business_days
  expect suffix(:english, "calendar days") == :days
  expect suffix(:french, "dernières années") == :years
}

expect suffix(:french, each("%", "pour cent", "p. 100")) == :percent
expect suffix(:english, "people") is none

test "business time isn't calendar time" {
  expect not agree("30 days", each("30 journées ouvrables", "30 jours consécutifs ouvrables"))
  expect not agree("within 48 hours", "dans les 48 heures ouvrables")
  expect agree("a 30 working-day period", "un délai de 30 jours ouvrables")
}

test "two periods agree exactly when they count the same kind of day or hour" {
  kinds = [
    (["days", "calendar days"], ["jours", "journées", "jours civils"]),
    (["business days", "working-day"], ["jours ouvrés", "journées ouvrables", "journées ouvrées"]),
    (["clear days", "clear-day"], ["jours francs", "journées franches", "jour franc"]),
    (["hours", "hour"], ["heures", "h", "heure"]),
    (["business hours", "working hours"], ["heures ouvrables", "h ouvrables", "heures ouvrées"]),
  ]

  (left, right) = (each(0..kinds.size), each(0..kinds.size))
  for english in kinds[left].0 {
    for french in kinds[right].1 {
      (noun, adjective) = french.cut(' ')
      for extra in ["", "consécutifs", "entières"] {
        period = "dans les 20 {noun} {extra} {adjective else ""}"
        expect agree("within 20 consecutive {english}", period) == (left == right)
      }
    }
  }
}
