import ./reading { english_terms, french_terms }

test "each wording of a direction" {
  expect english_terms("30 days {each("before", "prior to")} the sale") == "30 days: before"
  expect english_terms("30 days {each("after", "following")} the sale") == "30 days: after"
  expect french_terms("30 jours {each("avant", "précédant")} la vente") == "30 days: before"
  expect french_terms("30 jours {each("après", "suivant")} la vente") == "30 days: after"
}

test "a direction is no bound of the next figure" {
  expect english_terms("at least 30 days prior to March 3") == "30 days: at least, before"
  expect french_terms("dans les 2 heures après 17 h le 3 mars") == "2 hours: at most, after"
}

test "it has to come right after a period" {
  expect english_terms("{each("$30", "30", "30 days,", "30 days off")} after March 3")
    == "3 March: after"
  expect english_terms("1. Wait 30 days\nAfter March 3, pay.") == "3 March: after"
  expect french_terms("les 30 jours suivants") == ""
}

test "a range shares its direction" {
  expect english_terms("within 5 to 10 days after March 3") == "5 days: after; 10 days: after"
  expect french_terms("entre 5 jours et 2 mois avant") == "5 days: before; 2 months: before"
}
