import ./reading { agree }

test "an address doesn't swallow the figure beside it" {
  link = each("www.a.ca—", "https://a.ca/x<br>", "aide@a.ca,", "Total@")
  expect not agree("{link}30 days", "{link}60 jours")
}

test "each edition may give its own address" {
  expect agree("See <https://a.ca/form-12>.", "Voir <https://a.ca/formulaire-13>.")
  expect agree("See (canada.ca/form-12).", "Voir (canada.ca/formulaire-13).")
}
