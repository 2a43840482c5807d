import ./facts { Form, Seed }
import ./passage { Language }
import ./reading { agree, values_in }

test "an address doesn't swallow the figure beside it" {
  link = each("www.a.ca—", "https://a.ca/x<br>", "aide@a.ca,", "Total@")
  expect not agree("{link}30 days", "{link}60 jours")
}

test "each edition may give its own address" {
  expect agree("See <https://a.ca/form-12>.", "Voir <https://a.ca/formulaire-13>.")
  expect agree("See (canada.ca/form-12).", "Voir (canada.ca/formulaire-13).")
}

test "any address adds no figure, and hides none beside it" (
  seed: Seed,
  form: Form,
  language: Language,
  digits: u16,
) {
  fact = seed.fact().written(language, form)
  for address in [
    "https://a.ca/{digits}",
    "HTTP://A{digits}.CA:8080/x?y={digits}&z=1,2#3",
    "www.{digits}.example",
    "canada.ca/form-{digits}.html",
    "{digits}help@a-{digits}.gc.ca",
    "jean_{digits}.côté@a.ca",
  ] {
    for setting in [
      "_ ", "_. ", "(_) ", "<_>", "\"_\"", "«_»", "[_]", "_—", "_<br>", "_|", "`_` ",
    ] {
      text = "Note: {fact} voir:{setting.replace("_", address)}{fact}"
      plain = "Note: {fact} voir:{setting.replace("_", "here")}{fact}"
      expect values_in(language, text) == values_in(language, plain)
    }
  }
}
