import ./reading { agree }

test "formatting between a number and its unit hides no wrong deadline" {
  number = each("<b>30</b> ", "`30` ", "[30](/delai) ", "30<br>", "30\\\n")
  expect not agree("Reply within {number}days.", "Répondez dans les {number}mois.")
  expect agree("Reply within {number}days.", "Répondez dans les 30 jours.")
}
