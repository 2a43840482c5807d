import ./reading { agree, english, french }

expect english("Open 24/7") == french("Ouvert 24 heures sur 24, 7 jours sur 7")
expect english("Closed on 24/7, and 24/7/2027") == "24 July; 24 July 2027"

test "a dash after a capitalized word doesn't make a name of the figure" {
  dash = each("—", "–")
  expect not agree("Deadline{dash}30 days", "Délai{dash}30 mois")
  expect english("COVID-19 days") == "19"
}
