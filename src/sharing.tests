import ./reading { english, french }

test "a range shares its unit" {
  expect english(each("5 to 10%", "5%-10%", "between five and ten per cent"))
    == "5 percent; 10 percent"
  expect english("$5-10") == french("de 5 à 10 $")
  expect english("aged 18 to 64") == french("de 18 à 64 ans")
  expect english("one to two weeks") == french("d'une à deux semaines")
  expect english("2 to 3 hours") == french("de 2 à 3 heures")
}

test "a range shares its scale, if it then rises" {
  expect english(each("$5 to $10 million", "between $5 and 10 million"))
    == "5,000,000 dollars; 10,000,000 dollars"
  expect french("entre 5 et 10 millions de dollars") == "5,000,000 dollars; 10,000,000 dollars"
  expect english("from $500 to $2 million") == "500 dollars; 2,000,000 dollars"
  expect french("de 5 $ à 10 M$") == "5 dollars; 10,000,000 dollars"
}

test "a list shares its unit" {
  expect english("30, 60 or 90 days") == "30 days; 60 days; 90 days"
  expect french("des taux de 5 et 10 %") == "5 percent; 10 percent"
}

test "separate facts share nothing" {
  expect english("In 2027, 30 or 60 days") == "2,027; 30 days; 60 days"
  expect english("pay $500 to 10 people") == "500 dollars; 10"
  expect english("The figures are 12 and 5%") == "12; 5 percent"
  expect french("passer de l'article 5 à 10 %") == "5; 10 percent"
}

test "dates share their year" {
  expect english("March 3 to April 5, 2027") == "3 March 2027; 5 April 2027"
  expect french("entre le 15 décembre et le 15 janvier 2027") == "15 December 2026; 15 January 2027"
  expect english("December 15, 2026 to January 15") == "15 December 2026; 15 January 2027"
  expect english("May 1, June 2 and July 3, 2027") == "1 May 2027; 2 June 2027; 3 July 2027"
  expect english("On May 1, June 2, 2027 was chosen") == "1 May; 2 June 2027"
}

test "an amount with a unit of its own keeps it" {
  expect english("$5 or 10%") == "5 dollars; 10 percent"
}
