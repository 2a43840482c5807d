import ./reading { english_terms, french_terms }

test "an English deadline's bound belongs to its time" {
  deadline = each(
    "by 5 p.m. ET on Friday, March 5, 2027",
    "by Friday, March 5, 2027, at 5 p.m. (ET)",
    "before Fri. March 5 – 17:00",
    "no later than Friday the 5th of March at 5 p.m.",
    "by Friday at 5 p.m.",
    "on March 5 until 5 p.m.",
    "by 03/04/2027 at 5 p.m.",
  )

  expect english_terms(deadline) == "17:00: no later than"
}

test "so does a French one's" {
  deadline = each(
    "au plus tard à 17 h (HE), le vendredi 5 mars 2027",
    "avant le ven. 5 mars 2027, à 17 h, heure de l’Est",
    "le 5 mars jusqu’à 17 h",
    "à 17 h (HE) le 5 mars ou avant",
    "le 5 mars à 17 h (HE) ou avant",
  )

  expect french_terms(deadline) == "17:00: no later than"
}

test "with no time it belongs to the date, and a weekday has none" {
  expect english_terms("before Friday, March 5; by Monday") == "5 March: before"
  expect french_terms("avant le vendredi 5 mars; dès lundi") == "5 March: before"
}

test "a deadline ends with its sentence, or at any other word" {
  expect english_terms("Pay by March 5{each(". At", " and call at", "; at")} 5 p.m.")
    == "5 March: no later than"
}

test "a year takes a date's bounds" {
  expect english_terms("By 2027 employers pay; until at least 2028; up to 2029")
    == "2,027: no later than"
  expect french_terms(each("jusqu’en 2027", "jusqu’à 2027 inclus", "d’ici 2027"))
    == "2,027: no later than"
}

test "a count that looks like a year takes an amount's" {
  expect english_terms("up to {each("2000 homes", "2000 people", "2,000")}") == "2,000: at most"
  expect french_terms("jusqu’à {each("2000 foyers", "2 000")}") == "2,000: at most"
}

test "so it does beside a wording that only an amount has" {
  count = each("at least 2000", "at least 2000 eligible homes", "2000 or more")
  expect english_terms(count) == "2,000: at least"
  expect french_terms(each("au plus 2000", "jusqu’à 2000 kg")) == "2,000: at most"
  expect french_terms("2000 par jour; jusqu’à au moins 2027; 2028 ou plus tard") == "2,000: per day"
}
