import ./reading { english_terms, french_terms }

test "the ends of an English range have no bound" {
  range = each(
    "from May 3 until June 4, 2027",
    "from May 3, 2027, until the 4th of June",
    "from March 3 to 5",
    "from Jan. until Mar. 2027",
    "from Monday, May 3, until Friday, June 4",
    "from 9 a.m. until 5 p.m.",
    "from 9 a.m. (ET) on May 3 until 5 p.m. (ET) on June 4",
    "from May 3 at 9 a.m. until 5 p.m. on June 4",
    "from 2026 until March 2027",
    "by 2026-27",
    "within 5 to 10 days",
    "at least $5-10",
    "from $5 up to $10",
    "between 5 and 10 or more",
  )

  expect english_terms(range) == ""
}

test "nor have those of a French one" {
  range = each(
    "à compter du 3 mai jusqu’au 4 juin 2027",
    "à partir du 3 au 5 mars",
    "du lundi 3 mai à 9 h jusqu’au vendredi 4 juin à 17 h",
    "dès 9 h jusqu’à 17 h",
    "de 2026 jusqu’en 2027",
    "dans les 5 à 10 jours",
    "de 5 $ jusqu’à 10 $",
    "entre le 3 et le 5 mai ou après",
  )

  expect french_terms(range) == ""
}

test "what only looks like a range keeps its bounds" {
  expect english_terms("up to $50 until March 3") == "50 dollars: at most; 3 March: no later than"
  expect english_terms("$50, up to $500") == "500 dollars: at most"
  expect english_terms("after May 3 and before June 4") == "3 May: after; 4 June: before"
  expect english_terms("before March 3 or 5") == "3 March: before"
  expect french_terms("donnez-en au moins 2 à un agent") == "2: at least"
}
