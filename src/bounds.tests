import ./reading { english_terms, french_terms }

test "each wording of an amount's bound" {
  for (meaning, english, french) in [
    (
      "at least",
      "at least @|no less than @|not less than @|a minimum of @|@ or more",
      "d’au moins @|pas moins de @|un minimum de @|@ ou plus|@ et plus",
    ),
    ("more than", "More than @|more than the @", "PLUS DE @|plus du @"),
    (
      "at most",
      "at most @|up to @|no more than @|not more than @|up to a maximum of @|@ or less",
      "au plus @|jusqu'à @|jusqu’à concurrence de @|pas plus de @|jusqu’à un maximum de @|@ ou moins",
    ),
    ("less than", "less than @|fewer than @", "moins de @"),
  ] {
    for (figure, value) in [
      ("5", "5"),
      ("5 $", "5 dollars"),
      ("5 %", "5 percent"),
      ("5 minutes", "5 minutes"),
    ] {
      for form in english.split('|') {
        expect english_terms(form.replace("@", figure)) == "{value}: {meaning}"
      }

      for form in french.split('|') {
        expect french_terms(form.replace("@", figure)) == "{value}: {meaning}"
      }
    }
  }
}

expect english_terms("18 or older") == "18 years: at least"

test "some English wordings only bound a period" {
  (wording, meaning) =
    each(("within", "at most"), ("no later than", "at most"), ("after", "more than"))
  expect english_terms("{wording} 30 days, {wording} $30") == "30 days: {meaning}"
}

test "so do some French ones" {
  wording = each("dans les", "dans un délai de", "au plus tard")
  expect french_terms("{wording} 30 jours, {wording} 30 $") == "30 days: at most"
  expect french_terms("après 2 jours ou dans un délai d’un mois")
    == "2 days: more than; 1 month: at most"
}

test "each wording of a date's bound" {
  for (meaning, english, french) in [
    ("before", "before @|prior to @", "avant le @|avant le @ ou après la vente"),
    (
      "no later than",
      "no later than @|by @|until @|on or before @|no later than on the @",
      "au plus tard le @|d’ici le @|d’ici au @|jusqu’au @|le @ ou avant",
    ),
    ("after", "after @", "après le @"),
    (
      "no earlier than",
      "no earlier than @|from @|as of @|on or after @",
      "au plus tôt le @|Dès le @|DES LE @|à compter du @|À partir du @|le @ ou après",
    ),
  ] {
    for form in english.split('|') {
      expect english_terms(form.replace("@", "3 May")) == "3 May: {meaning}"
    }

    for form in french.split('|') {
      expect french_terms(form.replace("@", "3 mai")) == "3 May: {meaning}"
    }
  }
}

test "dates and amounts don't take each other's wordings" {
  expect english_terms("up to May 3, at least 5 p.m., by $5, from 6%, before 7 days") == ""
  expect french_terms("jusqu’à 17 h; jusqu’à 17 $; à partir de 5 $")
    == "17:00: no later than; 17 dollars: at most"
}

test "before a time is no later than it, and after it is no earlier" {
  expect english_terms("before 9 a.m. or after 5 p.m.")
    == "09:00: no later than; 17:00: no earlier than"
  expect french_terms("avant 9 h ou après 17 h") == "09:00: no later than; 17:00: no earlier than"
}

expect french_terms("les séances des 3 et 4 mai, à partir d’août") == "August: no earlier than"

test "only articles come between a bound and its figure" {
  expect english_terms("at least a 5% rise, at least another 6%, over 7%") == "5 percent: at least"
  expect french_terms("au moins un 5 %, plus de la moitié") == "5 percent: at least; 0.5: more than"
  expect english_terms(
    each("Pay at least. $5 is due.", "Section 1 Pay at least\nFive is due.", "| up to | $5 |")
  ) == ""
}

test "the longer of two wordings wins" {
  expect english_terms("up to $5 or more, more than $6 or less")
    == "5 dollars: at least; 6 dollars: more than"
}

test "a word serves one figure" {
  expect english_terms("$5 or more than $10") == "10 dollars: more than"
  expect french_terms("5 $ ou plus de 10 $") == "10 dollars: more than"
  expect french_terms("avant le 3 mai ou après le 5 juin") == "3 May: before; 5 June: after"
  expect french_terms("avant 2026 ou après 2027") == "2,026: before; 2,027: after"
  expect french_terms("5 % ou plus d’une catégorie") == "5 percent: at least"
  expect french_terms("la salle 5 où plus rien ne bouge") == ""
}

test "a bound is read through Markdown and withdrawn text" {
  wording = each(
    "**at least** ",
    "at&nbsp;least ",
    "at ~~most~~ least ",
    "at least[^a] ",
    "[at\nleast](/a) <!-- not --> ",
  )
  expect english_terms("Pay {wording}$5") == "5 dollars: at least"
}

test "a nor stands for a no or not anywhere in its sentence, and an or right after the figure" {
  link = each(" nor", " a day, nor", " for 2 adults nor", " **or**")
  expect english_terms("not less than $5{link} more than $10").ends_with("10 dollars: at most")
  expect english_terms("no earlier than 9 a.m. (ET) or later than 5 p.m.")
    == "09:00: no earlier than; 17:00: no later than"
  expect french_terms("pas moins d’une semaine ni plus d’un mois")
    == "7 days: at least; 1 month: at most"
}

test "elsewhere they stand for nothing" {
  opening = each(
    "less than $5 or",
    "at least $5 nor",
    "not less than $5. Nor",
    "not less than 5 staff or",
    "not less than $5 and $6 or",
  )
  expect english_terms("{opening} more than $10").ends_with("10 dollars: more than")
  expect english_terms("not less than $5 nor later than May 3") == "5 dollars: at least"
  expect english_terms("Never pay not less than $5 nor more than $10") == ""
}

test "a deadline is only counted back by words right after its period" {
  expect french_terms("au plus tard 30 jours consécutifs {each("avant", "à l’avance")}")
    == "30 days: at least"
  expect english_terms("no later than 30 days{each(", paid", ".")} In advance")
    == "30 days: at most"
  expect english_terms("within 30 days before") == "30 days: at most, before"
}
