import ./findings

// The English values as they're compared with a French text, which by default has a full date.
fn compared(english: Str, french: Str = "Le 9 septembre 1999.") -> Text {
  findings.compare(edition.read(:english, english), edition.read(:french, french))
    .flat_map(comparison => comparison.english.figures)
    .map(figure => figure.value.describe())
    .join("; ")
}

test "a date takes the year of the nearest full date before it, or else the first after it" {
  expect compared("May 1; December 1, 2026.\n\nJanuary 15; 2027-03-03. Then 16/04.")
    == "1 May 2026; 1 December 2026; 15 January 2026; 3 March 2027; 16 April 2027"
}

test "only a full date that's in force lends its year" {
  other = each(
    "May 2027",
    "2027",
    "03/04/2027",
    "April 31, 2027",
    "~~May 3, 2027~~",
    "<!-- May 3, 2027 -->",
  )
  expect compared("See {other}; June 18.").ends_with("18 June")
  expect compared("See May 1, 2026; {other}; June 18.").ends_with("18 June 2026")
}

test "a month, an ambiguous date and an impossible one take no year" {
  expect compared("May 1, 2026; in June; on 03/04; April 31.")
    == "1 May 2026; June; 3 April or 4 March; no such date"
}

test "February 29 takes only a leap year, and looks no further for one" {
  (year, taken) = each((2028, " 2028"), (2000, " 2000"), (2027, ""), (2100, ""))
  expect compared("May 1, 2024; May 2, {year}; February 29; May 3, 2032.")
    == "1 May 2024; 2 May {year}; 29 February{taken}; 3 May 2032"
}

test "no date takes a year unless both editions have a full date" {
  expect compared("May 1, 2026; June 18.", each("Le 1er mai.", "En mai 2026.", "Le 01/05/2026."))
    == "1 May 2026; 18 June"
  expect compared("June 18.", "Le 18 juin 2026.") == "18 June"
  expect compared("1. On May 1, 2026; June 18.") == "1 May 2026; 18 June"
}

test "a range shares its own year first, and then lends it" {
  expect compared("May 1; December 15 to January 15, 2027; June 2.")
    == "1 May 2026; 15 December 2026; 15 January 2027; 2 June 2027"
  expect compared("May 1, 2026; June 2 and 3, 2027; December 15 to January 15.")
    == "1 May 2026; 2 June 2027; 3 June 2027; 15 December 2027; 15 January 2027"
}

test "a footnote's date lends or takes a year from where it stands" {
  expect compared("May 1, 2026<sup>or June 2</sup>; May 3, 2027.")
    == "1 May 2026; 3 May 2027; 2 June 2026"
  expect compared("May 1, 2026<sup>now May 3, 2027</sup>; June 2.")
    == "1 May 2026; 2 June 2027; 3 May 2027"
}
