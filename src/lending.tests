import ./reading

// The English values as they're compared with a French text, which by default has a full date.
fn compared(english: Str, french: Str = "Le 9 septembre 1999.") -> Text {
  reading.compare(english, french)
    .flat_map(comparison => comparison.english.figures)
    .map(figure => figure.value.describe())
    .join("; ")
}

test "a date takes the year of its section's full dates, wherever they stand" {
  expect compared("May 1; December 1, 2026.\n\nJanuary 15; 2026-03-03. Then 16/04.")
    == "1 May 2026; 1 December 2026; 15 January 2026; 3 March 2026; 16 April 2026"
}

test "but none if either edition has two" {
  expect compared("May 1; December 1, 2026.\n\nJanuary 15; 2027-03-03. Then 16/04.")
    == "1 May; 1 December 2026; 15 January; 3 March 2027; 16 April"
  expect compared("May 1, 2026; June 18.", "1er mai 2026; 18 juin 2027") == "1 May 2026; 18 June"
}

test "only a full date that's in force lends its year" {
  other = each(
    "May 2027",
    "2027",
    "03/04/2027",
    "April 31, 2027",
    "~~May 3, 2027~~",
    "<!-- May 3, 2027 -->",
  )
  expect compared("See {other}; June 18.").ends_with("18 June")
  expect compared("See May 1, 2026; {other}; June 18.").ends_with("18 June 2026")
}

test "a month, an ambiguous date and an impossible one take no year" {
  expect compared("May 1, 2026; in June; on 03/04; April 31.")
    == "1 May 2026; June; 3 April or 4 March; no such date"
}

test "February 29 takes only a leap year" {
  (year, taken) = each((2028, " 2028"), (2000, " 2000"), (2027, ""), (2100, ""))
  expect compared("May 2, {year}; February 29.") == "2 May {year}; 29 February{taken}"
}

test "no date takes a year unless both editions have a full date" {
  expect compared("May 1, 2026; June 18.", each("Le 1er mai.", "En mai 2026.", "Le 01/05/2026."))
    == "1 May 2026; 18 June"
  expect compared("June 18.", "Le 18 juin 2026.") == "18 June"
  expect compared("1. On May 1, 2026; June 18.") == "1 May 2026; 18 June"
}

test "a range or a list shares its own year first, and its dates are then full ones" {
  expect compared("May 1; December 15 to January 15, 2027; June 2.")
    == "1 May; 15 December 2026; 15 January 2027; 2 June"
  expect compared("May 1, 2026; June 2 and 3, 2027; December 15 to January 15.")
    == "1 May 2026; 2 June 2027; 3 June 2027; 15 December; 15 January"
  expect compared("June 2 and 3, 2027; December 15 to January 15.")
    == "2 June 2027; 3 June 2027; 15 December 2027; 15 January 2027"
}

test "a footnote's date lends or takes a year like any other" {
  expect compared("May 1, 2026<sup>or June 2</sup>") == "1 May 2026; 2 June 2026"
  expect compared("May 1<sup>now May 3, 2027</sup>") == "1 May 2027; 3 May 2027"
  expect compared("May 1, 2026<sup>now May 3, 2027</sup>; June 2.")
    == "1 May 2026; 2 June; 3 May 2027"
}

fn strict_findings(english: Str, french: Str) -> List<Text> {
  reading.headlines(english, french, is_strict: true)
}

const two_years = "December 1, 2026; January 15; March 3, 2027"
const two_years_reversed = "3 mars 2027; 15 janvier; 1er décembre 2026"

test "reordering is no fault in a section with two years" {
  expect strict_findings(two_years, two_years_reversed).is_empty()
  expect strict_findings(
    "## 1. Dates\n\n1. December 1, 2026\n2. January 15\n3. March 3, 2027",
    "## 1. Dates\n\n1. Le 3 mars 2027\n2. Le 15 janvier\n3. Le 1er décembre 2026",
  ).is_empty()
  expect strict_findings(
    "May 1, 2027; February 29; May 2, 2028",
    "2 mai 2028; 29 février; 1er mai 2027",
  ).is_empty()
}

test "nor is it when each edition writes its one year on other dates" {
  expect strict_findings(
    "March 3, 2027; April 16; June 2; December 1, 2027",
    "3 mars; 16 avril 2027; 1er décembre 2027; 2 juin",
  ).is_empty()
}

test "nor is it when a date comes twice with its terms" {
  expect strict_findings(
    "May 1, 2026; by June 2; May 1, 2027; after June 2",
    "1er mai 2026; après le 2 juin; 1er mai 2027; d’ici le 2 juin",
  ).is_empty()
}

test "reordering adds nothing to another fault, and hides none" {
  expect strict_findings("{two_years}; April 16", "17 avril; {two_years_reversed}")
    == [`Different: English "April 16" (16 April), French "17 avril" (17 April)`]
  expect strict_findings(
    two_years.replace("Jan", "by Jan"),
    two_years_reversed.replace("15", "après le 15"),
  ) == [`Different bound: English "January 15" (no later than), French "15 janvier" (after)`]
}

test "each edition lends its own year, even to a date that both write alike" {
  expect strict_findings("March 3, 2027; April 16", "3 mars 2028; 16 avril") == [
    `Different: English "March 3, 2027" (3 March 2027), French "3 mars 2028" (3 March 2028)`,
    `Different: English "April 16" (16 April 2027), French "16 avril" (16 April 2028)`,
  ]
}

test "the terms of a date that takes no year are compared without one" {
  expect strict_findings(
    "May 1, 2026; by June 2; May 1, 2027; June 2",
    "1er mai 2026; 2 juin; 1er mai 2027; après le 2 juin",
  ) == [`Different bound: English "June 2" (no later than), French "2 juin" (after)`]
}

test "a year that can't be known is reported against one that's written" {
  expect strict_findings(two_years, "1er décembre 2026; 15 janvier 2027; 3 mars") == [
    `Different: English "January 15" (15 January), French "15 janvier 2027" (15 January 2027)`,
    `Different: English "March 3, 2027" (3 March 2027), French "3 mars" (3 March)`,
  ]
}
