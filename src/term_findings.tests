import ./reading

fn side(figure: Figure?) -> Text {
  figure.map(found => "{found.written}@{found.position}") else "-"
}

// Each finding about a term, as "kind: English figure@position / French figure@position".
fn faults(english: Str, french: Str, is_strict: Bool = false) -> Text {
  reading.compare(english, french, is_strict)
    .flat_map(section => section.term_findings)
    .map(
      finding => "{finding.about?.name else ""}: {side(finding.english)} / {side(finding.french)}"
    )
    .join("; ")
}

test "equal terms cancel, and the rest pair off in order" {
  expect faults("$5 a day, $5 a week, $5 a year", "5 $ par mois, 5 $ l’heure, 5 $ par semaine")
    == "rate: $5@0 / 5 $@0; rate: $5@4 / 5 $@1"
}

test "the term that was corrected is the one that's reported" {
  english = "Permits cost $5 per day. Visits cost $5 per day."
  expect faults(english, "Permis : 5 $ par an. Visites : 5 $ par jour.") == "rate: $5@0 / 5 $@0"
  expect faults(english, "Permis : 5 $ par jour. Visites : 5 $ par an.") == "rate: $5@1 / 5 $@1"
}

test "a value that has a finding of its own gets none for its terms" {
  expect faults("at least $5, then $5", "au plus 5 $") == ""
  expect faults("at least $5", "au plus 5 $, puis 5 $") == ""
  expect faults("before April 31", "après le 31 avril") == ""
}

test "a word that may not be a figure has its terms compared too" {
  expect faults("at least one copy", "plus d’une copie") == "bound: one@0 / une@0"
  expect faults("once a week", "une fois par mois") == "rate: once@0 / une@0"
}

test "but a term on such a word is only missing if the word confirms a figure" {
  expect faults("one copy", "au moins une copie", is_strict: true) == "bound: - / une@0"
  expect faults("at least once", "1 fois", is_strict: true) == "bound: once@0 / -"
  expect faults(
    each("a report each year", "the first report"),
    "un rapport chaque année",
    is_strict: true,
  ) == ""
}

test "one figure's findings come as bound, direction and rate, whichever edition has the term" {
  expect faults(
    "30 days before each year, and up to $5",
    "au moins 30 jours par mois, et 5 $",
    is_strict: true,
  )
    == "bound: - / 30 jours@0; direction: 30 days@0 / -; rate: 30 days@0 / 30 jours@0; bound: $5@1 / -"
  expect faults("$5 per day", "au moins 5 $", is_strict: true) == "bound: - / 5 $@0; rate: $5@0 / -"
}

test "order doesn't decide whether the term that's left over is such a word's" {
  (word, digit) = ("Envoyez au moins une copie.", "Envoyez au moins 1 photo.")
  french = each("{word} {digit}", "{digit} {word}")
  expect faults("Send a copy and at least 1 photo.", french, is_strict: true) == ""
}
