import ./reading

fn side(figure: Figure?) -> Text {
  figure.map(found => "{found.written}@{found.sentence}") else "-"
}

// Each finding as "section: English figure@sentence / French figure@sentence".
fn faults(english: Str, french: Str) -> Text {
  var lines = List<Text>()
  for section in reading.compare(english, french) {
    name = section.english.name
    if section.presence != :both { lines.push("{name}: {section.presence}") }
    for finding in section.findings {
      lines.push("{name}: {side(finding.english)} / {side(finding.french)}")
    }
  }

  lines.join("; ")
}

test "reordering is no fault, but moving to another section is" {
  expect faults("1. Pay $5. Wait 3 days.", "1. Attendez trois jours, payez 5 $.") == ""
  expect faults("1. Pay $5.\n2. Wait.", "1. Payez.\n2. Soit 5 $.") == "1: $5@0 / -; 2: - / 5 $@0"
  expect faults("1. Pay $5.\n\n2. Get $6.", "2. Soit 6 $.\n\nArticle 1. Soit 5 $.") == ""
  expect faults("2. Pay $5.\n\n3. Get $6.", "3. Soit 6 $.\n\n2. Soit 5 $.") == ""
}

test "the mention that was corrected is the one that's reported" {
  expect faults("1. Pay $5. Wait. Get $5.", "1. Payez 6 $. Attendez. Soit 5 $.")
    == "1: $5@0 / 6 $@0"
  expect faults("1. Pay $5. Wait. Get $5.", "1. Payez 5 $. Attendez. Soit 6 $.")
    == "1: $5@2 / 6 $@2"
}

test "figures pair up by kind, and then by sentence" {
  expect faults("1. Pay $5 by May 3.", "1. Avant le 4 mai, payez 6 $.")
    == "1: $5@0 / 6 $@0; 1: May 3@0 / 4 mai@0"
  expect faults("1. Pay $5.", "1. Payez 5 %.") == "1: $5@0 / 5 %@0"
  expect faults("1. Pay $5.", "1. Payez le 4 mai.") == "1: $5@0 / -; 1: - / 4 mai@0"
}

test "an ambiguous date pairs with the date that it may be" {
  expect faults("1. From 03/04/2027.", "1. Du 1er mai 2027 ou du 3 avril 2027.")
    == "1: 03/04/2027@0 / 3 avril 2027@0; 1: - / 1er mai 2027@0"
}

test "a section that one edition lacks" {
  expect faults("1. Hello.\n2. Pay $5.", "1. Bonjour.\n3. Merci.")
    == "2: english_only; 2: $5@0 / -; 3: french_only"
}
