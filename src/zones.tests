import ./passage { Language }
import ./reading { agree, english, french, values_in }

test "a zone after a time is a figure of its own" {
  expect english(each("5 p.m. ET", "5 p.m., Eastern time", "5 p.m. (Eastern)"))
    == "17:00; Eastern Time"
  expect french(each("17 h (HE)", "17 h, heure de l’Est")) == "17:00; Eastern Time"
  expect english("noon MST") == french("midi HNR")
  expect english("9 to 5 p.m. Pacific Daylight Time") == french("de 9 h à 17 h HAP")
}

expect english("5 p.m., Central Station") == "17:00"

test "every zone is its own value, by its letters and by its words" {
  (title, words, english_letter, french_letter) = each(
    ("Newfoundland", "de Terre-Neuve", "N", "T"),
    ("Atlantic", "de l’Atlantique", "A", "A"),
    ("Eastern", "de l’Est", "E", "E"),
    ("Central", "du Centre", "C", "C"),
    ("Mountain", "des Rocheuses", "M", "R"),
    ("Pacific", "du Pacifique", "P", "P"),
  )

  (name, letters, french_name, french_letters) = each(
    ("{title} Time", "{english_letter}T", "heure {words}", "H{french_letter}"),
    ("{title} Standard Time", "{english_letter}ST", "heure normale {words}", "HN{french_letter}"),
    ("{title} Daylight Time", "{english_letter}DT", "heure avancée {words}", "HA{french_letter}"),
  )

  for zone in [name, letters] { expect english("5 p.m. {zone}") == "17:00; {name}" }
  for zone in [french_name, french_letters] { expect french("17 h ({zone})") == "17:00; {name}" }
}

test "a wrong zone is found, though the date comes between it and the time" {
  expect not agree("5 p.m. on March 3, Eastern Time", "17 h le 3 mars, heure du Pacifique")
  expect not agree("5 p.m. Eastern on Friday", "17 h vendredi")
}

test "a deadline has the same figures wherever its zone is" {
  (language, parts, zones) = each(
    (Language.english, ["5 p.m.", "on Friday,", "March 5, 2027"], ["ET", "(Eastern)", "Eastern"]),
    (Language.french, ["17 h", "le vendredi", "5 mars 2027"], ["HE", "(HE)", "heure de l’Est"]),
  )

  for zone in zones {
    for place in 1..=parts.size {
      text = "{parts[..place].join(" ")} {zone} {parts[place..].join(" ")}"
      expect values_in(language, text).split_text("; ").list().sorted()
        == ["17:00", "5 March 2027", "Eastern Time", "Friday"]
    }
  }
}

expect english("On July 1, PST rises") == "1 July"
