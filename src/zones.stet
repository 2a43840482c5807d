// Reads Canada's time zones, since a deadline at 5 p.m. Eastern isn't one at 5 p.m. Pacific.
import ./dates
import ./passage { Found, Passage }

// Each has its words in English and French, and its letters in abbreviations such as EST and HNE.
table Region   | title: Str     | french: Str         | letter: Str | french_letter: Str {
  newfoundland | "Newfoundland" | "de terre - neuve"  | "N"         | "T"
  atlantic     | "Atlantic"     | "de l ' atlantique" | "A"         | "A"
  eastern      | "Eastern"      | "de l ' est"        | "E"         | "E"
  central      | "Central"      | "du centre"         | "C"         | "C"
  mountain     | "Mountain"     | "des rocheuses"     | "M"         | "R"
  pacific      | "Pacific"      | "du pacifique"      | "P"         | "P"
}

table Season | title: Str      | french: Str     | letter: Str | french_letter: Str {
  standard   | "Standard Time" | "heure normale" | "S"         | "N"
  daylight   | "Daylight Time" | "heure avancee" | "D"         | "A"
  either     | "Time"          | "heure"         | ""          | ""
}

pub type Zone { region: Region, season: Season }

pub fn Zone.describe(self) -> Text { "{@region.title} {@season.title}" }

fn Zone.after_english(self, passage: Passage, at: Int) -> Int? {
  if passage.displayed(at) == "{@region.letter}{@season.letter}T" { return at + 1 }
  if passage.key(at) != @region.name { return none }
  match @season {
    :standard => passage.after(at + 1, "standard time")
    :daylight => passage.after(at + 1, "daylight time | daylight saving time")
    :either => {
      is_alone = not passage.is_word(at + 1)
        or passage.is_any(at + 1, "and at by daily each every for from in on or to until")
        or dates.weekday(passage, at + 1) is not none
        or dates.read_month(passage, at + 1) is not none
      if is_alone { at + 1 } else { passage.after(at + 1, "time") }
    }
  }
}

fn Zone.after_french(self, passage: Passage, at: Int) -> Int? {
  if passage.displayed(at) == "H{@season.french_letter}{@region.french_letter}" { return at + 1 }
  passage.after(try passage.after(at, @season.french), @region.french)
}

pub fn read(passage: Passage, at: Int) -> Found<Zone>? {
  for region in Region.all {
    for season in Season.all {
      zone = Zone { region, season }
      end = match passage.language {
        :english => zone.after_english(passage, at)
        :french => zone.after_french(passage, at)
      }

      return Found { value: zone, end: end else continue }
    }
  }

  none
}
