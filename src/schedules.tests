// Writes notices whose dates may leave out their years, and checks the findings against a slow
// model of README.md's rule.
import ./findings { Comparison }
import ./passage { Language }
import ./reading

// There are few of each, so that the two editions often have the same date.
const english_days = ["February 29", "January 15", "April 16", "June 2", "December 3"]
const french_days = ["29 février", "15 janvier", "16 avril", "2 juin", "3 décembre"]
const leap_day = 0

type Day = Int where 0 <= it <= 4
type Year = Int where 2026 <= it <= 2028
type Choice = Int where 0 <= it <= 2

data Entry { day: Day, year: Year?, bound: Choice, ending: Choice }

// Each section's dates.
type Schedule = [List<Entry>; 2]

fn text_of(schedule: Schedule, language: Language) -> Text {
  var text = ""
  for index, entries in schedule {
    text.add("\n\n## {index + 1}. Dates\n\nNote: ")
    for entry in entries {
      text.add(match language {
        :english => "{["on", "by", "after"][entry.bound]} {english_days[entry.day]}"
        :french => "{["le", "d’ici le", "après le"][entry.bound]} {french_days[entry.day]}"
      })

      if entry.year is some(year) { text.add(" {year}") }
      text.add(["; ", ". Note: ", ".\n\nNote: "][entry.ending])
    }
  }

  text
}

fn compare(english: Schedule, french: Schedule) -> List<Comparison> {
  reading.compare(text_of(english, :english), text_of(french, :french), is_strict: true)
}

// Each date in a finding about values, as in "1 English 15 January 2026".
fn reported(english: Schedule, french: Schedule) -> List<Text> {
  var lines = List<Text>()
  for comparison in compare(english, french) {
    name = comparison.english.name
    for finding in comparison.findings {
      if finding.english is some(figure) { lines.push("{name} English {figure.value.describe()}") }
      if finding.french is some(figure) { lines.push("{name} French {figure.value.describe()}") }
    }
  }

  lines.sorted()
}

fn Entry.exists(self) -> Bool { @day != leap_day or @year is none or @year == 2028 }

fn Entry.is_full(self) -> Bool { @year is not none and @exists() }

fn years_in(entries: [Entry]) -> List<Year> {
  Set.of(entries.filter(entry => entry.is_full()).filter_map(entry => entry.year)).keys()
}

fn meanings(own: [Entry], other: [Entry]) -> List<Text> {
  List.filled_by(own.size, at => {
    var entry = own[at]
    if not entry.exists() { return "no such date" }
    if entry.year is none and years_in(own) is [year] and years_in(other).size == 1 {
      entry.year = year
    }

    day = english_days[entry.day].words().list().reversed().join(" ")
    if entry.year is some(year) and entry.exists() { "{day} {year}" } else { day }
  })
}

fn unconfirmed(own: [Entry], other: [Entry]) -> List<Text> {
  var left = meanings(own, other)
  for meaning in meanings(other, own) {
    if meaning != "no such date" and left.find(meaning) is some(at) { _ = left.remove(at) }
  }

  left
}

fn owed(english: Schedule, french: Schedule) -> List<Text> {
  [0, 1]
    .flat_map(index => {
      unconfirmed(english[index], french[index]).map(date => "{index + 1} English {date}")
        + unconfirmed(french[index], english[index]).map(date => "{index + 1} French {date}")
    })
    .sorted()
}

fn every_day(entries: [Entry; 5]) -> List<Entry> {
  List.filled_by(5, day => Entry { ..entries[day], day })
}

test "the findings are the model's if each section gives every day once" (
  sections: [[Entry; 5]; 4],
) {
  english: Schedule = [every_day(sections[0]), every_day(sections[1])]
  french: Schedule = [every_day(sections[2]), every_day(sections[3])]
  expect reported(english, french) == owed(english, french)
}

fn with_one_year(take schedule: Schedule, year: Year?) -> Schedule {
  for edit entries in schedule {
    for edit entry in entries { entry.year = entry.year.map(written => year else written) }
  }

  schedule
}

// Few drawn editions have just one year by chance.
test "so they are for any dates, with one year or several" (
  drawn: [Schedule; 2],
  years: [Year?; 2],
) {
  (english, french) = (with_one_year(drawn[0], years[0]), with_one_year(drawn[1], years[1]))
  expect reported(english, french) == owed(english, french)
}

test "the same dates and terms agree in any order" (ranked: List<(Entry, u8)>) {
  sound = ranked.filter(((entry, _)) => entry.exists())
  english = sound.map(((entry, _)) => entry)
  french = sound.sorted_by(((_, rank)) => rank).map(((entry, _)) => entry)
  expect compare([english, []], [french, []]).all(comparison => comparison.fault_count() == 0)
}

fn without_bounds(take schedule: Schedule) -> Schedule {
  for edit entries in schedule {
    for edit entry in entries { entry.bound = 0 }
  }

  schedule
}

test "terms change no finding about a date's value" (english: Schedule, french: Schedule) {
  expect reported(english, french) == reported(without_bounds(english), without_bounds(french))
}
