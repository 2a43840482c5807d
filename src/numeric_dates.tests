import sim
import time
import ./edition
import ./facts { Form, Seed }
import ./passage { Language }
import ./reading { english, figures_in, french, value_list }

test "a date with two readings keeps both, in either language" {
  text = each("03/04/2027", "03 / 04 / 2027", "3-4-2027", "3.4.2027", "3/4/27")
  expect english(text) == "3 April 2027 or 4 March 2027"
  expect french(text) == "3 April 2027 or 4 March 2027"
}

test "a date with one reading isn't ambiguous" {
  expect english(each("2027-04-13", "2027/04/13", "13/04/2027", "04/13/2027", "4/13/27"))
    == "13 April 2027"
  expect english("2027-03-04") == "4 March 2027"
  expect english("04/04/2027") == "4 April 2027"
}

test "a short year may come first" {
  expect english("15/04/27") == "15 April 2027 or 27 April 2015"
  expect english("15/04/99") == "15 April 1999"
  expect english("01/02/03") == "1 February 2003 or 2 January 2003 or 3 February 2001"
}

test "a date with no year" {
  expect english(each("03/04", "03-04", "by 3/4 at most", "It is 3/4.")) == "3 April or 4 March"
  expect english("3/4 of them, 10-12 people, 50/50") == "0.75; 10; 12; 50; 50"
}

expect english("2026-27, 2026–2027, 1999/00") == "2,026; 2,027; 2,026; 2,027; 1,999; 2,000"
expect english("2027-03, 03/2027") == "March 2027; March 2027"
expect english("31/04/2027, 2027-13-01") == "no such date; no such date"
expect english("clause 4.2.10") == "4; 2; 10"

test "the figure before an ambiguous date doesn't take its first number" {
  date = each("03/04/2027", "03.04.2027")
  expect french("à 17 h {date}") == "17:00; 3 April 2027 or 4 March 2027"
  expect french("2,125 {date}") == "2.125; 3 April 2027 or 4 March 2027"
  expect english("In US$ {date}") == "3 April 2027 or 4 March 2027"
  expect english("5 03/04, 5 3/4 cups, March 03-04")
    == "5; 3 April or 4 March; 5.75; 3 March; 4 March"
}

// The readings of each ambiguous date in an edition, as their days and months.
fn ambiguous_readings(language: Language, text: Str) -> List<List<(Int?, Int)>> {
  figures_in(language, text).filter_map(figure => {
    :ambiguous_date(readings) = figure.value else return none
    readings.map(date => (date.day, date.month))
  })
}

test "an ambiguous date isn't a section's number, unless it's marked as one" {
  expect ambiguous_readings(:english, "1. Dates\n\n03.04.27 Hearing").size == 1
  expect edition.read(:english, "## 10.11.12 Fees").last()?.name == "10.11.12"
}

type Month = Int where 1 <= it <= 12

// Ends of phrases that are waiting for a number, and starts of lines.
const openings: List<Text> = [
  "", "1. A\n\n", "1. A\n", "- ", "| ", "17 h ", "pendant 2 h ", "0,125 ", "0.125 ", "$ ", "March ",
  "March 3 and ", "du 3 au ", "half past ", "5 ", "section ", "(", "x –", "x -", "(-",
]

test "a date with two readings is flagged beside any figure" (
  first: Month,
  second: Month,
  neighbor: Seed,
  form: Form,
  language: Language,
) {
  if first == second or neighbor.kind == :ambiguous_date { return }
  figure = neighbor.fact().written(language, form)
  padded = ["{first.zero_pad(2)}", "{second.zero_pad(2)}"]
  gap = sim.one_of([" ", "\n", ", ", " – ", " | ", ". "])
  for date in [
    "{first}/{second}/2027",
    "{first}-{second}-2027",
    "{first} / {second} / 2027",
    "{padded.join(".")}.2027",
    "{padded.join(".")}.99",
    "{padded.join("/")}/27",
    "{first}-{second}-\n2027",
    "{first}-\n{second}-2027",
    "{first} - {second} - 2027",
    "{padded.join(" ")} 2027",
    "{padded.join("\u{202f}")}\n2027",
    "{padded.join("\n")}\u{a0}2027",
    padded.join("/"),
    "{max(first, second)}/{min(first, second)}",
  ] {
    texts = openings.map(opening => "{opening}{date} Fin")
      + ["X {figure}{gap}{date}", "X {date}{gap}{figure}"]
    for text in texts {
      if text.has('|') and text.has('\n') { continue }  // A table's row can't wrap.
      [readings] = ambiguous_readings(language, text) else panic("not one date in: {text}")
      expect readings.has((first, second)) and readings.has((second, first))
    }
  }
}

test "a date with two readings is flagged after a dash, a time or a line break" {
  text = each(
    "Séance –10/11/2027",
    "à 17 h 10/11",
    "5,03/04/2027",
    "le 10-11-\n2027",
    "le 03 - 04 - 2027",
    "le 3.4.27",
    "Séance 3/4 à midi",
  )
  expect ambiguous_readings(:french, text).size == 1
}

test "a date with its year is flagged even if it touches the figure before it" (
  first: Month,
  second: Month,
  neighbor: Seed,
  form: Form,
  language: Language,
) {
  if first == second or neighbor.kind == :ambiguous_date { return }
  for mark in [",", ".", ":", ";", "–"] {
    text = "X {neighbor.fact().written(language, form)}{mark}{first}/{second}/2027"
    [readings] = ambiguous_readings(language, text) else panic("not one date in: {text}")
    expect readings.has((first, second)) and readings.has((second, first))
  }
}

test "what only looks like a date with no year isn't flagged" {
  expect english("9:05/10:05, 2027-\n03-04") == "09:05; 10:05; 4 March 2027"
  expect french("de 9 h 05-10 h") == "09:05; 10:00"
}

expect french("3/4 au moins, en vertu du 4.2.10") == "0.75; 4; 2; 10"
expect english("£20.01.10/1/2027") == "20.01 pounds; 10 January 2027 or 1 October 2027"

type Group = Int where 0 <= it <= 32
type Year = Int where 1899 <= it <= 2100

test "numbers with spaces are the date that slashes would give, if there is one" (
  first: Group,
  second: Group,
  year: Year,
  is_year_first: Bool,
  language: Language,
) {
  groups = [first.zero_pad(2), second.zero_pad(2)].map(group => "{group}")
  parts = if is_year_first { ["{year}"] + groups } else { groups + ["{year}"] }
  exists = time.Date.of(year, first, second) is not none
    or (not is_year_first and time.Date.of(year, second, first) is not none)
  expected = parts.join(if exists and 1900 <= year <= 2099 { "/" } else { "; " })

  // Numbers that aren't a date may start a section, if they start a line.
  spaces: List<Text> = [" ", "\u{a0}", "\u{2009}", "\u{2003}", "&nbsp;"]
  gaps = if expected.has('/') { spaces + ["\n", " \n  "] } else { spaces }
  for left in gaps {
    for right in gaps {
      text = "X {parts[0]}{left}{parts[1]}{right}{parts[2]}. Fin"
      expect value_list(language, text) == value_list(language, "X {expected}. Fin")
    }
  }
}

test "dates with spaces can follow one another" (days: List<u16>, is_year_first: Bool) {
  dates = days.map(day => {
    date = time.Date.from_day_number(Int(day) % 36_500)
    (month, number) = (date.month.zero_pad(2), date.day.zero_pad(2))
    if is_year_first { "{date.year}/{month}/{number}" } else { "{number}/{month}/{date.year}" }
  })

  for gap in [" ", "\n", "-"] {
    expect value_list(:french, "X {dates.join(gap).replace("/", " ")}")
      == value_list(:french, "X {dates.join("; ")}")
  }
}

test "numbers that are further apart, or of other sizes, aren't a date" {
  text =
    each("03  04 2027", "03 04\t2027", "03 04<br>2027", "3 04 2027", "03 4 2027", "03, 04 2027")
  expect english(text) == "3; 4; 2,027"
}

expect english("In 2026 03 04 2027") == "2,026; 3 April 2027 or 4 March 2027"
