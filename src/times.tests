import ./reading { agree, english, french }
import ./spelling

test "one time in many forms" {
  expect english(each("5:30 p.m.", "5.30pm", "17:30", "5:30 in the afternoon")) == "17:30"
  expect french(each("17 h 30", "17h30", "17:30", "à 17 heures 30", "cinq heures et demie du soir"))
    == "17:30"
  expect english("five o'clock in the evening") == french("à dix-sept heures")
  expect english("11:59:59 PM") == "23:59:59"
}

test "noon and midnight" {
  expect english("noon, 12 noon, 12 p.m.") == french("midi, 12 h, 12 h 00")
  expect english("midnight, 12:00 midnight, 12 a.m.") == french("minuit, 0 h, 24 h")
  expect french("cet après-midi") == ""
}

test "every minute of the day agrees" {
  for minutes in 0..24 * 60 {
    (hour, minute) = (minutes / 60, (minutes % 60).zero_pad(2))
    expected = "{hour.zero_pad(2)}:{minute}"
    half = if hour < 12 { "a.m." } else { "p.m." }
    expect english("{(hour + 11) % 12 + 1}:{minute} {half}") == expected
    expect french("{hour} h {minute}") == expected
  }
}

test "a range shares its words" {
  expect english(each("9 to 5 p.m.", "between 9 a.m. and 5 p.m.", "9:00–5:00 pm")) == "09:00; 17:00"
  expect french(each("de 9 à 17 h", "de 9 heures à 17 heures", "entre 9 h et 17 h"))
    == "09:00; 17:00"
  expect english("from 1:30 to 4 p.m.") == "13:30; 16:00"
  expect french("salle 4 à 17 h") == "4; 17:00"
  expect french("le 3 mars à 17 h") == "3 March; 17:00"
  expect english("3 March 10 a.m., March 3 to 5 p.m.") == "3 March; 10:00; 3 March; 17:00"
}

test "a period in hours isn't a time" {
  expect french(each("dans les 24 heures", "un délai de 24 h", "24 heures à l'avance"))
    .ends_with("24 hours")
  expect french("48 h, deux heures, jusqu'à 20 heures par semaine") == "48 hours; 2 hours; 20 hours"
  expect french("avant 17 h par courriel") == "17:00"
  expect french("pendant 2 h 30") == english("for two and a half hours")
}

expect english("25:00, 9:75, 14 a.m.") == "no such time; no such time; no such time"
expect english("half past five in the evening") == "17:30"
expect french("après 17 heures, la pause est de 2 h") == "17:00; 2 hours"

test "halves and quarters of an hour" {
  expect english("quarter past five p.m.; half past five p.m.") == "17:15; 17:30"
  expect french("à 17 h et quart; à midi et demi") == "17:15; 12:30"
}

expect english("24:01") == "no such time"

test "a time's words aren't dropped" {
  expect not agree("by 5 p.m.", "avant 17 h moins le quart")
  expect not agree("by a quarter to five p.m.", "avant 17 h")
  expect not agree("at noon", "à midi et quart")
  expect not agree("by 11:00 at night", "avant 11 h")
  expect not agree("by 12 in the evening", "avant midi")
  expect agree("at 5:05 p.m.", "à 17 h 5")
}

// The ways to say a time in English. It's in minutes after midnight.
fn english_sayings(time: Int) -> List<Text> {
  (hour, minute) = (time / 60, time % 60)
  twelve = (hour + 11) % 12 + 1
  half = if hour < 12 { "a.m." } else { "p.m." }
  var sayings = List<Text>()
  if minute >= 10 {
    sayings.push("{spelling.english(twelve)} {spelling.english(minute)} {half}")
  }

  if hour >= 18 or hour <= 3 { sayings.push("{twelve}:{minute.zero_pad(2)} at night") }
  if minute is 1..=30 {
    sayings.push("{spelling.english(minute)} past {english_hour(hour)}")
  }

  if minute == 15 { sayings.push("a quarter past {english_hour(hour)}") }
  if minute == 30 { sayings.push("half past {english_hour(hour)}") }
  if minute == 45 { sayings.push("quarter to {english_hour(hour + 1)}") }
  sayings
}

fn english_hour(hour: Int) -> Text {
  match hour % 24 {
    0 => "midnight"
    12 => "noon"
    else => "{spelling.english(hour % 12)} {if hour < 12 { "a.m." } else { "p.m." }}"
  }
}

fn french_sayings(time: Int) -> List<Text> {
  (hour, minute) = (time / 60, time % 60)
  var sayings: List<Text> = ["{hour} h {minute}"]
  if minute >= 2 {
    sayings.push("{french_hour(hour)} {spelling.french(minute)}")
  }

  if minute is 35..=58 {
    sayings.push("{french_hour(hour + 1)} moins {spelling.french(60 - minute)}")
  }

  if minute == 15 { sayings.push("{french_hour(hour)} et quart") }
  if minute == 45 {
    sayings.push("{french_hour(hour)} trois quarts")
    sayings.push("{french_hour(hour + 1)} moins le quart")
  }

  sayings
}

fn french_hour(hour: Int) -> Text {
  match hour % 24 {
    0 => "minuit"
    12 => "midi"
    else => "{spelling.french(hour)} heures"
  }
}

test "every minute of the day is read from each way to say it" {
  for time in 0..24 * 60 {
    expected = "{(time / 60).zero_pad(2)}:{(time % 60).zero_pad(2)}"
    for saying in english_sayings(time) { expect english("at {saying}.") == expected }
    for saying in french_sayings(time) { expect french("à {saying}.") == expected }
  }
}

test "a count after an hour isn't its minutes" {
  expect french("à 17 h 5 jours après, à 17 h 5 personnes") == "17:00; 5 days; 17:00; 5"
  expect french("à midi 20 personnes, à minuit moins 2 jours") == "12:00; 20; 00:00; 2 days"
  expect english("a quarter to five people, 45 at night") == "5; 45"
}

expect english("from 9 to 12 midnight, from 10 to 2 at night") == "21:00; 00:00; 22:00; 02:00"
expect english("a staff of 5 at night") == "5"
expect french("à 17 h\n4. Frais") == "17:00; 4"
