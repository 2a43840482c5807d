import ./reading { english, french }

test "a zone after a time is a figure of its own" {
  expect english(each("5 p.m. ET", "5 p.m., Eastern time", "5 p.m. (Eastern)"))
    == "17:00; Eastern Time"
  expect french(each("17 h (HE)", "17 h, heure de l’Est")) == "17:00; Eastern Time"
  expect english("noon MST") == french("midi HNR")
  expect english("9 to 5 p.m. Pacific Daylight Time") == french("de 9 h à 17 h HAP")
}

expect english("5 p.m., Central Station") == "17:00"
