import ./reading { english, french }

test "a date with two readings keeps both, in either language" {
  text = each("03/04/2027", "03 / 04 / 2027", "3-4-2027", "3.4.2027", "3/4/27")
  expect english(text) == "3 April 2027 or 4 March 2027"
  expect french(text) == "3 April 2027 or 4 March 2027"
}

test "a date with one reading isn't ambiguous" {
  expect english(each("2027-04-13", "2027/04/13", "13/04/2027", "04/13/2027", "4/13/27"))
    == "13 April 2027"
  expect english("2027-03-04") == "4 March 2027"
  expect english("04/04/2027") == "4 April 2027"
}

test "a short year may come first" {
  expect english("15/04/27") == "15 April 2027 or 27 April 2015"
  expect english("15/04/99") == "15 April 1999"
  expect english("01/02/03") == "1 February 2003 or 2 January 2003 or 3 February 2001"
}

test "a date with no year" {
  expect english(each("03/04", "03-04", "by 3/4 at most", "It is 3/4.")) == "3 April or 4 March"
  expect english("3/4 of them, 10-12 people, 50/50") == "0.75; 10; 12; 50; 50"
}

expect english("2026-27, 2026–2027, 1999/00") == "2,026; 2,027; 2,026; 2,027; 1,999; 2,000"
expect english("2027-03, 03/2027") == "March 2027; March 2027"
expect english("31/04/2027, 2027-13-01") == "no such date; no such date"
expect english("clause 4.2.10") == "4; 2; 10"
