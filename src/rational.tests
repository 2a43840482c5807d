test "one value is equal however it's made" {
  expect (try from_digits("15", 1)).times(power_of_ten(6)) == whole(1_500_000)
  expect from_digits("0150", 2) == fraction(3, 2)
  expect whole(1).plus(fraction(1, 2)) == fraction(6, 4)
  expect whole(0).negated() == whole(0)
  expect whole(2).negated().times(whole(3)) == whole(6).negated()
}

test "close values aren't equal" {
  expect from_digits("9007199254740993") != from_digits("9007199254740992")
  expect from_digits("3333333333333333333333", 22) != fraction(1, 3)
  expect whole(5).negated() != whole(5)
}

test "a number is written in full" {
  expect whole(0).text() == "0"
  expect whole(1_500_000).text() == "1,500,000"
  expect fraction(1, 1024).text() == "0.0009765625"
  expect fraction(2001, 2).negated().text() == "-1,000.5"
  expect fraction(4, 6).text() == "2/3"
}

test "a decimal reads back from its text" (digits: u64, places: u8) {
  number = try from_digits("{digits}", Int(places))
  text = number.text().replace(",", "")
  (units, decimals) = text.cut('.')
  expect from_digits("{units}{decimals else ""}", decimals?.size else 0) == number
}

expect whole(31).whole_in(1, 31) == 31
expect whole(32).whole_in(1, 31) is none
expect fraction(3, 2).whole_in(1, 31) is none
expect fraction(2, 3).is_smaller_than(fraction(3, 4))
