import ./reading { english, french }

test "a phone number is one figure" {
  expect english(each("1-800-555-0199", "(800) 555-0199", "800.555.0199")) == "800-555-0199"
  expect french("1 800 555-0199") == "800-555-0199"
}

expect english("It was 800 555. 2027 is next") == "800,555; 2,027"
