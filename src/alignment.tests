import ./edition

// Each English sentence's counterpart, counted from 0.
fn in_french(english: Str, french: Str) -> Text {
  alignment = align(edition.read(:english, english)[0], edition.read(:french, french)[0])
  alignment.in_french.map(found => found.map(index => "{index}") else "-").join(" ")
}

test "figures link sentences that have moved" {
  expect in_french("Pay $1. Pay $2. Pay $3. Pay $4.", "Soit 9 $. Soit 3 $. Soit 2 $. Soit 1 $.")
    == "3 2 1 0"
}

test "related words link sentences whose figures differ" {
  expect in_french(
    "The penalty is $1. Interest is $2.",
    "L'intérêt est de 3 $. La pénalité est de 4 $.".replace("é", each("é", "&eacute;")),
  ) == "1 0"
}

test "withdrawn words link nothing" {
  expect in_french("Pay $1 ~~penalty~~. Wait.", "Soit 3 %. Une pénalité.") == "0 1"
}

test "a repeated value doesn't draw a sentence from its place" {
  expect in_french("Pay $5. Then wait. Get $5.", "Payez 6 $. Attendez. Recevez 5 $.") == "0 1 2"
}

expect in_french("Pay $5. Wait 3 days.", "Payez 5 $ et attendez 4 jours.") == "0 0"
expect in_french("Pay $5.", "") == "-"
