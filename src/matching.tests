import ./edition

// The English figures that the French leaves unconfirmed, and then the reverse.
fn left_over(english: Str, french: Str) -> Text {
  first = edition.read(:english, english)[0].figures
  second = edition.read(:french, french)[0].figures
  [unconfirmed(first, second), unconfirmed(second, first)]
    .map(figures => figures.map(figure => figure.written).join(", "))
    .join(" | ")
}

test "values agree in any form and order" {
  expect left_over("1.5 million people, 5%", "5 %, 1 500 000 personnes") == " | "
  expect left_over("1.5 million people", "1 500 001 personnes") == "1.5 million | 1 500 001"
  expect left_over("$5", "5 %") == "$5 | 5 %"
}

test "each mention needs one of its own" {
  expect left_over("$5, $5.00, $6", "5 $, 6 $, 6,00 $") == "$5.00 | 6,00 $"
}

test "an uncertain word confirms a figure, and needs none" {
  expect left_over("Send one copy", "Envoyez une copie à un agent") == " | "
  expect left_over("Send one copy", "Envoyez des copies") == "one | "
}

test "nothing confirms an ambiguous or impossible date" {
  expect left_over("03/04/2027", "3 avril 2027") == "03/04/2027 | 3 avril 2027"
  expect left_over("03/04/2027", "03/04/2027") == "03/04/2027 | 03/04/2027"
  expect left_over("April 31", "31 avril") == "April 31 | 31 avril"
}
