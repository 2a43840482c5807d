import ./reading { english_terms, french_terms }

test "an English negation silences the bounds after it, as far as a comma or the sentence's end" {
  opening =
    each("Do not", "No clerk may", "No-one may", "Never", "You cannot", "Don't", "You can’t")
  expect english_terms("{opening} send more than $1,500 or take $2,000 or less") == ""
  expect english_terms("{opening} wait{each(", so", "; so", ". So")} send at least $5")
    == "5 dollars: at least"
}

test "so does a French one" {
  opening = each("Ne versez pas", "N’envoyez pas", "On n'envoie jamais")
  expect french_terms("{opening} plus de 1,50 $ ni 20 $ ou moins") == ""
  expect french_terms("{opening} cela{each(", mais", " ; mais", ". Mais")} au moins 5 $")
    == "5 dollars: at least"
}

test "what only looks like a negation silences nothing" {
  opening = each("Form No. 7 costs", "Not-for-profit groups get", "Do ~~not~~ send", "A T-shirt is")
  expect english_terms("{opening} up to $5 but not always") == "5 dollars: at most"
  expect french_terms("{each("Tout enfant né ici", "Le n° 7", "Le no 7")} reçoit au plus 5 $")
    == "5 dollars: at most"
}

test "the no or not of one bound negates no later one" {
  no = each("no", "not", "**Not**")
  expect english_terms(
    "{no} less than $5 and {each("no more than $10", "up to $10", "$10 or less")}"
  ) == "5 dollars: at least; 10 dollars: at most"
  expect english_terms("no earlier than May 3 and no later than 5 p.m. for {no} more than 2 days")
    == "3 May: no earlier than; 17:00: no later than; 2 days: at most"
}

test "another negation still reaches past such a bound, or starts after it" {
  expect english_terms("Never pay no less than $5 and no more than $10") == ""
  expect english_terms("Pay no less than $5 but do not send more than $10") == "5 dollars: at least"
}

test "a no that's in no figure's bound is still a negation" {
  opening =
    each("no fewer than 5", "no later than Monday", "no more than 5 to 10", "no more than that")
  expect english_terms("{opening} and at least $20") == ""
}
