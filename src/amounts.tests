import ./facts { Form, Seed }
import ./passage { Language }
import ./reading { agree, english, french, values_in }
import ./spelling

test "money" {
  expect english(each("$1.5 million", "$1,500,000.00", "C$1.5M", "CAD 1.5 million"))
    == "1,500,000 dollars"
  expect french(each("1 500 000 $", "1,5 million de dollars", "1,5 M$")) == "1,500,000 dollars"
  expect english(each("US$5", "$5 USD", "$5 (US)", "five U.S. dollars")) == "5 US dollars"
  expect english("five dollars and fifty cents, or $.50") == "5.5 dollars; 0.5 dollars"
  expect french("un milliard cinq cents millions de dollars") == "1,500,000,000 dollars"
  expect french("cinq cents dollars et 50 ¢") == "500.5 dollars"
  expect english("In 2027 $500 is due on the T4 100 times") == "2,027; 500 dollars; 4; 100"
}

test "percentages" {
  expect english("2.5%, ten per cent, 25 basis points")
    == "2.5 percent; 10 percent; 0.25 percentage points"
  expect french("2,5 %, dix pour cent, 5 p. 100") == "2.5 percent; 10 percent; 5 percent"
}

test "a minus sign counts, and a dash doesn't" {
  expect english("a change of -2.5% (−$40, or $-40)") == "-2.5 percent; -40 dollars; -40 dollars"
  expect english("Fee - $40, 5%-10%") == "40 dollars; 5 percent; 10 percent"
}

test "periods" {
  expect english("a 30-day period, thirty (30) calendar days") == "30 days; 30 days"
  expect english("two weeks") == french("14 jours")
  expect english(each("two and a half years", "2 years and 6 months")) == french("deux ans et demi")
  expect english("half an hour") == "30 minutes" and french("une demi-heure") == "30 minutes"
  expect english("ten business days") == "10 business days"
  expect english("at age 65") == french("à 65 ans")
  expect english("children under 18") == "18 years"
  expect french("5 pour 100 000") == "5; 100,000"
  expect english("the 2027 tax year") == "2,027"
}

test "a word that may not be a number is uncertain" {
  expect french("une demande pour un véhicule neuf") == "1?; 1?; 9?"
  expect french("Le comité compte neuf membres") == "9"
  expect english("No one may send a form to a third party") == "1?; 3?"
  expect english("Send one copy, twice") == "1; 2"
  expect english("$5 a month, within a year") == "5 dollars; 1 month?; 1 year"
  expect french("une année donnée, dans un mois, un dollar") == "1 year?; 1 month; 1 dollar"
  expect english("a second notice") == "2"
}

test "an article and a unit give a period that has to be confirmed" {
  expect english("for a year or so") == "1 year" and french("pour un mois environ") == "1 month"
  expect english("in a tax year or so") == "1 year?" and french("un mois donné") == "1 month?"
}

test "the words before it can make it certain, before its bound or its sentence is known" {
  expect read(Passage(:english, "within a year"), 1)?.value.is_certain == true
  expect read(Passage(:french, "dans un mois"), 1)?.value.is_certain == true
  expect read(Passage(:english, "in a tax year"), 1)?.value.is_certain == false
}

test "a nine that only the French gives is reported" {
  expect not agree("It has members.", "Il compte {each("au moins", "jusqu’à")} neuf membres.")
}

test "a number word from two up that counts something is certain, whatever comes before it" {
  leads = "un le du au ce tout son votre de des les moins plus à d’ l’ environ total".words().list()
  for number in 2..=20 {
    for first in leads {
      for second in leads {
        text = "{first} {second} {spelling.french(number)} bureaux"
        expect french(text).split_text("; ").last() == "{number}"
      }
    }
  }
}

expect french("un véhicule neuf dans la province") == "1?; 9?"

test "a loss doesn't agree with a gain, though another figure comes before it" {
  expect not agree("2027 −5%", "2027 5 %")
  expect not agree("$40 -$5", "40 $ 5 $")
}

test "a negative amount keeps its sign after any fact" (
  seed: Seed,
  form: Form,
  language: Language,
) {
  fact = "Note: {seed.fact().written(language, form)}"
  for gap in [" ", "  ", "\n", " | ", ", ", " ="] {
    for sign in ["-", "−", "–"] {
      found = values_in(language, "{fact}{gap}{sign}7.5 %")
      expect found == "{values_in(language, fact)}; -7.5 percent"
    }
  }
}

type Small = Int where 1 <= it <= 120

test "a price per quantity reads as it does with the word" (
  price: Small,
  quantity: Small,
  language: Language,
) {
  for sign in ["$", "US$", "€", "£", "-$", "$-"] {
    for unit in ["", " kg", " g", "g", " m", " days", ".5 L", " 000 L"] {
      expect values_in(language, "{sign}{price}/{quantity}{unit}")
        == values_in(language, "{sign}{price} per {quantity}{unit}")
    }
  }
}

test "a fraction of a scale is still a fraction" {
  expect english(each("$1/2 million", "$1/2-million", "$1/2M", "CAD 1/2 million"))
    == "500,000 dollars"
  expect english("$3/4 billion, $1 1/2") == "750,000,000 dollars; 1.5 dollars"
}

expect english("USD 5/100 kg") == "5 US dollars; 100"
expect french("10 $ 1/2 kg, 5/100 $") == "10 dollars; 0.5; 0.05 dollars"
expect french("50 $-10/12") == "50 dollars; 10 December or 12 October"
