import ./passage { Language }
import ./reading { agree, english, found_by, french }
import ./spelling

fn number_in(language: Language, text: Str, at: Int = 0) -> Text {
  found_by(read, Passage(language, text), at, found => found.value.text())
}

test "a million and a half, in every form" {
  english =
    each("1.5 million", "one and a half million", "one point five million", "1,500 thousand")
  expect number_in(:english, english) == "1,500,000"
  french = each("1 500 000", "1,5 million", "un million et demi", "un million cinq cent mille")
  expect number_in(:french, french) == "1,500,000"
}

test "a French billion isn't an English one" {
  expect number_in(:english, "2 billion") == number_in(:french, "2 milliards")
  expect number_in(:english, "2 trillion")
    == number_in(:french, each("2 billions", "deux mille milliards"))
  expect number_in(:english, "2 billion") != number_in(:french, "2 billions")
}

test "a letter is a scale only beside a currency's sign" {
  expect number_in(:english, "$2.5B", at: 1) == "2,500,000,000"
  expect number_in(:french, "2,5 G$") == "2,500,000,000 $"
  expect number_in(:french, "2,5 m") == "2.5 m"
}

test "fractions" {
  expect number_in(:english, "two-thirds") == "2/3" and number_in(:french, "deux tiers") == "2/3"
  expect number_in(:english, "half a million") == "500,000"
  expect number_in(:french, "un demi-million") == "500,000"
  expect number_in(:english, "a quarter of a million") == "250,000"
  expect number_in(:french, "trois quarts d'heure") == "0.75 heure"
  expect number_in(:french, "un cinquième rapport") == "1 cinquieme rapport"
  expect number_in(:french, "un tiers peut") == "1 tiers peut"
}

test "a number that's repeated in parentheses is one number" {
  expect number_in(:english, "thirty (30) days") == "30 days"
  expect number_in(:english, "thirty (45) days") == "30 ( 45 ) days"
}

test "neighbors aren't joined" {
  expect number_in(:english, "between one hundred and two thousand", at: 1)
    == "100 and two thousand"
  expect number_in(:english, "one thousand and two thousand") == "1,000 and two thousand"
  expect number_in(:english, "5 million two years ago") == "5,000,000 two years ago"
  expect number_in(:french, "millions de gens") == "none"
}

expect number_in(:french, "1re") == "1" and number_in(:english, "22nd") == "22"
expect number_in(:french, "mille cinq cents millions") == "1,500,000,000"
expect number_in(:english, "two dozen") == "24"

type Triple = Int where 0 <= it <= 999

test "any number reads back from its words" (a: Triple, b: Triple, c: Triple, d: Triple) {
  number = ((a * 1000 + b) * 1000 + c) * 1000 + d
  expect number_in(:english, spelling.english(number)) == number.with_commas()
  expect number_in(:french, spelling.french(number)) == number.with_commas()
}

test "only a comma keeps two spelled numbers apart" {
  expect number_in(:english, "five hundred thousand and two weeks") == "500,002 weeks"
  expect number_in(:english, "five hundred thousand, and two weeks") == "500,000 , and two weeks"
}

test "the largest scales" {
  expect english("2 trillion; 2 quadrillion") == "2,000,000,000,000; 2,000,000,000,000,000"
  expect french("2 billiards; 2 trillions") == "2,000,000,000,000,000; 2,000,000,000,000,000,000"
}

test "a fraction in words isn't dropped" {
  expect not agree("within two years", "dans les deux ans et quart")
  expect not agree("a majority of two thirds", "une majorité de deux cinquièmes")
  expect agree("five and a quarter percent", "5,25 %")
  expect agree("a three-quarters majority", "une majorité des trois quarts")
}

test "a number and a fraction in words are their sum" (whole: Triple) {
  // Past that, words can have two meanings, as "vingt et un quart" does.
  (in_english, in_french) = if whole < 20 {
    (spelling.english(whole), spelling.french(whole))
  } else {
    ("{whole}", "{whole}")
  }

  for (above, below, english_words, french_words) in [
    (1, 2, "a half", "demi"),
    (1, 3, "one third", "un tiers"),
    (1, 4, "a quarter", "quart"),
    (1, 4, "one-quarter", "un quart"),
    (2, 3, "two thirds", "deux tiers"),
    (3, 4, "three-quarters", "trois quarts"),
    (2, 5, "two-fifths", "deux cinquièmes"),
    (7, 10, "seven tenths", "sept dixièmes"),
  ] {
    sum = rational.fraction(whole * below + above, below).text()
    expect english("{in_english} and {english_words} percent") == "{sum} percent"
    expect english("{in_english} days and {english_words}.") == "{sum} days"
    expect french("{in_french} et {french_words} pour cent") == "{sum} percent"
    expect french("{in_french} jours et {french_words}.") == "{sum} days"
    if above > 1 {
      expect english("{english_words}.") == rational.fraction(above, below).text()
      expect french("{french_words}.") == rational.fraction(above, below).text()
    }
  }
}

test "a fraction of something else isn't added" {
  expect english("10 days and two thirds of the fee") == "10 days; 2/3"
  expect english("5 and a third party, for three quarters") == "5; 3?; 3"
  expect french("3 ans et un tiers peut") == "3 years; 1?"
}

test "a scale isn't dropped, or made up" {
  expect not agree("Costs (in thousands of dollars): 500", "Coûts (en millions de dollars) : 500")
  expect not agree(each("$5 millions", "$5T", "$US5M"), each("5 $", "5 $ US"))
  expect not agree("the two thousandth claim", "la deuxième demande")
  expect agree("$1.5 million", each("1 million 500 000 $", "1,5 M CAD"))
  expect agree("a $5 B.C. fee within 200 miles", "un droit de 5 $ à 200 milles")
}

table Scale | english: Str | french: Str | letter: Str | french_letter: Str | exponent: Size {
  thousand  | "thousand"   | "millier"   | "K"         | "k"                | 3
  million   | "million"    | "million"   | "M"         | "M"                | 6
  billion   | "billion"    | "milliard"  | "B"         | "G"                | 9
  trillion  | "trillion"   | "billion"   | "T"         | "T"                | 12
}

test "a scale multiplies its number, however it's written" (count: Triple, rest: Triple) {
  for scale in Scale.all {
    size = (count * 10.pow(scale.exponent)).with_commas()
    for word in [" {scale.english}", " {scale.english}s", "{scale.letter}"] {
      for sign in ["$", "CAD ", "$CA"] { expect english("{sign}{count}{word}") == "{size} dollars" }
      if count > 0 { expect english("$-{count}{word}") == "-{size} dollars" }
    }

    letter = scale.french_letter
    for word in ["{scale.french}s de dollars", "{letter}$", "{letter} CAD"] {
      expect french("{count} {word}") == "{size} dollars"
    }
  }

  if rest == 0 { return }
  sum = (count * 1_000_000 + rest * 1000).with_commas()
  for thousands in ["000", "mille"] { expect french("{count} millions {rest} {thousands}") == sum }
  expect english("{count} million {rest} thousand") == sum
}

test "a scale with no number agrees with just the same scale" {
  (left, right) = (each(Scale.all), each(Scale.all))
  for (in_english, in_french) in [
    ("(in {left.english}s of dollars)", "(en {right.french}s de dollars)"),
    ("($ {left.english}s)", "({right.french_letter}$)"),
    ("several {left.english} people", "plusieurs {right.french}s de gens"),
  ] {
    expect agree(in_english, in_french) == (left == right)
    expect not agree(in_english, "1 {right.french}")
  }
}

test "a scale's ordinal is its number" {
  expect english("the two thousandth, the millionth") == "2,000; 1,000,000"
  expect french("le deux millième, la millionième") == "2,000; 1,000,000"
}

expect english("In 2027 millions paid $5 t") == "2,027; 1,000,000 as a scale; 5 dollars"
expect english("Three quarters paid $5 and a quarter's rent") == "0.75; 5 dollars"
expect agree("a multimillion-dollar plan", "un plan de plusieurs millions de dollars")
