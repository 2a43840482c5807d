import ./reading { english_terms, french_terms }

test "each English wording of a rate" {
  unit = each("hour", "day", "week", "month", "year")
  expect english_terms("$50{each(" per ", " a ", " an ", " each ", "/", " / ")}{unit}")
    == "50 dollars: per {unit}"
}

test "each French one" {
  (word, unit) = each(
    ("heure", "hour"),
    ("h", "hour"),
    ("jour", "day"),
    ("semaine", "week"),
    ("mois", "month"),
    ("an", "year"),
    ("année", "year"),
  )
  expect french_terms("50 ${each(" par ", " chaque ", "/")}{word}") == "50 dollars: per {unit}"
}

expect french_terms("50 $ {each("l’heure", "de l'heure")}") == "50 dollars: per hour"
expect english_terms("$50 per business day") == "50 dollars: per day"
expect french_terms("50 $ par jour ouvrable") == "50 dollars: per day"

test "a number, a percentage and a period have rates, but no date, time or year" {
  expect english_terms("3 visits a week, 2% a month, at most 8 hours a day")
    == "3: per week; 2 percent: per month; 8 hours: at most, per day"
  moment = each("on March 3", "at 5 p.m.", "in 2027 fees rise", "2027", "2026-27")
  expect english_terms("{moment} each year") == ""
  expect english_terms("By 2027 fees rise each year") == "2,027: no later than"
  expect english_terms("2000 visits a day") == "2,000: per day"
}

test "up to three words may come between" {
  words =
    each(" per child ", " for each child ", " per full-time student ", " (plus tax) ", "/child ")
  expect english_terms("$50{words}per month") == "50 dollars: per month"
  expect english_terms("$50 or more a month") == "50 dollars: at least, per month"
  expect french_terms("50 $ pour un enfant par mois") == "50 dollars: per month; 1: per month"
}

test "but no fourth word, other figure or end of a clause" {
  expect english_terms("$50{each(" for each young child", ", and", ";", ". Pay", " |")} each month")
    == ""
  expect english_terms("$50 for two children per month") == "2: per month"
  expect english_terms("2 days after an hour") == "2 days: after"
  expect english_terms("$50 for a year, $60 within a month") == "1 month: at most"
}

expect reading.english("3 weeks a day") == "22 days" and english_terms("3 weeks a day") == ""

test "a range shares its rate, and a list doesn't" {
  both = "5 dollars: per day; 10 dollars: per day"
  expect english_terms("{each("$5 to $10", "$5-10", "between $5 and $10")} a day") == both
  expect french_terms("{each("de 5 à 10 $", "entre 5 $ et 10 $")} par jour") == both
  expect english_terms("from 2000 to 3000 visits a day") == "2,000: per day; 3,000: per day"
  expect english_terms("$5 and $10 a day") == "10 dollars: per day"
}

test "the words of a rate are no period with a direction" {
  expect english_terms("$50 a month after March 3") == "50 dollars: per month; 3 March: after"
  expect english_terms("Come a month after March 3") == "1 month: after"
}
