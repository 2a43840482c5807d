import ./passage { Language }
import ./facts { Form, Seed }
import ./reading { agree, english, french, values_in }

test "one date in many forms" {
  expect english(
    each(
      "March 1, 2027",
      "Mar. 1st 2027",
      "1 March 2027",
      "the first day of March, 2027",
      "01-Mar-2027",
      "March 1,2027",
    )
  ) == "1 March 2027"
  expect french(each("le 1er mars 2027", "LE 1ER MARS 2027", "premier mars deux mille vingt-sept"))
    == "1 March 2027"
  expect french("le 7 sept. 2027, le sept août") == "7 September 2027; 7 August"
}

test "a date may leave out its day or its year" {
  expect english("In May, by April 2027, on Friday, June 4") == "May; April 2027; Friday; 4 June"
  expect french("en mai, avril 2027, le vendredi 4 juin") == "May; April 2027; Friday; 4 June"
}

test "days share their month and year" {
  both = "3 March 2027; 5 March 2027"
  expect english(each("March 3 to 5, 2027", "March 3–5, 2027", "from 3 to 5 March 2027")) == both
  expect french(each("du 3 au 5 mars 2027", "entre le 3 et le 5 mars 2027")) == both
  expect english("March 3, 4, and 9") == french("les 3, 4 et 9 mars")
}

test "a neighboring number isn't part of a date" {
  expect english("On March 3, 20 people came") == "3 March; 20"
  expect english("On March 3 and 12 staff") == "3 March; 12"
  expect english("by March 3 or 10 days later") == "3 March; 10 days"
  expect english("In March 1,500 people came") == "March; 1,500"
  expect english("the March 31 year-end") == "31 March"
  expect english("Table 2 March 3") == "2; 3 March"
  expect french("le 3 mars 2000 $") == "3 March; 2,000 dollars"
  expect french("salle 12 et 3 mars") == "12; 3 March"
}

expect english("Who May Apply: 5 may march") == "5"

test "a date that isn't in the calendar" {
  expect english(each("February 29, 2027", "April 31", "March 32, 2027")) == "no such date"
  expect english("February 29, 2028; February 29") == "29 February 2028; 29 February"
}

test "a short month or weekday is compared" {
  expect not agree("Pay in Jan.", "Payez en févr.")
  expect not agree("Open Mon-Fri", "Ouvert lun.-jeu.")
  expect agree("Mon., March 1", "lundi 1er mars")
  expect agree("The May session", "La séance de mai")
}

// Whether each pair of short names reads in the settings as the full names do.
fn expect_same_as_full(language: Language, short: Str, full: Str, settings: [Str]) {
  (shorts, fulls) = (short.words().list(), full.words().list())
  for first in 0..shorts.size {
    for last in 0..shorts.size {
      for setting in settings {
        expect values_in(language, setting.replace("@", shorts[first]).replace("#", shorts[last]))
          == values_in(language, setting.replace("@", fulls[first]).replace("#", fulls[last]))
      }
    }
  }
}

test "every abbreviation reads as its full name" {
  expect_same_as_full(
    :english,
    "Jan. Feb. Mar. Apr. May Jun. Jul. Aug. Sept. Oct. Nov. Dec.",
    "January February March April May June July August September October November December",
    ["in @", "the @ session", "from @ to #", "from @-#", "from @ to # 2027"],
  )
  expect_same_as_full(
    :french,
    "janv. févr. mars avr. mai juin juill. août sept. oct. nov. déc.",
    "janvier février mars avril mai juin juillet août septembre octobre novembre décembre",
    ["en @", "de @ à #", "de @-#", "de @ à # 2027"],
  )
  expect_same_as_full(
    :english,
    "Mon Tue. Tues Wed. Thu Thurs. Fri Sat. Sun",
    "Monday Tuesday Tuesday Wednesday Thursday Thursday Friday Saturday Sunday",
    ["@, March 3", "@ 3 March", "@-#", "@ to #", "@ and #", "@: 9 a.m."],
  )
  expect_same_as_full(
    :french,
    "lun. mar. mer. jeu. ven. sam. dim.",
    "lundi mardi mercredi jeudi vendredi samedi dimanche",
    ["le @ 3 mars", "@-#", "du @ au #", "@ et #", "@ : 9 h"],
  )
}

test "a word that's spelled as an abbreviation isn't one" {
  expect english("Ask Jan about the Sun. May we help?") == ""
  expect french("En mer. Il y en a sept. En mai, sept personnes") == "7; May; 7"
  expect french("en mer. 3 jours") == "3 days"
}

expect english("Mon. 01/02/2027") == "Monday; 1 February 2027 or 2 January 2027"

test "a short weekday reads as its full name before any date or time" (size: u64, form: Form) {
  for kind in [facts.Kind.date, :ambiguous_date, :time] {
    fact = Seed { kind, size }.fact()
    (in_english, in_french) = (fact.written(:english, form), fact.written(:french, form))
    expect english("Fri. {in_english}") == english("Friday {in_english}")
    expect french("ven. {in_french}") == french("vendredi {in_french}")
  }
}
