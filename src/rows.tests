import ./edition
import ./reading { english, english_terms }

test "a lone currency sign joins its number across a tab" {
  expect english("Fee\t{each("$\t40", "40\t$", "4000\t¢")}") == "40 dollars"
  expect english("Fee\t{each("US$\t40", "40\t$ US", "$40\tUSD")}") == "40 US dollars"
  expect english("40\t%\t50\t60 $\t70") == "40; 50; 60 dollars; 70"
  expect english("Fee | $ | 40") == "40"
}

test "a tab in an indent, after a label or at a line's end parts nothing" {
  opening = each(
    "",
    " ",
    ">",
    "1.",
    "1.1",
    "Section 1",
    "1.\t(1)",
    "(2)",
    "-",
    "*",
    "•",
    "a.",
    "(a)",
    "iv.",
  )
  expect english("{opening}\tWait 30\t\n\tdays.") == english("{opening} Wait 30 days.")
}

expect english("Wait 5\n250\tdays\n5 p.m.") == "5; 250; 17:00"
expect english("It has 5\n250\t7\n500 seats") == "5; 250; 7; 500"
expect english("A\t2 weeks\t5 days\t5\t-\t10%") == "14 days; 5 days; 5; 10 percent"

test "a zone and a term may have a cell of their own" {
  expect english("Closes\t5 p.m.\tET") == "17:00; Eastern Time"
  expect english_terms("At least\t$50\tper month") == "50 dollars: at least, per month"
}

test "a row is quoted whole, though a full stop in it ends a negation" {
  row = "Permit{each("\t", " | ")}Do not wait. Pay at least $5."
  expect edition.read(:english, "Fees\n{row}\nthen")[0].sentences.map(sentence => sentence.text)
    == ["Fees", row, "then"]
  expect english_terms(row) == "5 dollars: at least"
}

test "a section can start under a row that seems unfinished" {
  sections = edition.read(:english, "1. Dates\n\nOpens\t{each("March", "sign in")}\n2. Fees")
  expect sections.map(section => section.name) == ["", "1", "2"]
}

test "a tab or a bar that's withdrawn, or in a link's target, makes no row" {
  expect english("Wait {each("~~a\tb~~", "<!-- a | b -->", "[it](a|b)")} 30\ndays.") == "30 days"
}

expect english("1. Fees\n\nRate\tFee\n2.5\t$5\n3.5\t$6") == "2.5; 5 dollars; 3.5; 6 dollars"
expect english("998 days | 2-1-\n2027") == "998 days; 2; 1; 2,027"
