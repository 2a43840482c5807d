fn label(line: Str) -> Text {
  found = read(Passage(:english, line)) else return "none"
  "{found.numeral} {found.style} {found.rest}"
}

test "the ways to number a section" {
  expect label(each("3. Fees", "3) Fees", "3 – Fees")) == "3 punctuated Fees"
  expect label(each("## 3. Fees", "# 3 Fees", "Section 3: Fees", "Article 3 — Fees", "§ 3 Fees"))
    == "3 marked Fees"
  expect label("3.10 Fees") == "3.10 punctuated Fees"
  expect label("3.1 $500 is due") == "3.1 punctuated $500 is due"
  expect label("3. 30 days") == "3 punctuated 30 days"
  expect label("3 Fees") == "3 bare Fees"
}

test "a Roman numeral or a letter needs a heading's mark and its full stop" {
  expect label("## XIV. Fees") == "XIV marked Fees" and label("# B.Fees") == "B marked Fees"
  expect label(each("## A.1 Fees", "## A.1. Fees")) == "A.1 marked Fees"
  expect label("## I.A. Fees") == "I marked A. Fees"
  line = each(
    "M. Tremblay",
    "II. Fees",
    "## A fee",
    "## ii. Fees",
    "## CIVIL.",
    "## Mr. Roy",
    "#A. Fees",
  )
  expect label(line) == "none"
}

expect label(each("## U.S. fees", "## C.-B. et Yukon", "## B.Sc. grants")) == "none"

test "a line that starts with a figure has no label" {
  line = each(
    "1.5 million",
    "1.5 Million",
    "2.5% more",
    "3 March 2027",
    "30 days",
    "2027. Then",
    "1 500 $",
    "3.4.2027",
    "9:30 Start",
    "Section 3 of the Act",
    "# 5 things to know",
    "#1 Fan",
    "[3. Fees](#fees)",
  )
  expect label(line) == "none"
}

test "the next number" {
  expect is_successor([], [1]) and is_successor([1], [2]) and is_successor([1], [1, 1])
  expect is_successor([1, 9], [1, 10])
    and is_successor([1, 2], [2])
    and is_successor([1, 2], [2, 1])
  expect not is_successor([1], [1]) and not is_successor([1], [3]) and not is_successor([1], [1, 5])
}
