fn item(line: Str) -> Item? { read_item(Passage(:english, line)) }

test "the usual bullets and bracketed letters start an item" {
  marker = each("-", "–", "*", "+", "•", "a)", "(a)", "\\-")
  expect item("{marker}{each(" ", "\t")}one") == Item { text: "one", is_subsection: false }
}

expect item("(2) The fee") == Item { text: "The fee", is_subsection: true }

expect item(each("-5 degrees", "(613) 555", "-\u{a0}one two", "**(a)** one", "\u{ff08}a) one"))
  is none

test "other markers are only passed over" {
  line = Passage(:english, "{each("—", "·", "◦", "▪", "b.", "iv)", "2)")} one")
  expect read_item(line) is none
  expect line.key(read(line, 0).end) == "one"
}

test "a run of markers gives its first letter, and a subsection only if that leads" {
  expect read(Passage(:english, "(2) b. c) Fees"), 0)
    == Markers { end: 7, letter: 'b', subsection: 2 }
  expect read(Passage(:english, "- (2) Fees"), 0) == Markers { end: 4 }
  expect read(Passage(:english, "(2)(a) Fees"), 0) == Markers { end: 0, subsection: 2 }
}
