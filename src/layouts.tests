// Cuts facts in two, and lays the pieces out in tables and lists. Each has to be read just as it is
// by itself, however well it would go on from the one before.
import ./edition
import ./facts { Form, Seed }
import ./passage { Language }
import ./reading { value_list }

// Each sentence's line and text.
fn sentences_of(language: Language, text: Str) -> List<(Int, Text)> {
  edition.read(language, text)
    .flat_map(section => section.sentences)
    .map(sentence => (Int(sentence.line), sentence.text))
}

data Cut { seed: Seed, form: Form, place: u8 }

fn Cut.pieces(self, language: Language) -> List<Text> {
  words = @seed.fact().written(language, @form).words().map(word => "{word}")
  at = Int(@place) % words.size
  [words[..at].join(" "), words[at..].join(" ")].filter(piece => not piece.is_empty())
}

fn by_themselves(language: Language, pieces: [Text]) -> List<Text> {
  pieces.flat_map(piece => value_list(language, "Note: {piece}"))
}

test "no figure crosses a table's cells or rows" (cuts: List<Cut>, language: Language) {
  // A lone currency sign does join its number.
  cells = cuts
    .flat_map(cut => cut.pieces(language))
    .filter(cell => { cell is not "€" | "£" | "EUR" | "GBP" | "$ US" })
  expected = by_themselves(language, cells)
  for divider in ["\t", " \t", "\t\t", " | "] {
    for width in 1..=3 {
      // Every other row ends in a piece, and the one under it starts with the next.
      var rows = List<Text>()
      for row in cells.chunks(width) {
        inside = row.join(divider)
        rows.push(
          if rows.size % 2 == 0 { "Note{divider}{inside}" } else { "`{inside}`{divider}Fin" }
        )
      }

      expect value_list(language, rows.join("\n")) == expected
      expect sentences_of(language, rows.join("\n"))
        == List.filled_by(rows.size, index => (Int(index + 1), rows[index]))
    }
  }
}

test "no figure runs into a list's next letter" (cut: Cut, language: Language) {
  for piece in cut.pieces(language) + ["$5", "US$5", "9"] {
    for letters in ["abcdefghijklmnopqrst", "BCDEFGHIJKLMNOPQRST"] {
      expected = by_themselves(language, List.filled(letters.size, piece))
      for label in ["@. ", "@.\t", "  **@.** ", "@)\t", "(@) "] {
        lines = letters.char_list().map(letter => "{label.replace("@", "{letter}")}Note: {piece}")
        expect value_list(language, lines.join("\n")) == expected
      }
    }
  }
}

test "a date that starts a line takes nothing from the line above, and gives it nothing" (
  cut: Cut,
  day: u64,
  form: Form,
  language: Language,
) {
  date = Seed { kind: :date, size: day }.fact().written(language, form)
  for piece in cut.pieces(language).last_items(1) + ["9 h", "midi", "pendant 2 h", "room 5 March"] {
    // A word for tens goes on across a line break, since "vingt deux mars" may be wrapped there.
    if form == 1 and ["dix", "vingt", "vingts"].any(tens => piece.ends_with(tens)) { continue }

    expect value_list(language, "Note: {piece}\n{date}") == by_themselves(language, [piece, date])
  }
}

type Month = Int where 1 <= it <= 12

test "a date with two readings is flagged above any capital" (
  first: Month,
  second: Month,
  language: Language,
) {
  alone = value_list(language, "Note: {first}/{second}")
  for line_break in ["\n", "  \n> ", "\\\n", "<br>", " <BR/> "] {
    for word in ["Fee", "**Échéance**", "TOTAL"] {
      expect value_list(language, "Note: {first}/{second}{line_break}{word}") == alone
    }
  }
}

test "a lettered list goes on past wrapped lines, blank ones and other lists" {
  above =
    each("a. Pay\nnow", "a. Pay.\n\nOr", "1. a. Pay", "a. Fees\n  i. x\n  ii. y", "a. Fees\nA. x")
  expect value_list(:english, "{above} $50\nb. Renew") == ["50 dollars"]
}

test "a figure still wraps before what only looks like a new start" {
  (language, wrapped) = each(
    (Language.english, "It has $5\nB. Thanks."),
    (Language.english, "A. It has $5\nM. Thanks."),
    (Language.english, "o. It ends at 5\np.m. today."),
    (Language.english, "About 3/4<br>of them"),
    (Language.english, "From March\n3 - April 5"),
    (Language.english, "On March\n3 may we go?"),
    (Language.french, "À 9 h\n30 le 16 mars"),
    (Language.french, "Du 3 mars à 9 h\n15 au 20 mars"),
    (Language.french, "À 9 h\n30/10 h"),
  )
  expect value_list(language, wrapped)
    == value_list(language, wrapped.replace("\n", " ").replace("<br>", " "))
}

test "a day that starts a line gives no minutes, however its month is written" {
  date = each("16 et 17 mars", "16/03", "16-03-2027", "**16** mars", "seize mars")
  expect value_list(:french, "À 9 h\n{date}") == by_themselves(:french, ["9 h", date])
}

expect value_list(:french, "Places : cent\ndeux janvier") == ["100", "2 January"]
expect value_list(:french, "Places : mille\ndeux janvier") == ["1,000", "2 January"]
expect value_list(:english, "Amounts in CAD\n16 March") == ["16 March"]
expect value_list(:french, "Soit 999 998\n2027-03-16") == ["999,998", "16 March 2027"]
expect value_list(:english, "See<sup>notes[^5] and\n6</sup>") == ["6", "5"]

test "a lettered list goes on past an item that was withdrawn" {
  expect value_list(:english, "A. Fee: US$75\n{each("~~B. Old~~", "<!-- B. Old -->")}\nC. Copy")
    == ["75 US dollars"]
}
